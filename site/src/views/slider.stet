// A slider with its name and its reading.

pub view Slider(
  label: Str,
  reading: Int,
  unit: Str,
  least: Int,
  most: Int,
  on.slide: Int,
  on.release,
) {
  <div class="slider">
    <span>{label}</span>
    <output aria-live="off">"{reading}{unit}"</output>
    <input
      type="range"
      aria-label={label}
      min={least}
      max={most}
      value={reading}
      on.input={on.slide(value)}
      on.change={on.release()}
      // Otherwise the arrow keys would turn the cluster.
      on.keydown={if event.key.starts_with("Arrow") { event.stop_propagation() }}
    />
  </div>
}
