// A slider with its name and its reading. `on.interrupt` gives the reading from before a touch that
// was broken off, as one is when the browser takes it over to scroll the page.

pub view Slider(
  label: Str,
  reading: Int,
  unit: Str,
  least: Int,
  most: Int,
  on.slide: Int,
  on.release,
  on.interrupt: Int,
) {
  var before_press = 0

  <div class="slider">
    <span>{label}</span>
    <output aria-live="off">"{reading}{unit}"</output>
    <input
      type="range"
      aria-label={label}
      min={least}
      max={most}
      value={reading}
      on.input={on.slide(value)}
      on.change={on.release()}
      on.pointerdown={@before_press = reading}
      on.pointercancel={on.interrupt(@before_press)}
      // Otherwise the arrow keys would turn the cluster.
      on.keydown={if event.key.starts_with("Arrow") { event.stop_propagation() }}
    />
  </div>
}
