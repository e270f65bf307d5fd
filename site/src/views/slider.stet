// A slider with its name and its reading.
//
// `on.release` says whether the change is the repeat of a held key. `on.interrupt` gives the
// reading from before a touch that was broken off, as when the browser takes it over to scroll the
// page.

pub view Slider(
  label: Str,
  reading: Int,
  unit: Str,
  least: Int,
  most: Int,
  on.slide: Int,
  on.release: Bool,
  on.interrupt: Int,
) {
  var before_press = 0
  var is_repeating = false

  <div class="slider">
    <span>{label}</span>
    <output aria-live="off">"{reading}{unit}"</output>
    <input
      type="range"
      aria-label={label}
      min={least}
      max={most}
      value={reading}
      on.input={on.slide(value)}
      on.change={on.release(@is_repeating)}
      on.pointerdown={
        @before_press = reading
        @is_repeating = false
      }
      on.pointercancel={on.interrupt(@before_press)}
      on.keydown={
        @is_repeating = event.repeat

        // Otherwise the arrow keys would turn the cluster.
        if event.key.starts_with("Arrow") { event.stop_propagation() }
      }
    />
  </div>
}
