// The controls for the hatching, the light and the overshoot.
import vectors { vec2 }
import ../drawing/hatching { Style }
import ../drawing/light { Light }
import ../drawing/overshoot
import ../geometry/shapes
import ../state/choices
import ./slider { Slider }

// The ball's picture is 100 units wide.
const ball_radius = 40.0

fn set_direction(direction: Int) { choices.move_lamp(Light { ..choices.lamp, direction }) }
fn set_height(height: Int) { choices.move_lamp(Light { ..choices.lamp, height }) }

pub view Shading() {
  <section class="shading">
    <header>
      <h2>"Light and shade"</h2>
      <label>
        <input
          type="checkbox"
          role="switch"
          checked={choices.is_tinted}
          on.change={choices.set_tinted(checked)}
        />
        "Tint"
      </label>
    </header>
    <div class="segmented" role="group" aria-label="Hatching">
      for style in Style.all {
        <button aria-pressed={choices.style == style} on.click={choices.choose_style(style)}>
          {style.title}
        </button>
      }
    </div>
    <div class="lamp">
      <Ball/>
      <Slider
        label="Direction"
        reading={choices.lamp.direction}
        unit="°"
        least={0}
        most={359}
        on.slide={set_direction(value)}
        on.interrupt={set_direction(value)}
      />
      <Slider
        label="Height"
        reading={choices.lamp.height}
        unit="°"
        least={0}
        most={90}
        on.slide={set_height(value)}
        on.interrupt={set_height(value)}
      />
    </div>
    <Slider
      label="Overshoot"
      reading={choices.overshoot}
      unit=""
      least={0}
      most={overshoot.most}
      on.slide={choices.set_overshoot(value)}
      on.interrupt={choices.set_overshoot(value)}
    />
  </section>
}

// A lit ball, on which the light can be dragged about.
view Ball() {
  var is_held = false
  live glint = shapes.on_paper(choices.lamp.toward()) * ball_radius

  fn aim(event: PointerEvent) {
    from_middle = vec2(event.x / event.width - 0.5, event.y / event.height - 0.5)
    choices.move_lamp(light.over(from_middle * (100.0 / ball_radius)))
  }

  <svg
    class="ball"
    viewBox="-50 -50 100 100"
    role="img"
    aria-label="Where the light comes from"
    data-tip="Drag to move the light"
    on.pointerdown={
      @is_held = true
      aim(event)
    }
    on.pointermove={if @is_held { aim(event) }}
    on.pointerup={@is_held = false}
    on.pointercancel={@is_held = false}
    // A menu would keep the release from the page, and leave the light held.
    on.contextmenu={event.prevent_default()}
  >
    <radialGradient id="glow" gradientUnits="userSpaceOnUse" cx={@glint.x} cy={@glint.y} r="72">
      <stop offset="0.1" stop-color="#fffdf4"/>
      <stop offset="1" stop-color="#4b4056"/>
    </radialGradient>
    <circle r={ball_radius} fill="url(#glow)"/>
    <circle cx={@glint.x} cy={@glint.y} r="8" fill="#ffcf3f"/>
  </svg>
}
