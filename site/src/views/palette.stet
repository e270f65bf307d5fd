// The tray of minerals, and a key to what a stroke does.
import vectors { vec3 }
import extra/space { Quat }
import ../drawing/figure { Figure }
import ../drawing/light { Light }
import ../drawing/recipe { Recipe }
import ../minerals/catalog { Mineral }
import ../minerals/crystal { Crystal }
import ../minerals/habit
import ../state/choices
import ../state/cluster
import ./figures { Figures }

pub view Palette() {
  <fieldset>
    <legend>"Mineral"</legend>
    <div class="tray">
      for mineral in Mineral.all {
        <button
          class="plain"
          aria-pressed={choices.mineral == mineral}
          on.click={
            choices.choose_mineral(mineral)
            cluster.select(none)
          }
        >
          <svg viewBox="-50 -50 100 100" aria-hidden="true">
            <Figures figures={sample(mineral)}/>
          </svg>
          {mineral.title}
        </button>
      }
    </div>
  </fieldset>
}

fn sample(mineral: Mineral) -> List<Figure> {
  shape = habit.nearest(mineral, mineral.slimmest + 26)
  length = 112.0 - F64(shape.thickness) * (if mineral == :pyrite { 0.55 } else { 0.3 })
  posed = Crystal {
    habit: shape,
    length,
    root: vec3(0.0, 0.0, 0.0),
    bearing: 62.0,
    lean: 24.0,
    twist: 62.0,
  }

  centered = Crystal { ..posed, root: posed.center() * -1.0 }
  figure.draw(Recipe.plain([centered], Quat.identity(), Light {}))
}

pub view StrokeKey() {
  <section class="key">
    <h2>"One stroke each"</h2>
    <svg
      viewBox="0 0 200 76"
      role="img"
      aria-label="A straight stroke makes a slim crystal, and a zigzag a stout one"
    >
      <path class="solid" d="M4 12l10-7h172l10 7-10 7H14zM4 51l24-22h94l24 22-24 22H28z"/>
      <path
        class="stroke"
        d="M6 12q50-3 94 0t94 0M6 51l24-16 16 33 16-34 16 34 16-34 16 33 12-28 22 12"
      />
    </svg>
    <p>"Its direction sets the axis, its length the size, and its wobble the thickness."</p>
  </section>
}
