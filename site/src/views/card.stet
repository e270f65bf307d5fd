// A label for the selected crystal, with the controls that change it.
import icons { Icon }
import ../minerals/crystal { Crystal }
import ../minerals/habit
import ../state/cluster { adjust, keep_adjustment }
import ../state/commands { run }
import ./slider { Slider }

pub view Card() {
  chosen = cluster.selected else return

  <section class="label-card">
    <header>
      <h2>{chosen.habit.mineral.title}</h2>
      <button class="ghost small" on.click={run(:remove)}>
        <Icon name={icons.trash_2}/>"Remove"
      </button>
    </header>
    <Adjustments chosen={chosen}/>
  </section>
}

view Adjustments(chosen: Crystal) {
  live mineral = chosen.habit.mineral

  <div>
    <Slider
      label="Size"
      reading={whole(chosen.length)}
      unit=""
      least={whole(crystal.shortest)}
      most={whole(crystal.longest)}
      on.slide={adjust(it => it.length = F64(value))}
      on.release={keep_adjustment()}
    />
    <Slider
      label="Thickness"
      reading={chosen.habit.thickness}
      unit="%"
      least={@mineral.slimmest}
      most={@mineral.stoutest}
      on.slide={adjust(it => it.habit = habit.nearest(it.habit.mineral, value, it.habit.variation))}
      on.release={keep_adjustment()}
    />
    <Slider
      label="Twist"
      reading={whole(chosen.twist)}
      unit="°"
      least={0}
      most={359}
      on.slide={adjust(it => it.twist = F64(value))}
      on.release={keep_adjustment()}
    />
  </div>
}

fn whole(number: F64) -> Int { number.round().to_int_clamped() }
