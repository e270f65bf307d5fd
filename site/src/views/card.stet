// A label for the selected crystal, with the controls that change it. While none is selected, it
// describes the mineral that's chosen for the next stroke.
import icons { Icon }
import extra/data_table
import ../drawing/diagram
import ../minerals/catalog { Mineral }
import ../minerals/crystal { Crystal }
import ../minerals/goniometer { Reading }
import ../minerals/habit
import ../state/choices
import ../state/cluster { adjust, drop_adjustment, keep_adjustment }
import ../state/commands { run }
import ./slider { Slider }

pub view Card() {
  live mineral = cluster.selected?.habit.mineral else choices.mineral
  live shape = cluster.selected?.solid() else habit.nearest(@mineral, 30).shape()
  live readings = goniometer.readings(@mineral, @shape)

  <section class="label-card" class.chosen={cluster.selected is not none}>
    <header>
      <hgroup>
        <h2>{@mineral.title}</h2>
        <p>"{@mineral.formula}, {@mineral.system}"</p>
      </hgroup>
      if cluster.selected is not none {
        <button class="ghost small" on.click={run(:remove)}>
          <Icon name={icons.trash_2}/>"Remove"
        </button>
      }
    </header>
    if cluster.selected is some(chosen) { <Adjustments key={cluster.selection} chosen={chosen}/> }
    <Diagram mineral={@mineral}/>
    <p class="euler">
      "{@shape.corners.size} corners − {@shape.surface.edges.size} edges + {@shape.planes.size} faces = 2"
    </p>
    if not @readings.is_empty() { <Angles readings={@readings}/> }
    if cluster.selected is none {
      <p class="advice">"Click a crystal to resize or remove it."</p>
    }
  </section>
}

view Diagram(mineral: Mineral) {
  live drawn = diagram.of(mineral)

  (corner, size) = (@drawn.frame.corner, @drawn.frame.size)

  <svg
    class="diagram"
    viewBox="{corner.x} {corner.y} {size.x} {size.y}"
    role="img"
    aria-label="The faces of {mineral.name}"
  >
    <path class="far" d={@drawn.far}/>
    <path d={@drawn.near}/>
    for letter in @drawn.letters {
      <text x={letter.at.x} y={letter.at.y} font-size={max(size.x / 16.0, size.y / 8.0)}>
        {letter.text}
      </text>
    }
  </svg>
}

view Angles(readings: List<Reading>) {
  live columns = [
    data_table.column("faces", "Faces", sortable: false),
    data_table.column("angle", "Angle between normals", sortable: false, numeric: true),
  ]
  live table = data_table.table(readings, reading => reading.faces, @columns)

  <data_table.Table table={@table} label="Angles" cards={false} class="angles"/>
}

view Adjustments(chosen: Crystal) {
  live mineral = chosen.habit.mineral

  <div>
    <Slider
      label="Size"
      reading={whole(chosen.length)}
      unit=""
      least={whole(crystal.shortest)}
      most={whole(crystal.longest)}
      on.slide={adjust(it => it.length = F64(value))}
      on.release={keep_adjustment(is_repeat: value)}
      on.interrupt={drop_adjustment()}
    />
    <Slider
      label="Thickness"
      reading={chosen.habit.thickness}
      unit="%"
      least={@mineral.slimmest}
      most={@mineral.stoutest}
      on.slide={adjust(it => it.habit = habit.nearest(it.habit.mineral, value, it.habit.variation))}
      on.release={keep_adjustment(is_repeat: value)}
      on.interrupt={drop_adjustment()}
    />
    <Slider
      label="Twist"
      reading={whole(chosen.twist)}
      unit="°"
      least={0}
      most={359}
      on.slide={adjust(it => it.twist = F64(value))}
      on.release={keep_adjustment(is_repeat: value)}
      on.interrupt={drop_adjustment()}
    />
  </div>
}

fn whole(number: F64) -> Int { number.round().to_int_clamped() }
