// The paper that's drawn on.
import ../drawing/caption
import ../drawing/figure
import ../drawing/path_data
import ../drawing/recipe { Recipe }
import ../pointer/gesture
import ../pointer/pencil
import ../state/choices
import ../state/cluster
import ../state/viewpoint
import ../sketching/camera { sheet_size }
import ./tools { Tools }
import ../state/picture
import ./figures { Figures }

pub view Sheet() {
  live shift = viewpoint.current.shift

  <figure class="sheet">
    <svg
      class="paper tool-{gesture.tool.name}"
      viewBox="{-sheet_size / 2.0} {-sheet_size / 2.0} {sheet_size} {sheet_size}"
      role="img"
      aria-label="The sheet"
      on.pointerdown={gesture.press(event)}
      on.pointermove={gesture.move(event)}
      on.pointerup={gesture.lift(event)}
      on.pointercancel={gesture.cancel(event)}
      on.wheel={gesture.scroll(event)}
      on.contextmenu={event.prevent_default()}
    >
      <g class="lens" transform="translate({@shift.x} {@shift.y}) scale({viewpoint.current.zoom})">
        <g class="drawing"><Figures figures={picture.figures} is_tinted={choices.is_tinted}/></g>
        <Highlight/>
        <Pencil/>
      </g>
    </svg>
    <Tools/>
    if cluster.crystals.is_empty() and not pencil.is_drawing {
      <p class="invitation">"Make a quick stroke," <br/> "and it hardens into a crystal."</p>
    }
    <figcaption>
      <strong>{caption.of(cluster.crystals)}</strong>
      <small>{gesture.tool.hint}</small>
    </figcaption>
  </figure>
}

view Highlight() {
  index = cluster.selection else return
  chosen = picture.figures.get(index) else return

  <g class="highlight">
    for tint in chosen.tints { <path class="glaze" d={tint.data}/> }
    for ink in chosen.inks {
      if ink.nib is :outline | :creases { <path class="edge" d={ink.data}/> }
    }
  </g>
}

// The stroke that's being made, and the ghost of its crystal.
view Pencil() {
  if pencil.preview is some(ghost) {
    <g class="preview">
      <Figures
        figures={figure.draw(Recipe.plain([ghost], viewpoint.turn, choices.lamp))}
        is_tinted={choices.is_tinted}
      />
    </g>
  }
  if pencil.trail.size > 1 {
    <path class="trail" class.spent={not pencil.is_drawing} d={path_data.through(pencil.trail)}/>
  }
}
