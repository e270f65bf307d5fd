// The paper that's drawn on.
import extra/space { Quat }
import ../drawing/caption
import ../drawing/figure
import ../drawing/path_data
import ../drawing/scene { Scene }
import ../state/cluster
import ../state/pen { sheet_size }
import ../state/picture
import ./figures { Figures }

pub view Sheet() {
  <figure class="sheet">
    <svg
      class="paper"
      viewBox="{-sheet_size / 2.0} {-sheet_size / 2.0} {sheet_size} {sheet_size}"
      role="img"
      aria-label="The sheet"
      on.pointerdown={pen.press(event)}
      on.pointermove={pen.move(event)}
      on.pointerup={pen.lift(event)}
      on.pointercancel={pen.cancel(event)}
    >
      <g class="drawing"><Figures figures={picture.figures}/></g>
      <Pencil/>
    </svg>
    if cluster.crystals.is_empty() and not pen.is_drawing {
      <p class="invitation">"Make a quick stroke," <br/> "and it hardens into a crystal."</p>
    }
    <figcaption>
      <strong>{caption.of(cluster.crystals)}</strong>
      <small>"Drag from a crystal's root to its tip."</small>
    </figcaption>
  </figure>
}

// The stroke that's being made, and the ghost of its crystal.
view Pencil() {
  if pen.preview is some(ghost) {
    <g class="preview">
      <Figures figures={figure.draw(Scene([scene.grow(ghost)], Quat.identity()), :bare)}/>
    </g>
  }
  if pen.trail.size > 1 {
    <path class="trail" class.spent={not pen.is_drawing} d={path_data.through(pen.trail)}/>
  }
}
