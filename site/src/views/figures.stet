// Puts a drawing's paths on the page.
import ../drawing/figure { Figure, Tint }

pub view Figures(figures: [Figure], is_tinted: Bool = true) {
  // All the tints go down first, so that none covers half of a neighbor's line.
  if is_tinted {
    <g class="tints" stroke-width={figure.tint_bleed} stroke-linejoin="round">
      for index, drawn in figures key index {
        for tint in drawn.tints { <TintPath tint={tint}/> }
      }
    </g>
  }
  <g class="inks">
    for index, drawn in figures key index {
      <g>
        for ink in drawn.inks {
          <path class={ink.nib.name} d={ink.data} stroke-width={ink.nib.width}/>
        }
      </g>
    }
  </g>
}

// Markup can't take a color as text, so this can't share its spelling with the saved file's.
pub view TintPath(tint: Tint) {
  (red, green, blue) = tint.color

  <path d={tint.data} fill="rgb({red},{green},{blue})" stroke="rgb({red},{green},{blue})"/>
}
