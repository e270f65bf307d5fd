// The finished drawing: for each crystal, the paths that the page shows and a saved file holds.
import extra/space { Quat }
import ../minerals/crystal { Crystal }
import ./light { Light }
import ./edges
import ./hatching { Style }
import ./path_data { of_dots, of_lines, of_polygons }
import ./scene { Scene }
import ./wash

// The pens, in the order that they're used.
pub table Nib | width: F64 {
  hatching    | 0.55
  stipple     | 1.15
  creases     | 1.0
  seams       | 1.3
  outline     | 1.9
}

// A tint is outlined this thickly in its own color, or hairlines would show between its pieces.
pub const tint_bleed = 0.6

pub data Ink { key nib: Nib, data: Text }
pub data Tint { key face: Int, color: wash.Color, data: Text }
pub data Figure { tints: List<Tint>, inks: List<Ink> }

// This is most of the page's work, so it's exported to run as Wasm.
export fn draw(crystals: [Crystal], turn: Quat<F64>, light: Light, style: Style) -> List<Figure> {
  seen = Scene(crystals, turn, light)
  List.filled_by(seen.bodies.size, index => draw_body(seen, index, style))
}

fn draw_body(seen: Scene, index: Int, chosen: Style) -> Figure {
  mineral = seen.bodies[index].crystal.habit.mineral

  // Dots make rock look rough beside the crystals.
  is_rough = mineral == :rock and chosen != :bare
  style: Style = if is_rough { :stippled } else { chosen }
  patches = hatching.patches(seen, index)
  shading = patches.flat_map(patch => patch.tone(style) + patch.shade(style))
  seams = patches.flat_map(patch => edges.seams(seen, index, patch.face))
  inks = [
    if style == :stippled {
      Ink { nib: :stipple, data: of_dots(shading) }
    } else {
      Ink { nib: :hatching, data: of_lines(shading) }
    },
    Ink { nib: :creases, data: of_lines(edges.creases(seen, index)) },
    Ink { nib: :seams, data: of_lines(seams) },
    Ink { nib: :outline, data: of_lines(edges.outline(seen, index)) },
  ]
  tints = patches.map(patch => Tint {
    face: patch.face.number,
    color: wash.color(mineral, patch),
    data: of_polygons(patch.shown),
  })

  Figure {
    tints: tints.filter(tint => not tint.data.is_empty()),
    inks: inks.filter(ink => not ink.data.is_empty()),
  }
}
