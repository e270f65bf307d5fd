// The finished drawing: for each crystal, the paths that the page shows and a saved file holds.
import ../geometry/shapes { Line }
import ./edges
import ./hatching { Patch, Style }
import ./path_data { of_dots, of_lines, of_polygons }
import ./recipe { Recipe }
import ./scene { Scene }
import ./wash

// The pens, in the order that they're used. On a print, each is `pens` times the chosen pen's
// width.
pub table Nib | width: F64         | pens: F64 {
  hatching    | hatching.sheet_pen | 1.0
  stipple     | 1.15               | 2.0
  creases     | 1.0                | 1.4
  seams       | 1.3                | 1.4
  outline     | 1.9                | 2.0
}

// A tint is outlined this thickly in its own color, or hairlines would show between its pieces.
pub const tint_bleed = 0.6

pub data Ink { key nib: Nib, data: Text }
pub data Tint { key face: Int, color: wash.Color, data: Text }
pub data Figure { tints: List<Tint>, inks: List<Ink> }

// This is most of the page's work, so it's exported to run as Wasm.
export fn draw(recipe: Recipe) -> List<Figure> {
  seen = recipe.scene()
  List.filled_by(seen.bodies.size, index => draw_body(recipe, seen, index))
}

fn draw_body(recipe: Recipe, seen: Scene, index: Int) -> Figure {
  patches = hatching.patches(seen, index)
  inks = trace_body(recipe, seen, index, patches).map(traced => Ink {
    nib: traced.nib,
    data: if traced.nib == :stipple { of_dots(traced.lines) } else { of_lines(traced.lines) },
  })

  tints = patches.map(patch => Tint {
    face: patch.face.number,
    color: wash.color(seen.bodies[index].crystal.habit.mineral, patch),
    data: of_polygons(patch.shown),
  })

  Figure {
    tints: tints.filter(tint => not tint.data.is_empty()),
    inks: inks.filter(ink => not ink.data.is_empty()),
  }
}

pub data Tracing { nib: Nib, lines: List<Line> }

// All of a body's lines that show, for the sheet or for a print.
pub fn trace_body(recipe: Recipe, seen: Scene, index: Int, patches: [Patch]) -> List<Tracing> {
  // Dots make rock look rough beside the crystals.
  is_rough = seen.bodies[index].crystal.habit.mineral == :rock and recipe.style != :bare
  style: Style = if is_rough { :stippled } else { recipe.style }
  [
    Tracing {
      nib: if style == :stippled { :stipple } else { :hatching },
      lines: patches.flat_map(patch => patch.tone(style) + patch.shade(style)),
    },
    Tracing { nib: :creases, lines: edges.creases(seen, index, recipe.overshoot) },
    Tracing { nib: :seams, lines: patches.flat_map(patch => edges.seams(seen, index, patch.face)) },
    Tracing { nib: :outline, lines: edges.outline(seen, index, recipe.overshoot) },
  ]
}
