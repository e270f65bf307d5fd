// The finished drawing: for each crystal, the paths that the page shows and a saved file holds.
import ./edges
import ./path_data { of_lines }
import ./scene { Scene }

// The pens, in the order that they're used.
pub table Nib | width: F64 {
  creases     | 1.0
  seams       | 1.3
  outline     | 1.9
}

pub data Ink { key nib: Nib, data: Text }
pub data Figure { inks: List<Ink> }

pub fn draw(seen: Scene) -> List<Figure> {
  List.filled_by(seen.bodies.size, index => draw_body(seen, index))
}

fn draw_body(seen: Scene, index: Int) -> Figure {
  faces = seen.front_faces(index)
  inks = [
    Ink { nib: :creases, data: of_lines(edges.creases(seen, index)) },
    Ink { nib: :seams, data: of_lines(faces.flat_map(face => edges.seams(seen, index, face))) },
    Ink { nib: :outline, data: of_lines(edges.outline(seen, index)) },
  ]
  Figure { inks: inks.filter(ink => not ink.data.is_empty()) }
}
