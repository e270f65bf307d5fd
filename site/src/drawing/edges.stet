// The lines where one face gives way to another.
import ../geometry/shapes { Line }
import ./scene { Face, Scene }

// The edges between a body's front and its back.
pub fn outline(seen: Scene, index: Int) -> List<Line> { visible_edges(seen, index, 1) }

// The edges between two of a body's front faces.
pub fn creases(seen: Scene, index: Int) -> List<Line> { visible_edges(seen, index, 2) }

fn visible_edges(seen: Scene, index: Int, faces_in_front: Int) -> List<Line> {
  body = seen.bodies[index]
  shadows = seen.shadows(seen.neighbors(index))
  body.solid().surface.edges
    .filter(edge => [edge.left, edge.right].count(face => body.shows(face)) == faces_in_front)
    .flat_map(edge => scene.visible(body.solid().line(edge), shadows))
}

// The lines along which a body's face cuts into earlier bodies. Later ones draw their own.
pub fn seams(seen: Scene, index: Int, face: Face) -> List<Line> {
  var lines = List<Line>()
  for other in face.covered_by {
    if other > index { continue }
    body = seen.bodies[other]
    for number, plane in body.solid().planes {
      if not body.shows(number) { continue }
      cut = shapes.slice(face.polygon, plane) else continue
      seam = body.solid().part_in_face(number, cut) else continue

      // The seam is on the front of both bodies, so only a third can hide it.
      thirds = face.covered_by.filter(third => third != other)
      lines.append(scene.visible(seam, seen.shadows(thirds)))
    }
  }

  lines
}
