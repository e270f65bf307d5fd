// The lines where one face gives way to another.
import ../geometry/shadow { Shadow, is_among }
import ../geometry/shapes { Line, Vec }
import ../geometry/spans { Along, Span }
import ../geometry/surface { Edge }
import ./overshoot { Overshoot, lengthened }
import ./scene { Body, Face, Scene, is_drawn, piece }

// An edge of the outline is between a body's front and its back, and a crease is between two of its
// front faces.
table Kind | faces_in_front: Int {
  outline  | 1
  crease   | 2
}

pub fn outline(seen: Scene, index: Int, overshoot: Overshoot) -> List<Line> {
  visible_edges(seen, index, :outline, overshoot)
}

pub fn creases(seen: Scene, index: Int, overshoot: Overshoot) -> List<Line> {
  visible_edges(seen, index, :crease, overshoot)
}

// Where the outline's edges end, and where the creases do, whether they're hidden or not.
pub fn outline_ends(body: Body, overshoot: Overshoot) -> List<Vec> {
  ends_of(whole_edges(body, :outline, overshoot))
}

pub fn crease_ends(body: Body, overshoot: Overshoot) -> List<Vec> {
  ends_of(whole_edges(body, :crease, overshoot))
}

fn faces_shown(body: Body, edge: Edge) -> Int {
  [edge.left, edge.right].count(face => body.shows(face))
}

// Whether what's drawn is a stretch of a body's line, of which no other body hides any point.
spec fn is_unhidden(drawn: Line, line: Line, seen: Scene, index: Int) -> Bool {
  any span: Span {
    identical(drawn, piece(line, span)) and every at: Along {
      if span.has(at) { not seen.others_hide(index, line.at(at)) }
    }
  }
}

// Whether what's drawn has every point of a body's line that's in view past the other bodies.
spec fn is_complete(drawn: [Line], line: Line, seen: Scene, index: Int) -> Bool {
  every at: Along {
    if seen.others_spare(index, line.at(at)) { is_drawn(line, at, drawn) }
  }
}

fn visible_edges(seen: Scene, index: Int, kind: Kind, overshoot: Overshoot) -> List<Line> {
  require 0 <= index < seen.bodies.size
  spec shape = seen.bodies[index].solid()
  claim every drawn in result {
    any edge in shape.surface.edges {
      is_unhidden(drawn, lengthened(shape.line(edge), overshoot), seen, index)
    }
  }

  claim every edge in shape.surface.edges {
    if faces_shown(seen.bodies[index], edge) == kind.faces_in_front {
      is_complete(result, lengthened(shape.line(edge), overshoot), seen, index)
    }
  }

  visible_lines(seen, index, whole_edges(seen.bodies[index], kind, overshoot))
}

fn whole_edges(body: Body, kind: Kind, overshoot: Overshoot) -> List<Line> {
  spec shape = body.solid()
  claim every line in result {
    any edge in shape.surface.edges { identical(line, lengthened(shape.line(edge), overshoot)) }
  }

  claim every edge in shape.surface.edges {
    if faces_shown(body, edge) == kind.faces_in_front {
      any line in result { identical(line, lengthened(shape.line(edge), overshoot)) }
    }
  }

  var lines = List<Line>()
  for edge in body.solid().surface.edges {
    if faces_shown(body, edge) == kind.faces_in_front {
      lines.push(lengthened(body.solid().line(edge), overshoot))
    }
  }

  lines
}

fn ends_of(lines: [Line]) -> List<Vec> { lines.flat_map(line => [line.from, line.to]) }

fn visible_lines(seen: Scene, index: Int, lines: [Line]) -> List<Line> {
  claim every drawn in result {
    any line in lines { is_unhidden(drawn, line, seen, index) }
  }

  claim every line in lines { is_complete(result, line, seen, index) }

  // An overshoot can run behind a crystal that hides nothing of the body itself.
  ends = ends_of(lines)
  shadows = seen.shadows(seen.neighbors(index, ends))
  prove seen.is_matched_by(shadows, index, ends)
  var pieces = List<Line>()
  for number, line in lines {
    invariant every drawn in pieces {
      any each in lines { is_unhidden(drawn, each, seen, index) }
    }

    invariant every done in 0..number { is_complete(pieces, lines[done], seen, index) }

    pieces.append(visible_line(seen, index, line, ends, shadows))
  }

  pieces
}

fn visible_line(
  seen: Scene,
  index: Int,
  line: Line,
  ends: [Vec],
  shadows: [Frozen<Shadow>],
) -> List<Line> {
  proved require seen.is_matched_by(shadows, index, ends)
  proved require any end in ends { identical(end, line.from) }
  proved require any end in ends { identical(end, line.to) }
  claim every drawn in result { is_unhidden(drawn, line, seen, index) }
  claim is_complete(result, line, seen, index)

  pieces = scene.visible(line, shadows)
  proof shadow.line_is_among(ends, line)
  pieces
}

// The lines along which a body's face cuts into earlier bodies. Later ones draw their own.
pub fn seams(seen: Scene, index: Int, face: Face) -> List<Line> {
  var lines = List<Line>()
  for other in face.covered_by {
    if other > index { continue }
    body = seen.bodies[other]
    for number, plane in body.solid().planes {
      if not body.shows(number) { continue }
      cut = shapes.slice(face.polygon, plane) else continue
      seam = body.solid().part_in_face(number, cut) else continue
      lines.append(visible_seam(seen, face, other, seam))
    }
  }

  lines
}

// A seam is on the front of both of its bodies, so only a third can hide it.
fn visible_seam(seen: Scene, face: Face, other: Int, seam: Line) -> List<Line> {
  require face.covered_by.all(third => 0 <= third < seen.bodies.size)
  claim every drawn in result {
    any span: Span {
      identical(drawn, piece(seam, span)) and every at: Along {
        every third in face.covered_by {
          if span.has(at) and third != other { not seen.bodies[third].hidden.hides(seam.at(at)) }
        }
      }
    }
  }

  claim every at: Along {
    if (every third in face.covered_by {
      third == other or seen.bodies[third].hidden.spares(seam.at(at))
    }) {
      is_drawn(seam, at, result)
    }
  }

  scene.visible(seam, seen.shadows(face.covered_by.filter(third => third != other)))
}
