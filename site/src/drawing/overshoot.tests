import vectors { vec3 }
import ../geometry/shapes { Vec }

test "an edge gains the overshoot on paper at each end, or a quarter of itself if that's less" {
  (before, after) = each((200.0, 216.0), (40.0, 56.0), (32.0, 48.0), (20.0, 30.0), (12.0, 18.0))
  from = vec3(5.0, -7.0, 11.0)
  edge = Line { from, to: from + vec3(0.6 * before, -0.8 * before, each(0.0, 300.0, -300.0)) }
  line = lengthened(edge, 8)
  expect (line.at(0.5) - edge.at(0.5)).length() < 1e-9
  expect ((line.to - line.from) - (edge.to - edge.from) * (after / before)).length() < 1e-9
}

test "an edge that's seen end on stays a point" {
  line = lengthened(Line { from: Vec.zero(), to: vec3(0.0, 0.0, 400.0) }, each(0, 1, 12))
  expect line.from.xy() == Vec.zero().xy() and line.to.xy() == Vec.zero().xy()
}
