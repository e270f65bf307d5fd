import vectors { vec2 }

fn measure(points: [(F64, F64)]) -> (Spot, F64)? {
  stroke = try read(points.map(((x, y)) => vec2(x, y)))
  (stroke.to, stroke.wobble)
}

test "a straight stroke has no wobble" {
  expect measure([(10.0, 5.0), (10.0, 40.0), (10.0, 105.0)]) == (vec2(10.0, 105.0), 0.0)
}

test "a zigzag wobbles from its furthest left to its furthest right" {
  zigzag = [(0.0, 0.0), (20.0, 12.0), (50.0, -18.0), (80.0, 9.0), (100.0, 0.0)]
  expect measure(zigzag) == (vec2(100.0, 0.0), 30.0)
}

test "an outline that comes back to its start is aimed at its far end" {
  outline = [(0.0, 0.0), (-50.0, 20.0), (-100.0, 0.0), (-50.0, -20.0), (0.0, 1.0)]
  expect measure(outline) == (vec2(-100.0, 0.0), 40.0)
}

test "a small hook at the end doesn't shorten a stroke" {
  expect measure([(0.0, 0.0), (100.0, 0.0), (90.0, 0.0)]) == (vec2(100.0, 0.0), 0.0)
}

test "nothing, a dot and a nudge aren't strokes" {
  nudge = [(3.0, 3.0), (3.0, 3.0), (18.0, 3.0)]
  expect measure(nudge[..each(0..4)]) is none
}
