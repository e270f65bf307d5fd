import vectors { vec3 }
import ./blocks { block }

const viewer = vec3(0.0, 0.0, 1.0)

// What shows of a line behind some cubes that are 20 wide, in percentages of its length.
fn shown(from: Vec, to: Vec, centers: [Vec], toward: Vec = viewer) -> List<(F64, F64)> {
  shadows = centers.map(center => Frozen.of(cast(Frozen.of(block(center, 10.0)), toward)))
  uncovered(Line { from, to }, shadows).map(span => (percent(span.from), percent(span.to)))
}

fn percent(fraction: F64) -> F64 { (fraction * 100.0).round_to(6) }

test "a line is hidden where it's inside or behind a cube" {
  depth = each(9.0, 0.0, -500.0)
  expect shown(vec3(-50.0, 0.0, depth), vec3(50.0, 0.0, depth), [Vec.zero()])
    == [(0.0, 40.0), (60.0, 100.0)]
}

test "a line that's in front of a cube, or beside it, is whole" {
  (y, z) = each((0.0, 11.0), (11.0, -50.0))
  expect shown(vec3(-50.0, y, z), vec3(50.0, y, z), [Vec.zero()]) == [(0.0, 100.0)]
}

test "a line shows from where it comes out through a face" {
  expect shown(vec3(0.0, 0.0, 0.0), vec3(4.0, 0.0, 40.0), [Vec.zero()]) == [(25.0, 100.0)]
}

test "each cube takes its own bite, and the bites may overlap" {
  centers = [vec3(30.0, 0.0, 0.0), vec3(-20.0, 0.0, 50.0), vec3(-10.0, 0.0, 0.0)]
  expect shown(vec3(-50.0, 0.0, 0.0), vec3(50.0, 0.0, 0.0), centers)
    == [(0.0, 20.0), (50.0, 70.0), (90.0, 100.0)]
}

test "a light from the side throws the shadow the other way" {
  light = vec3(0.6, 0.0, 0.6)
  expect shown(vec3(-50.0, 0.0, -20.0), vec3(50.0, 0.0, -20.0), [Vec.zero()], toward: light)
    == [(0.0, 10.0), (50.0, 100.0)]
}
