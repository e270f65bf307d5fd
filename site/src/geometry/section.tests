import vectors { vec2, vec3 }
import extra/space { Quat }
import ./blocks { block }
import ./shapes { Vec }

fn cut_across(solid: Solid) -> Section {
  cut(solid, vec2(-100.0, 0.0), vec2(-90.0, 0.0)) else panic("it's under the line")
}

fn runs(interval: Interval, low: F64, high: F64) -> Bool {
  interval.low.is_near(low, 1e-6) and interval.high.is_near(high, 1e-6)
}

// A cube with an edge toward the viewer, whose section reaches 10 each way from the origin.
fn diamond() -> Section {
  turn = Quat.from_rotation_vector(vec3(0.0, 45.0.to_radians(), 0.0))
  cut_across(block(Vec.zero(), 50.0.sqrt()).placed(1.0, turn, Vec.zero()))
}

test "a section is measured from the line's start, and has depths right out to its ends" {
  expect runs(diamond().stretch, 90.0, 110.0)
  expect runs(diamond().depths(94.0), -4.0, 4.0)
  expect runs(diamond().depths(diamond().stretch.high), 0.0, 0.0)
}

test "a line cuts only the solids that it's over, with y running down" {
  high = block(vec3(0.0, 50.0, 0.0), 10.0)
  expect cut(high, vec2(0.0, -50.0), vec2(1.0, -50.0)) is not none
  expect cut(high, vec2(0.0, 50.0), vec2(1.0, 50.0)) is none
}

test "only the part that's over another section can be lifted into it" {
  // The cube covers the diamond's last 3 units, and its depths run from 80 to 120.
  cube = cut_across(block(vec3(27.0, 0.0, 100.0), 20.0))
  expect runs(diamond().lifts_into(cube), 77.0, 123.0)
  expect runs(cube.lifts_into(diamond()), -123.0, -77.0)
}

test "a cube is flush with a ridge inside it once it has sunk to the ridge's top" {
  cube = cut_across(block(Vec.zero(), 50.0))
  expect cube.lift_flush_with(diamond()).is_near(-40.0, 1e-6)
}
