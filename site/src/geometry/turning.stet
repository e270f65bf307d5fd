// Which quaternions turn a solid without warping it. They're made from sines and cosines, which the
// prover can't follow, so this is checked as the page runs.
import vectors { vec3 }
import extra/space { Quat }
import ./shapes { Vec, is_within }

part proofs/turning

// The proofs follow rounding errors, so they need a limit on coordinates.
pub const limit = 1e4

pub fn is_rotation(turn: Quat<F64>) -> Bool {
  has_small_parts(turn) and turned_axes(turn).are_square()
}

fn has_small_parts(turn: Quat<F64>) -> Bool {
  [x, y, z, w] = turn.parts
  x.abs() <= 1.01 and y.abs() <= 1.01 and z.abs() <= 1.01 and w.abs() <= 1.01
}

data Axes { x: Vec, y: Vec, z: Vec }

fn turned_axes(turn: Quat<F64>) -> Axes {
  Axes {
    x: turn.rotate(vec3(1.0, 0.0, 0.0)),
    y: turn.rotate(vec3(0.0, 1.0, 0.0)),
    z: turn.rotate(vec3(0.0, 0.0, 1.0)),
  }
}

// Whether each is one unit long, and at right angles to the others.
fn Axes.are_square(self) -> Bool {
  is_within(@x, 2.0)
    and is_within(@y, 2.0)
    and is_within(@z, 2.0)
    and is_within(vec3(@x.dot(@x) - 1.0, @y.dot(@y) - 1.0, @z.dot(@z) - 1.0), 1e-13)
    and is_within(vec3(@x.dot(@y), @y.dot(@z), @z.dot(@x)), 1e-13)
}

expect is_rotation(Quat.from_rotation_vector(vec3(0.3, -1.1, 0.7)))
expect not is_rotation(Quat { parts: [0.6, 0.0, 0.0, 0.8000001] })

test "a few turns in a row are a rotation, however slight each is" {
  for step in 0..3000 {
    turn = Quat.from_rotation_vector(vec3(0.0, 8.0 * F64.pow(0.99, F64(step)), 0.0))
    expect is_rotation(turn.times(turn).times(turn).times(turn))
  }
}
