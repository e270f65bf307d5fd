// One crystal: a habit that has a size and a place.
import json { Json }
import vectors { vec3 }
import extra/space { Quat }
import ../geometry/shapes { Vec }
import ../geometry/solid { Solid }
import ./habit { Habit }

pub const shortest = 16.0
pub const longest = 1200.0

// How far from the middle of the paper a crystal may be rooted, along each axis.
pub const farthest = 4000.0

// How many crystals and rocks a sheet holds. With many more, the cluster would be slow to turn.
pub const most_crystals = 80

pub type Length = F64 where shortest <= it <= longest
pub type Degrees = F64 where -360.0 <= it <= 360.0

// It grows from `root`. As seen from the front, `bearing` is counterclockwise from the right, and
// `lean` is toward the viewer. `twist` is about the crystal's own axis.
pub data Crystal is Json {
  habit: Habit,
  length: Length,
  root: Vec,
  bearing: Degrees,
  lean: Degrees = 0.0,
  twist: Degrees = 0.0,
} where shapes.is_within(root, farthest)

// The crystal that grows from a root toward a tip, and stops short if that's too far. It's none if
// they're too close together, or the root is off the paper.
pub fn spanning(habit: Habit, root: Vec, tip: Vec, twist: Degrees) -> Crystal? {
  growth = tip - root
  if not shapes.is_within(root, farthest) { return none }
  Crystal {
    habit,
    length: try Length.of(min(growth.length(), longest)),
    root,
    bearing: growth.y.atan2(growth.x).to_degrees(),
    lean: growth.z.atan2(growth.xy().length()).to_degrees(),
    twist,
  }
}

fn Crystal.turn(self) -> Quat<F64> {
  about_z(@bearing).times(about_y(90.0 - @lean)).times(about_z(@twist))
}

fn about_y(degrees: F64) -> Quat<F64> {
  Quat.from_rotation_vector(vec3(0.0, degrees.to_radians(), 0.0))
}

fn about_z(degrees: F64) -> Quat<F64> {
  Quat.from_rotation_vector(vec3(0.0, 0.0, degrees.to_radians()))
}

pub fn Crystal.axis(self) -> Vec { @turn().rotate(vec3(0.0, 0.0, 1.0)) }
pub fn Crystal.tip(self) -> Vec { @root + @axis() * @length }
pub fn Crystal.center(self) -> Vec { @root + @axis() * (@length / 2.0) }

// The twist that brings one of the crystal's points round to face in a direction.
pub fn Crystal.twist_to_face(self, point: Vec, direction: Vec) -> Degrees {
  unturn = @turn().inverse()
  (now, wanted) = (unturn.rotate(point - @root).xy(), unturn.rotate(direction).xy())
  (@twist + now.cross(wanted).atan2(now.dot(wanted)).to_degrees()).floor_mod(360.0)
}

// It stays where it is if its root would leave the paper.
pub fn Crystal.move_by(edit self, distance: Vec) {
  if shapes.is_within(@root + distance, farthest) { @root += distance }
}

pub fn Crystal.solid(self) -> Solid { @habit.shape().placed(@length, @turn(), @root) }

// At any other size a crystal has the same faces, with the same angle between each two of them.
pub proof fn size_keeps_angles(crystal: Crystal, length: Length) {
  claim if crystal.solid() returns before {
    if (Crystal { ..crystal, length }).solid() returns after {
      after.surface == before.surface and has_same_angles(before, after)
    }
  }
}

spec fn has_same_angles(one: Solid, other: Solid) -> Bool {
  one.planes.size == other.planes.size and every first in 0..one.planes.size {
    every second in 0..one.planes.size {
      identical(one.angle(first, second), other.angle(first, second))
    }
  }
}
