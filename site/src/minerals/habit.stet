// The shape of a crystal, apart from its size and its place.
import json { Json }
import random
import vectors { vec3 }
import extra/space { Quat }
import ../geometry/shapes { Plane, Vec }
import ../geometry/solid { Solid }
import ./catalog { Mineral, Thickness }
import ./lattice

pub const variations = 6

// No two real crystals have faces of quite the same sizes, and this picks one way to differ.
pub type Variation = Int where 0 <= it < variations

// There are few enough habits that a test builds every one of them.
pub data Habit is Json { mineral: Mineral, thickness: Thickness, variation: Variation = 0 }
  where mineral.slimmest <= thickness <= mineral.stoutest

// The habit that comes nearest to this thickness, of those that the mineral grows in.
pub fn nearest(mineral: Mineral, thickness: Int, variation: Variation = 0) -> Habit {
  Habit { mineral, thickness: thickness.clamp(mineral.slimmest, mineral.stoutest), variation }
}

pub data Facet { letter: Text, normal: Vec, reach: F64 }

// A mineral's faces, in the order that each of its solids has them.
pub fn facets(mineral: Mineral) -> List<Facet> {
  structure = mineral.structure()
  structure.forms.flat_map(form => {
    normals = lattice.repeats(structure.cell.normal(form.indices), structure.symmetries)
    normals.map(normal => Facet { letter: form.letter, normal, reach: form.reach })
  })
}

// A slimmer crystal has its two ends further apart. Squeezing it instead would change its angles.
fn Habit.planes(self) -> List<Plane> {
  stretch = 100.0 / F64(@thickness) - 100.0 / F64(@mineral.stoutest)
  unevenness = @mineral.structure().unevenness
  var chance = random.new(@variation), planes = List<Plane>()
  for facet in facets(@mineral) {
    reach = facet.reach + unevenness * (2.0 * chance.float() - 1.0)
    planes.push(Plane { normal: facet.normal, offset: reach + stretch * facet.normal.z.abs() })
  }

  planes
}

// The solid, standing on the z axis from 0 to 1.
pub fn Habit.shape(self) -> Solid {
  carved = solid.carve(@planes()) else panic("every habit is closed")
  heights = carved.corners.map(corner => corner.z).sorted()
  (foot, length) = (heights[0], heights[heights.size - 1] - heights[0])
  carved.placed(1.0 / length, Quat.identity(), vec3(0.0, 0.0, -foot / length))
}
