// Works out which way a mineral's faces point, from its unit cell and its symmetry. The crystal's
// c axis, which is the one that a stroke sets, runs along z.
import vectors { vec3 }
import extra/space { Quat }
import ../geometry/shapes { Vec }

// The lengths of the cell's edges, and its angles in degrees. At most one of those may be oblique,
// which covers every crystal system but the triclinic.
pub data Cell { a: F64, b: F64, c: F64, beta: F64 = 90.0, gamma: F64 = 90.0 }

pub type MillerIndices = (Int, Int, Int)

// The unit normal of the face with these indices.
pub fn Cell.normal(self, indices: MillerIndices) -> Vec {
  (beta, gamma) = (@beta.to_radians(), @gamma.to_radians())
  a = vec3(beta.sin(), 0.0, beta.cos()) * @a
  b = vec3(gamma.cos(), gamma.sin(), 0.0) * @b
  c = vec3(0.0, 0.0, @c)
  (h, k, l) = indices
  (b.cross(c) * F64(h) + c.cross(a) * F64(k) + a.cross(b) * F64(l)).normalize_or_zero()
}

// A move that leaves a crystal looking the same.
pub type Symmetry = turn(axis: Vec, fold: Int) | mirror(normal: Vec) | inversion

fn Symmetry.apply(self, direction: Vec) -> Vec {
  match self {
    :turn(axis, fold) => {
      angle = (360.0 / F64(fold)).to_radians()
      Quat.from_rotation_vector(axis.normalize_or_zero() * angle).rotate(direction)
    }
    :mirror(normal) => direction - normal * (2.0 * normal.dot(direction))
    :inversion => direction * -1.0
  }
}

// All the directions that the symmetries can take this one to, starting with itself.
pub fn repeats(direction: Vec, symmetries: [Symmetry]) -> List<Vec> {
  var found: List<Vec> = [direction], next = 0
  while next < found.size {
    for symmetry in symmetries {
      image = symmetry.apply(found[next])
      if found.all(known => (known - image).length() > 1e-6) { found.push(image) }
    }

    next += 1
  }

  found
}
