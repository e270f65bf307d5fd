// The lamp. It stays where it is on the paper while the cluster turns.
import json { Json }
import vectors { vec3 }
import ../geometry/shapes { Vec }

// Degrees clockwise from the top of the paper.
pub type Direction = Int where 0 <= it < 360

// Degrees up from the paper. At 90 the light comes from the viewer.
pub type Height = Int where 0 <= it <= 90

pub data Light is Json { direction: Direction = 305, height: Height = 38 }

// The unit vector that points at the light.
pub fn Light.toward(self) -> Vec {
  (around, up) = (F64(@direction).to_radians(), F64(@height).to_radians())
  vec3(up.cos() * around.sin(), up.cos() * around.cos(), up.sin())
}
