// The lamp. It stays where it is on the paper while the cluster turns.
import json { Json }
import vectors { vec3 }
import ../geometry/shapes { Spot, Vec }

// Degrees clockwise from the top of the paper.
pub type Direction = Int where 0 <= it < 360

// Degrees up from the paper. At 90 the light comes from the viewer.
pub type Height = Int where 0 <= it <= 90

pub data Light is Json { direction: Direction = 305, height: Height = 38 }

// The unit vector that points at the light.
pub fn Light.toward(self) -> Vec {
  (around, up) = (F64(@direction).to_radians(), F64(@height).to_radians())
  vec3(up.cos() * around.sin(), up.cos() * around.cos(), up.sin())
}

// The light that shines straight onto this spot of a ball, whose radius is 1.
pub fn over(spot: Spot) -> Light {
  Light {
    direction: spot.x.atan2(-spot.y).to_degrees().round().to_int_clamped().floor_mod(360),
    height: min(spot.length(), 1.0).acos().to_degrees().round().to_int_clamped(0, 90),
  }
}

expect over(Spot { x: -0.5, y: 0.0 }) == Light { direction: 270, height: 60 }
expect over(Spot { x: 3.0, y: -3.0 }) == Light { direction: 45, height: 0 }
