// Cubes for tests whose answers are worked out by hand.
import vectors { vec3 }
import extra/space { Quat }
import ./shapes { Plane, Vec }
import ./solid { Solid }

pub const cube_planes: List<Plane> = [
  vec3(1.0, 0.0, 0.0),
  vec3(-1.0, 0.0, 0.0),
  vec3(0.0, 1.0, 0.0),
  vec3(0.0, -1.0, 0.0),
  vec3(0.0, 0.0, 1.0),
  vec3(0.0, 0.0, -1.0),
].map(normal => Plane { normal, offset: 1.0 })

// A cube that reaches `half` from its center along each axis.
pub fn block(center: Vec, half: F64) -> Solid {
  cube = solid.carve(cube_planes) else panic("a cube is closed")
  cube.placed(half, Quat.identity(), center)
}
