import vectors { vec3 }
import ./blocks { block, cube_planes }

fn counts(planes: [Plane]) -> (Int, Int, Int)? {
  solid = try carve(planes)
  (solid.corners.size, solid.surface.edges.size, solid.planes.size)
}

// A plane across the cube's corner at (1, 1, 1), on which x + y + z is `sum`.
fn across_corner(sum: F64) -> Plane {
  root = F64.sqrt(3.0)
  Plane { normal: vec3(1.0, 1.0, 1.0) / root, offset: sum / root }
}

test "six planes make a cube" { expect counts(cube_planes) == (8, 12, 6) }

test "cutting off a corner adds a triangle" {
  expect counts(cube_planes + [across_corner(2.5)]) == (10, 15, 7)
}

test "a cut that passes exactly through three corners makes no new ones" {
  expect counts(cube_planes + [across_corner(1.0)]) == (7, 12, 7)
}

test "planes that leave a side open make no solid" {
  expect counts(cube_planes[..each(0..6)]) is none
}

test "a plane that misses, or only touches, makes no solid" {
  expect counts(cube_planes + [across_corner(each(3.0, 4.0))]) is none
}

test "a placed solid's faces still lie in its planes, and wind counterclockwise" {
  turn = Quat.from_rotation_vector(vec3(0.3, -1.1, 0.7))
  placed = block(vec3(1.0, 2.0, 3.0), 5.0).placed(7.0, turn, vec3(10.0, -20.0, 30.0))
  for index, plane in placed.planes {
    face = placed.face(index)
    expect face.all(corner => plane.height(corner).abs() < 1e-9)
    expect (face[1] - face[0]).cross(face[2] - face[1]).dot(plane.normal).is_near(4900.0, 1e-6)
  }
}

test "a plane whose normal isn't one unit long makes no solid, since its face would miss it" {
  expect counts(cube_planes.map(plane => Plane { ..plane, normal: plane.normal * 1.001 })) is none
}
