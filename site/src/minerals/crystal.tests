import ./catalog { Mineral }

fn upright(habit: Habit, length: Length) -> Crystal {
  Crystal { habit, length, root: vec3(10.0, 20.0, 30.0), bearing: 90.0, twist: 25.0 }
}

// Goes by the corners that are drawn, and not by the planes that the proof is about.
fn measured_normals(solid: Solid) -> List<Vec> {
  List.filled_by(solid.planes.size, index => {
    face = solid.face(index)
    center = shapes.middle(face)
    (face[0] - center).cross(face[1] - center).normalize_or_zero()
  })
}

test "the angles between the drawn faces are the same at any size and thickness" (
  mineral: Mineral,
  thickness: u8,
  variation: habit.Variation,
  length: Length,
) {
  usual = upright(habit.nearest(mineral, 30), 100.0).solid()
  normals = measured_normals(upright(habit.nearest(mineral, thickness, variation), length).solid())
  expect normals.size == usual.planes.size
  for first, one in normals {
    for second, other in normals {
      expect space.angle_between(one, other).to_degrees().is_near(usual.angle(first, second), 1e-4)
    }
  }
}

test "the bearing and the lean say where the tip is" {
  crystal = upright(habit.nearest(:quartz, 30), 200.0)
  expect (crystal.tip() - vec3(10.0, 220.0, 30.0)).length() < 1e-9
  leaning = Crystal { ..crystal, bearing: 180.0, lean: 30.0 }
  expect (leaning.tip() - vec3(-163.205, 20.0, 130.0)).length() < 1e-3
}

test "the solid reaches from the root to the tip" (mineral: Mineral) {
  heights = upright(habit.nearest(mineral, 30), 200.0).solid().corners.map(corner => corner.y)
  expect (heights.min() else 0.0).is_near(20.0, 1e-9)
  expect (heights.max() else 0.0).is_near(220.0, 1e-9)
}

test "a crystal spans two points, within the limits on its length" {
  (shape, root) = (habit.nearest(:beryl, 30), vec3(5.0, 6.0, 7.0))
  tip = vec3(-80.0, -40.0, 60.0)
  expect spanning(shape, root, tip, 10.0) is some(grown) and (grown.tip() - tip).length() < 1e-9
  expect spanning(shape, root, tip * 100.0, 0.0)?.length == 1200.0
  expect spanning(shape, root, root + vec3(15.0, 0.0, 0.0), 0.0) is none
  expect spanning(shape, root * 1000.0, tip, 0.0) is none
}
