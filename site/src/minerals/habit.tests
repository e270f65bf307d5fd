import extra/space

test "every habit of every mineral is closed, with all its faces" {
  set_time_limit(120s)
  mineral = Mineral.all[each(0..Mineral.all.size)]
  for thickness in mineral.slimmest..=mineral.stoutest {
    for variation in 0..variations {
      shape = Habit { mineral, thickness, variation }.shape()
      expect shape.planes.size == facets(mineral).size
      expect shape.corners.size - shape.surface.edges.size + shape.planes.size == 2
      expect shape.corners.all(corner => shape.planes.all(plane => plane.height(corner) < 1e-9))
    }
  }
}

test "a shape is one unit long, and about as wide as its thickness says" {
  mineral = Mineral.all[each(0..Mineral.all.size)]
  habit = nearest(mineral, each(0, 40, 1000))
  corners = habit.shape().corners
  expect extent(corners, vec3(0.0, 0.0, 1.0)).is_near(1.0, 1e-9)

  // A prism is wider across its corners than across its faces.
  width = (extent(corners, vec3(1.0, 0.0, 0.0)) + extent(corners, vec3(0.0, 1.0, 0.0))) / 2.0
  expect 0.9 < width * 100.0 / F64(habit.thickness) < 1.25
}

fn extent(corners: [Vec], direction: Vec) -> F64 {
  reaches = corners.map(corner => corner.dot(direction)).sorted()
  reaches[reaches.size - 1] - reaches[0]
}

// The least angle between a face of one form and a different face of another, in degrees.
fn least_angle(mineral: Mineral, first: Str, second: Str) -> F64 {
  all = facets(mineral)
  from = all.first_where(facet => facet.letter == first) else panic("no such form")
  others = all.filter(facet => facet.letter == second and facet != from)
  others.map(to => space.angle_between(from.normal, to.normal).to_degrees()).min() else 0.0
}

test "the angles are within two minutes of arc of the handbooks'" {
  measured: List<(Mineral, Str, Str, Int, Int)> = [
    (:quartz, "m", "m", 60, 0),
    (:quartz, "m", "r", 38, 13),
    (:quartz, "r", "z", 46, 16),
    (:quartz, "r", "r", 85, 46),
    (:beryl, "c", "p", 29, 57),
    (:beryl, "c", "s", 44, 56),
    (:tourmaline, "r", "r", 46, 52),
    (:tourmaline, "o", "o", 77, 0),
    (:topaz, "m", "m", 55, 43),
    (:topaz, "c", "u", 45, 35),
    (:zircon, "m", "p", 47, 50),
    (:zircon, "p", "p", 56, 40),
    (:calcite, "r", "r", 74, 55),
    (:calcite, "v", "v", 35, 36),
    (:gypsum, "m", "m", 68, 30),
    (:gypsum, "l", "l", 36, 12),
    (:pyrite, "a", "o", 54, 44),
    (:garnet, "d", "d", 60, 0),
    (:garnet, "d", "n", 30, 0),
  ]
  for (mineral, first, second, degrees, minutes) in measured {
    expect (least_angle(mineral, first, second) * 60.0).is_near(F64(degrees * 60 + minutes), 2.0)
  }
}

test "symmetry gives each mineral the right number of faces" {
  expect Mineral.all.map(mineral => facets(mineral).size)
    == [18, 32, 18, 22, 16, 24, 10, 14, 36, 24]
}
