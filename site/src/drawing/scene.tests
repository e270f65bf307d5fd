import vectors { vec2 }
import ../minerals/crystal { Degrees }
import ../sketching/camera { Camera, Pitch }
import ../minerals/habit { Habit }
import ./figure
import ./awkward { Pose, posed, spots_on }
import ./ray_casting { hit, scatter, tangle }
import ./recipe { Recipe }

fn expect_right_touches(seen: Scene, spots: [Spot]) {
  for spot in spots {
    (touched, expected) = (seen.touch(vec2(spot.x, -spot.y)), hit(seen, spot))
    expect touched?.body == expected?.body
    expect (touched?.front else 0.0).is_near(expected?.depth else 0.0, 1e-6)
  }
}

test "the pointer touches the body that a ray hits first" {
  seed = each(0..10)
  expect_right_touches(tangle(seed), scatter(seed, 200))
}

test "it does so in an awkward cluster too" (pose: Pose, seed: Int) {
  seen = posed(pose, seed)
  expect_right_touches(seen, spots_on(seen, seed, 200))
}

// The rays are shot at the bodies, so they wouldn't notice one that had strayed from its crystal.
test "even the last body on a sheet swells by under a tenth of a unit, and outward all round" {
  (crystals, turn) = awkward.cluster(:distant, each(0..40))
  for crystal in crystals {
    swollen = Body(79, crystal, crystal.solid(), turn, Light {}).solid()
    for number, corner in crystal.solid().corners.map(corner => turn.rotate(corner)) {
      expect (swollen.corners[number] - corner).length() < 0.1
      expect swollen.planes.all(plane => plane.height(corner) < 0.0)
    }
  }
}

// The proofs' limits are checked as the page runs, and a crystal that broke one would blank it.
test "the limits leave room for any crystal, in any corner of the paper and from any side" (
  habit: Habit,
  bearing: Degrees,
  lean: Degrees,
  twist: Degrees,
  yaw: Degrees,
  pitch: Pitch,
  corner: (Bool, Bool, Bool),
) {
  [x, y, z] = [corner.0, corner.1, corner.2].map(is_high => if is_high {
    crystal.farthest
  } else {
    -crystal.farthest
  }) else panic("there are three")

  cluster = [crystal.shortest, crystal.longest].map(length => Crystal {
    habit,
    length,
    root: vec3(x, y, z),
    bearing,
    lean,
    twist,
  })

  expect figure.draw(Recipe.plain(cluster, Camera { yaw, pitch }.turn(), Light {}))[1].inks
    .any(ink => ink.nib == :outline)
}
