import ../geometry/blocks { block }
import ../geometry/shapes { Spot, Vec }
import ./awkward { Pose, posed, spots_on }
import ./scene { Scene }
import ./light { Light }
import ./ray_casting { face_at, from_the_front, scatter, tangle }

fn surrounds(polygon: [Vec], spot: Spot) -> Bool {
  // A piece that has shrunk to a point has no side for a spot to be outside of.
  if polygon.all(corner => corner.x < spot.x) or polygon.all(corner => corner.x > spot.x) {
    return false
  }

  for index in 0..polygon.size {
    side = shapes.side(polygon, index)
    if (side.to - side.from).xy().cross(spot - side.from.xy()) < -1e-9 { return false }
  }

  true
}

fn expect_right_tints(seen: Scene, spots: [Spot]) {
  var tinted = List<((Int, Int), List<Vec>)>()
  for index in 0..seen.bodies.size {
    for patch in hatching.patches(seen, index) {
      for piece in patch.shown { tinted.push(((index, patch.face.number), piece)) }
    }
  }

  for spot in spots {
    faces = tinted.filter(((_, piece)) => surrounds(piece, spot)).map(((face, _)) => face)
    expect faces.size <= 1 and faces.first() == face_at(seen, spot)
  }
}

test "each spot is tinted once, for the face that shows there, and bare paper isn't" {
  seed = each(0..20)
  expect_right_tints(tangle(seed), scatter(seed, 300))
}

test "an awkward cluster is tinted once too" (pose: Pose, seed: Int) {
  seen = posed(pose, seed)
  expect_right_tints(seen, spots_on(seen, seed, 300))
}

test "a face's tint deepens as the light leaves it" {
  (height, expected) = each((90, (235, 228, 245)), (0, (173, 144, 212)))
  seen = from_the_front([block(Vec.zero(), 10.0)], Light { height })
  expect color(:quartz, hatching.patches(seen, 0)[0]) == expected
}
