import ../geometry/blocks { block }
import ../geometry/shapes { Spot, Vec }
import ./light { Light }
import ./ray_casting { face_at, from_the_front, scatter, tangle }

fn surrounds(polygon: [Vec], spot: Spot) -> Bool {
  for index in 0..polygon.size {
    side = shapes.side(polygon, index)
    if (side.to - side.from).xy().cross(spot - side.from.xy()) < -1e-9 { return false }
  }

  true
}

test "each spot is tinted once, for the face that shows there, and bare paper isn't" {
  seed = each(0..20)
  seen = tangle(seed)
  var tinted = List<((Int, Int), List<Vec>)>()
  for index in 0..seen.bodies.size {
    for patch in hatching.patches(seen, index) {
      for piece in patch.shown { tinted.push(((index, patch.face.number), piece)) }
    }
  }

  for spot in scatter(seed, 300) {
    faces = tinted.filter(((_, piece)) => surrounds(piece, spot)).map(((face, _)) => face)
    expect faces.size <= 1 and faces.first() == face_at(seen, spot)
  }
}

test "a face's tint deepens as the light leaves it" {
  (height, expected) = each((90, (235, 228, 245)), (0, (173, 144, 212)))
  seen = from_the_front([block(Vec.zero(), 10.0)], Light { height })
  expect color(:quartz, hatching.patches(seen, 0)[0]) == expected
}
