import vectors { vec2 }
import ./ray_casting { hit, scatter, tangle }

test "the pointer touches the body that a ray hits first" {
  seed = each(0..10)
  seen = tangle(seed)
  for spot in scatter(seed, 200) {
    (touched, expected) = (seen.touch(vec2(spot.x, -spot.y)), hit(seen, spot))
    expect touched?.body == expected?.body
    expect (touched?.front else 0.0).is_near(expected?.depth else 0.0, 1e-6)
  }
}
