import ../geometry/blocks { block }
import ./awkward { Pose, posed }
import ./light { Light }
import ./ray_casting { face_at, from_the_front, is_in_view, tangle }

// Returns how many lines it checked.
fn check_shading(seen: Scene, style: Style) -> Int {
  var checked = 0
  for index in 0..seen.bodies.size {
    for patch in patches(seen, index) {
      for line in patch.tone(style) + patch.shade(style) {
        for point in [line.at(0.01), line.at(0.5), line.at(0.99)] {
          expect is_in_view(seen, point) and face_at(seen, point.xy()) == (index, patch.face.number)
        }

        checked += 1
      }
    }
  }

  checked
}

test "all of the shading is in view, and on its own face" {
  style = each(Style.feathered, Style.ruled, Style.stippled)
  expect check_shading(tangle(each(0..6)), style) > 100
}

test "an awkward cluster has no stray shading" (pose: Pose, seed: Int) {
  expect check_shading(posed(pose, seed), :ruled) > 0
}

// The front of a cube that's 200 wide, lit from the left.
fn wall(height: light.Height) -> Patch {
  patches(from_the_front([block(Vec.zero(), 100.0)], Light { direction: 270, height }), 0)[0]
}

test "a face gets more ink as the light leaves it, and none while it looks at the light" {
  style = each(Style.feathered, Style.ruled, Style.stippled)
  amounts = [90, 50, 35, 20, 5].map(height => wall(height).tone(style).sum(line => line.length()))
  expect amounts[0] == 0.0
  for index in 1..amounts.size { expect amounts[index] > amounts[index - 1] }
}

test "a face is crossed once it's turned from the light" {
  expect wall(1).shade(:ruled).is_empty()

  // Lines that are 3.4 apart over 200 by 200 come to 11,765 in all.
  expect wall(0).shade(:ruled).sum(line => line.length()).is_near(11765.0, 20.0)
}

test "a bare drawing has no shading" {
  expect wall(0).tone(:bare).is_empty() and wall(0).shade(:bare).is_empty()
}

test "a cube throws its shadow away from the light" {
  // It's 20 wide, and floats 30 to 50 above the face. So the shadow is 30 to 50 to its right.
  cubes = [block(Vec.zero(), 100.0), block(vec3(0.0, 0.0, 140.0), 10.0)]
  seen = from_the_front(cubes, Light { direction: 270, height: 45 })
  lines = patches(seen, 0)[0].shade(:ruled)
  for line in lines {
    expect [line.from, line.to].all(end => 19.99 < end.x < 60.01 and end.y.abs() < 10.01)
  }

  expect lines.sum(line => line.length()).is_near(40.0 * 20.0 / 3.4, 3.0)
  expect patches(seen, 1)[0].shade(:ruled).is_empty()
}

test "no crumb of shading is left where an edge-on face ends both of its shadows" {
  expect check_shading(posed(:edge_on, -5), :ruled) > 100
}
