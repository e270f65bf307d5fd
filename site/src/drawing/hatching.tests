import random
import extra/space { Quat }
import ../geometry/blocks { block }
import ../minerals/crystal { Crystal }
import ./awkward { Pose, posed, spots_on }
import ./light { Light }
import ./ray_casting { face_at, from_the_front, hit, is_in_view, tangle }

// Returns how many lines it checked.
fn check_shading(seen: Scene, style: Style, pen: F64? = none) -> Int {
  var checked = 0
  for index in 0..seen.bodies.size {
    for usual in patches(seen, index) {
      patch = if pen is some(width) { usual.for_pen(width) } else { usual }
      for line in patch.tone(style) + patch.shade(style) {
        for point in [line.at(0.01), line.at(0.5), line.at(0.99)] {
          expect is_in_view(seen, point) and face_at(seen, point.xy()) == (index, patch.face.number)
        }

        checked += 1
      }
    }
  }

  checked
}

test "all of the shading is in view, and on its own face" {
  style = each(Style.feathered, Style.ruled, Style.stippled)
  expect check_shading(tangle(each(0..6)), style) > 100
}

test "with a fine pen or a broad one too, all of the shading is in view, and on its own face" {
  style = each(Style.feathered, Style.ruled, Style.stippled)
  expect check_shading(tangle(each(0..3)), style, pen: each(0.2, 6.0)) > 10
}

test "an awkward cluster has no stray shading" (pose: Pose, seed: Int) {
  expect check_shading(posed(pose, seed), :ruled) > 0
}

fn ink_of(patch: Patch) -> F64 {
  (patch.tone(:ruled) + patch.shade(:ruled)).sum(line => line.length())
}

test "a face is shaded as it would be against every other body's whole shadows" (
  pose: Pose,
  seed: Int,
  lamp: Light,
) {
  (crystals, turn) = awkward.cluster(pose, seed)
  seen = Scene(crystals, turn, lamp)
  for index in 0..seen.bodies.size {
    others = seen.bodies[..index] + seen.bodies[index + 1..]
    (hidden, unlit) = (others.map(body => body.hidden), others.map(body => body.unlit))
    for patch in patches(seen, index) {
      expect ink_of(patch).is_near(ink_of(Patch { ..patch, hidden, unlit }), 1e-3)
    }
  }
}

test "a spot is in a cast shadow just when a ray from the lamp can't reach it" (
  pose: Pose,
  seed: Int,
  lamp: Light,
) {
  (crystals, turn) = awkward.cluster(pose, seed)
  seen = Scene(crystals, turn, lamp)
  swing = Quat.rotation_between(lamp.toward(), vec3(0.0, 0.0, 1.0)) else panic("neither is zero")
  from_lamp = Scene(crystals, swing.times(turn))
  all = List.filled_by(seen.bodies.size, index => patches(seen, index))
  for spot in spots_on(seen, seed, 200) {
    found = hit(seen, spot) else continue
    patch = all[found.body].first_where(each => each.face.number == found.face)
      else panic("a face that shows has a patch")
    if patch.face.normal.dot(seen.light) < 1e-6 { continue }
    point = vec3(spot.x, spot.y, found.depth)
    is_lit = not shadow.uncovered(Line { from: point, to: point }, patch.unlit).is_empty()
    expect is_lit == (face_at(from_lamp, swing.rotate(point).xy()) == (found.body, found.face))
  }
}

// The front of a cube that's 200 wide, lit from the left.
fn wall(height: light.Height) -> Patch {
  patches(from_the_front([block(Vec.zero(), 100.0)], Light { direction: 270, height }), 0)[0]
}

test "a face gets more ink as the light leaves it, and none while it looks at the light" {
  style = each(Style.feathered, Style.ruled, Style.stippled)
  amounts = [90, 50, 35, 20, 5].map(height => wall(height).tone(style).sum(line => line.length()))
  expect amounts[0] == 0.0
  for index in 1..amounts.size { expect amounts[index] > amounts[index - 1] }
}

test "a face is crossed once it's turned from the light" {
  expect wall(1).shade(:ruled).is_empty()

  // Lines that are 3.4 apart over 200 by 200 come to 11,765 in all.
  expect wall(0).shade(:ruled).sum(line => line.length()).is_near(11765.0, 20.0)
}

test "a bare drawing has no shading" {
  expect wall(0).tone(:bare).is_empty() and wall(0).shade(:bare).is_empty()
}

test "a cube throws its shadow away from the light" {
  // It's 20 wide, and floats 30 to 50 above the face. So the shadow is 30 to 50 to its right.
  cubes = [block(Vec.zero(), 100.0), block(vec3(0.0, 0.0, 140.0), 10.0)]
  seen = from_the_front(cubes, Light { direction: 270, height: 45 })
  lines = patches(seen, 0)[0].shade(:ruled)
  for line in lines {
    expect [line.from, line.to].all(end => 19.99 < end.x < 60.01 and end.y.abs() < 10.01)
  }

  expect lines.sum(line => line.length()).is_near(40.0 * 20.0 / 3.4, 3.0)
  expect patches(seen, 1)[0].shade(:ruled).is_empty()
}

test "no crumb of shading is left where an edge-on face ends both of its shadows" {
  expect check_shading(posed(:edge_on, -5), :ruled) > 100
}

// How far a line is to one side of another, on paper.
fn aside(line: Line, from: Line) -> F64 {
  (from.to - from.from).xy().normalize_or_zero().cross((line.from - from.from).xy())
}

// The gaps between the rows that some parallel lines are on.
fn gaps_of(lines: [Line]) -> List<F64> {
  longest = lines.max_by(line => (line.to - line.from).xy().length()) else return []
  offsets = lines.map(line => aside(line, longest)).sorted()
  List.filled_by(offsets.size - 1, at => offsets[at + 1] - offsets[at]).filter(gap => gap > 1e-4)
}

test "with any pen, the lines of one set on a face are at least three pens apart" (
  pose: Pose,
  seed: Int,
  lamp: Light,
) {
  (crystals, turn) = awkward.cluster(pose, seed)
  seen = Scene(crystals, turn, lamp)
  for index in 0..seen.bodies.size {
    for patch in patches(seen, index) {
      for (pen, style) in [(0.3, Style.ruled), (0.7, Style.feathered), (4.0, Style.ruled)] {
        fine = patch.for_pen(pen)
        expect (gaps_of(fine.tone(style)) + gaps_of(fine.shade(style))).all(gap => gap >= 3.0 * pen)
      }
    }
  }
}

test "half the pen has half the gaps, and so four times the dots" {
  (wide, fine) = (wall(0).for_pen(0.5), wall(0).for_pen(0.25))
  for style in [Style.feathered, Style.ruled] {
    for (one, other) in [
      (wide.tone(style), fine.tone(style)),
      (wide.shade(style), fine.shade(style)),
    ] {
      expect gaps_of(other).all(gap => gap.is_near(gaps_of(one)[0] / 2.0, 1e-6))
    }
  }

  expect (F64(fine.tone(:stippled).size) / F64(wide.tone(:stippled).size)).is_near(4.0, 0.1)
  expect (F64(fine.shade(:stippled).size) / F64(wide.shade(:stippled).size)).is_near(4.0, 0.1)
}

test "a crystal is wholly hidden just when no ray from the viewer reaches it" {
  var chance = random.new(1), reached = 0
  for seed in 0..200 {
    others = tangle(seed).bodies.map(body => body.crystal)
    root = vec3(chance.normal(), chance.normal(), chance.normal()) * 20.0
    small = Crystal { ..others[chance.below(5)], root, length: 16.0 + 30.0 * chance.float() }
    seen = Scene(others + [small], Quat.identity())

    // The rays go at its corners, between them, and at whatever is said to show.
    corners = seen.bodies[5].solid().corners
    aims = List.filled_by(
      60,
      _ => corners[chance.below(corners.size)].mix(
        corners[chance.below(corners.size)],
        chance.float(),
      ),
    )
      + corners.map(corner => corner.mix(small.center(), 0.001))
      + patches(seen, 5).flat_map(patch => patch.shown.map(piece => shapes.middle(piece)))
    is_reached = aims.any(aim => hit(seen, aim.xy())?.body == 5)
    expect is_wholly_hidden(seen, 5) == not is_reached
    if is_reached { reached += 1 }
  }

  expect 40 < reached < 160
}
