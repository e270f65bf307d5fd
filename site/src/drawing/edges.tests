import vectors { vec2, vec3 }
import extra/space { Quat }
import ../geometry/blocks { block }
import ../geometry/shapes { Spot, Vec }
import ../minerals/crystal { Crystal }
import ./awkward { Pose, posed, spots_on }
import ./figure
import ./light { Light }
import ./path_data
import ./ray_casting { face_at, from_the_front, is_in_view, scatter, tangle }

fn all_seams(seen: Scene, index: Int) -> List<Line> {
  seen.front_faces(index).flat_map(face => seams(seen, index, face))
}

fn all_lines(seen: Scene) -> List<Line> {
  var lines = List<Line>()
  for index in 0..seen.bodies.size {
    lines += outline(seen, index) + creases(seen, index) + all_seams(seen, index)
  }

  lines
}

fn crosses(line: Line, from: Spot, to: Spot) -> Bool {
  (start, end) = (line.from.xy(), line.to.xy())
  (end - start).cross(from - start) * (end - start).cross(to - start) <= 0.0
    and (to - from).cross(start - from) * (to - from).cross(end - from) <= 0.0
}

fn expect_no_stray_line(seen: Scene) {
  for line in all_lines(seen) {
    run = line.to.xy() - line.from.xy()
    if run.length() < 0.1 { continue }
    aside = run.perpendicular() * (1e-6 / run.length())
    for fraction in [0.02, 0.5, 0.98] {
      point = line.at(fraction)
      expect is_in_view(seen, point)
      expect face_at(seen, point.xy() + aside) != face_at(seen, point.xy() - aside)
    }
  }
}

test "every line that's drawn is in view, and has different faces on its two sides" {
  expect_no_stray_line(tangle(each(0..30)))
}

test "an awkward cluster has no stray line" (pose: Pose, seed: Int) {
  expect_no_stray_line(posed(pose, seed))
}

fn expect_no_missing_line(seen: Scene, spots: [Spot]) {
  lines = all_lines(seen)
  step = vec2(2.0, 1.3)
  changes = spots.filter(spot => face_at(seen, spot) != face_at(seen, spot + step))
  expect changes.size > 15
  for spot in changes { expect lines.any(line => crosses(line, spot, spot + step)) }
}

test "there's a line wherever one face gives way to another" {
  seed = each(0..30)
  expect_no_missing_line(tangle(seed), scatter(seed, 600))
}

test "an awkward cluster has no line missing" (pose: Pose, seed: Int) {
  seen = posed(pose, seed)
  expect_no_missing_line(seen, spots_on(seen, seed, 600))
}

fn total(lines: [Line]) -> F64 { lines.sum(line => line.length()).round_to(2) }

test "a small cube that's sunk in a large one's face has a square seam" {
  seen = from_the_front([
    block(Vec.zero(), 10.0),
    block(vec3(2.0, 3.0, 10.0), 4.0)
      .placed(1.0, Quat.from_rotation_vector(vec3(1e-4, 1e-4, 0.0)), Vec.zero()),
  ])

  // The small cube is tipped just enough to show two of its sides, and so two sides of the seam.
  expect total(all_seams(seen, 1)) == 16.0
  expect all_seams(seen, 0).is_empty()
}

test "cubes that only overlap on paper have no seam" {
  seen = from_the_front([block(Vec.zero(), 10.0), block(vec3(10.0, 10.0, 40.0), 4.0)])
  expect all_seams(seen, 1).is_empty()
  expect (total(outline(seen, 0)), total(outline(seen, 1))) == (72.0, 32.0)
}

test "a cube that's wholly inside another isn't drawn" {
  seen = from_the_front([block(Vec.zero(), 10.0), block(vec3(1.0, 2.0, 3.0), 4.0)])
  expect total(all_lines(seen)) == 80.0
}

test "two crystals in exactly the same place are drawn once" {
  twin = tangle(each(0..5)).bodies[0].crystal
  expect total(all_lines(Scene([twin, twin], Quat.identity())))
    .is_near(total(all_lines(Scene([twin], Quat.identity()))), 0.02)
}

fn expect_same_when_finished(crystals: [Crystal], turn: Quat<F64>) {
  seen = Scene(crystals, turn)
  for index, drawn in figure.draw(crystals, turn, Light {}, :bare) {
    expected = creases(seen, index) + all_seams(seen, index) + outline(seen, index)
    expect drawn.inks.map(ink => ink.data).join("") == path_data.of_lines(expected)
  }
}

test "the finished drawing has just these edges and seams" {
  crystals = tangle(each(0..10)).bodies.map(body => body.crystal)
  expect_same_when_finished(crystals, Quat.from_rotation_vector(vec3(0.4, 1.0, 0.0)))
}

test "an awkward cluster's finished drawing has just its edges and seams" (pose: Pose, seed: Int) {
  (crystals, turn) = awkward.cluster(pose, seed)
  expect_same_when_finished(crystals, turn)
}

test "faces that share a plane don't tie when a crystal is half as long and twice as late" {
  seed = each(-1200, 37, 1179)
  seen = posed(:parallel, seed)
  expect_no_stray_line(seen)
  expect_no_missing_line(seen, spots_on(seen, seed, 600))
}

test "a garnet that's centered on a neighbor's face has its seam, even along its own edges" {
  seed = each(2399, 3117)
  seen = posed(:edge_on, seed)
  expect_no_stray_line(seen)
  expect_no_missing_line(seen, spots_on(seen, seed, 600))
}

test "a full sheet has no stray line, and none missing" {
  set_time_limit(120s)
  seed = each(0..3)
  seen = awkward.crowded(seed)
  expect_no_stray_line(seen)
  expect_no_missing_line(seen, spots_on(seen, seed, 800))
}
