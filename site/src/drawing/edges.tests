import vectors { vec2, vec3 }
import extra/space { Quat }
import ../geometry/blocks { block }
import ../geometry/shapes { Spot, Vec }
import ../minerals/catalog { Mineral }
import ../minerals/crystal { Crystal }
import ../minerals/habit
import ../sketching/camera { Camera }
import ./awkward { Pose, posed, spots_on }
import ./figure
import ./hatching { Style }
import ./light { Light }
import ./path_data
import ./ray_casting { face_at, from_the_front, is_in_view, scatter, tangle }
import ./recipe { Recipe }

pub fn all_seams(seen: Scene, index: Int) -> List<Line> {
  seen.front_faces(index).flat_map(face => seams(seen, index, face))
}

fn all_lines(seen: Scene) -> List<Line> {
  var lines = List<Line>()
  for index in 0..seen.bodies.size {
    lines += outline(seen, index, 0) + creases(seen, index, 0) + all_seams(seen, index)
  }

  lines
}

fn crosses(line: Line, from: Spot, to: Spot) -> Bool {
  (start, end) = (line.from.xy(), line.to.xy())
  (end - start).cross(from - start) * (end - start).cross(to - start) <= 0.0
    and (to - from).cross(start - from) * (to - from).cross(end - from) <= 0.0
}

fn expect_no_stray_line(seen: Scene) {
  for line in all_lines(seen) {
    run = line.to.xy() - line.from.xy()
    if run.length() < 0.1 { continue }
    aside = run.perpendicular() * (1e-6 / run.length())
    for fraction in [0.02, 0.5, 0.98] {
      point = line.at(fraction)
      expect is_in_view(seen, point)
      expect face_at(seen, point.xy() + aside) != face_at(seen, point.xy() - aside)
    }
  }
}

test "every line that's drawn is in view, and has different faces on its two sides" {
  expect_no_stray_line(tangle(each(0..30)))
}

test "an awkward cluster has no stray line" (pose: Pose, seed: Int) {
  expect_no_stray_line(posed(pose, seed))
}

fn expect_no_missing_line(seen: Scene, spots: [Spot]) {
  lines = all_lines(seen)
  step = vec2(2.0, 1.3)
  changes = spots.filter(spot => face_at(seen, spot) != face_at(seen, spot + step))
  expect changes.size > 15
  for spot in changes { expect lines.any(line => crosses(line, spot, spot + step)) }
}

test "there's a line wherever one face gives way to another" {
  seed = each(0..30)
  expect_no_missing_line(tangle(seed), scatter(seed, 600))
}

test "an awkward cluster has no line missing" (pose: Pose, seed: Int) {
  seen = posed(pose, seed)
  expect_no_missing_line(seen, spots_on(seen, seed, 600))
}

fn total(lines: [Line]) -> F64 { lines.sum(line => line.length()).round_to(2) }

test "a small cube that's sunk in a large one's face has a square seam" {
  seen = from_the_front([
    block(Vec.zero(), 10.0),
    block(vec3(2.0, 3.0, 10.0), 4.0)
      .placed(1.0, Quat.from_rotation_vector(vec3(1e-4, 1e-4, 0.0)), Vec.zero()),
  ])

  // The small cube is tipped just enough to show two of its sides, and so two sides of the seam.
  expect total(all_seams(seen, 1)) == 16.0
  expect all_seams(seen, 0).is_empty()
}

test "cubes that only overlap on paper have no seam" {
  seen = from_the_front([block(Vec.zero(), 10.0), block(vec3(10.0, 10.0, 40.0), 4.0)])
  expect all_seams(seen, 1).is_empty()
  expect (total(outline(seen, 0, 0)), total(outline(seen, 1, 0))) == (72.0, 32.0)
}

test "a cube that's wholly inside another isn't drawn" {
  seen = from_the_front([block(Vec.zero(), 10.0), block(vec3(1.0, 2.0, 3.0), 4.0)])
  expect total(all_lines(seen)) == 80.0
}

test "two crystals in exactly the same place are drawn once" {
  twin = tangle(each(0..5)).bodies[0].crystal
  expect total(all_lines(Scene([twin, twin], Quat.identity())))
    .is_near(total(all_lines(Scene([twin], Quat.identity()))), 0.02)
}

fn expect_same_when_finished(crystals: [Crystal], turn: Quat<F64>) {
  seen = Scene(crystals, turn)
  for index, drawn in figure.draw(Recipe.plain(crystals, turn, Light {})) {
    expected = creases(seen, index, 0) + all_seams(seen, index) + outline(seen, index, 0)
    expect drawn.inks.map(ink => ink.data).join("") == path_data.of_lines(expected)
  }
}

test "the finished drawing has just these edges and seams" {
  crystals = tangle(each(0..10)).bodies.map(body => body.crystal)
  expect_same_when_finished(crystals, Quat.from_rotation_vector(vec3(0.4, 1.0, 0.0)))
}

test "an awkward cluster's finished drawing has just its edges and seams" (pose: Pose, seed: Int) {
  (crystals, turn) = awkward.cluster(pose, seed)
  expect_same_when_finished(crystals, turn)
}

test "faces that share a plane don't tie when a crystal is half as long and twice as late" {
  seed = each(-1200, 37, 1179)
  seen = posed(:parallel, seed)
  expect_no_stray_line(seen)
  expect_no_missing_line(seen, spots_on(seen, seed, 600))
}

test "a garnet that's centered on a neighbor's face has its seam, even along its own edges" {
  seed = each(2399, 3117)
  seen = posed(:edge_on, seed)
  expect_no_stray_line(seen)
  expect_no_missing_line(seen, spots_on(seen, seed, 600))
}

test "a full sheet has no stray line, and none missing" {
  set_time_limit(120s)
  seed = each(0..3)
  seen = awkward.crowded(seed)
  expect_no_stray_line(seen)
  expect_no_missing_line(seen, spots_on(seen, seed, 800))
}

fn all_edges(seen: Scene, index: Int, overshoot: Overshoot) -> List<Line> {
  outline(seen, index, overshoot) + creases(seen, index, overshoot)
}

fn on_sheet(line: Line) -> F64 { (line.to - line.from).xy().length() }

test "from any side, the edges of the smallest crystal or rock are half as long again at 12" (
  mineral: Mineral,
  yaw: crystal.Degrees,
  pitch: camera.Pitch,
) {
  speck = Crystal {
    habit: habit.nearest(mineral, 100),
    length: 16.0,
    root: Vec.zero(),
    bearing: 0.0,
  }

  seen = Scene([speck], Camera { yaw, pitch }.turn())
  (before, after) = (all_edges(seen, 0, 0), all_edges(seen, 0, 12))
  expect before.size >= 4 and after.size == before.size
  for at, edge in before {
    expect on_sheet(after[at]).is_near(1.5 * on_sheet(edge), 1e-9)
  }
}

test "an overshoot is hidden by a cube that hides nothing of its own, unless it passes in front" {
  (depth, length) = each((40.0, 116.0), (10.0, 116.0), (-40.0, 120.0))
  seen = from_the_front([block(Vec.zero(), 10.0), block(vec3(13.0, 10.0, depth), 2.0)])
  expect total(outline(seen, 0, 0)) == 80.0 and total(outline(seen, 0, 5)) == length
}

test "an edge stops dead where it's hidden, and its quarter is of its whole length" {
  seen = from_the_front([block(Vec.zero(), 10.0), block(vec3(42.0, 0.0, 90.0), 50.0)])
  expect outline(seen, 0, 12).map(line => line.length().round_to(2)).sorted() == [7.0, 7.0, 30.0]
}

// Rays say which points of each front edge, and of the line beyond it, should have ink. Their
// margin of doubt is a thousandth of a unit in depth.
fn expect_ink_just_where_in_view(seen: Scene, overshoot: Overshoot) {
  for index, body in seen.bodies {
    drawn = all_edges(seen, index, overshoot)
    for line in drawn {
      if on_sheet(line) < 0.1 { continue }
      expect [0.002, 0.5, 0.998].all(at => is_in_view(seen, line.at(at)))
    }

    for edge in body.solid().surface.edges {
      line = body.solid().line(edge)
      if not (body.shows(edge.left) or body.shows(edge.right)) or on_sheet(line) < 0.1 { continue }
      reach = min(F64(overshoot), on_sheet(line) / 4.0) / on_sheet(line)
      for at in [-0.99 * reach, 0.5, 1.0 + 0.99 * reach] {
        if is_well_in_view(seen, line.at(at), index) { expect has_ink(drawn, line.at(at)) }
      }

      for at in [-reach - 0.001, 1.001 + reach] { expect not has_ink(drawn, line.at(at)) }
    }
  }
}

fn is_well_in_view(seen: Scene, point: Vec, index: Int) -> Bool {
  [vec2(0.0, 0.0), vec2(0.01, 0.003), vec2(-0.007, 0.008), vec2(-0.002, -0.01)].all(aside => {
    found = ray_casting.hit(seen, point.xy() + aside) else return true
    found.depth < point.z - 0.001 or (found.body == index and is_in_view(seen, point))
  })
}

fn has_ink(lines: [Line], point: Vec) -> Bool {
  lines.any(
    line => (point - line.from).length() + (point - line.to).length() < line.length() + 1e-9
  )
}

test "an edge and its overshoot have ink just where they're in view" {
  expect_ink_just_where_in_view(tangle(each(0..10)), each(3, 12))
}

test "so they do in an awkward cluster" (pose: Pose, seed: Int, overshoot: Overshoot) {
  expect_ink_just_where_in_view(posed(pose, seed), overshoot)
}

test "overshoot changes a drawing's creases and outline, and nothing else" {
  (seen, style) = (tangle(each(0..4)), each(Style.feathered, Style.stippled))
  crystals = seen.bodies.map(body => body.crystal)
  recipe = Recipe { crystals, turn: Quat.identity(), light: Light {}, style, overshoot: 0 }
  plain = figure.draw(recipe)
  for index, drawn in figure.draw(Recipe { ..recipe, overshoot: 12 }) {
    expect drawn.tints == plain[index].tints
    expect drawn.inks.filter(ink => ink.nib is not :creases | :outline)
      == plain[index].inks.filter(ink => ink.nib is not :creases | :outline)
    turned = Scene(crystals, Quat.identity())
    expect drawn.inks.filter(ink => ink.nib is :creases | :outline).map(ink => ink.data).join("")
      == path_data.of_lines(creases(turned, index, 12) + outline(turned, index, 12))
  }
}
