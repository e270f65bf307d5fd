import random { Rng }
import vectors { vec2, vec3 }
import ../drawing/figure
import ../drawing/ray_casting { from_the_front, hit, is_in_view, scatter, tangle }
import ../drawing/recipe { Recipe }
import ../geometry/blocks { block }
import ../geometry/shapes { Spot, Vec, on_paper }
import ../geometry/solid { Solid }
import ./camera { Camera }

const luck = Luck { slope: 0.25, twist: 10.0, variation: 0 }

// A stroke to the right, over a cube that's 100 wide with its front at a depth of 350.
fn over_cube(from: F64, to: F64) -> Crystal {
  seen = from_the_front([block(vec3(0.0, 0.0, 300.0), 50.0)])
  drawn = Stroke { from: vec2(from, 0.0), to: vec2(to, 0.0), wobble: 0.0 }
  harden(drawn, :quartz, luck, seen, Quat.identity()) else panic("it's on the paper")
}

test "however the cluster is turned, the crystal lies along the stroke" (
  seed: u8,
  mineral: Mineral,
) {
  spots = scatter(seed, 2)
  drawn = Stroke { from: spots[0], to: spots[1] + vec2(400.0, 0.0), wobble: 20.0 }
  turn = Quat.from_rotation_vector(vec3(0.3, F64(seed), 0.0))
  grown = harden(drawn, mineral, luck, tangle(seed), turn) else panic("it's on the paper")
  expect (on_paper(turn.rotate(grown.root)) - drawn.from).length() < 1e-6
  expect (on_paper(turn.rotate(grown.tip())) - drawn.to).length() < 1e-6
}

test "wobble thickens a crystal, as far as its mineral allows" {
  (wobble, thickness) = each((0.0, 12), (20.0, 22), (60.0, 42), (500.0, 54))
  drawn = Stroke { from: vec2(0.0, 0.0), to: vec2(0.0, 200.0), wobble }
  grown = harden(drawn, :quartz, Luck { ..luck, slope: 0.0 }, from_the_front([]), Quat.identity())
  expect grown?.habit.thickness == thickness and grown?.length == 200.0
}

test "a stroke that starts on a crystal is rooted just inside it" {
  expect over_cube(0.0, 200.0).root.z.is_near(320.0, 1e-6)
}

test "a stroke that crosses a crystal grows through it" {
  crossing = over_cube(-120.0, 120.0).center()
  expect 250.0 < crossing.z < 350.0
}

test "a stroke that's wholly on a crystal comes out of it" {
  expect over_cube(-20.0, 20.0).tip().z.is_near(356.0, 1e-6)
}

test "a stroke on bare paper is level with the cluster" {
  expect over_cube(100.0, 200.0).root.z.is_near(300.0, 1e-6)
}

test "of two bodies that a stroke comes to at once, it takes the one in front" {
  (near, far) = (block(vec3(0.0, 0.0, 300.0), 50.0), block(vec3(0.0, 0.0, -300.0), 50.0))
  seen = from_the_front(each([near, far], [far, near]))
  drawn = straight(each(-120.0, 0.0), 0.0, 120.0, 0.0)
  grown = harden(drawn, :quartz, luck, seen, Quat.identity()) else panic("it's on the paper")
  expect share_insides(grown.solid(), near)
}

test "a lopsided end still meets a body that the stroke barely starts or stops on" {
  cube = block(vec3(0.0, 0.0, 300.0), 50.0)
  (from, to) = each((-400.0, -49.99), (49.99, 400.0))
  drawn = Stroke { ..straight(from, 0.0, to, 0.0), wobble: 400.0 }
  tried = Luck { ..luck, twist: 30.0 * F64(each(0..12)) }
  mineral = Mineral.all[each(0..Mineral.all.size)]
  grown = harden(drawn, mineral, tried, from_the_front([cube]), Quat.identity())
    else panic("it's on the paper")
  expect share_insides(grown.solid(), cube)
}

test "a crystal that stops short of a body is placed as on bare paper" {
  grown = over_cube(-2000.0, 0.0)
  expect grown.length == 1200.0 and grown.root.z.is_near(300.0, 1e-6)
}

const first_view = Camera {}.turn()

fn straight(from_x: F64, from_y: F64, to_x: F64, to_y: F64) -> Stroke {
  Stroke { from: vec2(from_x, from_y), to: vec2(to_x, to_y), wobble: 0.0 }
}

// Any luck that a stroke can have.
fn any_luck(edit chance: Rng) -> Luck {
  Luck {
    slope: 0.2 + 0.3 * chance.float(),
    twist: F64(chance.below(360)),
    variation: chance.below(habit.variations),
  }
}

// What these strokes make of a blank sheet.
fn sketch(mineral: Mineral, strokes: [Stroke], seed: Int) -> Scene {
  var chance = random.new(seed), cluster = List<Crystal>()
  for drawn in strokes {
    grown = harden(drawn, mineral, any_luck(edit chance), Scene(cluster, first_view), first_view)
    cluster.push(grown else panic("it's on the paper"))
  }

  Scene(cluster, first_view)
}

fn is_inside(point: Vec, shape: Solid) -> Bool {
  shape.planes.all(plane => plane.height(point) < -1e-6)
}

fn edges_within(one: Solid, other: Solid) -> List<Vec> {
  one.surface.edges.filter_map(edge => one.line(edge).part_below(other.planes)?.at(0.5))
}

// It's true only if it finds a point that's inside both.
fn share_insides(one: Solid, other: Solid) -> Bool {
  around = edges_within(one, other) + edges_within(other, one)
  if around.is_empty() { return false }
  is_inside(shapes.middle(around), one) and is_inside(shapes.middle(around), other)
}

fn are_intergrown(seen: Scene, one: Int, other: Int) -> Bool {
  share_insides(seen.bodies[one].solid(), seen.bodies[other].solid())
}

fn has_seam(seen: Scene, index: Int) -> Bool {
  figures = figure.draw(Recipe.plain(seen.bodies.map(body => body.crystal), first_view, Light {}))
  figures[index].inks.any(ink => ink.nib == :seams)
}

test "a long crystal grows through a slim one, wherever it crosses it" {
  x = each(-200..=-150)
  short = straight(F64(x), 100.0, F64(x), -100.0)
  seen = sketch(:tourmaline, [short, straight(-300.0, 0.0, 300.0, 0.0)], 10 * x + each(0..10))
  expect are_intergrown(seen, 0, 1) and has_seam(seen, 1)
}

test "there's a seam even if the slim crystal has a face edge on" {
  strokes = [straight(-177.0, 100.0, -177.0, -100.0), straight(-300.0, 0.0, 300.0, 0.0)]
  expect has_seam(sketch(:tourmaline, strokes, 3083), 1)
}

test "a stroke that stops on a crystal grows into it, and its tip shows" {
  strokes = [straight(0.0, 200.0, 0.0, -200.0), straight(-300.0, 0.0, 0.0, 0.0)]
  seen = sketch(each(Mineral.quartz, Mineral.tourmaline), strokes, each(0..20))
  tip = first_view.rotate(seen.bodies[1].crystal.tip())
  expect are_intergrown(seen, 0, 1)
  expect on_paper(tip).length() < 1e-6 and is_in_view(seen, tip)
}

test "a stroke that crosses one crystal and stops on another grows through the first" {
  strokes = [
    straight(0.0, 150.0, 0.0, -150.0),
    straight(100.0, 300.0, 100.0, -100.0),
    straight(-300.0, 0.0, 100.0, 0.0),
  ]
  expect are_intergrown(sketch(:tourmaline, strokes, each(0..20)), 0, 2)
}

test "a stroke that crosses two crystals grows through the first" {
  strokes = [
    straight(-188.0, 100.0, -188.0, -100.0),
    straight(150.0, 300.0, 150.0, -100.0),
    straight(-300.0, 0.0, 300.0, 0.0),
  ]
  expect are_intergrown(sketch(:tourmaline, strokes, each(0..20)), 0, 2)
}

test "a stroke that leaves a crystal, or stays on it, is rooted in it and shows its tip" {
  (half, second) =
    each((200.0, straight(0.0, 0.0, -300.0, 0.0)), (300.0, straight(0.0, 30.0, 0.0, -30.0)))
  seen = sketch(:quartz, [straight(0.0, half, 0.0, -half), second], each(0..20))
  grown = seen.bodies[1].crystal
  expect are_intergrown(seen, 0, 1)
  expect is_inside(first_view.rotate(grown.root), seen.bodies[0].solid())
  expect is_in_view(seen, first_view.rotate(grown.tip()))
}

test "a stroke beside a crystal is level with it, and makes no seam" {
  strokes = [straight(0.0, 200.0, 0.0, -200.0), straight(150.0, 100.0, 300.0, -100.0)]
  seen = sketch(:quartz, strokes, each(0..20))
  level = shapes.middle(seen.bodies[0].solid().corners).z
  expect first_view.rotate(seen.bodies[1].crystal.root).z.is_near(level, 1e-6)
  expect not are_intergrown(seen, 0, 1) and not has_seam(seen, 1)
}

// The first body that a line lies over on paper, found by a ray and by crossing every edge.
fn first_under(seen: Scene, from: Vec, to: Vec) -> Int? {
  if hit(seen, from.xy()) is some(found) { return found.body }
  run = (to - from).xy()
  var crossings = List<(F64, Int)>()
  for index, body in seen.bodies {
    for edge in body.solid().surface.edges {
      line = body.solid().line(edge)
      (gap, side) = ((line.from - from).xy(), (line.to - line.from).xy())
      (along, across) = (gap.cross(side) / run.cross(side), gap.cross(run) / run.cross(side))
      if 0.0 <= along <= 1.0 and 0.0 <= across <= 1.0 { crossings.push((along, index)) }
    }
  }

  crossings.min_by(crossing => crossing.0).map(crossing => crossing.1)
}

// A size that's as likely to be small as large.
fn any_size(least: F64, most: F64, edit chance: Rng) -> F64 {
  least * (most / least).pow(chance.float())
}

fn any_heading(edit chance: Rng) -> Spot {
  vec2(chance.normal(), chance.normal()).normalize_or_zero()
}

// From one to four crystals or rocks, from specks and needles to blocks, at various depths.
fn any_cluster(edit chance: Rng) -> List<Crystal> {
  List.filled_by(1 + chance.below(4), _ => Crystal {
    habit: habit.nearest(
      Mineral.all[chance.below(Mineral.all.size)],
      chance.between(-50, 100),
      chance.below(habit.variations),
    ),
    length: any_size(16.0, 1000.0, edit chance),
    root: vec3(chance.normal(), chance.normal(), chance.normal()) * 80.0,
    bearing: 360.0 * chance.float(),
    lean: 360.0 * chance.float(),
    twist: 360.0 * chance.float(),
  })
}

// How a stroke passes the spot that it's aimed at.
type Aim = starts | crosses | stops

// A stroke that's aimed into some body, anywhere from its middle to a hair inside a corner.
fn any_stroke(seen: Scene, aim: Aim, edit chance: Rng) -> Stroke {
  corners = seen.bodies[chance.below(seen.bodies.size)].solid().corners
  corner = on_paper(corners[chance.below(corners.size)])
  inward = on_paper(shapes.middle(corners)) - corner
  spot = corner + inward.normalize_or_zero() * any_size(0.02, inward.length(), edit chance)
  run = any_heading(edit chance) * any_size(16.1, 2500.0, edit chance)
  before = match aim {
    :starts => 0.0
    :crosses => chance.float()
    :stops => 1.0
  }

  wobble = if chance.chance(0.7) { 0.0 } else { run.length() * chance.float() }
  Stroke { from: spot - run * before, to: spot + run * (1.0 - before), wobble }
}

// A stroke, the scene that it was drawn on, and its crystal as the viewer sees it.
data Trial { seen: Scene, drawn: Stroke, luck: Luck, root: Vec, tip: Vec, solid: Solid }

fn any_trial(aim: Aim, edit chance: Rng) -> Trial {
  turn = Camera { yaw: 360.0 * chance.float(), pitch: 180.0 * chance.float() - 90.0 }.turn()
  seen = Scene(any_cluster(edit chance), turn)
  (drawn, tried) = (any_stroke(seen, aim, edit chance), any_luck(edit chance))
  mineral = Mineral.all[chance.below(Mineral.all.size)]
  grown = harden(drawn, mineral, tried, seen, turn) else panic("it's on the paper")
  Trial {
    seen,
    drawn,
    luck: tried,
    root: turn.rotate(grown.root),
    tip: turn.rotate(grown.tip()),
    solid: grown.solid().placed(1.0, turn, Vec.zero()),
  }
}

fn trials(seed: Int, aim: Aim) -> List<Trial> {
  var chance = random.new(seed)
  List.filled_by(20, _ => any_trial(aim, edit chance))
}

test "any crystal grows into the first body that its axis lies over" (seed: Int, aim: Aim) {
  for trial in trials(seed, aim) {
    if first_under(trial.seen, trial.root, trial.tip) is some(first) {
      expect share_insides(trial.solid, trial.seen.bodies[first].solid())
    } else {
      growth = trial.tip - trial.root
      expect trial.root.z.is_near(trial.seen.center().z, 1e-6)
      expect (growth.z / growth.xy().length()).is_near(trial.luck.slope, 1e-6)
    }
  }
}

test "any crystal's axis is its stroke, unless that's too long" (seed: Int, aim: Aim) {
  for trial in trials(seed, aim) {
    drawn = trial.drawn
    full_length = drawn.length() * vec2(1.0, trial.luck.slope).length()
    end = drawn.from.mix(drawn.to, min(1200.0 / full_length, 1.0))
    expect (on_paper(trial.root) - drawn.from).length() < 1e-6
    expect (on_paper(trial.tip) - end).length() < 1e-6
  }
}

// Whether some axis, leaning by no more than 45 degrees, could pass through the first body and
// still come out well clear at the tip.
fn could_show(trial: Trial) -> Bool {
  first = first_under(trial.seen, trial.root, trial.tip) else return true
  cover = hit(trial.seen, trial.tip.xy()) else return true
  alone = Scene { ..trial.seen, bodies: [trial.seen.bodies[first]] }
  run = (trial.tip - trial.root).xy().length()
  most_rise = min(run, (1200.0 * 1200.0 - run * run).sqrt())
  for step in 0..=20 {
    fraction = F64(step) / 20.0
    point = trial.root.mix(trial.tip, fraction)

    // Near a lopsided end the axis is outside its own crystal, and joins it to nothing.
    if not is_inside(point, trial.solid) { continue }
    passed = hit(alone, point.xy()) else continue
    if passed.depth + most_rise * (1.0 - fraction) > cover.depth + 1.0 { return true }
  }

  false
}

test "a tip is only buried if it couldn't show" (seed: Int, aim: Aim) {
  for trial in trials(seed, aim) {
    expect is_in_view(trial.seen, trial.tip) or not could_show(trial)
  }
}

test "a lopsided crystal that has to sink to meet its host leans further to show its tip" {
  // The second is buried 60 deep, and leaning as far as it may only gains it about 40.
  (seed, aim, number, shows) = each((777115, Aim.stops, 9, true), (778561, Aim.starts, 3, false))
  trial = trials(seed, aim)[number]
  growth = trial.tip - trial.root
  expect growth.z.is_near(growth.xy().length(), 1e-6)
  expect is_in_view(trial.seen, trial.tip) == shows
}

// Whether two solids have a seam at which rays hit one on the left and the other on the right.
fn show_a_seam(host: Solid, grown: Solid) -> Bool {
  pair = from_the_front([host, grown])
  edges.all_seams(pair, 1).any(seam => {
    (point, aside) = (seam.at(0.5), (seam.to - seam.from).xy().perpendicular().normalize_or_zero())
    bodies = [-1e-6, 1e-6].filter_map(step => hit(pair, point.xy() + aside * step)?.body)
    is_in_view(pair, point) and bodies.has(0) and bodies.has(1)
  })
}

// A crystal that has come forward to show its tip leaves that no more than 8 units clear.
fn barely_shows_tip(trial: Trial) -> Bool {
  cover = hit(trial.seen, trial.tip.xy()) else return false
  0.0 < trial.tip.z - cover.depth < 8.001
}

// It's none if the crystal is rooted on a body, or never comes to one.
fn faces_its_seam(trial: Trial) -> Bool? {
  if hit(trial.seen, trial.root.xy()) is not none { return none }
  first = try first_under(trial.seen, trial.root, trial.tip)
  show_a_seam(trial.seen.bodies[first].solid(), trial.solid)
}

test "any crystal that starts on bare paper shows its seam, or else its tip" (seed: Int, aim: Aim) {
  for trial in trials(seed, aim) {
    if faces_its_seam(trial) is some(is_facing) { expect is_facing or barely_shows_tip(trial) }
  }
}

test "a crystal whose axis only grazes a small one's corner doesn't swallow their seam" {
  (seed, number) = each((106, 17), (238, 11), (270, 8))
  expect faces_its_seam(trials(seed, :crosses)[number]) == true
}
