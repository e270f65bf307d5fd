import vectors { vec2, vec3 }
import extra/space { Quat }
import ../drawing/awkward { Pose }
import ../drawing/hatching { Style }
import ../drawing/light { Light }
import ../drawing/ray_casting
import ../geometry/shapes { Line, Spot }
import ../minerals/catalog { Mineral }
import ../minerals/crystal { Crystal }
import ../minerals/habit
import ../minerals/specimen
import ../sketching/camera { Camera }
import ./ruler { group, ink_box, nibs, paper_size }

const first_specimen = specimen.grow(:quartz, 1)

fn in_first_view(crystals: [Crystal], style: Style) -> Recipe {
  Recipe { crystals, turn: Camera {}.turn(), light: Light {}, style, overshoot: 0 }
}

fn printed(crystals: [Crystal], style: Style, settings: Settings = Settings {}) -> Print {
  make(in_first_view(crystals, style), settings) else panic("it isn't too fine")
}

fn file_of(recipe: Recipe, settings: Settings) -> Text {
  (make(recipe, settings) else panic("it isn't too fine")).svg()
}

test "the first specimen fills the width of A4, is centered down it, and has the pen's widths" {
  file = printed(first_specimen, :feathered).svg()
  expect paper_size(file) == "210mm, 297mm, 0 0 210 297"
  (low, high) = ink_box(file)
  expect low.x.is_near(15.0, 0.005) and high.x.is_near(195.0, 0.005)
  expect low.y.is_near(297.0 - high.y, 0.005)
  expect nibs.map(nib => group(file, nib).width) == [0.25, 0.5, 0.35, 0.35, 0.5]
  expect file.contains(`stroke-linejoin="round" stroke-linecap="round"`)
    and not file.contains("rgb(")
}

test "on a small card it fills the height, and is centered across" {
  card = Settings { width: 80.0, height: 60.0, margin: 5.0, pen: 0.5 }
  (low, high) = ink_box(printed(first_specimen, :ruled, settings: card).svg())
  expect low.y.is_near(5.0, 0.005) and high.y.is_near(55.0, 0.005)
  expect low.x.is_near(80.0 - high.x, 0.005)
}

test "ink reaches the margins and never crosses them, on any paper" (
  pose: Pose,
  seed: Int,
  style: Style,
  paper: Settings,
  overshoot: Overshoot,
) {
  (crystals, turn) = awkward.cluster(pose, seed)

  // A fine pen on a large paper would only be slow, and has tests of its own.
  settings = Settings { ..paper, pen: max(paper.pen, min(paper.width, paper.height) / 420.0) }
  recipe = Recipe { crystals, turn, light: Light {}, style, overshoot }
  expect_centered_and_filling(file_of(recipe, settings), settings)
}

fn expect_centered_and_filling(file: Str, settings: Settings) {
  (low, high) = ink_box(file)
  far = vec2(settings.width, settings.height) - high
  expect [low.x, low.y, far.x, far.y].all(clear => clear >= settings.margin)
  expect (low - far).length() < 0.005 and min(low.x, low.y) < settings.margin + 0.005
}

test "so it does with the longest overshoot on the smallest crystal, whichever line is outermost" {
  speck = Crystal { ..specimen.grow(each(Mineral.all), 2)[7], length: 16.0 }
  settings = Settings { margin: each(0.0, 15.0), pen: 1.0 }
  for yaw in [0.0, 50.0, 100.0, 150.0] {
    recipe = Recipe { ..Recipe.plain([speck], Camera { yaw }.turn(), Light {}), overshoot: 12 }
    expect_centered_and_filling(file_of(recipe, settings), settings)
  }
}

test "the count and the length of ink are the file's, and the lifted pen travels little" {
  drawn = printed(first_specimen, :ruled, settings: Settings { is_tinted: each(false, true) })
  groups = nibs.map(nib => group(drawn.svg(), nib))
  expect drawn.count == groups.sum(each => each.strokes.size)
  expect drawn.ink_length.is_near(groups.sum(each => each.ink()), 0.001)
  expect groups[0].travel() < groups[0].ink() / 3.0
}

fn pyrite(length: crystal.Length) -> Crystal {
  Crystal {
    habit: habit.nearest(:pyrite, 80),
    length,
    root: vec3(31.0, -150.0, 0.0),
    bearing: 71.0,
    lean: 17.0,
    twist: 38.0,
  }
}

test "a lone crystal's outline is one stroke, which ends where it began" {
  [outline] = group(printed([pyrite(300.0)], :bare).svg(), "outline").strokes else panic("it's one")
  expect outline.size > 6 and outline.first() == outline.last()
}

test "a crystal prints the same at any size, dots and all" {
  style = each(Style.stippled, Style.feathered, Style.ruled)
  small = printed([pyrite(16.0)], style)
  expect small == printed([pyrite(1200.0)], style) and small.count > 100
}

test "so does any mineral, however it lies" {
  for grown in specimen.grow(each(Mineral.all), 2)[5..9] {
    (small, large) = (Crystal { ..grown, length: 16.0 }, Crystal { ..grown, length: 1200.0 })
    expect printed([small], :stippled) == printed([large], :stippled)
  }
}

test "a print's tints are the sheet's" {
  file = printed(first_specimen, :bare, settings: Settings { is_tinted: true }).svg()
  colors = file.split_text(`fill="rgb(`).list()[1..].map(rest => Text(rest.cut(')').0))
  tints = figure.draw(in_first_view(first_specimen, :bare)).flat_map(drawn => drawn.tints)
  expect colors == tints.map(each => "{each.color.0},{each.color.1},{each.color.2}")
}

test "a print is refused once it has more than 200,000 strokes and dots" {
  set_time_limit(120s)
  fine = Settings { width: 420.0, height: 420.0, margin: 0.0, pen: 0.1 }
  expect make(in_first_view([pyrite(300.0)], :stippled), fine) is none
}

// Millimeters to a unit, and where the origin is on the paper, as measured from the file's ink.
data Measured { scale: F64, origin: Spot }

// `extremes` are the points of the drawing that its edges should reach, and not pass.
fn measured(file: Str, extremes: [Vec]) -> Measured {
  frame = shapes.frame(extremes) else panic("it has crystals")
  ends = ["creases", "outline"].flat_map(nib => group(file, nib).strokes.flat_map(each => each))
  inked = shapes.frame(ends.map(end => shapes.under(end, 0.0))) else panic("it has ink")
  scale = inked.size.max_abs_component() / frame.size.max_abs_component()
  Measured { scale, origin: inked.corner - frame.corner * scale }
}

fn Measured.on_print(self, point: Vec) -> Spot { shapes.on_paper(point) * @scale + @origin }
fn Measured.in_scene(self, spot: Spot) -> Spot { shapes.under((spot - @origin) / @scale, 0.0).xy() }

// Each line of the sheet is once on the print, and any that's left over on either is a speck.
fn expect_same_lines(sheet: [(Spot, Spot)], take left: List<(Spot, Spot)>) {
  for (from, to) in sheet {
    misfits = left.map(
      ((a, b)) => min(
        (a - from).length() + (b - to).length(),
        (b - from).length() + (a - to).length(),
      )
    )
    if misfits.find_where(misfit => misfit < 0.001) is some(at) {
      _ = left.swap_remove(at)
    } else {
      expect (to - from).length() < 0.001
    }
  }

  expect left.all(((from, to)) => (to - from).length() < 0.001)
}

test "at any scale, a print has just the sheet's edges and seams, with overshoot or without" (
  pose: Pose,
  seed: Int,
  paper: Settings,
  chosen: Overshoot,
  is_spread: Bool,
) {
  var (crystals, turn) = awkward.cluster(pose, seed)
  if is_spread {
    crystals.push(Crystal { ..pyrite(16.0), root: vec3(4000.0, -4000.0, 4000.0) })
  }

  seen = Scene(crystals, turn)
  numbers = List.filled_by(crystals.size, index => index)
  seams = numbers.flat_map(n => edges.all_seams(seen, n))
  for overshoot in [0, chosen] {
    file = file_of(Recipe { ..Recipe.plain(crystals, turn, Light {}), overshoot }, paper)
    creases = numbers.flat_map(n => edges.creases(seen, n, overshoot))
    outline = numbers.flat_map(n => edges.outline(seen, n, overshoot))
    ends = (creases + outline).flat_map(line => [line.from, line.to])
    size = measured(file, if overshoot == 0 { seen.corners() } else { ends })
    for (nib, lines) in [("creases", creases), ("seams", seams), ("outline", outline)] {
      sheet = lines.map(line => (size.on_print(line.from), size.on_print(line.to)))
      expect_same_lines(sheet, group(file, nib).lines())
    }
  }
}

test "an edge stops at a crystal that's narrower than the pen, and starts again past it" {
  quartz = Crystal {
    habit: habit.nearest(:quartz, 54),
    length: 800.0,
    root: vec3(0.0, -400.0, 0.0),
    bearing: 90.0,
    twist: 10.0,
  }

  // At the second length it's a few thousandths of a pen wide, once a far crystal shrinks the
  // print.
  (length, is_spread) = each((100.0, false), (16.0, true))
  left = (shapes.frame(quartz.solid().corners) else panic("it has corners")).corner.x
  needle = Crystal {
    habit: habit.nearest(:tourmaline, 6),
    length,
    root: vec3(left - length / 2.0, 0.0, 400.0),
    bearing: 0.0,
  }

  var crystals: List<Crystal> = [quartz, needle]
  if is_spread {
    crystals.push(Crystal { ..pyrite(16.0), root: vec3(0.0, 4000.0, 0.0) })
  }

  stamp = Settings { width: 30.0, height: 30.0, margin: 5.0, pen: 1.0 }
  file = file_of(Recipe { ..in_first_view(crystals, :ruled), turn: Quat.identity() }, stamp)
  size = measured(file, Scene(crystals, Quat.identity()).corners())
  edge = size.on_print(vec3(left, 0.0, 0.0))
  on_edge = group(file, "outline")
    .lines()
    .filter(((from, to)) => [from, to].all(end => end.x.is_near(edge.x, 0.001)))
  [top, stop, start, bottom] =
    on_edge.flat_map(((from, to)) => [from.y, to.y]).sorted() else panic("it's in two")
  expect top < stop < edge.y < start < bottom
  expect on_edge.all(((from, to)) => (from.y < edge.y) == (to.y < edge.y))
  expect ((start - stop) / size.scale).is_near(0.06 * length, 0.012 * length) and start - stop < 1.0
}

// The parallel lines on one face, each by its middle.
data Ruling { face: (Int, Int), along: Spot, lines: List<Spot> }

fn Ruling.is_like(self, other: Ruling) -> Bool {
  @face == other.face and @along.cross(other.along).abs() < 0.001
}

// The least gap between two of them. Pieces of one line are no distance apart.
fn Ruling.gap(self) -> F64? {
  offsets = @lines.map(middle => @along.cross(middle)).sorted()
  List
    .filled_by(offsets.size - 1, at => offsets[at + 1] - offsets[at])
    .filter(gap => gap > 0.02)
    .min()
}

// Rays find the face that each line is on. The longest lines come first, and set the direction.
fn rulings(file: Str, seen: Scene) -> List<Ruling> {
  size = measured(file, seen.corners())
  var found = List<Ruling>()
  for (from, to) in group(file, "hatching").lines().sorted_by(((a, b)) => -(b - a).length()) {
    if (to - from).length() < 0.5 { break }
    under = [0.1, 0.5, 0.9].map(at => ray_casting.face_at(seen, size.in_scene(from.mix(to, at))))
    face = under[0] else panic("hatching is on a face")
    expect under.all(each => each == face)
    own = Ruling { face, along: (to - from).normalize_or_zero(), lines: [from.mix(to, 0.5)] }
    if found.find_where(each => each.is_like(own)) is some(at) {
      found[at].lines += own.lines
    } else {
      found.push(own)
    }
  }

  found.filter(each => each.gap() is not none)
}

fn expect_gaps_scaled(before: [Ruling], after: [Ruling], factor: F64) {
  for one in before {
    other = after.first_where(each => each.is_like(one)) else panic("the face is still hatched")
    expect (other.gap() else 0.0).is_near((one.gap() else 0.0) * factor, 0.005)
  }
}

test "a face's lines are three pens apart or more, and half as far with half the pen" {
  seen = Scene(first_specimen, Camera {}.turn())
  card = Settings { width: 80.0, height: 60.0, margin: 5.0, pen: 0.5 }
  wide = rulings(printed(first_specimen, :ruled, settings: card).svg(), seen)
  fine =
    rulings(printed(first_specimen, :ruled, settings: Settings { ..card, pen: 0.25 }).svg(), seen)
  expect wide.size >= 8 and wide.all(each => (each.gap() else 0.0) >= 1.5)
  expect fine.all(each => (each.gap() else 0.0) >= 0.75)
  expect_gaps_scaled(wide, fine, 0.5)
}

test "the gaps are the same on any size of paper" {
  seen = Scene([pyrite(300.0)], Camera {}.turn())
  [small, large] = [100.0, 420.0].map(side => {
    rulings(
      printed([pyrite(300.0)], :feathered, settings: Settings { width: side, height: side }).svg(),
      seen,
    )
  }) else panic("there are two")

  expect small.size >= 2
  expect_gaps_scaled(small, large, 1.0)
}
