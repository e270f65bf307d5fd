import vectors { vec2, vec3 }
import ../drawing/awkward { Pose }
import ../geometry/shapes { Spot }
import ../minerals/habit
import ../minerals/specimen
import ../sketching/camera { Camera }
import ./ruler { group, ink_box, nibs, paper_size }

const first_specimen = specimen.grow(:quartz, 1)

fn printed(crystals: [Crystal], style: Style, settings: Settings = Settings {}) -> Print {
  make(crystals, Camera {}.turn(), Light {}, style, settings) else panic("it isn't too fine")
}

test "the first specimen fills the width of A4, is centered down it, and has the pen's widths" {
  file = printed(first_specimen, :feathered).svg
  expect paper_size(file) == "210mm, 297mm, 0 0 210 297"
  (low, high) = ink_box(file)
  expect low.x.is_near(15.0, 0.005) and high.x.is_near(195.0, 0.005)
  expect low.y.is_near(297.0 - high.y, 0.005)
  expect nibs.map(nib => group(file, nib).width) == [0.25, 0.5, 0.35, 0.35, 0.5]
  expect file.contains(`stroke-linejoin="round" stroke-linecap="round"`)
    and not file.contains("rgb(")
}

test "on a small card it fills the height, and is centered across" {
  card = Settings { width: 80.0, height: 60.0, margin: 5.0, pen: 0.5 }
  (low, high) = ink_box(printed(first_specimen, :ruled, settings: card).svg)
  expect low.y.is_near(5.0, 0.005) and high.y.is_near(55.0, 0.005)
  expect low.x.is_near(80.0 - high.x, 0.005)
}

test "ink reaches the margins and never crosses them, on any paper" (
  pose: Pose,
  seed: Int,
  style: Style,
  paper: Settings,
) {
  (crystals, turn) = awkward.cluster(pose, seed)

  // A fine pen on a large paper would only be slow, and has tests of its own.
  settings = Settings { ..paper, pen: max(paper.pen, min(paper.width, paper.height) / 420.0) }
  drawn = make(crystals, turn, Light {}, style, settings) else panic("it isn't too fine")
  (low, high) = ink_box(drawn.svg)
  far = vec2(settings.width, settings.height) - high
  expect [low.x, low.y, far.x, far.y].all(clear => clear >= settings.margin)
  expect (low - far).length() < 0.005 and min(low.x, low.y) < settings.margin + 0.005
}

test "the count and the length of ink are the file's, and the lifted pen travels little" {
  drawn = printed(first_specimen, :ruled, settings: Settings { is_tinted: each(false, true) })
  groups = nibs.map(nib => group(drawn.svg, nib))
  expect drawn.count == groups.sum(each => each.strokes.size)
  expect drawn.ink.is_near(groups.sum(each => each.ink()), 0.001)
  expect groups[0].travel() < groups[0].ink() / 3.0
}

fn pyrite(length: crystal.Length) -> Crystal {
  Crystal {
    habit: habit.nearest(:pyrite, 80),
    length,
    root: vec3(31.0, -150.0, 0.0),
    bearing: 71.0,
    lean: 17.0,
    twist: 38.0,
  }
}

test "a lone crystal's outline is one stroke, which ends where it began" {
  [outline] = group(printed([pyrite(300.0)], :bare).svg, "outline").strokes else panic("it's one")
  expect outline.size > 6 and outline.first() == outline.last()
}

test "a crystal prints the same at any size, dots and all" {
  style = each(Style.stippled, Style.feathered, Style.ruled)
  small = printed([pyrite(16.0)], style)
  expect small == printed([pyrite(1200.0)], style) and small.count > 100
}

test "a print's tints are the sheet's" {
  file = printed(first_specimen, :bare, settings: Settings { is_tinted: true }).svg
  colors = file.split_text(`fill="rgb(`).list()[1..].map(rest => Text(rest.cut(')').0))
  tints =
    figure.draw(first_specimen, Camera {}.turn(), Light {}, :bare).flat_map(drawn => drawn.tints)
  expect colors == tints.map(each => "{each.color.0},{each.color.1},{each.color.2}")
}

test "a print is refused once it has more than 200,000 strokes and dots" {
  set_time_limit(120s)
  fine = Settings { width: 420.0, height: 420.0, margin: 0.0, pen: 0.1 }
  expect make([pyrite(300.0)], Camera {}.turn(), Light {}, :stippled, fine) is none
}
