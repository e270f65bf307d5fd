// A drawing at its true size: the sheet's own lines, shaded afresh for a pen, as an SVG file whose
// unit is a millimeter.
import markup
import vectors { vec2 }
import ../drawing/caption
import ../drawing/edges
import ../drawing/figure { Ink, Nib, Tint, Tracing }
import ../drawing/hatching { Patch }
import ../drawing/overshoot { Overshoot }
import ../drawing/recipe { Recipe }
import ../drawing/scene { Body, Scene }
import ../drawing/svg_file
import ../drawing/wash
import ../geometry/shapes { Frame, Vec }
import ./layout { Layout }
import ./paper { Settings }
import ./strokes { Point, Segment, Stroke }

pub const most_strokes = 200_000

// Each dot is a dash of this length, which a round pen draws as a dot, and so does a plotter.
const dash = 0.001

// A browser is slow to draw either one huge path or a great many small ones.
const strokes_a_path = 200

// `count` is of both strokes and dots, and `ink_length` is their length.
pub data Print {
  title: Text,
  settings: Settings,
  tints: List<Tint>,
  inks: List<Ink>,
  count: Size,
  ink_length: F64,
} where count <= most_strokes

// It's none if it would have too many strokes and dots. It's exported to run as Wasm.
export fn make(recipe: Recipe, settings: Settings) -> Print? {
  seen = recipe.scene()
  placed = lay_out(seen, recipe.overshoot, settings)
  var tints = List<Tint>(), groups = Nib.all.map(_ => List<Segment>())
  for index, body in seen.bodies {
    patches = hatching.patches(seen, index).map(patch => patch.for_pen(settings.pen / placed.scale))
    if settings.is_tinted {
      tints.append(patches.map(patch => tint(body, patch, placed)))
    }

    for traced in figure.trace_body(recipe, seen, index, patches) {
      groups[Int(traced.nib)].append(segments(traced, placed))
    }

    // Shading is never joined, so there's no need to go on once it alone is too much.
    if groups[Int(Nib.hatching)].size + groups[Int(Nib.stipple)].size > most_strokes { return none }
  }

  var inks = List<Ink>(), count = 0, ink_length = 0.0
  for nib in Nib.all {
    route = strokes.ordered(strokes_of(nib, groups[Int(nib)]), 8.0 * settings.pen)
    for batch in route.chunks(strokes_a_path) {
      inks.push(Ink { nib, data: batch.map(path).join("") })
    }

    count += route.size
    ink_length += route.sum(length)
  }

  if count > most_strokes { return none }
  Print { title: caption.of(recipe.crystals), settings, tints, inks, count, ink_length }
}

// Nothing can hide an end that's beyond every corner, so the ink reaches the sides of both frames.
fn lay_out(seen: Scene, overshoot: Overshoot, settings: Settings) -> Layout {
  outline = seen.corners() + seen.bodies.flat_map(body => edges.outline_ends(body, overshoot))
  whole = outline + seen.bodies.flat_map(body => edges.crease_ends(body, overshoot))
  layout.fit(frame_of(outline), frame_of(whole), settings)
}

fn frame_of(points: [Vec]) -> Frame { shapes.frame(points) else panic("a print has crystals") }

fn point_of(point: Vec, placed: Layout) -> Point {
  strokes.nearest_point(placed.place(shapes.on_paper(point)))
}

// A dot has both of its ends in one place. Any other line that does is seen end on.
fn segments(traced: Tracing, placed: Layout) -> List<Segment> {
  if traced.nib == :stipple {
    dots = traced.lines.map(mark => point_of(mark.at(0.5), placed))
    return dots.map(dot => Segment { from: dot, to: dot })
  }

  traced.lines
    .map(line => Segment { from: point_of(line.from, placed), to: point_of(line.to, placed) })
    .filter(segment => segment.from != segment.to)
}

fn strokes_of(nib: Nib, lines: [Segment]) -> List<Stroke> {
  match nib {
    :hatching => lines.map(line => [line.from, line.to])
    :stipple => lines.map(dot => [dot.from])
    :creases | :seams | :outline => strokes.joined(lines)
  }
}

fn length(stroke: Stroke) -> F64 {
  if stroke.size == 1 { return dash }
  var total = 0.0
  for at in 1..stroke.size {
    total += (stroke[at].spot() - stroke[at - 1].spot()).length()
  }

  total
}

fn path(stroke: Stroke) -> Text {
  through = "M{stroke.map(point => "{point.spot().x} {point.spot().y}").join("L")}"
  if stroke.size == 1 { "{through}h{dash}" } else { through }
}

fn tint(body: Body, patch: Patch, placed: Layout) -> Tint {
  pieces = patch.shown.map(piece => "{path(piece.map(corner => point_of(corner, placed)))}Z")
  Tint {
    face: patch.face.number,
    color: wash.color(body.crystal.habit.mineral, patch),
    data: pieces.join(""),
  }
}

pub fn Print.width_of(self, nib: Nib) -> F64 { (nib.pens * @settings.pen).round_to(6) }

pub fn Print.svg(self) -> Text {
  Settings { width, height, pen, .. } = @settings
  var layers = List<Html>()
  if @settings.is_tinted { layers.push(svg_file.tint_layer(@tints, pen)) }
  layers.append(Nib.all.filter_map(nib => svg_file.ink_layer(@inks, nib, @width_of(nib))))
  whole_paper = Frame { corner: vec2(0.0, 0.0), size: vec2(width, height) }
  svg_file.document(@title, whole_paper, :paper, layers)
}
