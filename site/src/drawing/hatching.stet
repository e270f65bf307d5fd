// Shades a face with pen lines. The further it's turned from the light, the more ink it gets, and
// where no light reaches it, a second set of lines crosses the first.
import json { Json }
import vectors { vec3 }
import ../geometry/shadow { Shadow }
import ../geometry/shapes { Line, Plane, Vec }
import ../geometry/spans { Fraction, Span }
import ./scene { Face, Scene }

pub table Style | title: Str {
  feathered     | "Feathered"
  ruled         | "Ruled"
  stippled      | "Stippled"
  bare          | "Bare"
}

pub Style is Json

// A face that's paler than this is a highlight, and is left blank.
const highlight = 0.06
const crossing_gap = 3.4
const usual_dot_gap = 2.5
const dot_length = 0.1

// The gaps here suit lines of this width, which the sheet has.
pub const sheet_pen = 0.55

pub type DotGap = F64 where it >= usual_dot_gap

// Rounding leaves marks that are shorter than this, where two shadows end in the same place.
const crumb = 1e-6

// All that decides how one face is shaded. `hidden` are the shadows that may keep it from the
// viewer, and `unlit` are those that may keep it from the light.
pub data Patch {
  face: Face,
  shown: List<List<Vec>>,  // The convex pieces of the face that are in view.
  axis: Vec,
  dot_gap: DotGap,
  spacing: F64 = 1.0,  // Every gap is multiplied by this.
  light: Vec,
  hidden: List<Frozen<Shadow>>,
  unlit: List<Frozen<Shadow>>,
}

// A patch for each of a body's faces that's at least partly in view.
pub fn patches(seen: Scene, index: Int) -> List<Patch> {
  claim every patch in result { seen.is_matched_by(patch.hidden, index, patch.face.polygon) }

  body = seen.bodies[index]

  // A huge crystal's dots are further apart, or there would be too many to draw while it turns.
  breadth = body.crystal.length * (F64(body.crystal.habit.thickness) / 100.0).sqrt()
  dot_gap = usual_dot_gap * max(breadth / 300.0, 1.0)
  thrown = seen.shadows_on(index)
  var found = List<Patch>()
  for face in take seen.front_faces(index) {
    hidden = shadows_over(seen, index, face)
    var shown: List<List<Vec>> = [face.polygon]
    for each in hidden { shown = shown.flat_map(piece => each.cut_from(piece)) }
    if shown.is_empty() { continue }
    unlit = thrown.filter_map(each => each.narrowed_to(face.polygon))
    found.push(Patch { face, shown, axis: body.axis, dot_gap, light: seen.light, hidden, unlit })
  }

  found
}

// This goes by the faces and not the ink, so neither the shading nor the overshoot comes into it.
pub fn is_wholly_hidden(seen: Scene, index: Int) -> Bool { patches(seen, index).is_empty() }

// As much of the other bodies' shadows as may keep some of a body's face from the viewer.
fn shadows_over(seen: Scene, index: Int, face: Face) -> List<Frozen<Shadow>> {
  proved require seen.lists_hiders(face.covered_by, index, face.polygon)
  claim seen.is_matched_by(result, index, face.polygon)

  var found = List<Frozen<Shadow>>()
  for at, other in face.covered_by {
    invariant every point: Vec {
      every done in 0..at {
        if shadow.is_among(face.polygon, point)
            and seen.bodies[face.covered_by[done]].hidden.hides(point) {
          any each in found { each.hides(point) }
        }
      }
    }

    invariant every point: Vec {
      if shadow.is_among(face.polygon, point) and seen.others_spare(index, point) {
        every each in found { each.misses(point) }
      }
    }

    if seen.bodies[other].hidden.narrowed_to(face.polygon) is some(part) { found.push(part) }
  }

  found
}

// The same patch with its gaps in proportion to a pen, whatever the size of its crystal.
pub fn Patch.for_pen(self, pen: F64) -> Patch {
  claim identical(Patch { ..result, dot_gap: @dot_gap, spacing: @spacing }, self)

  Patch { ..self, dot_gap: usual_dot_gap, spacing: pen / sheet_pen }
}

// From 0 for a face that looks at the light, to 1 for one that's turned well away.
pub fn darkness(normal: Vec, light: Vec) -> Fraction {
  ((0.92 - normal.dot(light)) / 1.2).clamp(0.0, 1.0)
}

// The lines that give a face its tone.
pub fn Patch.tone(self, style: Style) -> List<Line> {
  dark = darkness(@face.normal, @light)
  if dark < highlight { return [] }
  gap = match style {
    :feathered => 3.6 - 1.4 * dark
    :ruled => 2.4 / (dark + 0.15)
    :stippled => @dot_gap
    :bare => return []
  }

  @rows(@grain(), gap).flat_map(row => @ink(row.line, match style {
    :feathered => feathers(row, dark)
    :stippled => dots(row, 1.3 * @dot_gap / dark, @spacing)
    :ruled | :bare => [spans.whole]
  }))
}

// The lines that cross those where the face is turned from the light, or another crystal is in the
// way.
pub fn Patch.shade(self, style: Style) -> List<Line> {
  is_averted = @face.normal.dot(@light) <= 0.0
  if style == :bare or (not is_averted and @unlit.is_empty()) { return [] }
  slant = @grain() + @face.normal.cross(@grain()) * 1.3
  @rows(slant, if style == :stippled { @dot_gap } else { crossing_gap }).flat_map(row => {
    var marks: List<Span> = if style == :stippled {
      dots(row, 2.4 * @dot_gap, @spacing)
    } else {
      [spans.whole]
    }

    if not is_averted {
      for lit in shadow.uncovered(row.line, @unlit) { marks = spans.without(marks, lit) }
    }

    @ink(row.line, marks)
  })
}

// Lines run up the crystal, or on a face that's square to its axis, along one of the sides.
fn Patch.grain(self) -> Vec {
  up = @axis - @face.normal * @face.normal.dot(@axis)
  if up.length() > 0.01 { up } else { @face.polygon[1] - @face.polygon[0] }
}

// Draws the parts of a line's marks that show.
fn Patch.ink(self, line: Line, marks: [Span]) -> List<Line> {
  var lines = List<Line>()
  if marks.is_empty() { return lines }
  for shown in shadow.uncovered(line, @hidden) {
    for mark in marks {
      both = mark.overlap(shown)
      if both.is_empty() { continue }
      piece = scene.piece(line, both)
      if piece.length() > crumb { lines.push(piece) }
    }
  }

  lines
}

// Rows are numbered from the middle of the face, so that they keep their marks while it turns.
data Row { number: F64, line: Line }

fn Patch.rows(self, along: Vec, gap: F64) -> List<Row> {
  // Any closer, and a pen would fill the face solid. The tenth is to spare for rounding.
  proved require gap >= 3.1 * sheet_pen

  rule(@face.polygon, along, gap * @spacing)
}

// Parallel lines across a face, `gap` apart on paper.
fn rule(polygon: [Vec], along: Vec, gap: F64) -> List<Row> {
  across = vec3(-along.y, along.x, 0.0).normalize_or_zero()
  center = shapes.middle(polygon).dot(across)
  reach = polygon.map(corner => (corner.dot(across) - center).abs()).max() else 0.0
  last = (reach / gap).floor().to_int_clamped()
  var rows = List<Row>()
  for number in -last..=last {
    line = shapes.slice(polygon, Plane { normal: across, offset: center + F64(number) * gap })
      else continue
    is_backward = (line.to - line.from).dot(along) < 0.0
    rows.push(Row {
      number: F64(number),
      line: if is_backward { Line { from: line.to, to: line.from } } else { line },
    })
  }

  rows
}

// A flick of the pen from each end of the row, which leave a ragged, slanting gleam between them.
fn feathers(row: Row, dark: F64) -> List<Span> {
  gleam = 0.62 + 0.16 * (row.number * 0.09).sin()
  inked = 0.12 + 1.05 * dark
  foot = gleam * inked * (0.55 + 0.9 * noise(row.number))
  head = (1.0 - gleam) * inked * (0.4 + 0.9 * noise(row.number + 500.0))
  if foot + head >= 1.0 { return [spans.whole] }
  [Span { from: 0.0, to: foot }, Span { from: 1.0 - head, to: 1.0 }]
}

// Dots that are `gap` apart on average. Each is a very short line, and is hidden as any other is.
fn dots(row: Row, gap: F64, spacing: F64) -> List<Span> {
  length = (row.line.to - row.line.from).xy().length() / spacing
  var marks = List<Span>()
  for index in 0..(length / gap).ceil().to_int_clamped() {
    at = (F64(index) + noise(row.number * 37.3 + F64(index))) * gap
    if at + dot_length <= length {
      marks.push(Span { from: at / length, to: (at + dot_length) / length })
    }
  }

  marks
}

// A number from 0 to 1 that looks random, but is the same each time the drawing is made.
fn noise(seed: F64) -> F64 {
  stirred = fraction(seed * 0.7548776662 + 0.31)
  fraction((stirred + 3.0) * stirred * 9871.37)
}

fn fraction(number: F64) -> F64 { number - number.floor() }
