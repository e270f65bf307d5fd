// Makes lines into the strokes of a plotter's pen, and puts those in a good order.
import extra/space/grid
import ../geometry/shapes { Spot, Vec }

// A step is narrower than the slimmest crystal at the smallest scale, so the gap that a crystal
// leaves in a line never closes up.
const steps_a_millimeter = 10_000.0

// A place on the paper, in whole steps, so that two ends either meet or don't.
pub data Point { x: Int, y: Int }
pub data Segment { from: Point, to: Point }

// The pen stays down from the first point to the last. A dot has just one.
pub type Stroke = List<Point>

pub fn nearest_point(spot: Spot) -> Point {
  steps = spot * steps_a_millimeter
  Point {
    x: steps.x.round().to_int() else panic("it's on the paper"),
    y: steps.y.round().to_int() else panic("it's on the paper"),
  }
}

// In millimeters.
pub fn Point.spot(self) -> Spot { Spot { x: F64(@x), y: F64(@y) } / steps_a_millimeter }

// Joins the segments that meet end to end, until no stroke ends where another does.
pub fn joined(segments: [Segment]) -> List<Stroke> {
  claim every stroke in result { keeps_to(stroke, segments) }

  var meeting = Map<Point, List<Size>>()
  for index, segment in segments {
    for end in [segment.from, segment.to] { meeting.get_or_insert(end, []).push(index) }
  }

  var is_drawn = List.filled(segments.size, false), strokes = List<Stroke>()
  for index, segment in segments {
    if is_drawn[index] { continue }
    is_drawn[index] = true
    var stroke: Stroke = [segment.to, segment.from]
    extend(edit stroke, segments, meeting, edit is_drawn)
    stroke.reverse()
    extend(edit stroke, segments, meeting, edit is_drawn)
    strokes.push(stroke)
  }

  strokes
}

// Whether the pen only ever goes along one of the segments, and so never crosses a gap.
spec fn keeps_to(stroke: [Point], segments: [Segment]) -> Bool {
  every at in 1..stroke.size {
    any segment in segments {
      (segment.from == stroke[at - 1] and segment.to == stroke[at])
        or (segment.to == stroke[at - 1] and segment.from == stroke[at])
    }
  }
}

// Carries a stroke on from its last point, for as long as a segment that isn't drawn ends there.
fn extend(
  edit stroke: Stroke,
  segments: [Segment],
  meeting: Map<Point, List<Size>>,
  edit is_drawn: List<Bool>,
) {
  claim if keeps_to(old stroke, segments) { keeps_to(stroke, segments) }

  loop {
    tip = stroke.last() else panic("a stroke has a point")
    here = meeting.get(tip) else panic("every end is listed")
    index = here.first_where(each => not is_drawn[each]) else return
    Segment { from, to } = segments[index]
    if tip != from and tip != to { panic("a segment is listed at its own ends") }
    is_drawn[index] = true
    stroke.push(if tip == from { to } else { from })
  }
}

// The pen begins at the paper's corner, and always goes on to the nearest end of a stroke that's
// left. It looks within `reach` millimeters first, which only matters for speed.
pub fn ordered(strokes: [Stroke], reach: F64) -> List<Stroke> {
  require reach > 0.0

  ends = strokes.flat_map(stroke => [stroke[0], stroke[stroke.size - 1]].map(in_space))
  var cells = grid.new(reach), near = List<Int>()
  cells.rebuild(ends)
  var is_drawn = List.filled(strokes.size, false), route = List<Stroke>(), pen = Vec.zero()
  var radius = reach
  while route.size < strokes.size {
    cells.query_radius(pen, radius, edit near)
    near.retain(end => not is_drawn[end / 2])
    start = near.min_by(end => (ends[end] - pen).length_squared()) else {
      radius *= 2.0
      continue
    }

    is_drawn[start / 2] = true
    route.push(if start % 2 == 0 { strokes[start / 2] } else { strokes[start / 2].reversed() })
    (pen, radius) = (ends[start ^ 1], reach)
  }

  route
}

fn in_space(point: Point) -> Vec { Vec.of(point.spot(), 0.0) }
