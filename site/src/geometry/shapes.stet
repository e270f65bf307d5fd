// Points, planes, lines and flat convex polygons. As seen from the front, x runs to the right, y
// runs up and z comes toward the viewer. A unit is about one pixel.
import vectors { Vec2, Vec3, vec2, vec3 }

pub type Vec = Vec3<F64>

// A place on the paper, where y runs down as it does in SVG.
pub type Spot = Vec2<F64>

pub fn on_paper(point: Vec) -> Spot { vec2(point.x, -point.y) }
pub fn under(spot: Spot, depth: F64) -> Vec { vec3(spot.x, -spot.y, depth) }

// The normal points to the plane's outer side.
pub data Plane { normal: Vec, offset: F64 }
pub data Line { from: Vec, to: Vec }

// How far a point is above the plane. It's negative on the inner side.
pub fn Plane.height(self, point: Vec) -> F64 { @normal.dot(point) - @offset }

pub fn Line.at(self, fraction: F64) -> Vec { @from + (@to - @from) * fraction }

pub fn Line.length(self) -> F64 { (@to - @from).length() }

pub fn is_within(point: Vec, limit: F64) -> Bool {
  point.x.abs() <= limit and point.y.abs() <= limit and point.z.abs() <= limit
}

pub fn middle(points: [Vec]) -> Vec {
  require not points.is_empty()

  var total = Vec.zero()
  for point in points { total += point }
  total / F64(points.size)
}

// A rectangle on the paper, by its top left corner.
pub data Frame { corner: Spot, size: Spot }

// The smallest frame round some points, if there are any.
pub fn frame(points: [Vec]) -> Frame? {
  var low = on_paper(try points.first()), high = low
  for point in points {
    (low, high) = (low.min(on_paper(point)), high.max(on_paper(point)))
  }

  Frame { corner: low, size: high - low }
}

// The side of a polygon that starts at the corner with this index.
pub fn side(polygon: [Vec], index: Int) -> Line {
  Line { from: polygon[index], to: polygon[(index + 1) % polygon.size] }
}

// Where a line passes through a plane. A point on the plane counts as below it.
pub fn crossing(line: Line, plane: Plane) -> Vec? {
  (start, end) = (plane.height(line.from), plane.height(line.to))
  if (start > 0.0) == (end > 0.0) { return none }
  line.at(start / (start - end))
}

// The part of a polygon that's on the inner side of a plane.
pub fn part_below(polygon: [Vec], plane: Plane) -> List<Vec> {
  var kept = List<Vec>()
  for index, corner in polygon {
    if plane.height(corner) <= 0.0 { kept.push(corner) }
    if crossing(side(polygon, index), plane) is some(point) { kept.push(point) }
  }

  kept
}

// The line along which a plane cuts a polygon, if it does.
pub fn slice(polygon: [Vec], plane: Plane) -> Line? {
  var entry: Vec? = none
  for index in 0..polygon.size {
    point = crossing(side(polygon, index), plane) else continue
    if entry is some(from) { return Line { from, to: point } }
    entry = point
  }

  none
}

// The part of the line that's below all the planes, if any is.
pub fn Line.part_below(self, planes: [Plane]) -> Line? {
  var part = self
  for plane in planes {
    starts_above = plane.height(part.from) > 0.0
    if crossing(part, plane) is some(point) {
      if starts_above { part.from = point } else { part.to = point }
    } else if starts_above {
      return none
    }
  }

  part
}
