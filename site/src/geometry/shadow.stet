// Which parts of a line a solid hides. Everything that's inside or behind a convex solid makes up
// one convex region, its shadow, so it hides at most one stretch of any line. The same code serves
// for what the viewer can't see and for what the light can't reach.
import ./shapes { Line, Plane, Vec, is_within }
import ./solid { Solid }
import ./spans { Along, Span }
import ./surface { Edge }

part proofs/shadow

// The proofs follow rounding errors, so they need a limit on coordinates and a margin, which is a
// ten-thousandth of a pixel.
const limit = 1e5
const margin = 1e-4

// A face that's turned away by less than this is edge on.
const edge_on = 1e-13

// The shadow is what's below all the walls. `toward` points at the viewer, or at the light.
pub type Shadow { pub readonly solid: Frozen<Solid>, pub readonly toward: Vec, walls: List<Plane> }
  claim is_within(@toward, 1.0)
  claim every wall in @walls { is_wall(wall, @solid.planes, @toward) }

// Whether a point is inside the solid, or behind it. If it's behind, then going some distance
// toward the viewer leads inside.
pub spec fn Shadow.hides(self, point: Vec) -> Bool {
  any distance: F64 {
    0.0 <= distance <= limit and is_inside(@solid.planes, point + @toward * distance)
  }
}

spec fn is_inside(planes: [Plane], point: Vec) -> Bool {
  is_within(point, limit) and every plane in planes { plane.height(point) <= -margin }
}

// Whether a point is in view past the solid: it's above a face that isn't turned away, or its line
// of sight goes round an edge of the outline. Like `hides`, this doesn't look at the walls.
pub spec fn Shadow.spares(self, point: Vec) -> Bool {
  is_within(point, limit)
    and ((any plane in @solid.planes { is_in_front(plane, @toward, point) })
      or any edge in @solid.surface.edges { goes_round(edge, @solid.planes, @toward, point) })
}

spec fn is_in_front(face: Plane, toward: Vec, point: Vec) -> Bool {
  face.normal.dot(toward) > -1e-13 and face.height(point) >= margin
}

spec fn goes_round(edge: Edge, planes: [Plane], toward: Vec, point: Vec) -> Bool {
  left = planes.get(edge.left) else return false
  right = planes.get(edge.right) else return false
  passes_over(left, right, toward, point) or passes_over(right, left, toward, point)
}

// Whether the line of sight is somewhere above both a face in front and a face behind.
spec fn passes_over(front: Plane, back: Plane, toward: Vec, point: Vec) -> Bool {
  front.normal.dot(toward) > 0.0 and back.normal.dot(toward) <= -1e-13 and any distance: F64 {
    distance.abs() <= limit
      and front.height(point + toward * distance) >= margin
      and back.height(point + toward * distance) >= margin
  }
}

// Whether the walls leave a point out.
pub spec fn Shadow.misses(self, point: Vec) -> Bool { is_outside(@walls, point) }

spec fn is_outside(walls: [Plane], point: Vec) -> Bool {
  any wall in walls { wall.height(point) >= 1e-5 }
}

// Whether it has all the walls that it needs, so that it hides nothing that's in view.
pub spec fn Shadow.is_tight(self) -> Bool {
  every point: Vec {
    if @spares(point) { @misses(point) }
  }
}

// Whether a point is one of these corners or lies between them. That's so if no plane that could be
// a wall parts it from all of them, by more than rounding.
pub spec fn is_among(corners: [Vec], point: Vec) -> Bool {
  is_within(point, 4e5) and every plane: Plane {
    if is_bounded(plane) { not parts(plane, corners, point) }
  }
}

spec fn parts(plane: Plane, corners: [Vec], point: Vec) -> Bool {
  (plane.height(point) < -5e-6 and every corner in corners { plane.height(corner) > 0.0 })
    or (plane.height(point) > 5e-6 and every corner in corners { plane.height(corner) <= 0.0 })
}

fn is_modest(plane: Plane) -> Bool { is_within(plane.normal, 2.0) and plane.offset.abs() <= limit }

// The walls are the faces in front, and a plane that sweeps back from each edge of the outline.
pub fn cast(solid: Frozen<Solid>, toward: Vec) -> Shadow {
  require is_within(toward, 1.0), solid.planes.all(is_modest)
  claim identical(result.solid, solid) and identical(result.toward, toward)
  claim result.is_tight()

  var walls = List<Plane>()
  for index, plane in solid.planes {
    invariant every wall in walls { is_wall(wall, solid.planes, toward) }
    invariant every point: Vec {
      every done in 0..index {
        if is_in_front(solid.planes[done], toward, point) { is_outside(walls, point) }
      }
    }

    if plane.normal.dot(toward) > -edge_on { walls.push(plane) }
  }

  for index, edge in solid.surface.edges {
    invariant every point: Vec {
      every plane in solid.planes {
        if is_in_front(plane, toward, point) { is_outside(walls, point) }
      }
    }

    invariant every point: Vec {
      every done in 0..index {
        if is_within(point, limit)
            and goes_round(solid.surface.edges[done], solid.planes, toward, point) {
          is_outside(walls, point)
        }
      }
    }

    (left, right) = (solid.planes[edge.left], solid.planes[edge.right])

    // Whichever face is in front, a blend of the two has the whole solid below it.
    proof sweep_is_wall(solid.planes, edge.left, edge.right, toward)
    proof sweep_is_wall(solid.planes, edge.right, edge.left, toward)
    proof sweep_is_tight(left, right, toward)
    proof sweep_is_tight(right, left, toward)
    if sweep(left, right, toward) is some(wall) { walls.push(wall) }
    if sweep(right, left, toward) is some(wall) { walls.push(wall) }
  }

  Shadow { solid, toward, walls }
}

// The plane through the edge between two faces that's seen edge on, if the first face is in front
// and the second is behind.
fn sweep(front: Plane, back: Plane, toward: Vec) -> Plane? {
  (facing, averted) = (front.normal.dot(toward), back.normal.dot(toward))
  if facing <= 0.0 or averted > -edge_on { return none }
  blend(front, back, facing / (facing - averted))
}

fn blend(one: Plane, other: Plane, share: F64) -> Plane {
  Plane {
    normal: one.normal + (other.normal - one.normal) * share,
    offset: one.offset + (other.offset - one.offset) * share,
  }
}

// The stretch of a line that's below a plane, given the heights of its ends.
fn below(start: F64, end: F64) -> Span {
  if start >= 0.0 and end >= 0.0 { return spans.nothing }
  if start <= 1e-7 and end <= 1e-7 { return spans.whole }
  crossing = (start / (start - end)).clamp(0.0, 1.0)
  if start < end { Span { from: 0.0, to: crossing } } else { Span { from: crossing, to: 1.0 } }
}

// The stretch of a line that's in this shadow.
pub fn Shadow.span(self, line: Line) -> Span {
  proved require is_within(line.from, limit) and is_within(line.to, limit)
  claim every at: Along {
    if @hides(line.at(at)) { result.has(at) }
  }

  claim every at: Along {
    if @misses(line.at(at)) { not result.has(at) }
  }

  var inside = spans.whole
  for index, wall in @walls {
    invariant every at: Along {
      if @hides(line.at(at)) { inside.has(at) }
    }

    invariant every at: Along {
      every passed in 0..index {
        if @walls[passed].height(line.at(at)) >= 1e-5 { not inside.has(at) }
      }
    }

    proof below_is_right(self, wall, line)
    inside = inside.overlap(below(wall.height(line.from), wall.height(line.to)))
    if inside.is_empty() { return spans.nothing }
  }

  inside
}

// The stretches of a line that are neither inside nor behind any of these solids.
pub fn uncovered(line: Line, shadows: [Frozen<Shadow>]) -> List<Span> {
  require is_within(line.from, limit), is_within(line.to, limit)
  claim every at: Along {
    if (any shadow in shadows { shadow.hides(line.at(at)) }) { not spans.cover(result, at) }
  }

  claim every at: Along {
    if (every shadow in shadows { shadow.misses(line.at(at)) }) { spans.cover(result, at) }
  }

  claim every at: Along {
    if (every shadow in shadows { shadow.is_tight() and shadow.spares(line.at(at)) }) {
      spans.cover(result, at)
    }
  }

  var left: List<Span> = [spans.whole]
  for shadow in shadows {
    gap = shadow.span(line)
    if not gap.is_empty() { left = spans.without(left, gap) }
    if left.is_empty() { break }
  }

  left
}

// A quick test that's false only if the shadow misses these points, and everything between them.
pub fn Shadow.may_reach(self, points: [Vec]) -> Bool {
  claim every point: Vec {
    if is_among(points, point) and @hides(point) { result }
  }

  proof hidden_is_below(self)
  not @walls.any(wall => points.all(point => wall.height(point) > 0.0))
}

// The same shadow as far as one polygon can tell, with only the walls that cut it. It's none if the
// shadow can't reach the polygon. This saves testing each hatch line against every wall.
pub fn Shadow.narrowed_to(self, polygon: [Vec]) -> Frozen<Shadow>? {
  claim every point: Vec {
    if is_among(polygon, point) and @hides(point) { result is some(part) and part.hides(point) }
  }

  claim if result is some(part) {
    every point: Vec {
      if is_among(polygon, point) { part.misses(point) == @misses(point) }
    }
  }

  if not @may_reach(polygon) { return none }
  walls = @walls.filter(wall => not polygon.all(corner => wall.height(corner) <= 0.0))
  Frozen.of(Shadow { solid: @solid, toward: @toward, walls })
}

// What's left of a flat convex polygon outside this shadow, in convex pieces.
pub fn Shadow.cut_from(self, take polygon: List<Vec>) -> List<List<Vec>> {
  if not @may_reach(polygon) { return [polygon] }
  var pieces = List<List<Vec>>(), inside = polygon
  for wall in @walls {
    if inside.all(corner => wall.height(corner) <= 0.0) { continue }
    pieces.push(shapes.part_below(inside, Plane {
      normal: wall.normal * -1.0,
      offset: -wall.offset,
    }))

    inside = shapes.part_below(inside, wall)
    if inside.size < 3 { return [polygon] }
  }

  pieces
}
