// A convex solid, carved out of space by planes.
import extra/space { Quat }
import ./shapes { Line, Plane, Vec, is_within }
import ./surface { Edge, Surface }
import ./turning { is_rotation, limit }

part proofs/solid

// Solids are carved at about the size of a unit ball, and scaled afterward.
const sheet_size = 200.0
const same_corner = 1e-8

// The most that placing a solid can move a corner off its plane.
const rounding = 3e-7
const most_slack = 1e-3

// Face number n lies in plane number n, give or take `slack`.
pub type Solid {
  pub readonly planes: List<Plane>,
  pub readonly corners: List<Vec>,
  pub readonly surface: Frozen<Surface>,
  slack: F64,
}
  claim @corners.size == @surface.corner_count and @planes.size == @surface.faces.size
  claim @corners.size - @surface.edges.size + @planes.size == 2
  claim 0.0 <= @slack <= most_slack and fits(@planes, @corners, @surface.faces, @slack)

// Whether each face's corners are on its plane, and no other corner is above it.
fn fits(planes: [Plane], corners: [Vec], faces: [List<Int>], slack: F64) -> Bool {
  planes.size == faces.size and every index, plane in planes {
    every number, corner in corners {
      plane.height(corner) <= slack
        and (plane.height(corner) >= -slack or not faces[index].has(number))
    }
  }
}

// Returns what's below all the planes, or none if that's open or one of the planes misses it.
pub fn carve(planes: [Plane]) -> Solid? {
  claim if result is some(solid) { identical(solid.planes[..], planes) }

  var corners = List<Vec>(), faces = List<List<Int>>()
  for index in 0..planes.size {
    face = weld(try trimmed_face(planes, index), edit corners)
    if face.size < 3 { return none }
    faces.push(face)
  }

  if not fits(planes, corners, faces, same_corner) { return none }
  joined = try surface.join(corners.size, faces)
  Solid { planes, corners, surface: Frozen.of(joined), slack: same_corner }
}

// Lays a large square in one of the planes, and cuts it down with each of the others.
fn trimmed_face(planes: [Plane], index: Int) -> List<Vec>? {
  plane = planes[index]
  across = (try plane.normal.unit_perpendicular()) * sheet_size
  (center, up) = (plane.normal * plane.offset, plane.normal.cross(across))
  var polygon: List<Vec> = [center + across, center + up, center - across, center - up]
  for at, other in planes {
    if at != index { polygon = shapes.part_below(polygon, other) }
  }

  polygon
}

// Numbers a polygon's corners, so that faces which meet at a corner agree on its number.
fn weld(polygon: [Vec], edit corners: List<Vec>) -> List<Int> {
  var face = List<Int>()
  for point in polygon {
    known = corners.find_where(corner => (corner - point).length() < same_corner)
    number = known else corners.size
    if known is none { corners.push(point) }
    if not face.has(number) { face.push(number) }
  }

  face
}

// Scales the solid about the origin, turns it, and then shifts it.
pub fn Solid.placed(self, scale: F64, turn: Quat<F64>, shift: Vec) -> Solid {
  require 0.0 < scale <= limit, is_rotation(turn), is_within(shift, limit)
  require @planes.all(plane => can_scale_plane(plane, scale)),
    @corners.all(corner => can_scale(corner, scale))
  require @slack * scale + rounding <= most_slack

  planes = @planes.map(plane => placed_plane(plane, scale, turn, shift))
  corners = @corners.map(corner => placed_point(corner, scale, turn, shift))
  slack = @slack * scale + rounding
  prove every plane in @planes {
    every corner in @corners {
      keeps_fit(
        plane.height(corner),
        @slack,
        placed_plane(plane, scale, turn, shift).height(placed_point(corner, scale, turn, shift)),
        slack,
      )
    }
  } by {
    placing_keeps_fit(plane, corner, @slack, scale, turn, shift)
  }

  Solid { planes, corners, surface: @surface, slack }
}

fn placed_plane(plane: Plane, scale: F64, turn: Quat<F64>, shift: Vec) -> Plane {
  normal = turn.rotate(plane.normal)
  Plane { normal, offset: plane.offset * scale + normal.dot(shift) }
}

fn placed_point(point: Vec, scale: F64, turn: Quat<F64>, shift: Vec) -> Vec {
  turn.rotate(point * scale) + shift
}

fn can_scale(point: Vec, scale: F64) -> Bool {
  is_within(point, limit) and is_within(point * scale, limit)
}

fn can_scale_plane(plane: Plane, scale: F64) -> Bool {
  is_within(plane.normal, 1.01)
    and plane.offset.abs() <= 2.0 * limit
    and (plane.offset * scale).abs() <= 2.0 * limit
}

pub fn Solid.face(self, index: Int) -> List<Vec> {
  @surface.faces[index].map(corner => @corners[corner])
}

pub fn Solid.line(self, edge: Edge) -> Line {
  Line { from: @corners[edge.from], to: @corners[edge.to] }
}

// The angle between two faces in degrees. As in mineralogy, that's the one between their normals.
pub fn Solid.angle(self, first: Int, second: Int) -> F64 {
  space.angle_between(@planes[first].normal, @planes[second].normal).to_degrees()
}

// Given a line in a face's plane, returns the part that's in the face itself.
pub fn Solid.part_in_face(self, index: Int, line: Line) -> Line? {
  (try line.part_below(@planes[..index])).part_below(@planes[index + 1..])
}
