// Reads a rough stroke: which way it goes, how far, and how much it wobbles.
import ../geometry/shapes { Spot }
import ../minerals/crystal

// `wobble` is the width of the band that the stroke wanders in.
pub data Stroke { from: Spot, to: Spot, wobble: F64 }

pub fn Stroke.length(self) -> F64 { (@to - @from).length() }

// Returns none if the points are too close together to make a crystal.
pub fn read(points: [Spot]) -> Stroke? {
  from = try points.first()
  offsets = points.map(point => point - from)
  (last, furthest) = (try offsets.last(), try offsets.max_by(offset => offset.length()))

  // A stroke that comes back, as an outline does, is aimed at the place where it turned round.
  aim = if last.length() < 0.7 * furthest.length() { furthest } else { last }
  axis = try aim.normalize()
  length = try offsets.map(offset => offset.dot(axis)).max()
  if length < crystal.shortest { return none }
  sideways = offsets.map(offset => axis.cross(offset))
  Stroke { from, to: from + axis * length, wobble: (try sideways.max()) - (try sideways.min()) }
}
