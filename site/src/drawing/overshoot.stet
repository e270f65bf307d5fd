// A draftsman's lines cross a little at the corners.
import ../geometry/shapes { Line, on_paper }

pub const most = 12

// How far an edge runs past each of its corners, in units on the paper.
pub type Overshoot = Int where 0 <= it <= most

// The edge carries on in depth too, so that a crystal which it runs into or behind can hide it.
pub fn lengthened(edge: Line, overshoot: Overshoot) -> Line {
  claim if overshoot == 0 { identical(result, edge) }

  if overshoot == 0 { return edge }
  run = edge.to - edge.from
  extra = run * share(on_paper(run).length(), overshoot)
  Line { from: edge.from - extra, to: edge.to + extra }
}

// The part of an edge's length on paper that's added at each end. That length may be nothing.
fn share(length: F64, overshoot: Overshoot) -> F64 {
  claim if 0.0 <= length <= 1e6 and overshoot > 0 {
    0.0 < result <= 0.25 and (result * length - min(F64(overshoot), length / 4.0)).abs() <= 1e-9
  }

  if length <= 4.0 * F64(overshoot) { 0.25 } else { F64(overshoot) / length }
}
