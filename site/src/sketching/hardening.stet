// Turns a stroke into a crystal. A stroke has no depth, so this chooses one that makes the crystal
// part of the cluster.
import extra/space { Quat }
import ../drawing/scene { Scene }
import ../geometry/shapes { under }
import ../minerals/catalog { Mineral }
import ../minerals/crystal { Crystal, Degrees }
import ../minerals/habit { Variation }
import ./stroke { Stroke }

// What a stroke leaves to chance. `slope` is how far the crystal comes toward the viewer for each
// unit of the stroke.
pub data Luck { slope: F64, twist: Degrees, variation: Variation }

const steepest_slope = 1.0
const probes = 24

// On paper the crystal runs from one end of the stroke to the other. It's none if it would be
// rooted too far from the middle.
pub fn harden(
  drawn: Stroke,
  mineral: Mineral,
  luck: Luck,
  seen: Scene,
  turn: Quat<F64>,
) -> Crystal? {
  depth = root_depth(drawn, luck.slope, seen)
  root = under(drawn.from, depth)
  tip = under(drawn.to, depth + rise(drawn, luck.slope, depth, seen))
  extra = (100.0 * drawn.wobble / (tip - root).length()).round().to_int_clamped(0, 100)
  shape = habit.nearest(mineral, mineral.slimmest + extra, luck.variation)
  crystal.spanning(shape, turn.inverse().rotate(root), turn.inverse().rotate(tip), luck.twist)
}

// The axis passes just under the surface of the first crystal that the stroke touches.
fn root_depth(drawn: Stroke, slope: F64, seen: Scene) -> F64 {
  for probe in 0..=probes {
    fraction = F64(probe) / F64(probes)
    touched = seen.touch(drawn.from.mix(drawn.to, fraction)) else continue
    sunk = min((touched.front - touched.back) / 2.0, 0.15 * drawn.length())
    return touched.front - sunk - slope * fraction * drawn.length()
  }

  seen.center().z
}

// A tip that would be buried leans further forward, so that it shows.
fn rise(drawn: Stroke, slope: F64, root_depth: F64, seen: Scene) -> F64 {
  touched = seen.touch(drawn.to) else return slope * drawn.length()
  clearing = (touched.front - root_depth) / drawn.length() + 0.15
  max(slope, min(clearing, steepest_slope)) * drawn.length()
}
