// Turns a stroke into a crystal. A stroke has no depth, so this chooses one at which the crystal
// grows into its host: the first crystal or rock that its axis lies over on paper.
import vectors { vec2, vec3 }
import extra/space { Quat }
import ../drawing/edges
import ../drawing/light { Light }
import ../drawing/scene { Body, Scene }
import ../geometry/section { Interval, Section }
import ../geometry/shapes { under }
import ../minerals/catalog { Mineral }
import ../minerals/crystal { Crystal, Degrees }
import ../minerals/habit { Variation }
import ./stroke { Stroke }

// What a stroke leaves to chance. `slope` is how far the crystal comes toward the viewer for each
// unit of the stroke.
pub data Luck { slope: F64, twist: Degrees, variation: Variation }

const steepest_slope = 1.0

// On paper, places that are closer than this count as one.
const hair = 1e-3

// A crystal goes at least this far into its host, where there's room.
const least_bite = 1.0

// A tip that has to be lifted out stands this far clear, where there's room.
const headroom = 8.0

// A seam that's shorter than this on paper is lost in the outlines.
const shortest_seam = 3.0

// An axis that's at this depth, once it has gone this far along the stroke.
data Axis { along: F64, depth: F64, slope: F64 }

fn Axis.depth_at(self, along: F64) -> F64 { @depth + @slope * (along - @along) }

// A crystal that's still being placed. `reach` is the length of its axis on paper.
data Plan {
  drawn: Stroke,
  reach: F64,
  mineral: Mineral,
  turn: Quat<F64>,
  axis: Axis,
  twist: Degrees,
  variation: Variation,
}

// On paper the crystal runs from one end of the stroke to the other, unless it stops short at the
// longest size. It's none if it would be rooted too far from the middle.
pub fn harden(
  drawn: Stroke,
  mineral: Mineral,
  luck: Luck,
  seen: Scene,
  turn: Quat<F64>,
) -> Crystal? {
  level = Axis { along: 0.0, depth: seen.center().z, slope: luck.slope }
  reach = min(drawn.length(), crystal.longest / vec2(1.0, luck.slope).length())
  Luck { twist, variation, .. } = luck
  plan = Plan { drawn, reach, mineral, turn, axis: level, twist, variation }
  host = find_host(seen, drawn, reach) else return plan.crystal()
  axis = sunk_into(host, luck.slope, reach)
  placed = match seen.touch(drawn.from.mix(drawn.to, reach / drawn.length())) {
    some(cover) => try plan.leaned_to_clear(cover.front, host, axis)
    none => try plan.grown_into(host, axis, none)
  }

  placed.crystal()
}

fn Plan.tip_depth(self) -> F64 { @axis.depth_at(@reach) }

fn Plan.lifted(self, lift: F64) -> Plan {
  Plan { ..self, axis: Axis { ..@axis, depth: @axis.depth + lift } }
}

fn Plan.crystal(self) -> Crystal? {
  root = under(@drawn.from, @axis.depth_at(0.0))
  tip = under(@drawn.to, @axis.depth_at(@drawn.length()))
  extra = (100.0 * @drawn.wobble / (tip - root).length()).round().to_int_clamped(0, 100)
  shape = habit.nearest(@mineral, @mineral.slimmest + extra, @variation)
  crystal.spanning(shape, @turn.inverse().rotate(root), @turn.inverse().rotate(tip), @twist)
}

fn Plan.body(self) -> Body? {
  grown = try @crystal()
  Body(0, grown, grown.solid(), @turn, Light {})
}

// `crossed` is the stretch of the new crystal's axis that lies over the host.
data Host { body: Body, section: Section, crossed: Interval }

fn Host.is_under_root(self) -> Bool { @crossed.low == 0.0 }

fn find_host(seen: Scene, drawn: Stroke, reach: F64) -> Host? {
  var hosts = List<Host>()
  for body in seen.bodies {
    cut = section.cut(body.solid(), drawn.from, drawn.to) else continue
    crossed = cut.stretch.overlap(Interval { low: 0.0, high: reach })
    if crossed.size() > hair { hosts.push(Host { body, section: cut, crossed }) }
  }

  first = try hosts.map(host => host.crossed.low).min()
  hosts.retain(host => host.crossed.low <= first + hair)
  hosts.max_by(host => host.section.depths(host.crossed.low).high)
}

// The axis passes just under the host's surface: at its root if that's on the host, and otherwise a
// little way in from the host's edge.
fn sunk_into(host: Host, slope: F64, reach: F64) -> Axis {
  past_edge = min(host.crossed.low + 0.05 * reach, host.crossed.middle())
  along = if host.is_under_root() { 0.0 } else { past_edge }
  depths = host.section.depths(along)
  Axis { along, depth: depths.high - min(depths.size() / 2.0, 0.15 * reach), slope }
}

// A tip that would be buried leans further forward, so that it shows. The axis pivots inside the
// host, and never leans so far that the longest size would reach less of the stroke.
fn Plan.leaned_to_clear(self, cover: F64, host: Host, axis: Axis) -> Plan? {
  steepest = max(axis.slope, min(steepest_slope, (@reach / crystal.longest).acos().tan()))
  clearing = (cover - axis.depth) / (@reach - axis.along) + 0.15
  slope = clearing.clamp(axis.slope, steepest)
  leaned = try @grown_into(host, Axis { ..axis, slope }, cover)
  if leaned.tip_depth() > cover or slope == steepest { return leaned }

  // It had to sink to meet its host, and that buried the tip again.
  @grown_into(host, Axis { ..axis, slope: steepest }, cover)
}

// Lays the crystal along an axis, and then lifts it toward the viewer or away until the solids
// themselves overlap. `cover` is the front of whatever its tip ends over.
fn Plan.grown_into(self, host: Host, axis: Axis, cover: F64?) -> Plan? {
  var plan = Plan { ..self, axis }
  plan.twist = try plan.twist_to_meet(host)
  body = try plan.body()
  own = try section.cut(body.solid(), @drawn.from, @drawn.to)
  lifts = biting(own.lifts_into(host.section))
  least = F64.clamp(0.0, lifts.low, lifts.high)
  joined = if least == 0.0 { body } else { try plan.lifted(least).body() }
  wanted = if needs_seam(joined, host) { own.lift_flush_with(host.section) } else { least }
  burial = cover.map(surface => surface - plan.tip_depth())
  plan.lifted(best_lift(wanted, lifts.high, burial))
}

// A crystal's end may come to a point beside its axis, and so miss a host that only the very end of
// the axis lies over. Then it's twisted until that point is behind the tip, or in front of the
// root, where its lean carries the point out past the end of the stroke.
fn Plan.twist_to_meet(self, host: Host) -> Degrees? {
  body = try @body()
  met = (try section.cut(body.solid(), @drawn.from, @drawn.to)).stretch.overlap(host.crossed)
  if met.size() >= min(host.crossed.size() / 2.0, least_bite) { return @twist }
  grown = body.crystal
  outward = if host.crossed.low > @reach / 2.0 { 1.0 } else { -1.0 }
  point = try grown.solid().corners.max_by(corner => outward * corner.dot(grown.axis()))
  grown.twist_to_face(point, @turn.inverse().rotate(vec3(0.0, 0.0, -outward)))
}

// Two crystals that cross can meet only round the back, and then look as if they were apart. One
// that's rooted in its host stays there, even if that hides it.
fn needs_seam(body: Body, host: Host) -> Bool {
  if host.is_under_root() { return false }
  pair = Scene { bodies: [host.body, body], light: Light {}.toward() }
  seams = pair.front_faces(1).flat_map(face => edges.seams(pair, 1, face))
  seams.all(seam => (seam.to - seam.from).xy().length() < shortest_seam)
}

// Of the lifts that keep a crystal in its host, those that keep it well in.
fn biting(lifts: Interval) -> Interval {
  bite = min(lifts.size() / 3.0, least_bite)
  Interval { low: lifts.low + bite, high: lifts.high - bite }
}

// The lift that's wanted, unless it leaves the tip buried and one of up to `most` wouldn't.
// `burial` would bring the tip to the surface.
fn best_lift(wanted: F64, most: F64, burial: F64?) -> F64 {
  if burial is some(needed) and wanted <= needed < most {
    return min(needed + headroom, (needed + most) / 2.0)
  }

  wanted
}
