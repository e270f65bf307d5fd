// The lemmas that follow a corner's height over a plane, as a solid is scaled, turned and shifted.
part of solid

spec fn keeps_fit(before: F64, slack: F64, after: F64, new_slack: F64) -> Bool {
  (if before <= slack { after <= new_slack }) and (if before >= -slack { after >= -new_slack })
}

proof fn placing_keeps_fit(
  plane: Plane,
  point: Vec,
  slack: F64,
  scale: F64,
  turn: Quat<F64>,
  shift: Vec,
) {
  require 0.0 < scale <= limit,
    is_rotation(turn),
    is_within(shift, limit),
    0.0 <= slack <= most_slack
  require can_scale_plane(plane, scale), can_scale(point, scale)

  spec after =
    placed_plane(plane, scale, turn, shift).height(placed_point(point, scale, turn, shift))
  claim keeps_fit(plane.height(point), slack, after, slack * scale + rounding)

  scaling_scales_height(plane, point, scale)
  turning.turning_keeps_dot(plane.normal, point * scale, turn)
  shifting_keeps_height(
    turn.rotate(plane.normal),
    plane.offset * scale,
    turn.rotate(point * scale),
    shift,
  )
  prove (after - plane.height(point) * scale).abs() <= 2.5e-7
  slack_scales(plane.height(point), after, slack, scale)
}

proof fn slack_scales(before: F64, after: F64, slack: F64, scale: F64) {
  require 0.0 < scale <= limit,
    0.0 <= slack <= most_slack,
    before.abs() <= 1e5,
    (before * scale).abs() <= 1e5
  require (after - before * scale).abs() <= 2.5e-7
  claim keeps_fit(before, slack, after, slack * scale + rounding)
}

proof fn scaling_scales_height(plane: Plane, point: Vec, scale: F64) {
  require 0.0 < scale <= limit, can_scale_plane(plane, scale), can_scale(point, scale)
  claim (plane.normal.dot(point * scale) - plane.offset * scale - plane.height(point) * scale).abs()
    <= 1e-8

  // A large scale can only be for a small solid.
  if scale > 100.0 {
    prove is_within(point, 101.0) and plane.offset.abs() <= 201.0
  }
}

proof fn shifting_keeps_height(normal: Vec, offset: F64, point: Vec, shift: Vec) {
  require is_within(normal, 20.0),
    offset.abs() <= 2.0 * limit,
    is_within(point, 20.0 * limit),
    is_within(shift, limit)

  spec shifted = Plane { normal, offset: offset + normal.dot(shift) }
  claim (shifted.height(point + shift) - (normal.dot(point) - offset)).abs() <= 1.5e-8
}
