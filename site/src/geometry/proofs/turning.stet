// A rotation keeps dot products, give or take rounding: it takes a vector to the same mix of the
// turned axes, and those are still square.
part of turning

pub proof fn turning_keeps_dot(normal: Vec, point: Vec, turn: Quat<F64>) {
  require is_within(normal, 1.01), is_within(point, limit), is_rotation(turn)
  claim is_within(turn.rotate(normal), 20.0) and is_within(turn.rotate(point), 20.0 * limit)
  claim (turn.rotate(normal).dot(turn.rotate(point)) - normal.dot(point)).abs() <= 2.1e-7

  axes = turned_axes(turn)
  turning_a_normal_is_linear(normal, turn)
  turning_is_linear(point, turn)
  square_axes_keep_dot(axes, normal, point)
  dot_is_steady(
    turn.rotate(normal),
    axes.along(normal),
    turn.rotate(point),
    axes.along(point),
    normal.dot(point),
  )
}

spec fn Axes.along(self, point: Vec) -> Vec { @x * point.x + @y * point.y + @z * point.z }

proof fn turning_is_linear(point: Vec, turn: Quat<F64>) {
  require is_within(point, limit), has_small_parts(turn)
  claim is_within(turn.rotate(point) - turned_axes(turn).along(point), 1e-9)
}

proof fn turning_a_normal_is_linear(normal: Vec, turn: Quat<F64>) {
  require is_within(normal, 1.01), has_small_parts(turn)
  claim is_within(turn.rotate(normal) - turned_axes(turn).along(normal), 1e-13)
}

proof fn square_axes_keep_dot(axes: Axes, normal: Vec, point: Vec) {
  require axes.are_square(), is_within(normal, 1.01), is_within(point, limit)
  claim is_within(axes.along(normal), 7.0) and is_within(axes.along(point), 7.0 * limit)
  claim (axes.along(normal).dot(axes.along(point)) - normal.dot(point)).abs() <= 2e-8

  Axes { x, y, z } = axes
  skew = Axes {
    x: vec3(x.dot(x) - 1.0, x.dot(y), z.dot(x)),
    y: vec3(x.dot(y), y.dot(y) - 1.0, y.dot(z)),
    z: vec3(z.dot(x), y.dot(z), z.dot(z) - 1.0),
  }

  skew_is_slight(skew, normal, point)
  spec change = axes.along(normal).dot(axes.along(point)) - normal.dot(point)
  prove (change - skew.along(normal).dot(point)).abs() <= 5e-9
}

proof fn skew_is_slight(skew: Axes, normal: Vec, point: Vec) {
  require is_within(skew.x, 1e-13), is_within(skew.y, 1e-13), is_within(skew.z, 1e-13)
  require is_within(normal, 1.01), is_within(point, limit)
  claim skew.along(normal).dot(point).abs() <= 1e-8
}

proof fn dot_is_steady(normal: Vec, near_normal: Vec, point: Vec, near_point: Vec, goal: F64) {
  require is_within(normal, 20.0),
    is_within(near_normal, 7.0),
    is_within(normal - near_normal, 1e-13)
  require is_within(point, 20.0 * limit),
    is_within(near_point, 7.0 * limit),
    is_within(point - near_point, 1e-9)
  require goal.abs() <= 4.0 * limit, (near_normal.dot(near_point) - goal).abs() <= 2e-8
  claim (normal.dot(point) - goal).abs() <= 2.1e-7
}
