// The steps behind the claims on poses in the plane.
part of poses2

spec fn correction_of<Space>(axis: Vector2<F64, Space>) -> F64 {
  newton_factor(0.0 + axis.x * axis.x + axis.y * axis.y)
}

proof fn correcting_restores_the_axis<Space>(axis: Vector2<F64, Space>) {
  require parts2(axis).is_unit(1e-9)

  claim parts2(axis.corrected()).is_unit(1e-13) by {
    a_unit_is_ordinary(parts2(axis))
    newton_step_converges(0.0 + axis.x * axis.x + axis.y * axis.y)
    scaling_scales_the_axis(axis, correction_of(axis))
  }
}

proof fn scaling_scales_the_axis<Space>(axis: Vector2<F64, Space>, factor: F64) {
  require parts2(axis).are_within(1.1), (factor - 1.0).abs() <= 1e-8
  require ((0.0 + axis.x * axis.x + axis.y * axis.y) * factor * factor - 1.0).abs() <= 1e-14

  claim parts2(axis.times(factor)).is_unit(1e-13)
}

proof fn a_turned_axis_is_nearly_a_unit<From, To, Next>(
  first: Pose2<F64, From, To>,
  second: Pose2<F64, To, Next>,
) {
  require is_rigid(first), parts2(first.x_axis).are_within(1.1)
  require is_rigid(second), parts2(second.x_axis).are_within(1.1)

  claim parts2(second.apply_to_vector(first.x_axis)).is_unit(5e-13)
}

proof fn a_turned_axis_is_restored<From, To, Next>(
  first: Pose2<F64, From, To>,
  second: Pose2<F64, To, Next>,
) {
  require is_rigid(first), is_rigid(second)

  claim parts2(second.apply_to_vector(first.x_axis).corrected()).is_unit(1e-13) by {
    a_turned_axis_is_nearly_a_unit(first, second)
    correcting_restores_the_axis(second.apply_to_vector(first.x_axis))
  }
}

proof fn the_correction_is_slight(axis: Vector2<F64, C>) {
  require parts2(axis).is_unit(5e-13)

  claim (correction_of(axis) - 1.0).abs() <= 5e-13
}

proof fn scaling_the_axis_barely_moves_it(
  first: Pose2<F64, A, B>,
  second: Pose2<F64, B, C>,
  factor: F64,
  point: Point2<F64, A>,
) {
  require parts2(first.x_axis).are_within(1.1), parts2(second.x_axis).are_within(1.1)
  require is_small2(first.position), is_small2(second.position), is_small2(point)
  require (factor - 1.0).abs() <= 5e-13

  spec axis = second.apply_to_vector(first.x_axis).times(factor)
  spec turned = axis.times(point.x).plus(axis.perpendicular().times(point.y))
  spec at_once = second.apply_to_point(first.position).plus(turned)

  claim are_near2(at_once, second.apply_to_point(first.apply_to_point(point)), 1e-11)
}
