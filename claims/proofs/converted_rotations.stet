// The steps behind the claims on converting quaternions and poses.
part of converted_rotations

// The same parts in F64, with their length left as it was.
spec fn rough(turn: Quaternion<F32, A, B>) -> Quaternion<F64, A, B> {
  Quaternion.joined(F64(turn.w), Vector3(F64(turn.x), F64(turn.y), F64(turn.z)))
}

spec fn projected4(turn: Quaternion<F64, A, B>) -> Parts {
  unit = geometry.projected([turn.w, turn.x, turn.y, turn.z])
  Parts { a: unit[0], b: unit[1], c: unit[2], d: unit[3] }
}

proof fn it_lands_on_the_sphere(turn: Quaternion<F64, A, B>) {
  require parts4(turn).are_within(10)

  claim projected4(turn).is_unit(1e-13) by {
    run = 1.0 + magnitude(turn.w)
    a_slope_is_bounded(turn.x, turn.w)
    a_slope_is_bounded(turn.y, turn.w)
    a_slope_is_bounded(turn.z, turn.w)
    any_slopes_give_a_unit(turn.x / run, turn.y / run, turn.z / run)
  }
}

proof fn a_slope_is_bounded(part: F64, w: F64) {
  require part.abs() <= 10, w.abs() <= 10

  claim (part / (1.0 + magnitude(w))).abs() <= 11
}

proof fn any_slopes_give_a_unit(x: F64, y: F64, z: F64) {
  require x.abs() <= 11, y.abs() <= 11, z.abs() <= 11

  spec squared = 0.0 + x * x + y * y + z * z
  spec size = 1.0 + squared
  spec end = Parts {
    a: (1.0 - squared) / size,
    b: (x + x) / size,
    c: (y + y) / size,
    d: (z + z) / size,
  }

  claim end.is_unit(1e-13)
  claim (Parts { ..end, a: 0.0 - end.a }).is_unit(1e-13)
}

proof fn a_near_unit_is_small(parts: Parts) {
  require parts.is_unit(3e-6)

  claim parts.are_within(1.05)
}

// Newton's step takes out nearly all of the length's error, so the projection has little to do.
proof fn restoring_barely_moves_it2(axis: Vector2<F64, B>) {
  require parts2(axis).is_unit(3e-6), parts2(axis).are_within(1.1)

  claim are_near(projected2(axis.corrected()), parts2(axis), 2e-6) by {
    squared = 0.0 + axis.x * axis.x + axis.y * axis.y
    the_factor_is_slight(squared)
    scaling_is_slight2(axis, newton_factor(squared))
    a_near_unit_is_small(parts2(axis.corrected()))
    the_circle_is_near(axis.corrected())
    gaps_add_up(projected2(axis.corrected()), parts2(axis.corrected()), parts2(axis))
  }
}

proof fn restoring_barely_moves_it3(turn: Quaternion<F64, A, B>) {
  require parts4(turn).is_unit(3e-6), parts4(turn).are_within(1.1)

  claim are_near(projected4(turn.corrected()), parts4(turn), 2e-6) by {
    the_factor_is_slight(parts4(turn).squared_length())
    scaling_is_slight3(parts4(turn), newton_factor(parts4(turn).squared_length()))
    a_near_unit_is_small(parts4(turn.corrected()))
    the_sphere_is_near(turn.corrected())
    gaps_add_up(projected4(turn.corrected()), parts4(turn.corrected()), parts4(turn))
  }
}

proof fn the_factor_is_slight(squared: F64) {
  require (squared - 1.0).abs() <= 3e-6

  spec factor = newton_factor(squared)

  claim (factor - 1.0).abs() <= 1.6e-6 and (squared * factor * factor - 1.0).abs() <= 1e-10
}

proof fn scaling_is_slight2(axis: Vector2<F64, B>, factor: F64) {
  require parts2(axis).are_within(1.1), (factor - 1.0).abs() <= 1.6e-6
  require ((0.0 + axis.x * axis.x + axis.y * axis.y) * factor * factor - 1.0).abs() <= 1e-10

  claim parts2(axis.times(factor)).is_unit(1e-9)
  claim are_near(parts2(axis.times(factor)), parts2(axis), 1.8e-6)
}

proof fn scaling_is_slight3(start: Parts, factor: F64) {
  require start.are_within(1.1), (factor - 1.0).abs() <= 1.6e-6
  require (start.squared_length() * factor * factor - 1.0).abs() <= 1e-10

  spec end = Parts {
    a: start.a * factor,
    b: start.b * factor,
    c: start.c * factor,
    d: start.d * factor,
  }

  claim end.is_unit(1e-9)
  claim are_near(end, start, 1.8e-6)
}

proof fn the_circle_is_near(axis: Vector2<F64, B>) {
  require parts2(axis).is_unit(1e-9), parts2(axis).are_within(1.1)

  claim are_near(projected2(axis), parts2(axis), 1e-7)
}

proof fn the_sphere_is_near(turn: Quaternion<F64, A, B>) {
  require parts4(turn).is_unit(1e-9), parts4(turn).are_within(1.1)

  claim are_near(projected4(turn), parts4(turn), 1e-7) by {
    squared = squared_slope(parts4(turn))
    the_slope_fits(parts4(turn))
    w_is_kept(turn.w, squared)
    a_part_is_kept(turn.x, turn.w, squared)
    a_part_is_kept(turn.y, turn.w, squared)
    a_part_is_kept(turn.z, turn.w, squared)
  }
}

spec fn squared_slope(unit: Parts) -> F64 {
  run = 1.0 + magnitude(unit.a)
  (x, y, z) = (unit.b / run, unit.c / run, unit.d / run)
  0.0 + x * x + y * y + z * z
}

// On the sphere, the two divisors in `projected` multiply to 2, which its doubling undoes.
spec fn fits(w: F64, squared: F64) -> Bool {
  w.abs() <= 1.1
    and 0 <= squared <= 4
    and ((1.0 + squared) * (1.0 + magnitude(w)) - 2.0).abs() <= 1e-8
}

proof fn the_slope_fits(unit: Parts) {
  require unit.is_unit(1e-9), unit.are_within(1.1)

  claim fits(unit.a, squared_slope(unit))
}

proof fn w_is_kept(w: F64, squared: F64) {
  require fits(w, squared)

  spec size = (1.0 - squared) / (1.0 + squared)

  claim ((if w < 0 { 0.0 - size } else { size }) - w).abs() <= 1e-7
}

proof fn a_part_is_kept(part: F64, w: F64, squared: F64) {
  require part.abs() <= 1.1, fits(w, squared)

  spec slope = part / (1.0 + magnitude(w))

  claim ((slope + slope) / (1.0 + squared) - part).abs() <= 1e-7
}

proof fn gaps_add_up(end: Parts, middle: Parts, start: Parts) {
  require middle.are_within(1.1), are_near(end, middle, 1e-7), are_near(middle, start, 1.8e-6)

  claim are_near(end, start, 2e-6)
}

// In F32 the squared length is within the tolerance, so the rounded numbers are kept.
proof fn narrowing_only_rounds(unit: Parts) {
  require unit.is_unit(1e-13), unit.are_within(1.1)

  spec a = F32(unit.a)
  spec b = F32(unit.b)
  spec c = F32(unit.c)
  spec d = F32(unit.d)
  spec end = Parts { a: F64(a), b: F64(b), c: F64(c), d: F64(d) }

  claim (0.0 + a * a + b * b + c * c + d * d - 1.0).abs() <= 1.9e-6
  claim are_near(unit, end, 1e-7) and end.is_unit(3e-6)
}

proof fn narrowing_keeps_the_axis(axis: Vector2<F64, B>) {
  require parts2(axis).is_unit(1e-13), parts2(axis).are_within(1.05)

  spec end = axis.converted(F32)

  claim (0.0 + end.x * end.x + end.y * end.y - 1.0).abs() <= 1.9e-6
  claim are_near(parts2(axis), singles2(end), 1e-7) and singles2(end).are_within(1.1)
}

spec fn are_alike(wide: Parts, narrow: Parts) -> Bool {
  wide.are_within(1.1) and narrow.are_within(1.1) and are_near(wide, narrow, 2e-6)
}

proof fn near_poses_agree2(
  narrow: Pose2<F32, A, B>,
  wide: Pose2<F64, A, B>,
  point: Point2<F32, A>,
) {
  require are_alike(parts2(wide.x_axis), singles2(narrow.x_axis))
  require are_alike(parts2(wide.position.from_origin()), singles2(narrow.position.from_origin()))
  require singles2(point.from_origin()).are_within(1)

  claim agree2(narrow, wide, point)
}

proof fn near_poses_agree3(
  narrow: Pose3<F32, A, B>,
  wide: Pose3<F64, A, B>,
  point: Point3<F32, A>,
) {
  require are_alike(parts4(wide.rotation), singles4(narrow.rotation))
  require are_alike(parts3(wide.position.from_origin()), singles3(narrow.position.from_origin()))
  require singles3(point.from_origin()).are_within(1)

  claim agree3(narrow, wide, point) by {
    near_turns_give_near_axes(narrow.rotation, wide.rotation)
    near_transforms_agree(narrow.to_transform(), wide.to_transform(), point)
  }
}

spec fn are_near_axes(wide: Vector3<F64, B>, narrow: Vector3<F32, B>) -> Bool {
  parts3(wide).are_within(10)
    and singles3(narrow).are_within(10)
    and are_near(parts3(wide), singles3(narrow), 2.5e-5)
}

// The gap has two causes, which are bounded apart: F32's arithmetic, and the gap between the parts.
proof fn near_turns_give_near_axes(narrow: Quaternion<F32, A, B>, wide: Quaternion<F64, A, B>) {
  require are_alike(parts4(wide), singles4(narrow))

  spec start = wide.to_transform()
  spec end = narrow.to_transform()

  claim are_near_axes(start.x_axis, end.x_axis)
      and are_near_axes(start.y_axis, end.y_axis)
      and are_near_axes(start.z_axis, end.z_axis) by {
    middle = rough(narrow).to_transform()
    the_axes_only_round(narrow)
    the_axes_are_bounded(rough(narrow))
    the_axes_follow_the_parts(wide, rough(narrow))

    // Each axis is off by no more than the two together.
    axis_gaps_add_up(start.x_axis, middle.x_axis, end.x_axis)
    axis_gaps_add_up(start.y_axis, middle.y_axis, end.y_axis)
    axis_gaps_add_up(start.z_axis, middle.z_axis, end.z_axis)
  }
}

proof fn the_axes_only_round(turn: Quaternion<F32, A, B>) {
  require singles4(turn).are_within(1.1)

  spec wide = rough(turn).to_transform()
  spec narrow = turn.to_transform()

  claim are_near(parts3(wide.x_axis), singles3(narrow.x_axis), 4e-6)
  claim are_near(parts3(wide.y_axis), singles3(narrow.y_axis), 4e-6)
  claim are_near(parts3(wide.z_axis), singles3(narrow.z_axis), 4e-6)
}

proof fn the_axes_are_bounded(turn: Quaternion<F64, A, B>) {
  require parts4(turn).are_within(1.1)

  claim parts3(turn.to_transform().x_axis).are_within(9)
  claim parts3(turn.to_transform().y_axis).are_within(9)
  claim parts3(turn.to_transform().z_axis).are_within(9)
}

proof fn the_axes_follow_the_parts(start: Quaternion<F64, A, B>, end: Quaternion<F64, A, B>) {
  require are_alike(parts4(start), parts4(end))

  claim are_near(parts3(start.to_transform().x_axis), parts3(end.to_transform().x_axis), 2e-5)
  claim are_near(parts3(start.to_transform().y_axis), parts3(end.to_transform().y_axis), 2e-5)
  claim are_near(parts3(start.to_transform().z_axis), parts3(end.to_transform().z_axis), 2e-5)
}

proof fn axis_gaps_add_up(start: Vector3<F64, B>, middle: Vector3<F64, B>, end: Vector3<F32, B>) {
  require parts3(middle).are_within(9), are_near(parts3(start), parts3(middle), 2e-5)
  require are_near(parts3(middle), singles3(end), 4e-6)

  claim are_near_axes(start, end)
}

proof fn near_transforms_agree(
  narrow: Transform3<F32, A, B>,
  wide: Transform3<F64, A, B>,
  point: Point3<F32, A>,
) {
  require are_near_axes(wide.x_axis, narrow.x_axis), are_near_axes(wide.y_axis, narrow.y_axis)
  require are_near_axes(wide.z_axis, narrow.z_axis), singles3(point.from_origin()).are_within(1)
  require are_alike(parts3(wide.origin.from_origin()), singles3(narrow.origin.from_origin()))

  spec end = wide.apply_to_point(Point3(F64(point.x), F64(point.y), F64(point.z))).from_origin()

  claim are_near(parts3(end), singles3(narrow.apply_to_point(point).from_origin()), 1e-4)
}
