// The steps behind the claims on poses in three dimensions. The first few say what a unit
// quaternion's matrix is like, and the rest only need to know that much of it.
part of poses3

spec fn has_small_axes<From, To>(t: Transform3<F64, From, To>) -> Bool {
  parts3(t.x_axis).are_within(1.1)
    and parts3(t.y_axis).are_within(1.1)
    and parts3(t.z_axis).are_within(1.1)
}

spec fn has_unit_axes<From, To>(t: Transform3<F64, From, To>) -> Bool {
  (squared(t.x_axis) - 1.0).abs() <= 1e-11
    and (squared(t.y_axis) - 1.0).abs() <= 1e-11
    and (squared(t.z_axis) - 1.0).abs() <= 1e-11
}

proof fn the_axes_are_units<From, To>(turn: Quaternion<F64, From, To>) {
  require is_unit(turn), has_small_parts(turn)

  spec axes = turn.to_transform()

  claim has_unit_axes(axes) by { the_axes_grow_with_the_length(turn) }
}

proof fn the_axes_grow_with_the_length<From, To>(turn: Quaternion<F64, From, To>) {
  require has_small_parts(turn)

  spec axes = turn.to_transform()

  claim is_grown(parts4(turn).squared_length(), 1.0, squared(axes.x_axis))
  claim is_grown(parts4(turn).squared_length(), 1.0, squared(axes.y_axis))
  claim is_grown(parts4(turn).squared_length(), 1.0, squared(axes.z_axis))
}

proof fn a_unit_axis_is_small<Space>(axis: Vector3<F64, Space>) {
  require (squared(axis) - 1.0).abs() <= 1e-11

  claim parts3(axis).are_within(1.1)
}

proof fn the_axes_are_small<From, To>(turn: Quaternion<F64, From, To>) {
  require is_unit(turn)

  spec axes = turn.to_transform()

  claim has_small_parts(turn) and has_small_axes(axes) by {
    the_axes_are_units(turn)

    // Each axis has a length of 1, which bounds its entries.
    a_unit_axis_is_small(axes.x_axis)
    a_unit_axis_is_small(axes.y_axis)
    a_unit_axis_is_small(axes.z_axis)
  }
}

// Turning a unit vector picks an axis, exactly but for the sign of a zero.
proof fn units_give_the_axes<From, To>(t: Transform3<F64, From, To>) {
  require has_small_axes(t)

  claim t.apply_to_vector(Vector3.unit_x()) == t.x_axis
  claim t.apply_to_vector(Vector3.unit_y()) == t.y_axis
  claim t.apply_to_vector(Vector3.unit_z()) == t.z_axis
}

// The claims on rotations are about the unit vectors, and these two carry them over to the axes.
proof fn an_axis_is_composed(
  first: Quaternion<F64, A, B>,
  second: Quaternion<F64, B, C>,
  unit: Vector3<F64, A>,
  axis: Vector3<F64, B>,
  end: Vector3<F64, C>,
) {
  require is_unit(first), is_unit(second), is_small3(unit), has_small_axes(second.to_transform())
  require first.apply_to_vector(unit) == axis, parts3(axis).are_within(1.1)
  require first.then(second).apply_to_vector(unit) == end, parts3(end).are_within(1.1)

  claim are_near3(end, second.apply_to_vector(axis), 2e-10) by {
    composing_float_rotations_only_rounds(first, second, unit)
    equal_vectors_agree(second.to_transform(), first.apply_to_vector(unit), axis)
  }
}

proof fn an_axis_is_undone(
  turn: Quaternion<F64, A, B>,
  unit: Vector3<F64, A>,
  axis: Vector3<F64, B>,
) {
  require is_unit(turn), is_small3(unit), has_small_axes(turn.inverse().to_transform())
  require turn.apply_to_vector(unit) == axis, parts3(axis).are_within(1.1)

  claim are_near3(unit, turn.inverse().apply_to_vector(axis), 2e-10) by {
    a_float_rotation_is_undone(turn, unit)
    equal_vectors_agree(turn.inverse().to_transform(), turn.apply_to_vector(unit), axis)
    nearness_goes_both_ways(turn.inverse().apply_to_vector(axis), unit)
  }
}

proof fn equal_vectors_agree<From, To>(
  t: Transform3<F64, From, To>,
  vector: Vector3<F64, From>,
  axis: Vector3<F64, From>,
) {
  require has_small_axes(t), parts3(axis).are_within(1.1), vector == axis

  claim t.apply_to_vector(vector) == t.apply_to_vector(axis)
}

proof fn nearness_goes_both_ways(start: Vector3<F64, A>, end: Vector3<F64, A>) {
  require is_small3(end), are_near3(start, end, 1e-11)

  claim are_near3(end, start, 2e-10)
}

proof fn undoing_the_axes_undoes_a_point(
  t: Transform3<F64, A, B>,
  back: Transform3<F64, B, A>,
  point: Point3<F64, A>,
) {
  require has_small_axes(t), has_small_axes(back)
  require are_near3(Vector3<F64, A>.unit_x(), back.apply_to_vector(t.x_axis), 2e-10)
  require are_near3(Vector3<F64, A>.unit_y(), back.apply_to_vector(t.y_axis), 2e-10)
  require are_near3(Vector3<F64, A>.unit_z(), back.apply_to_vector(t.z_axis), 2e-10)
  require is_small3(t.origin.from_origin()), is_small3(point.from_origin())

  spec origin = Point3<F64, A>.origin().minus(back.apply_to_vector(t.origin.from_origin()))
  spec end = origin.plus(back.apply_to_vector(t.apply_to_point(point).from_origin()))

  claim are_near3(end.from_origin(), point.from_origin(), 1e-9)
}

proof fn near_axes_give_near_points(
  first: Transform3<F64, A, B>,
  second: Transform3<F64, B, C>,
  both: Transform3<F64, A, C>,
  point: Point3<F64, A>,
) {
  require has_small_axes(first), has_small_axes(second), has_small_axes(both)
  require is_small3(first.origin.from_origin()), is_small3(second.origin.from_origin())
  require is_small3(point.from_origin())
  require are_near3(both.x_axis, second.apply_to_vector(first.x_axis), 2e-10)
  require are_near3(both.y_axis, second.apply_to_vector(first.y_axis), 2e-10)
  require are_near3(both.z_axis, second.apply_to_vector(first.z_axis), 2e-10)

  spec at_once = second.apply_to_point(first.origin).plus(both.apply_to_vector(point.from_origin()))
  spec in_turn = second.apply_to_point(first.apply_to_point(point))

  claim are_near3(at_once.from_origin(), in_turn.from_origin(), 1e-9)
}
