// Composing and translating. These claims hold for every call that returns, which for Int means
// every call that doesn't overflow.
import ../geometry { Point2, Point3, Transform2, Transform3, Vector2, Vector3 }
import ./terms { A, B, C }

pub proof fn composing_is_applying_in_turn2(
  first: Transform2<Int, A, B>,
  second: Transform2<Int, B, C>,
  point: Point2<Int, A>,
  vector: Vector2<Int, A>,
) {
  claim first.then(second).apply_to_point(point)
    == second.apply_to_point(first.apply_to_point(point))
  claim first.then(second).apply_to_vector(vector)
    == second.apply_to_vector(first.apply_to_vector(vector))
}

pub proof fn composing_is_applying_in_turn3(
  first: Transform3<Int, A, B>,
  second: Transform3<Int, B, C>,
  point: Point3<Int, A>,
  vector: Vector3<Int, A>,
) {
  claim first.then(second).apply_to_point(point)
    == second.apply_to_point(first.apply_to_point(point))
  claim first.then(second).apply_to_vector(vector)
    == second.apply_to_vector(first.apply_to_vector(vector))
}

pub proof fn translation_moves_only_points2(
  offset: Vector2<Int, A>,
  point: Point2<Int, A>,
  vector: Vector2<Int, A>,
) {
  spec shift = Transform2<Int, A, A>.translation(offset)

  claim shift.apply_to_point(point).x == point.x + offset.x
  claim shift.apply_to_point(point).y == point.y + offset.y
  claim shift.apply_to_vector(vector) == vector
}

pub proof fn translation_moves_only_points3(
  offset: Vector3<Int, A>,
  point: Point3<Int, A>,
  vector: Vector3<Int, A>,
) {
  spec shift = Transform3<Int, A, A>.translation(offset)

  claim shift.apply_to_point(point).x == point.x + offset.x
  claim shift.apply_to_point(point).y == point.y + offset.y
  claim shift.apply_to_point(point).z == point.z + offset.z
  claim shift.apply_to_vector(vector) == vector
}

// With floats, the law holds to the bit, apart from the sign of a zero.
pub proof fn float_translation_moves_only_points2(offset: Vector2<F64, A>, x: F64, y: F64) {
  require x.is_finite(), y.is_finite(), offset.x.is_finite(), offset.y.is_finite()

  spec shift = Transform2<F64, A, A>.translation(offset)

  claim shift.apply_to_point(Point2(x, y)) == Point2<F64, A>(x + offset.x, y + offset.y)
  claim shift.apply_to_vector(Vector2(x, y)) == Vector2<F64, A>(x, y)
}

pub proof fn float_translation_moves_only_points3(offset: Vector3<F64, A>, x: F64, y: F64, z: F64) {
  require x.is_finite(), y.is_finite(), z.is_finite()
  require offset.x.is_finite(), offset.y.is_finite(), offset.z.is_finite()

  spec shift = Transform3<F64, A, A>.translation(offset)

  claim shift.apply_to_point(Point3(x, y, z))
    == Point3<F64, A>(x + offset.x, y + offset.y, z + offset.z)
  claim shift.apply_to_vector(Vector3(x, y, z)) == Vector3<F64, A>(x, y, z)
}

// A bound on rounding needs a range for each number. These are the ranges of a large drawing.
const largest_factor = 10.0
const largest_coordinate = 1e6
const largest_gap = 1e-5

spec fn is_within2(x: F64, y: F64, limit: F64) -> Bool { x.abs() <= limit and y.abs() <= limit }

spec fn is_within3(x: F64, y: F64, z: F64, limit: F64) -> Bool {
  is_within2(x, y, limit) and z.abs() <= limit
}

spec fn has_axes_in_range2<From, To>(t: Transform2<F64, From, To>) -> Bool {
  is_within2(t.x_axis.x, t.x_axis.y, largest_factor)
    and is_within2(t.y_axis.x, t.y_axis.y, largest_factor)
}

spec fn has_axes_in_range3<From, To>(t: Transform3<F64, From, To>) -> Bool {
  is_within3(t.x_axis.x, t.x_axis.y, t.x_axis.z, largest_factor)
    and is_within3(t.y_axis.x, t.y_axis.y, t.y_axis.z, largest_factor)
    and is_within3(t.z_axis.x, t.z_axis.y, t.z_axis.z, largest_factor)
}

spec fn fits_a_drawing2<From, To>(t: Transform2<F64, From, To>) -> Bool {
  has_axes_in_range2(t) and is_within2(t.origin.x, t.origin.y, largest_coordinate)
}

spec fn fits_a_drawing3<From, To>(t: Transform3<F64, From, To>) -> Bool {
  has_axes_in_range3(t) and is_within3(t.origin.x, t.origin.y, t.origin.z, largest_coordinate)
}

pub proof fn float_composing_only_rounds2(
  first: Transform2<F64, A, B>,
  second: Transform2<F64, B, C>,
  point: Point2<F64, A>,
) {
  require fits_a_drawing2(first), fits_a_drawing2(second)
  require is_within2(point.x, point.y, largest_coordinate)

  spec at_once = first.then(second).apply_to_point(point)
  spec in_turn = second.apply_to_point(first.apply_to_point(point))

  claim is_within2(at_once.x - in_turn.x, at_once.y - in_turn.y, largest_gap)
}

pub proof fn float_composing_only_rounds3(
  first: Transform3<F64, A, B>,
  second: Transform3<F64, B, C>,
  point: Point3<F64, A>,
) {
  require fits_a_drawing3(first), fits_a_drawing3(second)
  require is_within3(point.x, point.y, point.z, largest_coordinate)

  spec at_once = first.then(second).apply_to_point(point)
  spec in_turn = second.apply_to_point(first.apply_to_point(point))

  claim is_within3(at_once.x - in_turn.x, at_once.y - in_turn.y, at_once.z - in_turn.z, largest_gap)
}

// Translations don't reach a vector, so these hold whatever the origins are, even NaNs.
pub proof fn float_composing_only_rounds_vectors2(
  first: Transform2<F64, A, B>,
  second: Transform2<F64, B, C>,
  vector: Vector2<F64, A>,
) {
  require has_axes_in_range2(first), has_axes_in_range2(second)
  require is_within2(vector.x, vector.y, largest_coordinate)

  spec at_once = first.then(second).apply_to_vector(vector)
  spec in_turn = second.apply_to_vector(first.apply_to_vector(vector))

  claim is_within2(at_once.x - in_turn.x, at_once.y - in_turn.y, largest_gap)
}

pub proof fn float_composing_only_rounds_vectors3(
  first: Transform3<F64, A, B>,
  second: Transform3<F64, B, C>,
  vector: Vector3<F64, A>,
) {
  require has_axes_in_range3(first), has_axes_in_range3(second)
  require is_within3(vector.x, vector.y, vector.z, largest_coordinate)

  spec at_once = first.then(second).apply_to_vector(vector)
  spec in_turn = second.apply_to_vector(first.apply_to_vector(vector))

  claim is_within3(at_once.x - in_turn.x, at_once.y - in_turn.y, at_once.z - in_turn.z, largest_gap)
}
