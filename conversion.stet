// Converting from one scalar to another. Each call takes the conversion for a single number, and
// gives the same kind of value in the same spaces.
part of geometry

// In a vector, a point or a transform, each number is exactly what `convert` gives for it.
pub fn Vector2.converted<T: Scalar, Space, New: Scalar>(
  self,
  convert: fn(T) -> New,
) -> Vector2<New, Space> {
  Vector2(convert(@x), convert(@y))
}

pub fn Vector3.converted<T: Scalar, Space, New: Scalar>(
  self,
  convert: fn(T) -> New,
) -> Vector3<New, Space> {
  Vector3(convert(@x), convert(@y), convert(@z))
}

pub fn Point2.converted<T: Scalar, Space, New: Scalar>(
  self,
  convert: fn(T) -> New,
) -> Point2<New, Space> {
  Point2(convert(@x), convert(@y))
}

pub fn Point3.converted<T: Scalar, Space, New: Scalar>(
  self,
  convert: fn(T) -> New,
) -> Point3<New, Space> {
  Point3(convert(@x), convert(@y), convert(@z))
}

pub fn Transform2.converted<T: Scalar, From, To, New: Scalar>(
  self,
  convert: fn(T) -> New,
) -> Transform2<New, From, To> {
  Transform2 {
    x_axis: @x_axis.converted(convert),
    y_axis: @y_axis.converted(convert),
    origin: @origin.converted(convert),
  }
}

pub fn Transform3.converted<T: Scalar, From, To, New: Scalar>(
  self,
  convert: fn(T) -> New,
) -> Transform3<New, From, To> {
  Transform3 {
    x_axis: @x_axis.converted(convert),
    y_axis: @y_axis.converted(convert),
    z_axis: @z_axis.converted(convert),
    origin: @origin.converted(convert),
  }
}

// The same rotation, to within the coarser scalar's rounding. Its length is 1 to within the new
// scalar's rounding, so its parts may differ slightly from what `convert` gives.
pub fn Quaternion.converted<T: Scalar, From, To, New: Field>(
  self,
  convert: fn(T) -> New,
) -> Quaternion<New, From, To> fails Refusal {
  [w, x, y, z] = as_rotation([convert(@w), convert(@x), convert(@y), convert(@z)], convert)
  Quaternion { w, x, y, z }
}

// A pose's position is converted as a point is, and its rotation as a quaternion is.
pub fn Pose2.converted<T: Scalar, From, To, New: Field>(
  self,
  convert: fn(T) -> New,
) -> Pose2<New, From, To> fails Refusal {
  position = @position.converted(convert)
  if not are_finite([position.x, position.y]) { fail :out_of_range }
  [x, y] = as_rotation([convert(@x_axis.x), convert(@x_axis.y)], convert)
  Pose2 { x_axis: Vector2(x, y), position }
}

pub fn Pose3.converted<T: Scalar, From, To, New: Field>(
  self,
  convert: fn(T) -> New,
) -> Pose3<New, From, To> fails Refusal {
  position = @position.converted(convert)
  if not are_finite([position.x, position.y, position.z]) { fail :out_of_range }
  Pose3(@rotation.converted(convert), position)
}

// Takes what `convert` gave for a rotation's numbers, and restores their length if it has to. If
// that's further from 1 than rounding could explain, they're refused, since restoring it would give
// another rotation.
fn as_rotation<T: Scalar, New: Field, n>(take rough: [New; n], convert: fn(T) -> New) -> [New; n]
    fails Refusal {
  require n >= 2

  if not are_finite(rough) { fail :out_of_range }
  half = halved(New.one())
  if not can_square(rough, half) { fail :not_unit }
  excess = excess_of(rough)
  if not is_within(excess, half) { fail :not_unit }
  check_units(convert)
  if is_within(excess, unit_tolerance()) { rough } else { restored(rough) }
}

// A conversion that changes units scales a rotation's numbers, and restoring their length would
// turn it. This comes after the other checks, since such a conversion may overflow when it's
// given 1.
fn check_units<T: Scalar, New: Field>(convert: fn(T) -> New) fails Refusal {
  one = convert(T.one())
  (low, high) = (New.one().minus(unit_tolerance()), New.one().plus(unit_tolerance()))
  if not one.is_finite() or one.is_less(low) or high.is_less(one) { fail :not_unit }
}
