// Converting from one scalar to another. Each call takes the conversion for a single number, and
// gives the same kind of value in the same spaces.
part of geometry

// In a vector, a point or a transform, each number is exactly what `convert` gives for it.
pub fn Vector2.converted<T: Scalar, Space, New: Scalar>(
  self,
  convert: fn(T) -> New,
) -> Vector2<New, Space> {
  Vector2(convert(@x), convert(@y))
}

pub fn Vector3.converted<T: Scalar, Space, New: Scalar>(
  self,
  convert: fn(T) -> New,
) -> Vector3<New, Space> {
  Vector3(convert(@x), convert(@y), convert(@z))
}

pub fn Point2.converted<T: Scalar, Space, New: Scalar>(
  self,
  convert: fn(T) -> New,
) -> Point2<New, Space> {
  Point2(convert(@x), convert(@y))
}

pub fn Point3.converted<T: Scalar, Space, New: Scalar>(
  self,
  convert: fn(T) -> New,
) -> Point3<New, Space> {
  Point3(convert(@x), convert(@y), convert(@z))
}

pub fn Transform2.converted<T: Scalar, From, To, New: Scalar>(
  self,
  convert: fn(T) -> New,
) -> Transform2<New, From, To> {
  Transform2 {
    x_axis: @x_axis.converted(convert),
    y_axis: @y_axis.converted(convert),
    origin: @origin.converted(convert),
  }
}

pub fn Transform3.converted<T: Scalar, From, To, New: Scalar>(
  self,
  convert: fn(T) -> New,
) -> Transform3<New, From, To> {
  Transform3 {
    x_axis: @x_axis.converted(convert),
    y_axis: @y_axis.converted(convert),
    z_axis: @z_axis.converted(convert),
    origin: @origin.converted(convert),
  }
}

// The same rotation, to within the coarser scalar's rounding. Its length is 1 to within the new
// scalar's rounding, so its parts may differ slightly from what `convert` gives.
pub fn Quaternion.converted<T: Scalar, From, To, New: Field>(
  self,
  convert: fn(T) -> New,
) -> Quaternion<New, From, To> fails Refusal {
  rough = Quaternion<New, From, To>.joined(convert(@w), @vector_part().converted(convert))
  excess = converted_excess([rough.w, rough.x, rough.y, rough.z])
  check_units(convert)
  if is_within(excess, unit_tolerance()) { rough } else { rough.corrected().put_on_sphere() }
}

// A pose's position is converted as a point is, and its rotation as a quaternion is.
pub fn Pose2.converted<T: Scalar, From, To, New: Field>(
  self,
  convert: fn(T) -> New,
) -> Pose2<New, From, To> fails Refusal {
  position = @position.converted(convert)
  if not are_finite([position.x, position.y]) { fail :out_of_range }
  rough = @x_axis.converted(convert)
  excess = converted_excess([rough.x, rough.y])
  check_units(convert)
  x_axis = if is_within(excess, unit_tolerance()) {
    rough
  } else {
    rough.corrected().put_on_circle()
  }

  Pose2 { x_axis, position }
}

pub fn Pose3.converted<T: Scalar, From, To, New: Field>(
  self,
  convert: fn(T) -> New,
) -> Pose3<New, From, To> fails Refusal {
  position = @position.converted(convert)
  if not are_finite([position.x, position.y, position.z]) { fail :out_of_range }
  Pose3(@rotation.converted(convert), position)
}

// How far the squared length of a rotation's converted numbers is above 1. If that's more than
// rounding could explain, they're refused, since correcting them would give another rotation.
fn converted_excess<T: Field, n>(numbers: [T; n]) -> T fails Refusal {
  if not are_finite(numbers) { fail :out_of_range }

  // Numbers that are far too large are refused first, since their squares might overflow.
  half = halved(T.one())
  if not numbers.all(number => is_within(number, T.one().plus(half))) { fail :not_unit }
  if not has_room_to_square(numbers) { fail :not_unit }
  excess = sum_of_squares(numbers).minus(T.one())
  if not is_within(excess, half) { fail :not_unit }
  excess
}

// A conversion that changes units scales a rotation's numbers, and restoring their length would
// turn it. This comes after the other checks, since such a conversion may overflow when it's
// given 1.
fn check_units<T: Scalar, New: Field>(convert: fn(T) -> New) fails Refusal {
  one = convert(T.one())
  (low, high) = (New.one().minus(unit_tolerance()), New.one().plus(unit_tolerance()))
  if not one.is_finite() or one.is_less(low) or high.is_less(one) { fail :not_unit }
}

// What put_on_circle does, for four parts. In exact fractions, `corrected` only ever gets nearer to
// a length of 1, and this reaches it.
internal fn Quaternion.put_on_sphere<T: Field, From, To>(self) -> Quaternion<T, From, To> {
  if is_fixed_point<T>() {
    [w, x, y, z] = settled([@w, @x, @y, @z])
    return Quaternion { w, x, y, z }
  }

  slopes = divided([@x, @y, @z], T.one().plus(magnitude(@w)))
  squared = sum_of_squares(slopes)
  [w, x, y, z] = divided(
    [T.one().minus(squared), doubled(slopes[0]), doubled(slopes[1]), doubled(slopes[2])],
    T.one().plus(squared),
  )
  Quaternion { w: if @w.is_less(T.zero()) { negative(w) } else { w }, x, y, z }
}
