// Making a pose from a transform that's nearly rigid.
part of geometry

// Takes a transform that's rigid to within `tolerance`, as Pose3.from_transform does. It needs no
// square root, so it's how to give a pose a turn in exact fractions.
pub fn Pose2.from_transform<T: Field, From, To>(
  transform: Transform2<T, From, To>,
  tolerance: T,
) -> Pose2<T, From, To> fails Refusal {
  Transform2 { x_axis: x, y_axis: y, origin } = transform
  check_sizes([[x.x, x.y], [y.x, y.y]], [origin.x, origin.y], tolerance)
  errors = [x.squared_length().minus(T.one()), y.squared_length().minus(T.one()), x.dot(y)]
  if not errors.all(error => is_within(error, tolerance)) { fail :not_rigid }
  if not is_positive(transform.determinant()) { fail :not_rigid }

  // Each axis says where the x axis should be, and the nearest rotation is halfway between them.
  [cos, sin] = restored([midway(x.x, y.y), midway(x.y, negative(y.x))])
  Pose2 { x_axis: Vector2(cos, sin), position: origin }
}

// Takes a transform that doesn't mirror, if each axis's squared length is within `tolerance` of 1,
// and each two axes' dot product is within it of 0. The tolerance has to be from 0 to 1/8.
//
// The position is kept exactly, and each entry of the axes to within four tolerances.
pub fn Pose3.from_transform<T: SquareRoot, From, To>(
  transform: Transform3<T, From, To>,
  tolerance: T,
) -> Pose3<T, From, To> fails Refusal {
  Transform3 { x_axis: x, y_axis: y, z_axis: z, origin } = transform
  axes = [[x.x, x.y, x.z], [y.x, y.y, y.z], [z.x, z.y, z.z]]
  check_sizes(axes, [origin.x, origin.y, origin.z], tolerance)
  errors = [
    x.squared_length().minus(T.one()),
    y.squared_length().minus(T.one()),
    z.squared_length().minus(T.one()),
    x.dot(y),
    y.dot(z),
    z.dot(x),
  ]
  if not errors.all(error => is_within(error, tolerance)) { fail :not_rigid }
  if not is_positive(transform.determinant()) { fail :not_rigid }

  parts = transform.rotation_parts()
  Pose3(Quaternion.from_parts(parts[0], parts[1], parts[2], parts[3]), origin)
}

// Fails unless the numbers are in range, and the axes' entries are small enough to multiply.
fn check_sizes<T: Field, n>(axes: [[T; n]; n], origin: [T; n], tolerance: T) fails Refusal {
  if not (is_tolerance(tolerance) and are_all_finite(axes) and are_finite(origin)) {
    fail :out_of_range
  }

  // No tolerance allows an entry beyond 1.5.
  half = halved(T.one())
  if not axes.all(axis => can_square(axis, half)) { fail :not_rigid }
}

// Whether a number is from 0 to 1/8, which T itself may only be able to round.
fn is_tolerance<T: Field>(number: T) -> Bool {
  if not number.is_finite() or number.is_less(T.zero()) { return false }

  // Each test keeps the next from overflowing.
  is_below_half(number)
    and is_below_half(doubled(number))
    and not T.one().is_less(doubled(doubled(doubled(number))))
}

// The mean of two numbers that are near each other. Their sum might overflow.
fn midway<T: Field>(start: T, end: T) -> T { start.plus(halved(end.minus(start))) }

// A multiple of the w, x, y and z of a transform that only turns, by Shepperd's method. Each row is
// those four times w, x, y or z. The largest is the one that errors in the axes disturb least.
internal fn Transform3.rotation_parts<T: Field, From, To>(self) -> [T; 4] {
  // Dividing by 4 comes first, since fixed point may not hold the sums.
  quarter = quartered(T.one())
  (x, y, z) = (@x_axis.times(quarter), @y_axis.times(quarter), @z_axis.times(quarter))
  rows = [
    [quarter.plus(x.x).plus(y.y).plus(z.z), y.z.minus(z.y), z.x.minus(x.z), x.y.minus(y.x)],
    [y.z.minus(z.y), quarter.plus(x.x).minus(y.y).minus(z.z), x.y.plus(y.x), z.x.plus(x.z)],
    [z.x.minus(x.z), x.y.plus(y.x), quarter.minus(x.x).plus(y.y).minus(z.z), y.z.plus(z.y)],
    [x.y.minus(y.x), z.x.plus(x.z), y.z.plus(z.y), quarter.minus(x.x).minus(y.y).plus(z.z)],
  ]

  var best = 0
  for at in 1..4 {
    if rows[best][best].is_less(rows[at][at]) { best = at }
  }

  rows[best]
}
