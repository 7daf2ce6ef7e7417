// A rotation as three angles.
part of geometry

// A roll about x, then a pitch about y, then a yaw about z, in radians. The axes stay fixed.
pub data RollPitchYaw<T: Scalar> { roll: T, pitch: T, yaw: T }

// Rolls about x, then pitches about y, then yaws about z, all about axes that stay fixed.
pub fn Quaternion.from_roll_pitch_yaw<T: Field + Trigonometry, From, To>(
  roll: T,
  pitch: T,
  yaw: T,
) -> Quaternion<T, From, To> fails Refusal {
  if not are_finite([roll, pitch, yaw]) { fail :out_of_range }
  Quaternion<T, From, To>.about(Vector3.unit_x(), roll)
    .then(Quaternion<T, To, To>.about(Vector3.unit_y(), pitch))
    .then(Quaternion<T, To, To>.about(Vector3.unit_z(), yaw))
}

// Angles that make this rotation. The pitch is from -pi/2 to pi/2, and the others from -pi to pi.
// Where rounding can't tell the pitch from either end, the roll is 0 and the yaw takes the whole
// turn.
pub fn Quaternion.roll_pitch_yaw<T: SquareRoot + Trigonometry, From, To>(self) -> RollPitchYaw<T> {
  // These two point at half of yaw + roll, and half of yaw - roll. As the pitch nears an end, one
  // of them shrinks into the rounding, but its angle matters that much less. The usual formulas
  // lose both angles there, and the rotation with them.
  sum = [@w.minus(@y), @z.plus(@x)]
  difference = [@w.plus(@y), @z.minus(@x)]
  sum_length = length_of(sum)
  difference_length = length_of(difference)

  sin_pitch = doubled(@w.times(@y).minus(@x.times(@z)))
  cos_pitch = sum_length.times(difference_length)
  if not unit_tolerance<T>().is_less(cos_pitch) {
    half_yaw = if is_positive(sin_pitch) { difference } else { sum }
    yaw = sum_of_angles(half_yaw, half_yaw)
    return RollPitchYaw { roll: T.zero(), pitch: sin_pitch.atan2(T.zero()), yaw }
  }

  // Each is scaled to a length of 1, since in fixed point a short one's products would lose digits.
  half_sum = divided(sum, sum_length)
  [cos, sin] = divided(difference, difference_length)
  RollPitchYaw {
    roll: sum_of_angles(half_sum, [cos, negative(sin)]),
    pitch: sin_pitch.atan2(cos_pitch),
    yaw: sum_of_angles(half_sum, [cos, sin]),
  }
}

// The sum of the angles that two directions in a plane point at, from -pi to pi.
fn sum_of_angles<T: Trigonometry>(first: [T; 2], second: [T; 2]) -> T {
  x = first[0].times(second[0]).minus(first[1].times(second[1]))
  y = first[0].times(second[1]).plus(first[1].times(second[0]))
  y.atan2(x)
}
