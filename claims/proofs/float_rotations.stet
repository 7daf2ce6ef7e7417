// The steps behind the claims on F64's rotations.
part of float_rotations

spec fn is_nearly_unit<From, To>(turn: Quaternion<F64, From, To>) -> Bool {
  parts4(turn).is_unit(1e-9)
}

// The bounds on rounding need a range for each part.
pub spec fn has_small_parts<From, To>(turn: Quaternion<F64, From, To>) -> Bool {
  parts4(turn).are_within(1.1)
}

proof fn no_part_exceeds_a_unit(a: F64, b: F64, c: F64, d: F64) {
  spec unit = Parts { a, b, c, d }

  require unit.is_unit(1e-15)

  claim unit.are_within(1.0 + 3e-15)
}

proof fn turning_about_a_unit_is_unit<From, To>(unit: Vector3<F64, From>, angle: F64) {
  require sines_lie_on_the_circle(), parts3(unit).is_unit(1e-14), angle.is_finite()

  claim is_unit(Quaternion<F64, From, To>.about(unit, angle)) by {
    half = angle / (1.0 + 1.0)
    prove half.is_finite()

    // This is where the supposition about sin and cos is used.
    prove is_on_the_circle(half.cos_full_range(), half.sin_full_range())
    a_unit_is_ordinary(parts3(unit))
    a_unit_is_ordinary(Parts { a: half.cos_full_range(), b: half.sin_full_range() })
    joining_gives_nearly_a_unit(
      half.cos_full_range(),
      half.sin_full_range(),
      unit.x,
      unit.y,
      unit.z,
    )
    correcting_restores_the_length(
      Quaternion<F64, From, To>.joined(half.cos_full_range(), unit.times(half.sin_full_range()))
    )
  }
}

proof fn joining_gives_nearly_a_unit(cos: F64, sin: F64, x: F64, y: F64, z: F64) {
  require is_on_the_circle(cos, sin), cos.abs() <= 1.1, sin.abs() <= 1.1
  require (Parts { a: x, b: y, c: z }).is_unit(1e-14),
    x.abs() <= 1.1,
    y.abs() <= 1.1,
    z.abs() <= 1.1

  claim (Parts { a: cos, b: x * sin, c: y * sin, d: z * sin }).is_unit(1e-9)
}

proof fn the_product_is_nearly_a_unit<From, To, Next>(
  first: Quaternion<F64, From, To>,
  second: Quaternion<F64, To, Next>,
) {
  require is_unit(first), is_unit(second), has_small_parts(first), has_small_parts(second)

  claim parts4(first.raw_then(second)).is_unit(5e-13)
}

proof fn correcting_restores_the_length<From, To>(turn: Quaternion<F64, From, To>) {
  require is_nearly_unit(turn)

  claim is_unit(turn.corrected()) by {
    a_unit_is_ordinary(parts4(turn))
    newton_step_converges(parts4(turn).squared_length())
    scaling_scales_the_length(
      turn.w,
      turn.x,
      turn.y,
      turn.z,
      newton_factor(parts4(turn).squared_length()),
    )
  }
}

proof fn scaling_scales_the_length(a: F64, b: F64, c: F64, d: F64, factor: F64) {
  spec start = Parts { a, b, c, d }
  spec end = Parts { a: a * factor, b: b * factor, c: c * factor, d: d * factor }

  require start.are_within(1.1), (factor - 1.0).abs() <= 1e-8
  require (start.squared_length() * factor * factor - 1.0).abs() <= 1e-14

  claim end.is_unit(1e-13)
}

pub spec fn newton_factor(squared: F64) -> F64 { 1.0 - (squared - 1.0) / (1.0 + 1.0) }

pub proof fn newton_step_converges(squared: F64) {
  require (squared - 1.0).abs() <= 1e-9

  spec factor = newton_factor(squared)

  claim (factor - 1.0).abs() <= 1e-8
  claim (squared * factor * factor - 1.0).abs() <= 1e-14
}

pub proof fn negating_keeps_the_square(part: F64) {
  require part.abs() <= 1.1

  claim (0.0 - part) * (0.0 - part) == part * part by {
    if part != 0 { prove part * part == (-part) * (-part) }
  }
}

// Any quaternion scales a vector by its own squared length, which for a unit is too near 1 to show.
pub spec fn is_grown(growth: F64, start: F64, end: F64) -> Bool {
  (end - growth * growth * start).abs() <= 5e-12
}

proof fn growth_is_negligible(growth: F64, start: F64, end: F64) {
  require (growth - 1.0).abs() <= 1e-13, start.abs() <= 3.1, is_grown(growth, start, end)

  claim (end - start).abs() <= 1e-11
}

proof fn turning_scales_by_the_length(turn: Quaternion<F64, A, B>, vector: Vector3<F64, A>) {
  require has_small_parts(turn), is_small3(vector)

  claim is_grown(
    parts4(turn).squared_length(),
    squared(vector),
    squared(turn.apply_to_vector(vector)),
  )
}

proof fn undoing_scales_by_the_length(turn: Quaternion<F64, A, B>, vector: Vector3<F64, A>) {
  require has_small_parts(turn), is_small3(vector)

  spec growth = parts4(turn).squared_length()
  spec back = turn.inverse().apply_to_vector(turn.apply_to_vector(vector))

  claim is_grown(growth, vector.x, back.x)
  claim is_grown(growth, vector.y, back.y)
  claim is_grown(growth, vector.z, back.z)
}

proof fn small_parts_keep_the_hand(turn: Quaternion<F64, A, B>) {
  require is_unit(turn), has_small_parts(turn)

  claim is_right_handed(turn.to_transform())
}

proof fn the_product_only_rounds(
  first: Quaternion<F64, A, B>,
  second: Quaternion<F64, B, C>,
  vector: Vector3<F64, A>,
) {
  require has_small_parts(first), has_small_parts(second), is_small3(vector)

  spec in_turn = second.apply_to_vector(first.apply_to_vector(vector))
  spec at_once = first.raw_then(second).apply_to_vector(vector)

  claim (at_once.x - in_turn.x).abs() <= 4e-11
  claim (at_once.y - in_turn.y).abs() <= 4e-11
  claim (at_once.z - in_turn.z).abs() <= 4e-11
}

proof fn scaling_barely_moves_it(
  turn: Quaternion<F64, A, C>,
  factor: F64,
  vector: Vector3<F64, A>,
) {
  require has_small_parts(turn), (factor - 1.0).abs() <= 5e-13, is_small3(vector)

  spec scaled = Quaternion<F64, A, C>.joined(
    turn.w * factor,
    Vector3<F64, A>(turn.x, turn.y, turn.z).times(factor),
  )

  claim are_near3(scaled.apply_to_vector(vector), turn.apply_to_vector(vector), 4e-11)
  claim parts3(turn.apply_to_vector(vector)).are_within(100)
}

proof fn gaps_add_up(start: Vector3<F64, C>, middle: Vector3<F64, C>, end: Vector3<F64, C>) {
  require parts3(middle).are_within(100),
    are_near3(start, middle, 4e-11),
    are_near3(middle, end, 4e-11)

  claim are_near3(start, end, 1e-10)
}

proof fn the_circle_keeps_lengths(cos: F64, sin: F64, x: F64, y: F64) {
  require is_on_the_circle(cos, sin), cos.abs() <= 1.1, sin.abs() <= 1.1, x.abs() <= 1, y.abs() <= 1

  spec across = cos * x + (0.0 - sin) * y
  spec up = sin * x + cos * y

  claim (across * across + up * up - (x * x + y * y)).abs() <= 1e-13
  claim (cos * cos - sin * (0.0 - sin) - 1.0).abs() <= 1e-13
}
