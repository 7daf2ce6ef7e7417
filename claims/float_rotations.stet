// With F64, each way to make a quaternion gives it a length of 1, and then it's a rotation.
import ../geometry { Quaternion, Transform2, Transform3, Vector2, Vector3 }
import ./terms { A, B, C, Parts, are_near3, is_small3, parts3, parts4 }
import ./directions {
  a_unit_is_ordinary, from_parts_gives_the_direction, normalizing_gives_the_direction3,
}

part proofs/float_rotations

pub spec fn is_unit<From, To>(turn: Quaternion<F64, From, To>) -> Bool {
  parts4(turn).is_unit(1e-13)
}

// The prover can't follow sin and cos, so the claims that need them suppose this.
// tests/angle.tests tries it.
pub spec fn sines_lie_on_the_circle() -> Bool {
  every angle: F64 {
    if angle.is_finite() {
      is_on_the_circle(angle.cos_full_range(), angle.sin_full_range())
    }
  }
}

pub spec fn is_on_the_circle(cos: F64, sin: F64) -> Bool { Parts { a: cos, b: sin }.is_unit(1e-14) }

pub proof fn the_identity_is_unit() { claim is_unit(Quaternion<F64, A, B>.identity()) }

pub proof fn from_parts_is_unit(w: F64, x: F64, y: F64, z: F64) {
  require Parts { a: w, b: x, c: y, d: z }.has_direction()

  claim is_unit(Quaternion<F64, A, B>.from_parts(w, x, y, z)) by {
    from_parts_gives_the_direction(w, x, y, z)
  }
}

pub proof fn from_unit_parts_is_unit(w: F64, x: F64, y: F64, z: F64) {
  claim if (Parts { a: w, b: x, c: y, d: z }.is_unit(1e-15)) {
    Quaternion<F64, A, B>.from_unit_parts(w, x, y, z) succeeds
  } by {
    if (Parts { a: w, b: x, c: y, d: z }.is_unit(1e-15)) { no_part_exceeds_a_unit(w, x, y, z) }
  }

  claim if Quaternion<F64, A, B>.from_unit_parts(w, x, y, z) returns turn { is_unit(turn) } by {
    prove not geometry.is_fixed_point<F64>()
    if Quaternion<F64, A, B>.from_unit_parts(w, x, y, z) succeeds {
      correcting_restores_the_length(Quaternion<F64, A, B>.joined(w, Vector3(x, y, z)))
    }
  }
}

pub proof fn from_axis_angle_is_unit<From, To>(axis: Vector3<F64, From>, angle: F64) {
  require sines_lie_on_the_circle(), parts3(axis).has_direction(), angle.is_finite()

  claim is_unit(Quaternion<F64, From, To>.from_axis_angle(axis, angle)) by {
    normalizing_gives_the_direction3(axis)
    turning_about_a_unit_is_unit<From, To>(axis.normalized(), angle)
  }
}

pub proof fn from_roll_pitch_yaw_is_unit(roll: F64, pitch: F64, yaw: F64) {
  require sines_lie_on_the_circle(), roll.is_finite(), pitch.is_finite(), yaw.is_finite()

  claim is_unit(Quaternion<F64, A, B>.from_roll_pitch_yaw(roll, pitch, yaw)) by {
    // Each of the three turns has a length of 1, and composing them keeps it.
    turning_about_a_unit_is_unit<A, B>(Vector3.unit_x(), roll)
    turning_about_a_unit_is_unit<B, B>(Vector3.unit_y(), pitch)
    turning_about_a_unit_is_unit<B, B>(Vector3.unit_z(), yaw)
    first = Quaternion<F64, A, B>.about(Vector3.unit_x(), roll)
    second = Quaternion<F64, B, B>.about(Vector3.unit_y(), pitch)
    third = Quaternion<F64, B, B>.about(Vector3.unit_z(), yaw)
    float_rotations_never_drift(first, second)
    float_rotations_never_drift(first.then(second), third)
  }
}

pub proof fn inverting_and_retagging_keep_it_unit(turn: Quaternion<F64, A, B>) {
  require is_unit(turn)

  claim is_unit(turn.retag<B, C>())
  claim is_unit(turn.inverse()) by {
    a_unit_is_ordinary(parts4(turn))
    negating_keeps_the_square(turn.x)
    negating_keeps_the_square(turn.y)
    negating_keeps_the_square(turn.z)
  }
}

// What comes out is as good as what went in, so this covers a chain of any length.
pub proof fn float_rotations_never_drift<From, To, Next>(
  first: Quaternion<F64, From, To>,
  second: Quaternion<F64, To, Next>,
) {
  require is_unit(first), is_unit(second)

  claim is_unit(first.then(second)) by {
    // The product's length is off by a few roundings, which the correction then takes out.
    the_product_is_nearly_a_unit(first, second)
    correcting_restores_the_length(first.raw_then(second))
  }
}

pub proof fn slerp_keeps_it_unit(
  start: Quaternion<F64, A, B>,
  end: Quaternion<F64, A, B>,
  fraction: F64,
) {
  require sines_lie_on_the_circle(), is_unit(start), is_unit(end)

  claim if start.slerp(end, fraction) returns turn { is_unit(turn) } by {
    whole_way = start.inverse().then(end)
    axis = whole_way.axis() catch _ { Vector3<F64, B>.unit_x() }
    angle = whole_way.angle() * fraction
    if angle.is_finite() {
      from_axis_angle_is_unit<B, B>(axis, angle)
      float_rotations_never_drift(start, Quaternion<F64, B, B>.from_axis_angle(axis, angle))
    }
  }
}

pub spec fn squared<Space>(v: Vector3<F64, Space>) -> F64 { v.x * v.x + v.y * v.y + v.z * v.z }

pub spec fn is_right_handed(t: Transform3<F64, A, B>) -> Bool {
  (t.x_axis.y * t.y_axis.z - t.x_axis.z * t.y_axis.y - t.z_axis.x).abs() <= 1e-11
    and (t.x_axis.z * t.y_axis.x - t.x_axis.x * t.y_axis.z - t.z_axis.y).abs() <= 1e-11
    and (t.x_axis.x * t.y_axis.y - t.x_axis.y * t.y_axis.x - t.z_axis.z).abs() <= 1e-11
}

// The rest are about a vector whose coordinates are within 1 and -1. Rounding scales with its size.
pub proof fn a_float_rotation_never_stretches(
  turn: Quaternion<F64, A, B>,
  vector: Vector3<F64, A>,
) {
  require is_unit(turn), is_small3(vector)

  claim (squared(turn.apply_to_vector(vector)) - squared(vector)).abs() <= 1e-11 by {
    turning_scales_by_the_length(turn, vector)
    growth_is_negligible(
      parts4(turn).squared_length(),
      squared(vector),
      squared(turn.apply_to_vector(vector)),
    )
  }
}

pub proof fn a_float_rotation_never_mirrors(turn: Quaternion<F64, A, B>) {
  require is_unit(turn)

  claim is_right_handed(turn.to_transform()) by { small_parts_keep_the_hand(turn) }
}

pub proof fn a_float_rotation_is_undone(turn: Quaternion<F64, A, B>, vector: Vector3<F64, A>) {
  require is_unit(turn), is_small3(vector)

  spec back = turn.inverse().apply_to_vector(turn.apply_to_vector(vector))

  claim are_near3(back, vector, 1e-11) by {
    undoing_scales_by_the_length(turn, vector)

    // Each coordinate comes back scaled by a number that's nearly 1.
    growth_is_negligible(parts4(turn).squared_length(), vector.x, back.x)
    growth_is_negligible(parts4(turn).squared_length(), vector.y, back.y)
    growth_is_negligible(parts4(turn).squared_length(), vector.z, back.z)
  }
}

pub proof fn composing_float_rotations_only_rounds(
  first: Quaternion<F64, A, B>,
  second: Quaternion<F64, B, C>,
  vector: Vector3<F64, A>,
) {
  require is_unit(first), is_unit(second), is_small3(vector)

  spec at_once = first.then(second).apply_to_vector(vector)
  spec in_turn = second.apply_to_vector(first.apply_to_vector(vector))

  claim are_near3(at_once, in_turn, 1e-10) by {
    product = first.raw_then(second)
    a_unit_is_ordinary(parts4(first))
    a_unit_is_ordinary(parts4(second))
    the_product_is_nearly_a_unit(first, second)
    a_unit_is_ordinary(parts4(product))
    the_product_only_rounds(first, second, vector)
    scaling_barely_moves_it(product, newton_factor(parts4(product).squared_length()), vector)
    gaps_add_up(at_once, product.apply_to_vector(vector), in_turn)
  }
}

pub proof fn a_plane_rotation_never_stretches_or_mirrors(angle: F64, x: F64, y: F64) {
  require sines_lie_on_the_circle(), angle.is_finite(), x.abs() <= 1, y.abs() <= 1

  spec turn = Transform2<F64, A, B>.rotation(angle)
  spec end = turn.apply_to_vector(Vector2(x, y))

  claim (end.x * end.x + end.y * end.y - (x * x + y * y)).abs() <= 1e-13
      and (turn.x_axis.x * turn.y_axis.y - turn.x_axis.y * turn.y_axis.x - 1.0).abs() <= 1e-13 by {
    a_unit_is_ordinary(Parts { a: angle.cos_full_range(), b: angle.sin_full_range() })
    the_circle_keeps_lengths(angle.cos_full_range(), angle.sin_full_range(), x, y)
  }
}
