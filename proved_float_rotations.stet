// With F64, each way to make a quaternion gives it a length of 1.
import ./geometry { Quaternion, Vector3 }
import ./proved { A, B, C }
import ./proved_directions {
  a_unit_is_ordinary, from_parts_gives_the_direction, normalizing_gives_the_direction3, Parts,
  parts3, parts4,
}

part proofs/float_rotations

spec fn is_unit<From, To>(turn: Quaternion<F64, From, To>) -> Bool { parts4(turn).is_unit(1e-13) }

// The prover can't follow sin and cos, so the claims that need them suppose this.
// tests/angle.tests tries it.
spec fn sines_lie_on_the_circle() -> Bool {
  every angle: F64 {
    if angle.is_finite() {
      is_on_the_circle(angle.cos_full_range(), angle.sin_full_range())
    }
  }
}

spec fn is_on_the_circle(cos: F64, sin: F64) -> Bool { Parts { a: cos, b: sin }.is_unit(1e-14) }

pub proof fn the_identity_is_unit() { claim is_unit(Quaternion<F64, A, B>.identity()) }

pub proof fn from_parts_is_unit(w: F64, x: F64, y: F64, z: F64) {
  require Parts { a: w, b: x, c: y, d: z }.is_ordinary()

  claim is_unit(Quaternion<F64, A, B>.from_parts(w, x, y, z)) by {
    from_parts_gives_the_direction(w, x, y, z)
  }
}

pub proof fn from_unit_parts_is_unit(w: F64, x: F64, y: F64, z: F64) {
  claim if (Parts { a: w, b: x, c: y, d: z }.is_unit(1e-15)) {
    Quaternion<F64, A, B>.from_unit_parts(w, x, y, z) succeeds
  }

  claim if Quaternion<F64, A, B>.from_unit_parts(w, x, y, z) returns turn { is_unit(turn) } by {
    if Quaternion<F64, A, B>.from_unit_parts(w, x, y, z) succeeds {
      correcting_restores_the_length(Quaternion<F64, A, B>.joined(w, Vector3(x, y, z)))
    }
  }
}

pub proof fn from_axis_angle_is_unit<From, To>(axis: Vector3<F64, From>, angle: F64) {
  require sines_lie_on_the_circle(), parts3(axis).is_ordinary(), angle.is_finite()

  claim is_unit(Quaternion<F64, From, To>.from_axis_angle(axis, angle)) by {
    normalizing_gives_the_direction3(axis)
    half = angle / (1.0 + 1.0)
    prove half.is_finite()
    prove is_on_the_circle(half.cos_full_range(), half.sin_full_range())
    unit = axis.normalized()
    a_unit_is_ordinary(parts3(unit))
    a_unit_is_ordinary(Parts { a: half.cos_full_range(), b: half.sin_full_range() })
    joining_gives_nearly_a_unit(
      half.cos_full_range(),
      half.sin_full_range(),
      unit.x,
      unit.y,
      unit.z,
    )
    correcting_restores_the_length(
      Quaternion<F64, From, To>.joined(
        half.cos_full_range(),
        axis.normalized().times(half.sin_full_range()),
      )
    )
  }
}

pub proof fn inverting_and_retagging_keep_it_unit(turn: Quaternion<F64, A, B>) {
  require is_unit(turn)

  claim is_unit(turn.retag<B, C>())
  claim is_unit(turn.inverse()) by {
    a_unit_is_ordinary(parts4(turn))
    negating_keeps_the_square(turn.x)
    negating_keeps_the_square(turn.y)
    negating_keeps_the_square(turn.z)
  }
}

// What comes out is as good as what went in, so this covers a chain of any length.
pub proof fn float_rotations_never_drift<From, To, Next>(
  first: Quaternion<F64, From, To>,
  second: Quaternion<F64, To, Next>,
) {
  require is_unit(first), is_unit(second)

  claim is_unit(first.then(second)) by {
    a_unit_is_ordinary(parts4(first))
    a_unit_is_ordinary(parts4(second))

    // The product's length is off by a few roundings, which the correction then takes out.
    the_product_is_nearly_a_unit(first, second)
    correcting_restores_the_length(first.raw_then(second))
  }
}

pub proof fn slerp_keeps_it_unit(
  start: Quaternion<F64, A, B>,
  end: Quaternion<F64, A, B>,
  fraction: F64,
) {
  require sines_lie_on_the_circle(), is_unit(start), is_unit(end)

  claim if start.slerp(end, fraction) returns turn { is_unit(turn) } by {
    whole_way = start.inverse().then(end)
    axis = whole_way.axis() catch _ { Vector3<F64, B>.unit_x() }
    axes_are_ordinary(whole_way)
    angle = whole_way.angle() * fraction
    if angle.is_finite() {
      from_axis_angle_is_unit<B, B>(axis, angle)
      float_rotations_never_drift(start, Quaternion<F64, B, B>.from_axis_angle(axis, angle))
    }
  }
}
