// What normalizing gives with F64. refusals.stet says when it's refused.
import ../geometry { Quaternion, Vector2, Vector3 }
import ./transforms { A, B }
import ./proofs/float_order { largest_becomes_one }

part proofs/directions, proofs/rescaling

// The numbers in a vector or a quaternion. A vector is padded with zeros, so that one proof serves
// all three sizes.
pub spec data Parts { a: F64, b: F64, c: F64 = 0.0, d: F64 = 0.0 }

pub spec fn parts2<Space>(vector: Vector2<F64, Space>) -> Parts {
  Parts { a: vector.x, b: vector.y }
}

pub spec fn parts3<Space>(vector: Vector3<F64, Space>) -> Parts {
  Parts { a: vector.x, b: vector.y, c: vector.z }
}

pub spec fn parts4<From, To>(turn: Quaternion<F64, From, To>) -> Parts {
  Parts { a: turn.w, b: turn.x, c: turn.y, d: turn.z }
}

pub spec fn Parts.squared_length(self) -> F64 { 0.0 + @a * @a + @b * @b + @c * @c + @d * @d }

pub spec fn Parts.is_unit(self, tolerance: F64) -> Bool {
  (@squared_length() - 1.0).abs() <= tolerance
}

pub spec fn Parts.are_within(self, limit: F64) -> Bool {
  @a.abs() <= limit and @b.abs() <= limit and @c.abs() <= limit and @d.abs() <= limit
}

pub spec fn Parts.reach(self, size: F64) -> Bool {
  @a.abs() >= size or @b.abs() >= size or @c.abs() >= size or @d.abs() >= size
}

// Whether the largest part is from `low` to `high`, and none is a NaN.
pub spec fn Parts.is_sized(self, low: F64, high: F64) -> Bool { @reach(low) and @are_within(high) }

// The prover only follows rounding for numbers of about these sizes.
pub spec fn Parts.is_ordinary(self) -> Bool { @is_sized(1e-20, 1e20) }

spec fn Parts.largest(self) -> F64 { max(max(@a.abs(), @b.abs()), max(@c.abs(), @d.abs())) }

// Whether the parts are finite, and aren't all zero.
pub spec fn Parts.has_direction(self) -> Bool { @are_within(F64.max_value()) and @largest() > 0 }

spec fn Parts.over(self, divisor: F64) -> Parts {
  Parts { a: @a / divisor, b: @b / divisor, c: @c / divisor, d: @d / divisor }
}

// Whether multiplying by the input's length gives the input back, to within 1e-15 of that length.
spec fn Parts.points_along(self, input: Parts) -> Bool {
  length = input.squared_length().sqrt()
  (@a * length - input.a).abs() <= 1e-15 * length
    and (@b * length - input.b).abs() <= 1e-15 * length
    and (@c * length - input.c).abs() <= 1e-15 * length
    and (@d * length - input.d).abs() <= 1e-15 * length
}

// A direction has a length of 1, and points the way that the input does. An input whose own length
// might overflow or vanish is only compared after it's been divided by its largest part.
pub spec fn Parts.is_direction_of(self, input: Parts) -> Bool {
  @is_ordinary()
    and @is_unit(1e-14)
    and @points_along(input.over(input.largest()))
    and (if input.is_ordinary() { @points_along(input) } else { true })
}

pub proof fn normalizing_gives_the_direction2(vector: Vector2<F64, A>) {
  claim if vector.normalized() returns unit { parts2(unit).is_direction_of(parts2(vector)) } by {
    follows_the_model([vector.x, vector.y])
    the_model_gives_the_direction(parts2(vector))
  }
}

pub proof fn normalizing_gives_the_direction3<Space>(vector: Vector3<F64, Space>) {
  claim if parts3(vector).has_direction() { vector.normalized() succeeds } by {
    if parts3(vector).has_direction() { a_direction_is_found([vector.x, vector.y, vector.z]) }
  }

  claim if vector.normalized() returns unit { parts3(unit).is_direction_of(parts3(vector)) } by {
    follows_the_model([vector.x, vector.y, vector.z])
    the_model_gives_the_direction(parts3(vector))
  }
}

pub proof fn from_parts_gives_the_direction(w: F64, x: F64, y: F64, z: F64) {
  spec input = Parts { a: w, b: x, c: y, d: z }

  claim if Quaternion<F64, A, B>.from_parts(w, x, y, z) returns turn {
    parts4(turn).is_direction_of(input)
  } by {
    follows_the_model([w, x, y, z])
    the_model_gives_the_direction(input)
  }
}
