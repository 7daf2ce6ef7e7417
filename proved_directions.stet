// What normalizing gives with F64. proved_refusals.stet says when it's refused.
import ./geometry { Quaternion, Vector2, Vector3 }
import ./proved { A, B }
import ./proofs/float_order {
  largest_becomes_one, products_keep_order, roots_keep_order, squares_keep_order, sums_keep_order,
}

part proofs/directions

// The numbers in a vector or a quaternion. A vector is padded with zeros, so that one proof serves
// all three sizes.
pub spec data Parts { a: F64, b: F64, c: F64 = 0.0, d: F64 = 0.0 }

pub spec fn parts2<Space>(vector: Vector2<F64, Space>) -> Parts {
  Parts { a: vector.x, b: vector.y }
}

pub spec fn parts3<Space>(vector: Vector3<F64, Space>) -> Parts {
  Parts { a: vector.x, b: vector.y, c: vector.z }
}

pub spec fn parts4<From, To>(turn: Quaternion<F64, From, To>) -> Parts {
  Parts { a: turn.w, b: turn.x, c: turn.y, d: turn.z }
}

pub spec fn Parts.squared_length(self) -> F64 { 0.0 + @a * @a + @b * @b + @c * @c + @d * @d }

pub spec fn Parts.is_unit(self, tolerance: F64) -> Bool {
  (@squared_length() - 1.0).abs() <= tolerance
}

pub spec fn Parts.are_within(self, limit: F64) -> Bool {
  @a.abs() <= limit and @b.abs() <= limit and @c.abs() <= limit and @d.abs() <= limit
}

pub spec fn Parts.reach(self, size: F64) -> Bool {
  @a.abs() >= size or @b.abs() >= size or @c.abs() >= size or @d.abs() >= size
}

// Whether the largest part is from `low` to `high`, and none is a NaN.
pub spec fn Parts.is_sized(self, low: F64, high: F64) -> Bool { @reach(low) and @are_within(high) }

// The prover only follows rounding for numbers of about these sizes.
pub spec fn Parts.is_ordinary(self) -> Bool { @is_sized(1e-20, 1e20) }

// The squares of these vanish or overflow, so the code first scales them to an ordinary size.
spec fn Parts.is_extreme(self) -> Bool { @are_within(1e-148) or @reach(1e155) }

// Whether multiplying by the input's length gives the input back.
spec fn Parts.points_along(self, input: Parts) -> Bool {
  length = input.squared_length().sqrt()
  (@a * length - input.a).abs() <= 1e-15 * length
    and (@b * length - input.b).abs() <= 1e-15 * length
    and (@c * length - input.c).abs() <= 1e-15 * length
    and (@d * length - input.d).abs() <= 1e-15 * length
}

// A direction is never zero, an infinity or a NaN. Its length for an input that's neither ordinary
// nor extreme is only tested, and so is which way it points for one that isn't ordinary.
pub spec fn Parts.is_direction_of(self, input: Parts) -> Bool {
  @is_ordinary()
    and (if input.is_ordinary() or input.is_extreme() { @is_unit(1e-14) } else { true })
    and (if input.is_ordinary() { @points_along(input) } else { true })
}

pub proof fn normalizing_gives_the_direction2(vector: Vector2<F64, A>) {
  claim if vector.normalized() returns unit { parts2(unit).is_direction_of(parts2(vector)) } by {
    follows_the_model([vector.x, vector.y])
    the_model_gives_the_direction(parts2(vector))
  }
}

pub proof fn normalizing_gives_the_direction3<Space>(vector: Vector3<F64, Space>) {
  claim if vector.normalized() returns unit { parts3(unit).is_direction_of(parts3(vector)) } by {
    follows_the_model([vector.x, vector.y, vector.z])
    the_model_gives_the_direction(parts3(vector))
  }
}

pub proof fn from_parts_gives_the_direction(w: F64, x: F64, y: F64, z: F64) {
  spec input = Parts { a: w, b: x, c: y, d: z }

  claim if Quaternion<F64, A, B>.from_parts(w, x, y, z) returns turn {
    parts4(turn).is_direction_of(input)
  } by {
    follows_the_model([w, x, y, z])
    the_model_gives_the_direction(input)
  }
}
