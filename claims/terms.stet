// The terms that several files of claims share.
import ../geometry { Quaternion, Vector2, Vector3 }

// The spaces that the claims map between.
pub type A {}
pub type B {}
pub type C {}

// The numbers in a vector or a quaternion. A vector is padded with zeros, so that one proof serves
// all three sizes.
pub spec data Parts { a: F64, b: F64, c: F64 = 0.0, d: F64 = 0.0 }

pub spec fn parts2<Space>(vector: Vector2<F64, Space>) -> Parts {
  Parts { a: vector.x, b: vector.y }
}

pub spec fn parts3<Space>(vector: Vector3<F64, Space>) -> Parts {
  Parts { a: vector.x, b: vector.y, c: vector.z }
}

pub spec fn parts4<From, To>(turn: Quaternion<F64, From, To>) -> Parts {
  Parts { a: turn.w, b: turn.x, c: turn.y, d: turn.z }
}

pub spec fn Parts.squared_length(self) -> F64 { 0.0 + @a * @a + @b * @b + @c * @c + @d * @d }

pub spec fn Parts.is_unit(self, tolerance: F64) -> Bool {
  (@squared_length() - 1.0).abs() <= tolerance
}

pub spec fn Parts.are_within(self, limit: F64) -> Bool {
  @a.abs() <= limit and @b.abs() <= limit and @c.abs() <= limit and @d.abs() <= limit
}

pub spec fn Parts.reach(self, size: F64) -> Bool {
  @a.abs() >= size or @b.abs() >= size or @c.abs() >= size or @d.abs() >= size
}

// Whether the largest part is from `low` to `high`, and none is a NaN.
pub spec fn Parts.is_sized(self, low: F64, high: F64) -> Bool { @reach(low) and @are_within(high) }

// The prover only follows rounding for numbers of about these sizes.
pub spec fn Parts.is_ordinary(self) -> Bool { @is_sized(1e-20, 1e20) }

pub spec fn Parts.largest(self) -> F64 { max(max(@a.abs(), @b.abs()), max(@c.abs(), @d.abs())) }

// Whether the parts are finite, and aren't all zero.
pub spec fn Parts.has_direction(self) -> Bool { @are_within(F64.max_value()) and @largest() > 0 }

pub spec fn Parts.over(self, divisor: F64) -> Parts {
  Parts { a: @a / divisor, b: @b / divisor, c: @c / divisor, d: @d / divisor }
}
