// The terms that several files of claims share.
import ../geometry { Point2, Quaternion, Vector2, Vector3 }

// The spaces that the claims map between.
pub type A {}
pub type B {}
pub type C {}

// The numbers in a vector or a quaternion. A vector is padded with zeros, so that one proof serves
// all three sizes.
pub spec data Parts { a: F64, b: F64, c: F64 = 0.0, d: F64 = 0.0 }

pub spec fn parts2<Space>(vector: Vector2<F64, Space>) -> Parts {
  Parts { a: vector.x, b: vector.y }
}

pub spec fn parts3<Space>(vector: Vector3<F64, Space>) -> Parts {
  Parts { a: vector.x, b: vector.y, c: vector.z }
}

pub spec fn parts4<From, To>(turn: Quaternion<F64, From, To>) -> Parts {
  Parts { a: turn.w, b: turn.x, c: turn.y, d: turn.z }
}

pub spec fn Parts.squared_length(self) -> F64 { 0.0 + @a * @a + @b * @b + @c * @c + @d * @d }

pub spec fn Parts.is_unit(self, tolerance: F64) -> Bool {
  (@squared_length() - 1.0).abs() <= tolerance
}

pub spec fn Parts.are_within(self, limit: F64) -> Bool {
  @a.abs() <= limit and @b.abs() <= limit and @c.abs() <= limit and @d.abs() <= limit
}

pub spec fn Parts.reach(self, size: F64) -> Bool {
  @a.abs() >= size or @b.abs() >= size or @c.abs() >= size or @d.abs() >= size
}

// Whether the largest part is from `low` to `high`, and none is a NaN.
pub spec fn Parts.is_sized(self, low: F64, high: F64) -> Bool { @reach(low) and @are_within(high) }

// The prover only follows rounding for numbers of about these sizes.
pub spec fn Parts.is_ordinary(self) -> Bool { @is_sized(1e-20, 1e20) }

pub spec fn Parts.largest(self) -> F64 { max(max(@a.abs(), @b.abs()), max(@c.abs(), @d.abs())) }

// Whether the parts are finite, and aren't all zero.
pub spec fn Parts.has_direction(self) -> Bool { @are_within(F64.max_value()) and @largest() > 0 }

pub spec fn Parts.over(self, divisor: F64) -> Parts {
  Parts { a: @a / divisor, b: @b / divisor, c: @c / divisor, d: @d / divisor }
}

pub spec fn is_near(number: F64, other: F64, gap: F64) -> Bool { (number - other).abs() <= gap }

// These three say that of each part or coordinate.
pub spec fn are_near(start: Parts, end: Parts, gap: F64) -> Bool {
  is_near(start.a, end.a, gap)
    and is_near(start.b, end.b, gap)
    and is_near(start.c, end.c, gap)
    and is_near(start.d, end.d, gap)
}

pub spec fn are_near2<Space>(a: Point2<F64, Space>, b: Point2<F64, Space>, gap: F64) -> Bool {
  is_near(a.x, b.x, gap) and is_near(a.y, b.y, gap)
}

pub spec fn are_near3<Space>(a: Vector3<F64, Space>, b: Vector3<F64, Space>, gap: F64) -> Bool {
  is_near(a.x, b.x, gap) and is_near(a.y, b.y, gap) and is_near(a.z, b.z, gap)
}

// These two say that each coordinate is within 1 and -1.
pub spec fn is_small2<Space>(point: Point2<F64, Space>) -> Bool {
  point.x.abs() <= 1 and point.y.abs() <= 1
}

pub spec fn is_small3<Space>(vector: Vector3<F64, Space>) -> Bool { parts3(vector).are_within(1) }

// Whether a matrix's entry is zero, or of a size that the claims on inverting cover.
pub spec fn is_zero_or_ordinary(x: F64) -> Bool { x == 0 or 1e-9 <= x.abs() <= 1e9 }
