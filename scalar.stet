// What the package asks of a number. Each operation asks for the least that it needs, so a scalar
// of your own only needs the traits for the calls that you make. tests/scalars.tests has ones to
// copy.
part of geometry

// A number that can be added, subtracted and multiplied. That's enough for points and vectors, and
// to apply and compose transforms. It has to hold the negation of each number that the package is
// given, which leaves out a two's complement type's least number.
pub trait Scalar: Copy + Owned {
  zero() -> Self
  one() -> Self
  plus(self, other: Self) -> Self
  minus(self, other: Self) -> Self
  times(self, other: Self) -> Self
}

// A Scalar that can also be divided and compared, as inverting a transform and composing rotations
// need.
pub trait Field: Scalar {
  // The package never divides by zero.
  over(self, divisor: Self) -> Self

  is_less(self, other: Self) -> Bool

  // The most that one operation can have been rounded by, if it gave this number. That's zero for
  // exact fractions, one step for fixed point, and in proportion to the number for a float.
  //
  // The package's own tolerances all come from this, such as when a transform counts as singular,
  // or a length as 1. The only other is the one that you pass to a pose's `from_transform`.
  //
  // It also decides whether the scalar is treated as fixed point. If it's above zero at 0, and no
  // larger at 1, that's taken as the step. Lengths and inverses are then worked out in ways that
  // avoid overflow, but are slower. So a float shouldn't give one constant for every size.
  rounding_error(self) -> Self

  // False for an infinity or a NaN. A type that has neither returns true, and may panic, saturate
  // or wrap when it overflows. Inverting a fixed-point transform notices the last two, and refuses
  // an answer that doesn't fit as :out_of_range. No other call notices such an answer.
  is_finite(self) -> Bool
}

// A Field with square roots, as lengths and directions need.
pub trait SquareRoot: Field {
  // The package never asks for the root of a negative number.
  sqrt(self) -> Self
}

// A Scalar with trigonometry, as anything that takes or gives an angle needs. Angles are in
// radians.
pub trait Trigonometry: Scalar {
  sin(self) -> Self
  cos(self) -> Self

  // The angle from the x axis to the point (x, self), from -pi to pi.
  atan2(self, x: Self) -> Self
}

// As anywhere else, an integer that overflows panics.
pub Int is Scalar {
  fn zero() -> Int { 0 }
  fn one() -> Int { 1 }
  fn plus(self, other: Int) -> Int { self + other }
  fn minus(self, other: Int) -> Int { self - other }
  fn times(self, other: Int) -> Int { self * other }
}

pub i32 is Scalar {
  fn zero() -> i32 { 0 }
  fn one() -> i32 { 1 }
  fn plus(self, other: i32) -> i32 { self + other }
  fn minus(self, other: i32) -> i32 { self - other }
  fn times(self, other: i32) -> i32 { self * other }
}

pub F64 is Scalar {
  fn zero() -> F64 { 0.0 }
  fn one() -> F64 { 1.0 }
  fn plus(self, other: F64) -> F64 { self + other }
  fn minus(self, other: F64) -> F64 { self - other }
  fn times(self, other: F64) -> F64 { self * other }
}

pub F32 is Scalar {
  fn zero() -> F32 { 0.0 }
  fn one() -> F32 { 1.0 }
  fn plus(self, other: F32) -> F32 { self + other }
  fn minus(self, other: F32) -> F32 { self - other }
  fn times(self, other: F32) -> F32 { self * other }
}

// A float's rounding is relative to its size, until it's so small that it underflows.
pub F64 is Field {
  fn over(self, divisor: F64) -> F64 { self / divisor }
  fn is_less(self, other: F64) -> Bool { self < other }
  fn rounding_error(self) -> F64 { max(@abs() * F64.epsilon(), F64.smallest_normal()) }
  fn is_finite(self) -> Bool { @abs() <= F64.max_value() }
}

pub F32 is Field {
  fn over(self, divisor: F32) -> F32 { self / divisor }
  fn is_less(self, other: F32) -> Bool { self < other }
  fn rounding_error(self) -> F32 { max(@abs() * F32.epsilon(), F32.smallest_normal()) }
  fn is_finite(self) -> Bool { @abs() <= F32.max_value() }
}

pub F64 is SquareRoot {
  fn sqrt(self) -> F64 { @sqrt() }
}

pub F32 is SquareRoot {
  fn sqrt(self) -> F32 { @sqrt() }
}

// A float's own sin and cos give NaN for a huge angle, which these don't.
pub F64 is Trigonometry {
  fn sin(self) -> F64 { @sin_full_range() }
  fn cos(self) -> F64 { @cos_full_range() }
  fn atan2(self, x: F64) -> F64 { @atan2(x) }
}

pub F32 is Trigonometry {
  fn sin(self) -> F32 { F32(F64(self).sin_full_range()) }
  fn cos(self) -> F32 { F32(F64(self).cos_full_range()) }
  fn atan2(self, x: F32) -> F32 { @atan2(x) }
}
