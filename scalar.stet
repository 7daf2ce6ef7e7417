// What the package asks of a number. Each operation asks for the least that it needs.
part of geometry

// A number that can be added, subtracted and multiplied. That's enough for points and vectors, and
// to apply and compose transforms.
pub trait Scalar: Copy + Owned {
  zero() -> Self
  one() -> Self
  plus(self, other: Self) -> Self
  minus(self, other: Self) -> Self
  times(self, other: Self) -> Self
}

fn negative<T: Scalar>(number: T) -> T { T.zero().minus(number) }

// This form gives exactly `start` at 0 and exactly `end` at 1, which start + (end - start) *
// fraction doesn't.
fn blend<T: Scalar>(start: T, end: T, fraction: T) -> T {
  start.times(T.one().minus(fraction)).plus(end.times(fraction))
}

// As anywhere else, an integer that overflows panics.
pub Int is Scalar {
  fn zero() -> Int { 0 }
  fn one() -> Int { 1 }
  fn plus(self, other: Int) -> Int { self + other }
  fn minus(self, other: Int) -> Int { self - other }
  fn times(self, other: Int) -> Int { self * other }
}

pub i32 is Scalar {
  fn zero() -> i32 { 0 }
  fn one() -> i32 { 1 }
  fn plus(self, other: i32) -> i32 { self + other }
  fn minus(self, other: i32) -> i32 { self - other }
  fn times(self, other: i32) -> i32 { self * other }
}

pub F64 is Scalar {
  fn zero() -> F64 { 0.0 }
  fn one() -> F64 { 1.0 }
  fn plus(self, other: F64) -> F64 { self + other }
  fn minus(self, other: F64) -> F64 { self - other }
  fn times(self, other: F64) -> F64 { self * other }
}

pub F32 is Scalar {
  fn zero() -> F32 { 0.0 }
  fn one() -> F32 { 1.0 }
  fn plus(self, other: F32) -> F32 { self + other }
  fn minus(self, other: F32) -> F32 { self - other }
  fn times(self, other: F32) -> F32 { self * other }
}
