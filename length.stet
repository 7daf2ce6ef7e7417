// Lengths and directions, for any number of coordinates.
part of geometry

// If the sum of squares vanishes or is infinite, the coordinates are first divided by the largest
// of them. Fixed point has no infinity, so there a long length has to be noticed beforehand.
fn length_of<T: SquareRoot, n>(numbers: [T; n]) -> T {
  if is_fixed_point<T>() and are_finite(numbers) {
    // The magnitude of a wrapping type's least number is negative, and would be taken for zero.
    for number in numbers {
      if magnitude(number).is_less(T.zero()) { return magnitude(number) }
    }

    if not is_safe_to_square(largest_magnitude(numbers)) { return long_length_of(numbers) }
  }

  squared = sum_of_squares(numbers)
  if has_full_precision(squared) { return squared.sqrt() }
  if not are_finite(numbers) { return squared }  // It's an infinity or a NaN too.

  scale = largest_magnitude(numbers)
  if not is_positive(scale) { return T.zero() }
  sum_of_squares(divided(numbers, scale)).sqrt().times(scale)
}

// The same direction, with a length of 1. It's always rescaled first, since in a scalar that has no
// infinity, a square that overflowed would panic or pass for a good number.
internal fn unit_of<T: SquareRoot, n>(numbers: [T; n]) -> [T; n] fails Refusal {
  moderate = rescaled(numbers)
  divided(moderate, sum_of_squares(moderate).sqrt())
}

// The same direction, with a largest coordinate of 1 or -1.
internal fn rescaled<T: Field, n>(numbers: [T; n]) -> [T; n] fails Refusal {
  if not are_finite(numbers) { fail :out_of_range }
  scale = largest_magnitude(numbers)
  if not is_positive(scale) { fail :zero_length }
  divided(numbers, scale)
}

// The factor that brings a length that's nearly 1 back to 1, by one step of Newton's method. That
// needs no square root, and changes nothing if the length is exactly 1.
fn correction_for<T: Field, n>(numbers: [T; n]) -> T {
  excess = sum_of_squares(numbers).minus(T.one())
  T.one().minus(halved(excess))
}

// Whether a number is above zero, and has as many significant digits as 1 does.
fn has_full_precision<T: Field>(number: T) -> Bool {
  // Fixed point may round the product below up to a step, however small the number is.
  if is_fixed_point<T>() and is_below_half(number) { return false }

  is_positive(number)
    and number.is_finite()
    and not number.times(T.one().rounding_error()).is_less(number.rounding_error())
}

fn is_below_half<T: Field>(number: T) -> Bool {
  // The first test keeps the second from overflowing.
  number.is_less(T.one()) and doubled(number).is_less(T.one())
}

internal fn sum_of_squares<T: Scalar, n>(numbers: [T; n]) -> T {
  var sum = T.zero()
  for number in numbers { sum = sum.plus(number.times(number)) }
  sum
}

internal fn divided<T: Field, n>(numbers: [T; n], divisor: T) -> [T; n] {
  var quotients = copy numbers
  for edit number in quotients { number = number.over(divisor) }
  quotients
}
