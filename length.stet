// Lengths and directions, for any number of coordinates.
part of geometry

// If the sum of squares vanishes or is infinite, the coordinates are first divided by the largest
// of them. Fixed point has no infinity, so there a long length has to be noticed beforehand.
fn length_of<T: SquareRoot, n>(numbers: [T; n]) -> T {
  if is_fixed_point<T>() and are_finite(numbers) {
    // The magnitude of a wrapping type's least number is negative, and would be taken for zero.
    for number in numbers {
      if magnitude(number).is_less(T.zero()) { return magnitude(number) }
    }

    if not is_safe_to_square(largest_magnitude(numbers)) { return long_length_of(numbers) }
  }

  squared = sum_of_squares(numbers)
  if has_full_precision(squared) { return squared.sqrt() }
  if not are_finite(numbers) { return squared }  // It's an infinity or a NaN too.

  scale = largest_magnitude(numbers)
  if not is_positive(scale) { return T.zero() }
  moderate = divided(numbers, scale)
  if has_room_to_square(moderate) { return sum_of_squares(moderate).sqrt().times(scale) }
  sum_of_squares(multiplied(moderate, shrinkage())).sqrt().over(shrinkage()).times(scale)
}

// The same direction, with a length of 1. It's always rescaled first, since in a scalar that has no
// infinity, a square that overflowed would panic or pass for a good number.
internal fn unit_of<T: SquareRoot, n>(numbers: [T; n]) -> [T; n] fails Refusal {
  var moderate = rescaled(numbers)
  if not has_room_to_square(moderate) { moderate = multiplied(moderate, shrinkage()) }
  divided(moderate, sum_of_squares(moderate).sqrt())
}

// The same direction, with a largest coordinate of 1 or -1.
internal fn rescaled<T: Field, n>(numbers: [T; n]) -> [T; n] fails Refusal {
  if not are_finite(numbers) { fail :out_of_range }
  scale = largest_magnitude(numbers)
  if not is_positive(scale) { fail :zero_length }
  divided(numbers, scale)
}

// Whether the sum of the squares is known to fit, though fixed point may end just short of 2. It's
// true if the sum is up to 1.5, and always for other scalars.
fn has_room_to_square<T: Field, n>(numbers: [T; n]) -> Bool {
  if not is_fixed_point<T>() { return true }
  var room = T.one().plus(T.one().minus(step<T>()))
  for number in numbers {
    // The first test keeps the second from overflowing.
    if not is_within(number, T.one().plus(quartered(T.one())))
        or room.is_less(number.times(number)) {
      return false
    }

    room = room.minus(number.times(number))
  }

  true
}

// Four numbers of up to 11/16 have room to square. A smaller factor would cost more digits.
fn shrinkage<T: Field>() -> T {
  quarter = quartered(T.one())
  T.one().minus(quarter).minus(quartered(quarter))
}

// Whether a number is above zero, and has as many significant digits as 1 does.
fn has_full_precision<T: Field>(number: T) -> Bool {
  // Fixed point may round the product below up to a step, however small the number is.
  if is_fixed_point<T>() and is_below_half(number) { return false }

  is_positive(number)
    and number.is_finite()
    and not number.times(T.one().rounding_error()).is_less(number.rounding_error())
}
