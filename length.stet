// Lengths and directions, for any number of coordinates.
part of geometry

// The root of the sum of the squares, even if those would overflow or vanish.
fn length_of<T: SquareRoot, n>(numbers: [T; n]) -> T {
  if is_fixed_point<T>() and are_finite(numbers) { return fixed_length_of(numbers) }
  squared = sum_of_squares(numbers)
  if has_full_precision(squared) { return squared.sqrt() }
  if not are_finite(numbers) { return squared }  // It's an infinity or a NaN too.
  rescaled_length_of(numbers)
}

// Whether a number is above zero, and has as many significant digits as 1 does.
fn has_full_precision<T: Field>(number: T) -> Bool {
  is_positive(number)
    and number.is_finite()
    and not number.times(T.one().rounding_error()).is_less(number.rounding_error())
}

// Divides finite coordinates by the largest of them before they're squared, and scales the root
// back.
fn rescaled_length_of<T: SquareRoot, n>(numbers: [T; n]) -> T {
  scale = largest_magnitude(numbers)
  if not is_positive(scale) { return T.zero() }
  (moderate, shrinkage) = shrunk_to_fit(divided(numbers, scale))
  length = sum_of_squares(moderate).sqrt()
  if shrinkage is some(factor) { length.over(factor).times(scale) } else { length.times(scale) }
}

// The same direction, with a length of 1. It's always rescaled first, since in a scalar that has no
// infinity, a square that overflowed would panic or pass for a good number.
internal fn unit_of<T: SquareRoot, n>(numbers: [T; n]) -> [T; n] fails Refusal {
  (moderate, _) = shrunk_to_fit(rescaled(numbers))
  divided(moderate, sum_of_squares(moderate).sqrt())
}

// The same direction, with a largest coordinate of 1 or -1.
internal fn rescaled<T: Field, n>(numbers: [T; n]) -> [T; n] fails Refusal {
  if not are_finite(numbers) { fail :out_of_range }
  scale = largest_magnitude(numbers)
  if not is_positive(scale) { fail :zero_length }
  divided(numbers, scale)
}
