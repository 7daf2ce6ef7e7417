// Inverting a transform, in both dimensions. There are two ways, and this has the choice between
// them and the tests that they share. Fixed point is inverted in fixed_inverse.stet, and any other
// scalar in elimination.stet.
part of geometry

// Takes a transform's matrix by rows and its origin, and returns those of its inverse.
fn inverted_with_origin<T: Field, n>(rows: [[T; n]; n], origin: [T; n]) -> ([[T; n]; n], [T; n])
    fails Refusal {
  require 2 <= n <= 3

  if is_fixed_point<T>() { return inverted_in_steps(rows, origin) }
  inverted_by_elimination(rows, origin)
}

// The size of each row's largest entry. A row that isn't finite or is all zeros is refused.
fn row_sizes<T: Field, n>(rows: [[T; n]; n]) -> [T; n] fails Refusal {
  require n > 0

  if not are_all_finite(rows) { fail :out_of_range }
  sizes = array_by<T, n>(row => largest_magnitude(rows[row]))
  if not sizes.all(size => is_positive(size)) { fail :singular }
  sizes
}

// Whether 1 over a positive number can be told from its own rounding. A huge number's can't.
internal fn has_reciprocal<T: Field>(number: T) -> Bool {
  reciprocal = T.one().over(number)
  reciprocal.rounding_error().is_less(reciprocal)
}
