// Keeping a rotation's numbers at a length of 1. They're a quaternion's parts, or a plane pose's x
// axis. None of this needs a square root.
//
// There are two ways back to 1, and the choice depends on how far off the numbers can be.
// - One correction is enough for a few of the scalar's own roundings. So `corrected` follows
//   composing, blending and making a rotation from an angle, and `from_unit_parts` ends with one.
// - `restored` is for more than that. It follows a conversion from a coarser scalar, and making a
//   plane pose from a transform. It ends with `settled` in fixed point, and `projected` otherwise.
//
// Numbers of any length go through `unit_of` in length.stet instead, which takes a square root.
part of geometry

// How far rounding is taken to move a product of a rotation's numbers: 16 rounding errors.
fn unit_tolerance<T: Field>() -> T { doubled(doubled(doubled(doubled(T.one().rounding_error())))) }

// Whether numbers that ought to have a length of 1 are small enough to square. Test a caller's
// numbers with this first, since a square that overflowed might panic or pass for a good one. It's
// false if any is more than 1 + `slack` in size, or if fixed point might not hold the squares' sum.
fn can_square<T: Field, n>(numbers: [T; n], slack: T) -> Bool {
  high = T.one().plus(slack)
  low = negative(high)
  if numbers.any(number => number.is_less(low) or high.is_less(number)) { return false }
  not squares_might_overflow(numbers)
}

// How far the squared length is above 1.
fn excess_of<T: Scalar, n>(numbers: [T; n]) -> T { sum_of_squares(numbers).minus(T.one()) }

// The factor that brings a length that's nearly 1 back to 1, by one step of Newton's method. It
// changes nothing if the length is exactly 1.
fn correction_for<T: Field>(excess: T) -> T { T.one().minus(halved(excess)) }

internal fn Vector2.corrected<T: Field, Space>(self) -> Vector2<T, Space> {
  @times(correction_for(excess_of([@x, @y])))
}

internal fn Quaternion.corrected<T: Field, From, To>(self) -> Quaternion<T, From, To> {
  factor = correction_for(excess_of([@w, @x, @y, @z]))
  Quaternion.joined(@w.times(factor), @vector_part().times(factor))
}

// Moves numbers whose squared length is within 1/2 of 1 to nearby ones whose length is exactly 1,
// apart from rounding.
fn restored<T: Field, n>(numbers: [T; n]) -> [T; n] {
  require n >= 2

  nearer = multiplied(numbers, correction_for(excess_of(numbers)))

  // Projecting needs room for 2, and fixed point only has to come within its rounding.
  if is_fixed_point<T>() { settled(nearer) } else { projected(nearer) }
}

// Corrects again and again, until only rounding is left. Each pass doubles the good digits, so
// eight are more than any fixed point needs.
fn settled<T: Field, n>(numbers: [T; n]) -> [T; n] {
  var parts = copy numbers
  for _ in 0..8 {
    factor = correction_for(excess_of(parts))
    parts = multiplied(parts, factor)
    if is_within(factor.minus(T.one()), unit_tolerance()) { break }
  }

  parts
}

// In exact fractions, correcting only ever gets nearer to a length of 1, and this reaches it. The
// answer is (1, 0, …) or (-1, 0, …), reflected in the line that's halfway from there to `numbers`.
internal fn projected<T: Field, n>(numbers: [T; n]) -> [T; n] {
  require n >= 2

  one = T.one()
  run = one.plus(magnitude(numbers[0]))
  slopes = array_by<T, n - 1>(at => numbers[at + 1].over(run))
  squared = sum_of_squares(slopes)
  size = one.plus(squared)
  first = one.minus(squared).over(size)
  signed = if numbers[0].is_less(T.zero()) { negative(first) } else { first }
  array_by<T, n>(at => if at == 0 { signed } else { doubled(slopes[at - 1]).over(size) })
}
