// Lengths in fixed point, where a square may overflow unnoticed, or round to nothing.
part of geometry

// A long vector is measured without squaring it, and a short one is rescaled as a float's is.
// Rescaling a long one would cost a step of error for each unit of length.
fn fixed_length_of<T: SquareRoot, n>(numbers: [T; n]) -> T {
  if find_least_number(numbers) is some(least) { return least }
  if is_long(largest_magnitude(numbers)) { return long_length_of(numbers) }
  squared = sum_of_squares(numbers)

  // Fixed point may round the product in the second test up to a step, however small it is.
  if is_below_half(squared) or not has_full_precision(squared) {
    return rescaled_length_of(numbers)
  }

  squared.sqrt()
}

// A wrapping type's least number is its own magnitude. That's negative, so it would be passed over
// for the largest coordinate, and the vector could be taken for zero.
fn find_least_number<T: Field, n>(numbers: [T; n]) -> T? {
  for number in numbers {
    if magnitude(number).is_less(T.zero()) { return magnitude(number) }
  }

  none
}

// Whether a coordinate of this size calls for `long_length_of`. That's far slower than squaring, so
// here the scalar is taken to have at least as many bits before its point as after. Then three
// squares below 1 / (8 * step) fit, and in 16.16 a size is long from 90.5 up.
fn is_long<T: Field>(size: T) -> Bool {
  scaled = size.times(doubled(doubled(doubled(step<T>()))))

  // The first test keeps the second from overflowing.
  not (scaled.is_less(T.one()) and scaled.times(size).is_less(T.one()))
}

// The length of two or three coordinates, rounded down to a step. It's the largest of them plus an
// excess, where excess * (2 * largest + excess) is the sum of the others' squares.
//
// Both sides are built up a bit at a time, from the top, as in a longhand square root, and only
// their difference is kept. Nothing is rounded, and no number exceeds `largest` until the last sum,
// which overflows only if the answer does.
fn long_length_of<T: Field, n>(numbers: [T; n]) -> T {
  (largest, others) = split_off_largest(numbers)
  (top, places) = top_bit(largest, step<T>())
  var bit = top, unread = copy others, excess = T.zero()

  // This is the sum of other * (other - unread), less excess * (2 * largest + excess), over `bit`.
  // Each of those is taken as a whole number of steps.
  var remainder = Remainder { base: largest, bases: 0, rest: T.zero() }
  for _ in 0..=places {
    remainder = remainder.doubled()
    for at, other in others {
      if not unread[at].is_less(bit) {
        unread[at] = unread[at].minus(bit)
        remainder = remainder.plus(other)
      }
    }

    // Raising the excess by `bit` takes 2 * largest + excess + raised from the remainder.
    while remainder.bases >= 2 {
      raised = excess.plus(bit)
      left = remainder.minus(excess).minus(raised)
      if left.bases < 2 { break }
      remainder = Remainder { ..left, bases: left.bases - 2 }
      excess = raised
    }

    bit = bit.over(doubled(T.one()))  // This is exact even if T can't hold a half.
  }

  largest.plus(excess)
}

// The largest magnitude, and the other magnitudes along with a zero.
fn split_off_largest<T: Field, n>(numbers: [T; n]) -> (T, [T; n]) {
  var largest = T.zero(), others = copy numbers
  for edit other in others {
    other = magnitude(other)
    if largest.is_less(other) { swap(edit largest, edit other) }
  }

  (largest, others)
}

// The number bases * base + rest, which may be several times more than T can hold. The rest is from
// zero to just under the base, and an amount that's added or taken away is from zero to the base.
data Remainder<T: Field> { base: T, bases: Int, rest: T }

fn Remainder.plus(self, amount: T) -> Remainder<T> {
  Remainder { ..self, bases: @bases + 1 }.minus(@base.minus(amount))
}

fn Remainder.minus(self, amount: T) -> Remainder<T> {
  if @rest.is_less(amount) {
    Remainder { ..self, bases: @bases - 1, rest: @base.minus(amount).plus(@rest) }
  } else {
    Remainder { ..self, rest: @rest.minus(amount) }
  }
}

fn Remainder.doubled(self) -> Remainder<T> { Remainder { ..self, bases: 2 * @bases }.plus(@rest) }
