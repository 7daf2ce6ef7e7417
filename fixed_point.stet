// How the package tells fixed point from other scalars, keeps its squares in range, and counts its
// steps.
//
// Fixed point rounds by a whole step at any size, and has no infinity to show an overflow. It
// doesn't say where its range ends, which may be just short of 2. So it has its own way to
// - measure a length, in fixed_length.stet;
// - invert a transform, in fixed_inverse.stet;
// - restore a rotation's length, which is `settled` in unit_length.stet;
// - halve a number, in arithmetic.stet.
part of geometry

// Whether a small number is rounded by as much as a large one. An exact scalar has a step of zero.
// For a float, this is settled at build time.
internal fn is_fixed_point<T: Field>() -> Bool {
  not step<T>().is_less(T.one().rounding_error()) and is_positive(step<T>())
}

fn step<T: Field>() -> T { T.zero().rounding_error() }

// Whether the sum of the squares might overflow fixed point that ends just short of 2, which is the
// least range that the package allows for. It's false if the sum is up to 1.5, and always for other
// scalars.
fn squares_might_overflow<T: Field, n>(numbers: [T; n]) -> Bool {
  if not is_fixed_point<T>() { return false }
  var room = T.one().plus(T.one().minus(step<T>()))
  for number in numbers {
    // The first test keeps the second from overflowing.
    if not is_within(number, T.one().plus(quartered(T.one())))
        or room.is_less(number.times(number)) {
      return true
    }

    room = room.minus(number.times(number))
  }

  false
}

// Takes up to four numbers that are within 1 and -1, and shrinks them if their squares might
// overflow. Returns them, and the factor if there was one.
fn shrunk_to_fit<T: Field, n>(take numbers: [T; n]) -> ([T; n], T?) {
  if not squares_might_overflow(numbers) { return (numbers, none) }

  // Four squares of 11/16 fit. A smaller factor would cost more digits.
  quarter = quartered(T.one())
  factor = T.one().minus(quarter).minus(quartered(quarter))
  (multiplied(numbers, factor), factor)
}

// The unit to count in. A scalar may give several of its true steps as its rounding error, and one
// that's really a float has no true step, so that's followed for as many more digits as it has.
fn finest_step<T: Field>() -> T {
  var unit = step<T>()
  for _ in 0..64 {
    half = halved(unit)
    if not (is_positive(half) and half.is_less(unit)) { break }
    unit = half
  }

  unit
}

// How many units there are in a finite number. A scalar doesn't show its digits, so this and
// `number_of` go a bit at a time, by sums that are exact and never exceed the number.
fn count_of<T: Field>(number: T, unit: T) -> Integer {
  if not number.is_less(T.zero()) { return whole_units_in(number, unit).to_integer() }

  // The least number of a two's complement type has no negation, but the next one does.
  Integer.from_int(-1).sub(whole_units_in(negative(number.plus(unit)), unit).to_integer())
}

fn whole_units_in<T: Field>(size: T, unit: T) -> Nat {
  if size.is_less(unit) { return Nat.zero() }
  (top, places) = top_bit(size, unit)
  var rest = size.minus(top), limbs = List.filled(places / 64 + 1, u64(0))
  limbs[places / 64] = u64(1) << (places % 64)

  // This is longhand division by `top`. Twice the rest might overflow, so it's compared by its gap.
  for place in reverse 0..places {
    gap = top.minus(rest)
    if rest.is_less(gap) {
      rest = doubled(rest)
    } else {
      rest = rest.minus(gap)
      limbs[place / 64] |= u64(1) << (place % 64)
    }
  }

  Nat { limbs }
}

// Doubles a unit for as long as it stays within `size`. Returns that, and how often it was doubled.
fn top_bit<T: Field>(size: T, unit: T) -> (T, Size) {
  var bit = copy unit, places: Size = 0
  while not size.minus(bit).is_less(bit) {
    decreases Int.max_value() - places

    bit = doubled(bit)
    places += 1
  }

  (bit, places)
}

// That many units. It's refused if T can't hold them, unless T panics first.
fn number_of<T: Field>(count: Integer, unit: T) -> T fails Refusal {
  signed_unit = if count.negative { negative(unit) } else { unit }
  var number = T.zero()
  for place in reverse 0..count.magnitude.bit_length() {
    var next = doubled(number)
    if count.magnitude.has_bit(place) { next = next.plus(signed_unit) }

    // A sum that wraps has gone backward, and one that saturates has grown too little.
    for size in [next, next.minus(number)] {
      falls_short = if count.negative { number.is_less(size) } else { size.is_less(number) }
      if falls_short or not size.is_finite() { fail :out_of_range }
    }

    number = next
  }

  number
}
