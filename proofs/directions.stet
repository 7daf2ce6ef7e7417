// Shows that the code follows a model on four numbers, and then that the model gives a direction.
part of proved_directions

spec fn Parts.over(self, divisor: F64) -> Parts {
  Parts { a: @a / divisor, b: @b / divisor, c: @c / divisor, d: @d / divisor }
}

spec fn Parts.over_length(self) -> Parts { @over(@squared_length().sqrt()) }

spec fn Parts.largest(self) -> F64 { max(max(@a.abs(), @b.abs()), max(@c.abs(), @d.abs())) }

spec fn Parts.has_direction(self) -> Bool { @are_within(F64.max_value()) and @largest() > 0 }

spec fn Parts.has_precise_square(self) -> Bool {
  @squared_length().is_finite() and @squared_length() * F64.epsilon() >= F64.smallest_normal()
}

spec fn Parts.normalized(self) -> Parts {
  if @has_precise_square() { @over_length() } else { @over(@largest()).over_length() }
}

spec fn parts<n>(numbers: [F64; n]) -> Parts {
  Parts {
    a: numbers.get(0) else 0.0,
    b: numbers.get(1) else 0.0,
    c: numbers.get(2) else 0.0,
    d: numbers.get(3) else 0.0,
  }
}

proof fn follows_the_model<n>(numbers: [F64; n]) {
  spec input = parts(numbers)

  claim if geometry.unit_of(numbers) returns unit {
    input.has_direction() and identical(parts(unit), input.normalized())
  } by {
    summing_follows_the_model(numbers)
    rescaling_follows_the_model(numbers)
    if input.has_precise_square() {
      prove input.has_direction()
      dividing_follows_the_model(numbers, input.squared_length().sqrt())
    } else if geometry.rescaled(numbers) returns moderate {
      summing_follows_the_model(moderate)
      rescaling_makes_them_ordinary(input)
      dividing_follows_the_model(moderate, parts(moderate).squared_length().sqrt())
    }
  }
}

proof fn summing_follows_the_model<n>(numbers: [F64; n]) {
  claim identical(geometry.sum_of_squares(numbers), parts(numbers).squared_length()) by {
    input = parts(numbers)
    two = 0.0 + input.a * input.a + input.b * input.b
    three = two + input.c * input.c
    prove identical(two + 0.0, two)
    prove identical(three + 0.0, three)
  }

  claim geometry.has_full_precision(parts(numbers).squared_length())
    == parts(numbers).has_precise_square()
}

proof fn dividing_follows_the_model<n>(numbers: [F64; n], divisor: F64) {
  require divisor > 0, divisor.is_finite()

  claim identical(parts(geometry.divided(numbers, divisor)), parts(numbers).over(divisor)) by {
    prove identical(0.0 / divisor, 0.0)
  }
}

proof fn rescaling_follows_the_model<n>(numbers: [F64; n]) {
  spec input = parts(numbers)

  claim if geometry.rescaled(numbers) returns moderate {
    input.has_direction() and identical(parts(moderate), input.over(input.largest()))
  } by {
    if input.are_within(F64.max_value()) {
      prove geometry.largest_magnitude(numbers) == input.largest()
      if input.largest() > 0 { dividing_follows_the_model(numbers, input.largest()) }
    }
  }
}

proof fn the_model_gives_the_direction(input: Parts) {
  require input.has_direction()

  claim input.normalized().is_direction_of(input) by {
    if input.has_precise_square() {
      precise_squares_are_not_extreme(input)
      stays_ordinary_in_band(input, 1e-148, 1e-129)
      stays_ordinary_in_band(input, 1e-129, 1e-110)
      stays_ordinary_in_band(input, 1e-110, 1e-91)
      stays_ordinary_in_band(input, 1e-91, 1e-72)
      stays_ordinary_in_band(input, 1e-72, 1e-53)
      stays_ordinary_in_band(input, 1e-53, 1e-34)
      stays_ordinary_in_band(input, 1e-34, 1e-20)
      if input.is_ordinary() { ordinary_parts_are_normalized(input) }
      stays_ordinary_in_band(input, 1e20, 1e39)
      stays_ordinary_in_band(input, 1e39, 1e58)
      stays_ordinary_in_band(input, 1e58, 1e77)
      stays_ordinary_in_band(input, 1e77, 1e96)
      stays_ordinary_in_band(input, 1e96, 1e115)
      stays_ordinary_in_band(input, 1e115, 1e134)
      stays_ordinary_in_band(input, 1e134, 1e153)
      stays_ordinary_in_band(input, 1e153, 1e155)
    } else {
      if input.is_ordinary() { ordinary_parts_are_normalized(input) }
      rescaling_makes_them_ordinary(input)
      ordinary_parts_are_normalized(input.over(input.largest()))
    }
  }
}

proof fn rescaling_makes_them_ordinary(input: Parts) {
  require input.has_direction()

  claim input.over(input.largest()).is_ordinary() by {
    largest_becomes_one(input.a, input.largest())
    largest_becomes_one(input.b, input.largest())
    largest_becomes_one(input.c, input.largest())
    largest_becomes_one(input.d, input.largest())
  }
}

proof fn ordinary_parts_are_normalized(input: Parts) {
  require input.is_ordinary()

  spec squared = input.squared_length()
  spec unit = input.over_length()

  claim input.has_precise_square()
      and unit.is_unit(1e-14)
      and unit.is_ordinary()
      and unit.points_along(input) by {
    prove 1e-41 <= squared <= 1e41
    dividing_gives_a_length_of_one(input.a, input.b, input.c, input.d)
    dividing_is_undone(input.a, squared)
    dividing_is_undone(input.b, squared)
    dividing_is_undone(input.c, squared)
    dividing_is_undone(input.d, squared)
    a_unit_is_ordinary(unit)
  }
}

pub proof fn a_unit_is_ordinary(unit: Parts) {
  require unit.is_unit(1e-9)

  claim unit.is_sized(0.4, 1.1)
}

proof fn dividing_gives_a_length_of_one(a: F64, b: F64, c: F64, d: F64) {
  spec input = Parts { a, b, c, d }

  require input.are_within(1e20), 1e-41 <= input.squared_length() <= 1e41

  claim input.over_length().is_unit(1e-14)
}

proof fn dividing_is_undone(part: F64, squared: F64) {
  require part.abs() <= 1e20, 1e-41 <= squared <= 1e41, part * part <= squared

  spec length = squared.sqrt()

  claim (part / length * length - part).abs() <= 1e-15 * length
}

spec fn Parts.all(size: F64) -> Parts { Parts { a: size, b: size, c: size, d: size } }

proof fn precise_squares_are_not_extreme(input: Parts) {
  require input.has_precise_square()

  claim not input.is_extreme() by {
    if input.are_within(1e-148) {
      squared_length_is_below(input, 1e-148)
      products_keep_order(input.squared_length(), Parts.all(1e-148).squared_length(), F64.epsilon())
    }

    if input.reach(1e155) { squared_length_is_above(input, 1e155) }
  }
}

// Where the prover can't follow rounding, it still knows that rounding keeps numbers in order. So
// the quotients are bounded by what the ends of a band of sizes would give.
proof fn stays_ordinary_in_band(input: Parts, low: F64, high: F64) {
  spec longest = min(Parts.all(high).squared_length(), F64.max_value()).sqrt()
  spec shortest = (low * low).sqrt()

  require input.has_precise_square(), 0 < low <= high, high.is_finite(), shortest > 0
  require low / longest >= 1e-20, high / shortest <= 1e20

  claim if input.is_sized(low, high) { input.over_length().is_ordinary() } by {
    length = input.squared_length().sqrt()
    squared_length_is_above(input, low)
    squared_length_is_below(input, high)
    roots_keep_order(low * low, input.squared_length())
    quotient_is_in_band(input.a, length, low, high, shortest, longest)
    quotient_is_in_band(input.b, length, low, high, shortest, longest)
    quotient_is_in_band(input.c, length, low, high, shortest, longest)
    quotient_is_in_band(input.d, length, low, high, shortest, longest)
  }
}

proof fn quotient_is_in_band(
  part: F64,
  length: F64,
  low: F64,
  high: F64,
  shortest: F64,
  longest: F64,
) {
  require 0 < shortest <= length <= longest,
    longest.is_finite(),
    part.abs() <= high,
    high.is_finite(),
    0 < low

  claim (part / length).abs() <= high / shortest by {
    prove (part / length).abs() == part.abs() / length
    prove part.abs() / length <= high / length
  }

  claim if part.abs() >= low { (part / length).abs() >= low / longest } by {
    prove part.abs() / length >= low / length
  }
}

proof fn squared_length_is_below(input: Parts, high: F64) {
  require input.are_within(high), high.is_finite()

  claim 0 <= input.squared_length() <= Parts.all(high).squared_length() by {
    // Each square is at most the largest, and so is each partial sum of them.
    squares_keep_order(input.a, high)
    squares_keep_order(input.b, high)
    squares_keep_order(input.c, high)
    squares_keep_order(input.d, high)
    one = 0.0 + input.a * input.a
    two = one + input.b * input.b
    most = high * high
    sums_keep_order(one, 0.0 + most, input.b * input.b, most)
    sums_keep_order(two, 0.0 + most + most, input.c * input.c, most)
  }
}

proof fn squared_length_is_above(input: Parts, low: F64) {
  require input.reach(low), low > 0, input.are_within(F64.max_value())

  claim input.squared_length() >= low * low by {
    if input.a.abs() >= low { squares_keep_order(low, input.a) }
    if input.b.abs() >= low { squares_keep_order(low, input.b) }
    if input.c.abs() >= low { squares_keep_order(low, input.c) }
    if input.d.abs() >= low { squares_keep_order(low, input.d) }
  }
}
