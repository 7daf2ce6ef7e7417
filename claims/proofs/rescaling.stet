// Shows that a direction points along the undivided input, to within 1e-15 of its length.
//
// That's barely nine roundings. The two lengths, before and after the parts are divided by the
// largest, take seven. A largest part becomes exactly 1 or -1, so it only takes two more. Any other
// part takes three, but they're in proportion to its share of the length, which is smaller.
part of directions

proof fn rescaling_keeps_the_direction(input: Parts) {
  require input.is_ordinary()

  claim points_along(normalized(input), input) by {
    scale = input.largest()
    moderate = input.over(scale)
    rescaling_makes_them_ordinary(input)
    prove 1e-20 <= scale <= 1e20 and input.is_sized(scale, scale)
    prove 1e-41 <= input.squared_length() <= 1e41
    prove 0.9 <= moderate.squared_length() <= 5

    // From here on, both squared lengths are plain sums of four squares.
    zero_adds_nothing(input)
    zero_adds_nothing(moderate)
    lengths_are_in_proportion(input.a, input.b, input.c, input.d, scale)
    only_a_largest_part_is_large(input.a, input.b, input.c, input.d, scale)

    length = input.squared_length().sqrt()
    divisor = moderate.squared_length().sqrt()
    a_part_comes_back(input.a, scale, length, divisor)
    a_part_comes_back(input.b, scale, length, divisor)
    a_part_comes_back(input.c, scale, length, divisor)
    a_part_comes_back(input.d, scale, length, divisor)
  }
}

// This leaves out squared_length's first zero, which the prover would count as a rounding.
spec fn squares(a: F64, b: F64, c: F64, d: F64) -> F64 { a * a + b * b + c * c + d * d }

proof fn zero_adds_nothing(input: Parts) {
  require input.are_within(1e20)

  claim identical(input.squared_length(), squares(input.a, input.b, input.c, input.d)) by {
    prove identical(0.0 + input.a * input.a, input.a * input.a)
  }
}

// This takes the squared lengths before and after the parts were divided by `scale`.
spec fn are_in_range(scale: F64, before: F64, after: F64) -> Bool {
  1e-20 <= scale <= 1e20 and 1e-41 <= before <= 1e41 and 0.9 <= after <= 5
}

// This takes their roots. A plain product would be rounded, and there's no room for that.
spec fn mismatch(scale: F64, length: F64, divisor: F64) -> F64 { divisor.mul_add(scale, -length) }

spec fn are_in_proportion(scale: F64, length: F64, divisor: F64) -> Bool {
  mismatch(scale, length, divisor).abs() <= 0.7775e-15 * length
}

spec fn is_under(part: F64, scale: F64) -> Bool {
  part.abs() <= scale and (part / scale).abs() <= 1
}

// The first two squares go through the most sums. If one of them is the largest, the proof has to
// use the fact that its division is exact.
proof fn lengths_are_in_proportion(a: F64, b: F64, c: F64, d: F64, scale: F64) {
  spec before = squares(a, b, c, d)
  spec after = squares(a / scale, b / scale, c / scale, d / scale)

  require Parts { a, b, c, d }.is_sized(scale, scale), are_in_range(scale, before, after)

  claim are_in_proportion(scale, before.sqrt(), after.sqrt()) by {
    largest_becomes_one(a, scale)
    largest_becomes_one(b, scale)
    largest_becomes_one(c, scale)
    largest_becomes_one(d, scale)
    if a.abs() == scale {
      with_the_largest_first(a, b, c, d, scale, a / scale)
    } else if b.abs() == scale {
      with_the_largest_first(b, a, c, d, scale, b / scale)
    } else {
      with_the_largest_later(a, b, c, d, scale)
    }
  }
}

proof fn with_the_largest_first(a: F64, b: F64, c: F64, d: F64, scale: F64, sign: F64) {
  spec before = squares(a, b, c, d)
  spec after = squares(sign, b / scale, c / scale, d / scale)

  require is_under(b, scale), is_under(c, scale), is_under(d, scale)
  require are_in_range(scale, before, after), a.abs() == scale, sign.abs() == 1

  claim are_in_proportion(scale, before.sqrt(), after.sqrt())
}

proof fn with_the_largest_later(a: F64, b: F64, c: F64, d: F64, scale: F64) {
  spec before = squares(a, b, c, d)
  spec after = squares(a / scale, b / scale, c / scale, d / scale)

  require is_under(a, scale), is_under(b, scale), is_under(c, scale), is_under(d, scale)
  require are_in_range(scale, before, after), c.abs() == scale or d.abs() == scale

  claim are_in_proportion(scale, before.sqrt(), after.sqrt()) by { cases c.abs() == scale }
}

spec fn is_largest_or_small(part: F64, scale: F64, length: F64) -> Bool {
  part.abs() == scale or part.abs() <= 0.8 * length
}

proof fn only_a_largest_part_is_large(a: F64, b: F64, c: F64, d: F64, scale: F64) {
  spec before = squares(a, b, c, d)

  require Parts { a, b, c, d }.is_sized(scale, scale)
  require 1e-20 <= scale <= 1e20, 1e-41 <= before <= 1e41

  claim scale <= 1.00001 * before.sqrt()
  claim is_largest_or_small(a, scale, before.sqrt()), is_largest_or_small(b, scale, before.sqrt())
  claim is_largest_or_small(c, scale, before.sqrt()), is_largest_or_small(d, scale, before.sqrt())
}

// How far a part ends up from where it began, once it's normalized and multiplied by the length.
spec fn drift(part: F64, scale: F64, length: F64, divisor: F64) -> F64 {
  (part / scale / divisor * length - part).abs()
}

spec fn are_lengths(scale: F64, length: F64, divisor: F64) -> Bool {
  1e-20 <= scale <= 1e20
    and 1e-21 <= length <= 1e21
    and 0.9 <= divisor <= 3
    and are_in_proportion(scale, length, divisor)
}

proof fn a_part_comes_back(part: F64, scale: F64, length: F64, divisor: F64) {
  require are_lengths(scale, length, divisor), scale <= 1.00001 * length
  require part.abs() <= scale, is_largest_or_small(part, scale, length)

  claim drift(part, scale, length, divisor) <= 1e-15 * length by {
    if part.abs() == scale {
      largest_becomes_one(part, scale)
      a_largest_part_comes_back(part, scale, length, divisor)
    } else {
      drift_is_in_proportion(part, scale, length, divisor)
      a_small_share_fits(part.abs(), length)
    }
  }
}

proof fn a_largest_part_comes_back(part: F64, scale: F64, length: F64, divisor: F64) {
  require are_lengths(scale, length, divisor)
  require scale <= 1.00001 * length, part.abs() == scale, (part / scale).abs() == 1

  claim drift(part, scale, length, divisor) <= 1e-15 * length by {
    cases mismatch(scale, length, divisor) >= 0.0
  }
}

spec fn most_drift(size: F64, length: F64) -> F64 { 1.15e-15 * size + 1e-17 * length }

proof fn drift_is_in_proportion(part: F64, scale: F64, length: F64, divisor: F64) {
  require are_lengths(scale, length, divisor), part.abs() <= scale

  claim drift(part, scale, length, divisor) <= most_drift(part.abs(), length) by {
    cases mismatch(scale, length, divisor) >= 0.0
    cases part >= 0.0
  }
}

proof fn a_small_share_fits(size: F64, length: F64) {
  require 1e-21 <= length <= 1e21, 0 <= size <= 0.8 * length

  claim most_drift(size, length) <= 1e-15 * length
}
