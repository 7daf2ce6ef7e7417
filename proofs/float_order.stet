// Rounding never reverses an order. These hold at any size, unlike the prover's bounds on error.

pub proof fn squares_keep_order(small: F64, large: F64) {
  require small.abs() <= large.abs(), large.is_finite()

  claim 0 <= small * small <= large * large by {
    squaring_ignores_the_sign(small)
    products_keep_order(small.abs(), large.abs(), small.abs())
    products_keep_order(small.abs(), large.abs(), large.abs())
  }
}

proof fn squaring_ignores_the_sign(x: F64) {
  require x.is_finite()

  claim x * x == x.abs() * x.abs() by {
    if x < 0 { prove x * x == (-x) * (-x) }
  }
}

pub proof fn sums_keep_order(low: F64, high: F64, small: F64, large: F64) {
  require 0 <= low <= high, 0 <= small <= large

  claim 0 <= low + small <= high + large by { prove low + small <= low + large }
}

pub proof fn roots_keep_order(low: F64, high: F64) {
  require 0 <= low <= high

  claim low.sqrt() <= high.sqrt()
}

pub proof fn products_keep_order(low: F64, high: F64, factor: F64) {
  require 0 <= low <= high, high.is_finite(), 0 <= factor, factor.is_finite()

  claim low * factor <= high * factor
}

pub proof fn largest_becomes_one(part: F64, largest: F64) {
  require part.abs() <= largest, largest > 0, largest.is_finite()

  claim (part / largest).abs() <= 1
  claim if part.abs() == largest { (part / largest).abs() == 1 } by {
    prove (part / largest).abs() == part.abs() / largest
    prove largest / largest == 1.0
  }
}
