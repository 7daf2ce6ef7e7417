// Rounding never reverses an order. These hold at any size, unlike the prover's bounds on error.

pub proof fn sums_keep_order(low: F64, high: F64, small: F64, large: F64) {
  require 0 <= low <= high, 0 <= small <= large

  claim 0 <= low + small <= high + large by { prove low + small <= low + large }
}

pub proof fn largest_becomes_one(part: F64, largest: F64) {
  require part.abs() <= largest, largest > 0, largest.is_finite()

  claim (part / largest).abs() <= 1
  claim if part.abs() == largest { (part / largest).abs() == 1 } by {
    prove (part / largest).abs() == part.abs() / largest
    prove largest / largest == 1.0
  }
}
