// Scalars of the kinds that a user might bring, each with different traits.
import big { Integer }
import geometry { Field, Scalar, SquareRoot, Trigonometry }

// An exact number that owns memory. It's kept in lowest terms, so that == compares values.
pub data Fraction { top: Integer, bottom: Integer }

pub fn fraction(top: Int, bottom: Int = 1) -> Fraction {
  reduced(Integer.from_int(top), Integer.from_int(bottom))
}

// A float's value, to the last bit.
pub fn exactly(number: F64) -> Fraction {
  (digits, power) = number.frexp()
  whole = Integer.from_float(digits.ldexp(53)) else panic("the number is finite")
  reduced(whole.shl(max(power - 53, 0)), Integer.from_int(1).shl(max(53 - power, 0)))
}

pub fn Fraction.rounded(self) -> F64 { @top.divide_to_float(@bottom) else panic("it fits a float") }

fn reduced(top: Integer, bottom: Integer) -> Fraction {
  require not bottom.is_zero()

  common = Integer.from_sign_and_magnitude(bottom.negative, top.magnitude.gcd(bottom.magnitude))
  Fraction { top: quotient(top, common), bottom: quotient(bottom, common) }
}

fn quotient(number: Integer, divisor: Integer) -> Integer {
  number.div_rem_floor(divisor)?.quotient else panic("the divisor isn't zero")
}

pub Fraction is Scalar, Field {
  fn zero() -> Fraction { fraction(0) }
  fn one() -> Fraction { fraction(1) }

  fn plus(self, other: Fraction) -> Fraction {
    reduced(@top.mul(other.bottom).add(other.top.mul(@bottom)), @bottom.mul(other.bottom))
  }

  fn minus(self, other: Fraction) -> Fraction {
    reduced(@top.mul(other.bottom).sub(other.top.mul(@bottom)), @bottom.mul(other.bottom))
  }

  fn times(self, other: Fraction) -> Fraction {
    reduced(@top.mul(other.top), @bottom.mul(other.bottom))
  }

  fn over(self, divisor: Fraction) -> Fraction {
    reduced(@top.mul(divisor.bottom), @bottom.mul(divisor.top))
  }

  fn is_less(self, other: Fraction) -> Bool {
    @top.mul(other.bottom).compare(other.top.mul(@bottom)) < 0
  }

  fn rounding_error(self) -> Fraction { fraction(0) }
  fn is_finite(self) -> Bool { true }
}

// Plain 16.16 fixed point, and the one to copy for your own. It counts steps of 1/65536 in 32 bits,
// so it ends just short of ±32768, and a result beyond that panics. Unlike a float's, its rounding
// is the same at every size. The tests' other formats are all the Number in formats.tests.
pub data Fixed { steps: Steps }

pub type Steps = Int where -0x7fff_ffff <= it <= 0x7fff_ffff

const steps_in_one = 65536

pub fn fixed(number: F64) -> Fixed { Fixed { steps: Int(number * steps_in_one) } }

pub fn Fixed.float(self) -> F64 { F64(@steps) / steps_in_one }

pub Fixed is Scalar, Field, SquareRoot, Trigonometry {
  fn zero() -> Fixed { Fixed { steps: 0 } }
  fn one() -> Fixed { Fixed { steps: steps_in_one } }
  fn plus(self, other: Fixed) -> Fixed { Fixed { steps: @steps + other.steps } }
  fn minus(self, other: Fixed) -> Fixed { Fixed { steps: @steps - other.steps } }
  fn times(self, other: Fixed) -> Fixed { Fixed { steps: @steps * other.steps / steps_in_one } }
  fn over(self, divisor: Fixed) -> Fixed { Fixed { steps: @steps * steps_in_one / divisor.steps } }
  fn is_less(self, other: Fixed) -> Bool { @steps < other.steps }
  fn rounding_error(self) -> Fixed { Fixed { steps: 1 } }
  fn is_finite(self) -> Bool { true }
  fn sqrt(self) -> Fixed { Fixed { steps: (@steps * steps_in_one).isqrt() } }
  fn sin(self) -> Fixed { fixed(@float().sin()) }
  fn cos(self) -> Fixed { fixed(@float().cos()) }
  fn atan2(self, x: Fixed) -> Fixed { fixed(@float().atan2(x.float())) }
}

// A float that gives one tolerance for every size, and so passes for fixed point.
pub data Loose { value: F64 }

pub fn loose(value: F64) -> Loose { Loose { value } }

pub Loose is Scalar, Field, SquareRoot {
  fn zero() -> Loose { Loose { value: 0 } }
  fn one() -> Loose { Loose { value: 1 } }
  fn plus(self, other: Loose) -> Loose { Loose { value: @value + other.value } }
  fn minus(self, other: Loose) -> Loose { Loose { value: @value - other.value } }
  fn times(self, other: Loose) -> Loose { Loose { value: @value * other.value } }
  fn over(self, divisor: Loose) -> Loose { Loose { value: @value / divisor.value } }
  fn is_less(self, other: Loose) -> Bool { @value < other.value }
  fn rounding_error(self) -> Loose { Loose { value: 1e-9 } }
  fn is_finite(self) -> Bool { @value.is_finite() }
  fn sqrt(self) -> Loose { Loose { value: @value.sqrt() } }
}
