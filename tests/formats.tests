// Fixed point as different users might write it: at any width and step, and with each way to round
// and to overflow.
import big { Integer }
import geometry { Field, Scalar, SquareRoot, Trigonometry }

pub type Overflow = panics | saturates | wraps

// Unless a format says otherwise, it's 16.16.
pub trait Format {
  const bits: Int = 32
  const steps_in_one: Int = 65536
  const rounding: Round = :down
  const overflow: Overflow = :panics
}

pub type Panicking {}
pub Panicking is Format

pub type Saturating {}

pub Saturating is Format {
  overflow = :saturates
  rounding = :half_even
}

pub type Wrapping {}

pub Wrapping is Format {
  overflow = :wraps
  rounding = :floor
}

pub type Thousandths {}
pub Thousandths is Format { steps_in_one = 1000 }

// Rounds and overflows as F does, with `whole` bits before its point and `places` after.
pub type Split<F: Format, whole, places> {}

pub Split<F: Format, whole, places> is Format {
  bits = whole + places
  steps_in_one = 1 << places
  rounding = F.rounding
  overflow = F.overflow
}

pub type Wide = Split<Panicking, 48, 16>

pub data Number<F: Format> { steps: Int }

pub fn Number.new(value: F64) -> Number<F> {
  Number.fitted(Int((value * F64(F.steps_in_one)).round()))
}

pub fn Number.counted(steps: Int) -> Number<F> { Number { steps } }

pub fn Number.float(self) -> F64 { F64(@steps) / F64(F.steps_in_one) }

// What's left of a count of steps once it has overflowed, if it does.
pub fn Number.fitted(steps: i128) -> Number<F> {
  end = i128(1) << (F.bits - 1)
  if -end <= steps < end { return Number { steps: Int(steps) } }
  match F.overflow {
    :panics => panic("a fixed-point number overflowed")
    :saturates => Number { steps: Int(steps.clamp(-end, end - 1)) }
    :wraps => Number { steps: Int((steps + end).floor_mod(2 * end) - end) }
  }
}

fn Number.quotient(top: i128, bottom: i128) -> Number<F> {
  Number.fitted(top.div_round(bottom, F.rounding) else panic("a division by zero"))
}

pub Number<F: Format> is Scalar, Field, SquareRoot {
  fn zero() -> Number<F> { Number { steps: 0 } }
  fn one() -> Number<F> { Number { steps: F.steps_in_one } }
  fn plus(self, other: Number<F>) -> Number<F> { Number.fitted(i128(@steps) + other.steps) }
  fn minus(self, other: Number<F>) -> Number<F> { Number.fitted(i128(@steps) - other.steps) }

  fn times(self, other: Number<F>) -> Number<F> {
    Number.quotient(i128(@steps) * other.steps, F.steps_in_one)
  }

  fn over(self, divisor: Number<F>) -> Number<F> {
    Number.quotient(i128(@steps) * F.steps_in_one, divisor.steps)
  }

  fn is_less(self, other: Number<F>) -> Bool { @steps < other.steps }
  fn rounding_error(self) -> Number<F> { Number { steps: 1 } }
  fn is_finite(self) -> Bool { true }

  fn sqrt(self) -> Number<F> {
    Number.fitted(whole_root(Integer.from_i128(i128(@steps) * F.steps_in_one)))
  }
}

pub Number<F: Format> is Trigonometry {
  fn sin(self) -> Number<F> { Number(@float().sin()) }
  fn cos(self) -> Number<F> { Number(@float().cos()) }
  fn atan2(self, x: Number<F>) -> Number<F> { Number(@float().atan2(x.float())) }
}

// The square root, rounded down.
pub fn whole_root(square: Integer) -> i128 {
  require not square.negative

  square.magnitude.sqrt().to_integer().to_i128() else panic("the root fits")
}
