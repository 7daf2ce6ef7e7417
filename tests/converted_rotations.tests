import geometry { Field, Quaternion, Scalar }
import ./formats { Format, Number, Panicking, Wrapping }
import ./scalars { Fraction, exactly, fraction }
import ./spaces { Page }

type Turn<T: Scalar> = Quaternion<T, Page, Page>

// A scalar whose errors can be measured exactly, by way of fractions.
trait Measured: Field {
  nearest(value: Fraction) -> Self
  exact(self) -> Fraction
}

F32 is Measured {
  fn nearest(value: Fraction) -> F32 { F32(value.rounded()) }
  fn exact(self) -> Fraction { exactly(F64(self)) }
}

F64 is Measured {
  fn nearest(value: Fraction) -> F64 { value.rounded() }
  fn exact(self) -> Fraction { exactly(self) }
}

Number<F: Format> is Measured {
  fn nearest(value: Fraction) -> Number<F> { Number(value.rounded()) }
  fn exact(self) -> Fraction { fraction(@steps, F.steps_in_one) }
}

Fraction is Measured {
  fn nearest(value: Fraction) -> Fraction { value }
  fn exact(self) -> Fraction { self }
}

fn nearest<Old: Measured, New: Measured>(value: Old) -> New { New.nearest(value.exact()) }

// Whether two numbers are within `count` rounding errors at 1, of the coarser of two scalars.
fn is_close<Old: Measured, New: Measured>(a: Fraction, b: Fraction, count: Int) -> Bool {
  [Old.one().rounding_error().exact(), New.one().rounding_error().exact()].any(error => {
    allowed = error.times(fraction(count))
    not allowed.is_less(a.minus(b)) and not allowed.is_less(b.minus(a))
  })
}

fn exact_parts<T: Measured>(turn: Turn<T>) -> [Fraction; 4] {
  [turn.w.exact(), turn.x.exact(), turn.y.exact(), turn.z.exact()]
}

// Any quaternion's square, over its squared length, has a length of exactly 1.
fn turn_of<T: Measured>(numbers: [i16; 4]) -> Turn<T> {
  (w, x, y, z) = (Int(numbers[0]), Int(numbers[1]), Int(numbers[2]), Int(numbers[3]))
  size = w * w + x * x + y * y + z * z
  if size == 0 { return Turn<T>.identity() }
  tops = [2 * w * w - size, 2 * w * x, 2 * w * y, 2 * w * z]
  parts = tops.map(top => T.nearest(fraction(top, size)))
  Turn<T>.from_unit_parts(parts[0], parts[1], parts[2], parts[3])
}

fn check_turn<Old: Measured, New: Measured>(turn: Turn<Old>) {
  original = exact_parts(turn)
  var squared = fraction(0)
  for at, part in exact_parts(turn.converted(nearest<Old, New>)) {
    expect is_close<Old, New>(part, original[at], 4)
    squared = squared.plus(part.times(part))
  }

  // The old scalar's rounding mustn't be left in the length.
  expect is_close<New, New>(squared, fraction(1), 20)
}

fn check_turn_from<Old: Measured>(turn: Turn<Old>) {
  check_turn<Old, F32>(turn)
  check_turn<Old, F64>(turn)
  check_turn<Old, Number<Panicking>>(turn)
  check_turn<Old, Fraction>(turn)
}

test "a quaternion keeps its rotation and its length, between any two scalars" (numbers: [i16; 4]) {
  check_turn_from(turn_of<F32>(numbers))
  check_turn_from(turn_of<F64>(numbers))
  check_turn_from(turn_of<Number<Panicking>>(numbers))
  check_turn_from(turn_of<Fraction>(numbers))
}

test "so does each quarter, third and half of a turn, with either sign" {
  (w, x, y, z) = (each(-1.0, 0.0, 1.0), each(-1.0, 0.0, 1.0), each(0.0, 1.0), each(-1.0, 1e-9))
  check_turn_from(Turn<F32>.from_parts(F32(w), F32(x), F32(y), F32(z)))
  check_turn_from(Turn<F64>.from_parts(w, x, y, z))
  check_turn_from(Turn<F64>.from_parts(w, x, y, z).converted(part => Number<Wrapping>(part)))
}

test "a quaternion's parts are just what the conversion gives, if their length allows" (
  numbers: [i16; 4],
) {
  turn = turn_of<F64>(numbers)
  single = turn.converted(F32)
  expect turn.converted(F64) == turn
  expect [single.w, single.x, single.y, single.z]
    == [F32(turn.w), F32(turn.x), F32(turn.y), F32(turn.z)]
}

test "a quaternion is refused if any one of its parts stops being finite" {
  turn = Turn<F64>.from_parts(1, 2, 3, 4)
  spoiled = each(turn.w, turn.x, turn.y, turn.z)
  bad = each(F32.nan(), F32.infinity(), -F32.infinity())
  expect turn.converted(part => if part == spoiled { bad } else { F32(part) }) fails :out_of_range
}

test "a conversion that scales is refused, and doesn't overflow fixed point" {
  turn = Turn<F64>.from_parts(1, 2, 3, 4)
  scale = each(0.0, 0.001, 0.7, 1.25, 1000.0)
  expect turn.converted(part => part * scale) fails :not_unit
  expect turn.converted(part => Number<Panicking>(part * scale)) fails :not_unit
}

test "a conversion that only keeps tenths still gives an exact rotation" (numbers: [i16; 4]) {
  turn = turn_of<F64>(numbers)
  coarse = turn.converted(part => fraction(Int((part * 10).round()), 10))
  expect coarse.then(coarse.inverse()) == Turn<Fraction>.identity()
  for at, part in [turn.w, turn.x, turn.y, turn.z] {
    expect (exact_parts(coarse)[at].rounded() - part).abs() <= 0.11
  }
}
