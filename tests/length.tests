import geometry { Point2, Point3, SquareRoot, Vector2, Vector3 }
import random
import ./samples { vector3 }
import ./scalars { Fixed, fixed }
import ./shapes { Page, Turn }

test "lengths and distances" {
  expect Vector2<F64, Page>(5, -12).length() == 13 and Vector2<F64, Page>.zero().length() == 0
  expect Vector3<F64, Page>(2, -3, 6).length() == 7 and Vector3<F64, Page>.zero().length() == 0
  expect Point2<F32, Page>(1, 2).distance_to(Point2(4, 6)) == 5
  expect Point3<F32, Page>(1, 2, 3).distance_to(Point3(3, 5, 9)) == 7
}

test "a length is right even if its square would overflow or vanish" {
  unit = 1.0.ldexp(each(-1074, -600, -530, 600, 1020))
  expect Vector2<F64, Page>(3 * unit, -4 * unit).length() == 5 * unit
  expect Vector3<F64, Page>(0, 3 * unit, -4 * unit).length() == 5 * unit
  expect Vector2<F64, Page>(3 * unit, -4 * unit).normalized() == Vector2<F64, Page>(0.6, -0.8)
  expect Vector3<F64, Page>(0, 3 * unit, -4 * unit).normalized() == Vector3<F64, Page>(0, 0.6, -0.8)
}

fn check_plain_root<T: Float + Ordered + SquareRoot>(seed: u64, highest_power: Int) {
  var rng = random.new(seed)
  for power in 0..=highest_power {
    vector = vector3<T>(edit rng).times(T(1.0.ldexp(power)))
    expect vector.length() == T(F64(vector.squared_length()).sqrt())
  }
}

test "a float's length is the root of its squared length to the bit, until that overflows" (
  seed: u64,
) {
  check_plain_root<F64>(seed, 511)
  check_plain_root<F32>(seed, 63)
}

test "a length is infinite or NaN if a coordinate is" {
  expect Vector2<F64, Page>(1, -F64.infinity()).length() == F64.infinity()
  expect Vector3<F64, Page>(0, F64.nan(), 0).length().is_nan()
}

test "a zero vector has no direction" {
  expect Vector2<F64, Page>(0, -0.0).normalized() fails :zero_length
  expect Vector3<F64, Page>.zero().normalized() fails :zero_length
  expect Vector3<Fixed, Page>.zero().normalized() fails :zero_length
}

test "nor does one that isn't finite" {
  bad = each(F64.nan(), F64.infinity())
  expect Vector2<F64, Page>(bad, 0).normalized() fails :out_of_range
  expect Vector3<F64, Page>(1, 1, bad).normalized() fails :out_of_range
}

fn check_normalized<T: Float + Ordered + SquareRoot>(numbers: [T; 3]) {
  vector = Vector3<T, Page>(numbers[0], numbers[1], numbers[2])
  if not numbers.all(number => F64(number).is_finite()) {
    expect vector.normalized() fails :out_of_range
  } else if numbers.all(number => number == 0) {
    expect vector.normalized() fails :zero_length
  } else {
    // Bringing the numbers near 1 is exact, and keeps the expected length in range.
    (_, power) = numbers.map(number => F64(number).abs()).sorted()[2].frexp()
    moderate = numbers.map(number => F64(number).ldexp(-power))
    length = moderate[0].hypot(moderate[1]).hypot(moderate[2])
    unit = vector.normalized()
    for at, actual in [unit.x, unit.y, unit.z] {
      expect F64(actual).is_near(moderate[at] / length, 3 * F64(T.epsilon()))
    }
  }
}

test "every other vector is normalized" (doubles: [F64; 3], singles: [F32; 3]) {
  check_normalized(doubles)
  check_normalized(singles)
}

test "even the largest is" {
  check_normalized([F64.max_value(); 3])
  check_normalized([F32.max_value(); 3])
}

// Each set of numbers has a whole length. This passes through the two sizes at which `length`
// begins to rescale.
fn check_every_size<T: Float + Ordered + SquareRoot>(lowest_power: Int, highest_power: Int) {
  for power in lowest_power..=highest_power {
    size = T(1.0.ldexp(power))
    flat = Vector2<T, Page>(-5 * size, 12 * size).normalized()
    solid = Vector3<T, Page>(2 * size, -3 * size, 6 * size).normalized()
    turn = Turn<T>.from_parts(size, 2 * size, -4 * size, 10 * size)
    expect are_near([flat.x, flat.y], [-5, 12], 13)
    expect are_near([solid.x, solid.y, solid.z], [2, -3, 6], 7)
    expect are_near([turn.w, turn.x, turn.y, turn.z], [1, 2, -4, 10], 11)

    length = Vector3<T, Page>(2 * size, -3 * size, 6 * size).length()
    expect F64(length / size).is_near(7, 7 * F64(T.epsilon()))
  }
}

fn are_near<T: Float + Ordered>(unit: [T], numbers: [Int], length: F64) -> Bool {
  every at in 0..unit.size {
    F64(unit[at]).is_near(F64(numbers[at]) / length, F64(T.epsilon()))
  }
}

test "a direction is the same at every size, and a length is in proportion" {
  check_every_size<F64>(-1074, 1020)
  check_every_size<F32>(-149, 124)
}

test "a fixed-point vector keeps its direction, though its squares round to zero" {
  tiny = Vector2<Fixed, Page>(Fixed { steps: 3 }, Fixed { steps: 4 })
  expect tiny.length() == Fixed { steps: 5 }
  expect tiny.normalized() == Vector2<Fixed, Page>(fixed(0.6), fixed(0.8))
}
