import geometry { Point3, Quaternion, Scalar, SquareRoot, Trigonometry, Vector3 }
import math { pi }
import random
import ./samples { number, random_turn, vector3 }
import ./scalars { Fraction, fraction }
import ./shapes { Page, Screen, Turn }

type Vector = Vector3<F64, Page>

test "a quarter turn about each axis is right-handed" {
  about_x = Turn<F64>.from_axis_angle(Vector(5, 0, 0), pi / 2)
  about_y = Turn<F64>.from_axis_angle(Vector(0, 5, 0), pi / 2)
  about_z = Turn<F64>.from_axis_angle(Vector(0, 0, 5), pi / 2)
  expect about_x.apply_to_point(Point3(1, 2, 3)).distance_to(Point3(1, -3, 2)) < 1e-14
  expect about_y.apply_to_point(Point3(1, 2, 3)).distance_to(Point3(3, 2, -1)) < 1e-14
  expect about_z.apply_to_point(Point3(1, 2, 3)).distance_to(Point3(-2, 1, 3)) < 1e-14
}

test "a turn about any axis agrees with Rodrigues' formula" {
  var rng = random.new(1)
  for _ in 0..500 {
    axis = vector3<F64>(edit rng).normalized()
    vector = vector3<F64>(edit rng)
    angle = 10 * number<F64>(edit rng)
    expected = vector.times(angle.cos())
      .plus(axis.cross(vector).times(angle.sin()))
      .plus(axis.times(axis.dot(vector) * (1 - angle.cos())))

    actual = Turn<F64>.from_axis_angle(axis, angle).apply_to_vector(vector)
    expect actual.minus(expected).length() < 1e-14
  }
}

fn check_laws<T: Float + Ordered + SquareRoot>() {
  var rng = random.new(2)
  allowed = 16 * T.epsilon()
  for _ in 0..500 {
    first = random_turn<T>(edit rng)
    second = random_turn<T>(edit rng)
    vector = vector3<T>(edit rng)
    turned = first.apply_to_vector(vector)
    at_once = first.then(second).apply_to_vector(vector)
    expect at_once.minus(second.apply_to_vector(turned)).length() <= allowed
    expect first.inverse().apply_to_vector(turned).minus(vector).length() <= allowed
    expect first.to_transform().apply_to_vector(vector).minus(turned).length() <= allowed
    expect (turned.length() - vector.length()).abs() <= allowed
    expect (first.to_transform().determinant() - 1).abs() <= allowed
  }
}

test "rotations compose, invert, convert and keep lengths, up to rounding" {
  check_laws<F64>()
  check_laws<F32>()
}

test "a long chain of rotations doesn't begin to stretch" {
  step = Turn<F32>.from_axis_angle(Vector3(1, 2, 3), 0.001)
  var total = Turn<F32>.identity()
  for _ in 0..200_000 { total = total.then(step) }
  expect total.apply_to_vector(Vector3.unit_x()).length().is_near(1, 1e-6)
}

test "with fractions, rotations are exact and need no square root" {
  half = fraction(1, 2)
  cycle = Turn<Fraction>.from_unit_parts(half, half, half, half)
  tilt = Turn<Fraction>.from_unit_parts(fraction(4, 5), fraction(3, 5), fraction(0), fraction(0))
  turned = cycle.then(tilt).apply_to_vector(Vector3(fraction(25), fraction(2), fraction(0)))
  expect turned.x == fraction(0) and turned.y == fraction(127, 25) and turned.z == fraction(614, 25)
  expect tilt.then(tilt.inverse()) == Turn<Fraction>.identity()
}

test "parts are scaled to a length of 1, and read back in the same order" {
  turn = Turn<F64>.from_parts(1, 2, 4, 10)
  expect [turn.w, turn.x, turn.y, turn.z] == [1.0 / 11, 2.0 / 11, 4.0 / 11, 10.0 / 11]
  expect "{Turn<F64>.from_parts(0, 0, 3, 4)}" == `Quaternion { w: 0, x: 0, y: 0.6, z: 0.8 }`
}

test "large parts keep their direction to within 1e-15" {
  turn = Turn<F64>.from_parts(1e19, 2e19, 2e19, 4e19)
  expect turn.w.is_near(0.2, 1e-15) and turn.x.is_near(0.4, 1e-15)
  expect turn.y.is_near(0.4, 1e-15) and turn.z.is_near(0.8, 1e-15)
}

test "a quaternion's own parts are accepted as unit parts" {
  var rng = random.new(3)
  for _ in 0..500 {
    turn = random_turn<F32>(edit rng).then(random_turn<F32>(edit rng))
    expect Turn<F32>.from_unit_parts(turn.w, turn.x, turn.y, turn.z) succeeds
  }
}

test "unit parts may have a squared length that's 16 rounding errors from 1, and no more" {
  expect Turn<F64>.from_unit_parts(1 + 8 * F64.epsilon(), 0, 0, 0) == Turn<F64>.identity()
  expect Turn<F64>.from_unit_parts(1 - 8 * F64.epsilon(), 0, 0, 0) == Turn<F64>.identity()
  expect Turn<F64>.from_unit_parts(1 + each(-9.0, 9.0) * F64.epsilon(), 0, 0, 0) fails :not_unit
}

fn check_unit<T: Float + Ordered + Scalar>(turn: Turn<T>) {
  squared = [turn.w, turn.x, turn.y, turn.z].map(part => F64(part) * F64(part)).sum()
  expect squared.is_near(1, 4 * F64(T.epsilon()))
}

// The proofs leave out F32, and suppose a fact about sin and cos.
fn check_lengths<T: Float + Ordered + SquareRoot + Trigonometry>(size: F64, angle: F64) {
  var rng = random.new(5)
  for _ in 0..20 {
    turn = Turn<T>.from_axis_angle(vector3<T>(edit rng).times(T(size)), T(angle))
    check_unit(turn)
    check_unit(turn.inverse())
    check_unit(turn.slerp(random_turn<T>(edit rng), T(angle)))
    check_unit(Turn<T>.identity().slerp(turn, number(edit rng)))
  }
}

test "a rotation has a length of 1, whatever the size of its axis or its angle" {
  if each(true, false) {
    check_lengths<F64>(
      each(1e-310, 1e-100, 1.0, 1e100, 1e308),
      each(0.0, 1e-310, 1e-100, pi, 1e300),
    )
  } else {
    check_lengths<F32>(each(1e-40, 1e-15, 1.0, 1e19, 1e38), each(0.0, 1e-40, 1e-20, pi, 1e37))
  }
}

test "what isn't a rotation is refused" {
  expect Turn<F64>.from_parts(0, 0, 0, 0) fails :zero_length
  expect Turn<F64>.from_axis_angle(Vector.zero(), 1) fails :zero_length
  expect Turn<F64>.from_unit_parts(each(0.0, 0.999, 1 + 1e-14, 1e200), 0, 0, 0) fails :not_unit

  bad = each(F64.nan(), F64.infinity())
  expect Turn<F64>.from_parts(1, 0, 0, bad) fails :out_of_range
  expect Turn<F64>.from_unit_parts(1, 0, 0, bad) fails :out_of_range
  expect Turn<F64>.from_axis_angle(Vector(1, bad, 0), 1) fails :out_of_range
  expect Turn<F64>.from_axis_angle(Vector.unit_x(), bad) fails :out_of_range
}

test "retag keeps the numbers" {
  turn = Turn<F64>.from_parts(1, 2, 4, 10)
  retagged = turn.retag<Screen, Page>()
  expect [retagged.w, retagged.x, retagged.y, retagged.z] == [turn.w, turn.x, turn.y, turn.z]
  expect retagged.retag<Page, Page>() == turn
}

test "the axis and the angle describe the shorter way round" {
  short = Turn<F64>.from_axis_angle(Vector(0, 3, 4), 1)
  expect short.angle().is_near(1, 1e-15)
    and short.axis().minus(Vector(0, 0.6, 0.8)).length() < 1e-15

  long = Turn<F64>.from_axis_angle(Vector(0, 3, 4), 2 * pi - 1)
  expect long.angle().is_near(1, 1e-15) and long.axis().plus(Vector(0, 0.6, 0.8)).length() < 1e-15

  expect Turn<F64>.identity().angle() == 0
  expect Turn<F64>.identity().axis() fails :zero_length
}

fn angle_between(start: Turn<F64>, end: Turn<F64>) -> F64 { start.inverse().then(end).angle() }

// On the shortest path, the two legs add up to the whole, and that pins the answer down.
test "slerp turns at a steady speed along the shortest path" {
  var rng = random.new(4)
  fraction = each(0.0, 0.1, 0.5, 1.0)
  for _ in 0..200 {
    start = random_turn<F64>(edit rng)
    end = random_turn<F64>(edit rng)
    middle = start.slerp(end, fraction)
    whole = angle_between(start, end)
    expect angle_between(start, middle).is_near(fraction * whole, 1e-14)
    expect angle_between(middle, end).is_near((1 - fraction) * whole, 1e-14)
  }
}

fn about_z(angle: F64) -> Turn<F64> { Quaternion.from_axis_angle(Vector.unit_z(), angle) }

test "slerp crosses the half turn rather than going back through zero" {
  expect angle_between(about_z(3).slerp(about_z(-3), 0.5), about_z(pi)) < 1e-15
}

test "slerp goes on past its ends" {
  expect angle_between(about_z(0.5).slerp(about_z(1), 3), about_z(2)) < 1e-15
  expect angle_between(about_z(0.5).slerp(about_z(1), -1), about_z(0)) < 1e-15
}

test "slerp copes with ends that are equal, nearly equal, negated or half a turn apart" {
  turn = Turn<F64>.from_parts(1, 2, 4, 10)
  expect angle_between(turn.slerp(turn, 0.3), turn) < 1e-15
  expect angle_between(turn.slerp(Quaternion.from_parts(-1, -2, -4, -10), 0.3), turn) < 1e-15
  expect about_z(0).slerp(about_z(1e-200), 0.5).angle().is_near(5e-201, 1e-215)
  expect about_z(0).slerp(Quaternion.from_parts(0, 0, 0, 1), 0.5).angle().is_near(pi / 2, 1e-15)
}

test "slerp refuses a fraction that isn't finite" {
  expect about_z(0)
    .slerp(about_z(each(0.0, 1.0)), each(F64.nan(), F64.infinity())) fails :out_of_range
}
