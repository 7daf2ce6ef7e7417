import geometry { Quaternion, RollPitchYaw, SquareRoot, Trigonometry, Vector3 }
import math { pi }
import random
import ./samples { number, random_turn }
import ./scalars { Fixed, fixed }
import ./shapes { Rigid3, Turn }

fn from_degrees(roll: F64, pitch: F64, yaw: F64) -> Turn<F64> {
  Quaternion.from_roll_pitch_yaw(roll.to_radians(), pitch.to_radians(), yaw.to_radians())
}

fn check_degrees(turn: Turn<F64>, roll: F64, pitch: F64, yaw: F64) {
  angles = turn.roll_pitch_yaw()
  expect angles.roll.is_near(roll.to_radians(), 1e-14)
  expect angles.pitch.is_near(pitch.to_radians(), 1e-14)
  expect angles.yaw.is_near(yaw.to_radians(), 1e-14)
}

test "three angles give the textbook's quaternion, and are read back" {
  turn = Turn<F64>.from_roll_pitch_yaw(0.1, 0.2, 0.3)
  expect turn.w.is_near(0.9833474433, 1e-9) and turn.x.is_near(0.0342707986, 1e-9)
  expect turn.y.is_near(0.1060205111, 1e-9) and turn.z.is_near(0.1435721750, 1e-9)

  RollPitchYaw { roll, pitch, yaw } = turn.roll_pitch_yaw()
  expect roll.is_near(0.1, 1e-15) and pitch.is_near(0.2, 1e-15) and yaw.is_near(0.3, 1e-15)
}

test "the roll comes first, and the axes stay fixed" {
  turned = from_degrees(90, 0, 90).apply_to_vector(Vector3(1, 2, 3))
  expect turned.minus(Vector3(3, 1, 2)).length() < 1e-14
}

test "a pitch past the vertical is read from the other side" {
  check_degrees(from_degrees(10, 120, 20), -170, 60, -160)
}

test "at a vertical pitch, the yaw takes the whole turn" {
  check_degrees(from_degrees(20, 90, 50), 0, 90, 30)
  check_degrees(from_degrees(20, -90, 50), 0, -90, 70)
}

test "an angle that isn't finite is refused" {
  bad = each(F64.nan(), F64.infinity(), -F64.infinity())
  expect Turn<F64>.from_roll_pitch_yaw(bad, 0, 0) fails :out_of_range
  expect Turn<F64>.from_roll_pitch_yaw(0, bad, 0) fails :out_of_range
  expect Turn<F64>.from_roll_pitch_yaw(0, 0, bad) fails :out_of_range
}

fn remade<T: SquareRoot + Trigonometry>(turn: Turn<T>) -> Turn<T> {
  RollPitchYaw { roll, pitch, yaw } = turn.roll_pitch_yaw()
  Quaternion.from_roll_pitch_yaw(roll, pitch, yaw)
}

// No unit vector moves further than the angle between two rotations. 32 epsilons is 7e-15 in F64,
// and 4e-6 in F32.
fn check_round_trip<T: Float + Ordered + SquareRoot + Trigonometry>(turn: Turn<T>) {
  RollPitchYaw { roll, pitch, yaw } = turn.roll_pitch_yaw()
  expect roll.abs() <= T(pi) and pitch.abs() <= T(pi / 2) and yaw.abs() <= T(pi)
  expect pitch.abs() < T(pi / 2) or roll == 0
  expect turn.inverse().then(remade(turn)).angle() <= 32 * T.epsilon()
}

test "the angles of any rotation are in range, and make it again" {
  var rng = random.new(1)
  for _ in 0..5000 {
    check_round_trip(random_turn<F64>(edit rng))
    check_round_trip(random_turn<F32>(edit rng))
  }
}

test "so do those that are made from angles of any size" (roll: F64, pitch: F64, yaw: F64) {
  if [roll, pitch, yaw].all(angle => angle.is_finite()) {
    check_round_trip(Turn<F64>.from_roll_pitch_yaw(roll, pitch, yaw))
  }
}

test "so do those of every mix of eighth turns" {
  for code in 0..17.pow(3) {
    angles = [1, 17, 289].map(place => F64(45 * (code / place % 17 - 8)))
    check_round_trip(from_degrees(angles[0], angles[1], angles[2]))
  }
}

test "so do those at every distance from a vertical pitch" {
  var rng = random.new(2)
  vertical = each(pi / 2, -pi / 2)
  for places in 0..=56 {
    for _ in 0..100 {
      roll = pi * number<F64>(edit rng)
      pitch = vertical + number<F64>(edit rng).ldexp(-places)
      yaw = pi * number<F64>(edit rng)
      check_round_trip(Turn<F64>.from_roll_pitch_yaw(roll, pitch, yaw))
      check_round_trip(Turn<F32>.from_roll_pitch_yaw(F32(roll), F32(pitch), F32(yaw)))

      stepped = Turn<Fixed>.from_roll_pitch_yaw(fixed(roll), fixed(pitch), fixed(yaw))
      expect stepped.inverse().then(remade(stepped)).angle().steps <= 32
    }
  }
}

fn check_vertical<T: Float + Ordered + SquareRoot + Trigonometry>(pitch: F64) {
  var rng = random.new(3)
  for _ in 0..2000 {
    turn = Turn<T>.from_roll_pitch_yaw(4 * number<T>(edit rng), T(pitch), 4 * number<T>(edit rng))
    detour = random_turn<T>(edit rng)
    converted = Rigid3<T>.from_transform(turn.to_transform(), T(1e-4)).rotation
    for same in [turn, turn.then(detour).then(detour.inverse()), converted] {
      expect same.roll_pitch_yaw().roll == 0 and same.roll_pitch_yaw().pitch == T(pitch)
    }
  }
}

test "a few roundings don't hide a vertical pitch" {
  pitch = each(pi / 2, -pi / 2)
  check_vertical<F64>(pitch)
  check_vertical<F32>(pitch)

  var rng = random.new(4)
  for _ in 0..2000 {
    roll = fixed(4 * number<F64>(edit rng))
    yaw = fixed(4 * number<F64>(edit rng))
    turn = Turn<Fixed>.from_roll_pitch_yaw(roll, fixed(pitch), yaw)
    expect turn.roll_pitch_yaw().roll.steps == 0
  }
}

test "a pitch that rounding can tell from vertical keeps its roll" {
  side = each(1.0, -1.0)
  double = Turn<F64>.from_roll_pitch_yaw(1, side * (pi / 2 - 1e-14), 2)
  single = Turn<F32>.from_roll_pitch_yaw(1, F32(side * (pi / 2 - 5e-6)), 2)
  expect double.roll_pitch_yaw().roll.is_near(1, 0.1)
  expect single.roll_pitch_yaw().roll.is_near(1, 0.1)
}
