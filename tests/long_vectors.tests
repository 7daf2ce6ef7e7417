// Turning a vector that takes up most of the scalar's range.
import geometry { Field, Point2, Point3, Pose3, Vector3 }
import math { pi }
import random { Rng }
import ./formats { Format, Number, Panicking, Saturating, Wrapping }
import ./samples { turn_or_corner, vector2, vector3 }
import ./shapes { Page, Rigid2, Turn }

type Vector = Vector3<F64, Page>

fn check_example<F: Format>(parts: [F64; 4], start: Vector, end: Vector) {
  turn = Turn<Number<F>>.from_parts(
    Number(parts[0]),
    Number(parts[1]),
    Number(parts[2]),
    Number(parts[3]),
  )
  vector = start.converted(Number<F>.new)
  point = turn.apply_to_point(Point3(vector.x, vector.y, vector.z))
  for turned in [turn.apply_to_vector(vector), point.from_origin()] {
    expect turned.converted(Number<F>.float).minus(end).length() <= 4
  }
}

fn check_examples<F: Format>() {
  check_example<F>([1, 0, 0, 1], Vector(100, 0, 25000), Vector(0, 100, 25000))
  check_example<F>([0.5, 0.5, 0.5, 0.5], Vector(18000, 17000, 19000), Vector(19000, 18000, 17000))
  check_example<F>([0, 1, 0, 0], Vector(32000, 0, 0), Vector(32000, 0, 0))
}

test "a quaternion turns a long vector in 16.16 that panics" { check_examples<Panicking>() }

test "a quaternion turns a long vector in 16.16 that saturates" { check_examples<Saturating>() }

test "a quaternion turns a long vector in 16.16 that wraps" { check_examples<Wrapping>() }

test "a half turn leaves a huge F32 vector on its axis alone" {
  huge = Vector3<F32, Page>(2e38, 0, 0)
  turned = Turn<F32>.from_parts(0, 1, 0, 0).apply_to_vector(huge)
  expect turned.minus(huge).length() <= 1e32
}

// Each way to turn a vector or a point has to agree with F64, which has room to spare. A rotation's
// own rounding is allowed to move the answer by 16 rounding errors for each unit of length.
fn check_solid<T: Field>(edit rng: Rng, length: F64, narrow: fn(F64) -> T, widen: fn(T) -> F64) {
  exact = turn_or_corner(edit rng)
  direction = if rng.below(4) == 0 {
    exact.axis() catch _ { Vector.unit_x() }
  } else {
    vector3<F64>(edit rng)
  }

  start = direction.normalized().times(length)
  vector = start.converted(narrow)
  point = Point3<T, Page>(vector.x, vector.y, vector.z)
  turn = exact.converted(narrow)
  pose = Pose3(turn, Point3.origin())
  answers = [
    turn.apply_to_vector(vector),
    turn.apply_to_point(point).from_origin(),
    pose.apply_to_vector(vector),
    pose.apply_to_point(point).from_origin(),
    Pose3(turn.inverse(), point).inverse().position.from_origin().negated(),
  ]

  allowed = 16 * widen(T.one().rounding_error()) * length
  for answer in answers {
    expect answer.converted(widen).minus(exact.apply_to_vector(start)).length() <= allowed
  }
}

fn check_flat<T: Field>(edit rng: Rng, length: F64, narrow: fn(F64) -> T, widen: fn(T) -> F64) {
  exact = Rigid2<F64>(F64(rng.below(48)) * pi / 24, Point2.origin())
  start = vector2<F64>(edit rng).normalized().times(length)
  answer = exact.converted(narrow).apply_to_vector(start.converted(narrow))
  allowed = 16 * widen(T.one().rounding_error()) * length
  expect answer.converted(widen).minus(exact.apply_to_vector(start)).length() <= allowed
}

fn check_up_to<T: Field>(seed: u64, longest: F64, narrow: fn(F64) -> T, widen: fn(T) -> F64) {
  var rng = random.new(seed)
  for tenths in 1..=10 {
    check_solid(edit rng, longest * F64(tenths) / 10, narrow, widen)
    check_flat(edit rng, longest * F64(tenths) / 10, narrow, widen)
  }
}

test "every rotation turns a vector that's up to 32,000 long in 16.16" (seed: u64) {
  check_up_to(seed, 32_000, Number<Panicking>.new, Number<Panicking>.float)
  check_up_to(seed, 32_000, Number<Saturating>.new, Number<Saturating>.float)
  check_up_to(seed, 32_000, Number<Wrapping>.new, Number<Wrapping>.float)
}

test "every rotation turns a vector that's nearly as long as F32 allows" (seed: u64) {
  check_up_to<F32>(seed, 3.4e38, F32, F64)
}
