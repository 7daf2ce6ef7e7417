import geometry { Field, Point2, Point3, Pose3, Quaternion, Scalar, Vector3 }
import math { pi }
import random
import ./formats { Format, Number, Panicking, Saturating, Wrapping }
import ./samples { point2, point3, pose2, pose3 }
import ./scalars { Fraction, exactly, fraction }
import ./shapes { Page, Rigid2, Rigid3, Turn }

// A scalar whose errors can be measured exactly, by way of fractions.
trait Measured: Field + Equal {
  nearest(value: Fraction) -> Self
  exact(self) -> Fraction
}

F32 is Measured {
  fn nearest(value: Fraction) -> F32 { F32(value.rounded()) }
  fn exact(self) -> Fraction { exactly(F64(self)) }
}

F64 is Measured {
  fn nearest(value: Fraction) -> F64 { value.rounded() }
  fn exact(self) -> Fraction { exactly(self) }
}

Number<F: Format> is Measured {
  fn nearest(value: Fraction) -> Number<F> { Number(value.rounded()) }
  fn exact(self) -> Fraction { fraction(@steps, F.steps_in_one) }
}

Fraction is Measured {
  fn nearest(value: Fraction) -> Fraction { value }
  fn exact(self) -> Fraction { self }
}

fn nearest<Old: Measured, New: Measured>(value: Old) -> New { New.nearest(value.exact()) }

// Whether two numbers are within `count` rounding errors at 1, of the coarser of two scalars.
fn is_close<Old: Measured, New: Measured>(a: Fraction, b: Fraction, count: Int) -> Bool {
  [Old.one().rounding_error().exact(), New.one().rounding_error().exact()].any(error => {
    allowed = error.times(fraction(count))
    not allowed.is_less(a.minus(b)) and not allowed.is_less(b.minus(a))
  })
}

fn exact_parts<T: Measured>(turn: Turn<T>) -> [Fraction; 4] {
  [turn.w.exact(), turn.x.exact(), turn.y.exact(), turn.z.exact()]
}

// Any quaternion's square, over its squared length, has a length of exactly 1.
fn turn_of<T: Measured>(numbers: [i16; 4]) -> Turn<T> {
  (w, x, y, z) = (Int(numbers[0]), Int(numbers[1]), Int(numbers[2]), Int(numbers[3]))
  size = w * w + x * x + y * y + z * z
  if size == 0 { return Turn<T>.identity() }
  tops = [2 * w * w - size, 2 * w * x, 2 * w * y, 2 * w * z]
  parts = tops.map(top => T.nearest(fraction(top, size)))
  Turn<T>.from_unit_parts(parts[0], parts[1], parts[2], parts[3])
}

fn check_turn<Old: Measured, New: Measured>(turn: Turn<Old>) {
  original = exact_parts(turn)
  var squared = fraction(0)
  for at, part in exact_parts(turn.converted(nearest<Old, New>)) {
    expect is_close<Old, New>(part, original[at], 4)
    squared = squared.plus(part.times(part))
  }

  // The old scalar's rounding mustn't be left in the length.
  expect is_close<New, New>(squared, fraction(1), 20)
}

fn check_turn_from<Old: Measured>(turn: Turn<Old>) {
  check_turn<Old, F32>(turn)
  check_turn<Old, F64>(turn)
  check_turn<Old, Number<Panicking>>(turn)
  check_turn<Old, Fraction>(turn)
}

test "a quaternion keeps its rotation and its length, between any two scalars" (numbers: [i16; 4]) {
  check_turn_from(turn_of<F32>(numbers))
  check_turn_from(turn_of<F64>(numbers))
  check_turn_from(turn_of<Number<Panicking>>(numbers))
  check_turn_from(turn_of<Fraction>(numbers))
}

test "so does each quarter, third and half of a turn, with either sign" {
  (w, x, y, z) = (each(-1.0, 0.0, 1.0), each(-1.0, 0.0, 1.0), each(0.0, 1.0), each(-1.0, 1e-9))
  check_turn_from(Turn<F32>.from_parts(F32(w), F32(x), F32(y), F32(z)))
  check_turn_from(Turn<F64>.from_parts(w, x, y, z))
  check_turn_from(Turn<F64>.from_parts(w, x, y, z).converted(part => Number<Wrapping>(part)))
}

test "a quaternion's parts are just what the conversion gives, if their length allows" (
  numbers: [i16; 4],
) {
  turn = turn_of<F64>(numbers)
  single = turn.converted(F32)
  expect turn.converted(F64) == turn
  expect [single.w, single.x, single.y, single.z]
    == [F32(turn.w), F32(turn.x), F32(turn.y), F32(turn.z)]
}

test "a quaternion is refused if any one of its parts stops being finite" {
  turn = Turn<F64>.from_parts(1, 2, 3, 4)
  spoiled = each(turn.w, turn.x, turn.y, turn.z)
  bad = each(F32.nan(), F32.infinity(), -F32.infinity())
  expect turn.converted(part => if part == spoiled { bad } else { F32(part) }) fails :out_of_range
}

test "a conversion that scales is refused, and doesn't overflow fixed point" {
  turn = Turn<F64>.from_parts(1, 2, 3, 4)
  scale = each(0.0, 0.001, 0.7, 1.25, 1000.0)
  expect turn.converted(part => part * scale) fails :not_unit
  expect turn.converted(part => Number<Panicking>(part * scale)) fails :not_unit
}

test "a conversion that only keeps tenths still gives an exact rotation" (numbers: [i16; 4]) {
  turn = turn_of<F64>(numbers)
  coarse = turn.converted(part => fraction(Int((part * 10).round()), 10))
  expect coarse.then(coarse.inverse()) == Turn<Fraction>.identity()
  for at, part in [turn.w, turn.x, turn.y, turn.z] {
    expect (exact_parts(coarse)[at].rounded() - part).abs() <= 0.11
  }
}

test "an F32 pose, and its quaternion alone, work in F64" {
  pose = Rigid3<F32>(Quaternion.from_unit_parts(0.5, 0.5, 0.5, 0.5), Point3(1, 2, 3.5))
  expect pose.converted(F64).apply_to_point(Point3(1, 2, 3)).distance_to(Point3(4, 3, 5.5)) <= 1e-12

  turned = pose.rotation.converted(F64).apply_to_vector(Vector3(1, 2, 3))
  expect turned.minus(Vector3(3, 1, 2)).length() <= 1e-12
}

test "a pose in fractions works in F64" {
  pose = Rigid3<Fraction>(
    Quaternion.from_unit_parts(fraction(3, 5), fraction(0), fraction(0), fraction(4, 5)),
    Point3(fraction(1), fraction(2), fraction(3)),
  )
  moved = pose.converted(Fraction.rounded).apply_to_point(Point3(25, 0, 0))
  expect moved.distance_to(Point3(-6, 26, 3)) <= 1e-12
}

test "an F64 plane pose works in F32 and in fixed point" {
  pose = Rigid2<F64>(pi / 6, Point2(2, 3))
  single = pose.converted(F32)
  expect single.position == Point2<F32, Page>(2, 3)
  expect single.heading().is_near(0.5235988, 1e-5)
  expect single.apply_to_point(Point2(2, 0)).distance_to(Point2(3.7320508, 4)) <= 1e-5

  fixed = pose.converted(Number<Panicking>.new)
  moved = fixed.apply_to_point(Point2(Number(2), Number(0)))
  expect fixed.position == Point2<Number<Panicking>, Page>(Number(2), Number(3))
  expect fixed.heading().float().is_near(0.5235988, 1e-3)
  expect moved.converted(Number<Panicking>.float).distance_to(Point2(3.7320508, 4)) <= 1e-3
}

test "a pose is refused if a coordinate of its position isn't finite once it's converted" {
  far = each(1e300, -1e300, F64.nan())
  for (x, y) in [(far, 1.0), (1.0, far)] {
    expect Rigid2<F64>(0, Point2(x, y)).converted(F32) fails :out_of_range
  }

  for (x, y, z) in [(far, 0.0, 0.0), (0.0, far, 0.0), (0.0, 0.0, far)] {
    pose = Rigid3<F64>(Quaternion.identity(), Point3(x, y, z))
    expect pose.converted(F32) fails :out_of_range
  }
}

test "a position that's too large for fixed point overflows as the conversion does" {
  far = Rigid2<F64>(0, Point2(40_000, 1))
  expect far.converted(Number<Wrapping>.new).position == Point2(Number(-25_536), Number(1))
  expect far.converted(Number<Saturating>.new).position
    == Point2(Number { steps: 0x7fff_ffff }, Number(1))
}

test "a pose is refused if the conversion spoils its rotation" {
  flat = Rigid2<F64>(0, Point2(1, 1))
  solid = Rigid3<F64>(Quaternion.identity(), Point3(1, 1, 1))
  expect flat.converted(number => 1 / number) fails :out_of_range
  expect solid.converted(number => 1 / number) fails :out_of_range
  expect flat.converted(number => Number<Panicking>(1000 * number)) fails :not_unit
  expect solid.converted(number => Number<Panicking>(1000 * number)) fails :not_unit
}

// Poses and points, with coordinates within 1 and -1.
data Scene<T: Scalar> {
  flat: Rigid2<T>,
  solid: Rigid3<T>,
  flat_point: Point2<T, Page>,
  solid_point: Point3<T, Page>,
}

fn random_scene(edit rng: random.Rng) -> Scene<F64> {
  Scene {
    flat: pose2(edit rng),
    solid: pose3(edit rng),
    flat_point: point2(edit rng),
    solid_point: point3(edit rng),
  }
}

fn nearest_scene<Old: Measured, New: Measured>(scene: Scene<Old>) -> Scene<New> {
  Scene {
    flat: scene.flat.converted(nearest<Old, New>),
    solid: scene.solid.converted(nearest<Old, New>),
    flat_point: scene.flat_point.converted(nearest<Old, New>),
    solid_point: scene.solid_point.converted(nearest<Old, New>),
  }
}

// The coordinates at which the poses put the points.
fn landings<T: Measured>(scene: Scene<T>) -> List<Fraction> {
  flat = scene.flat.apply_to_point(scene.flat_point)
  solid = scene.solid.apply_to_point(scene.solid_point)
  [flat.x, flat.y, solid.x, solid.y, solid.z].map(number => number.exact())
}

fn check_scene<Old: Measured, New: Measured>(scene: Scene<Old>) {
  converted = nearest_scene<Old, New>(scene)
  expect converted.flat.position == scene.flat.position.converted(nearest<Old, New>)
  expect converted.solid.position == scene.solid.position.converted(nearest<Old, New>)
  expect is_close<New, New>(converted.flat.x_axis.squared_length().exact(), fraction(1), 16)

  original = landings(scene)
  for at, number in landings(converted) { expect is_close<Old, New>(number, original[at], 20) }
}

fn check_scenes_from<Old: Measured>() {
  var rng = random.new(1)
  for _ in 0..40 {
    scene = nearest_scene<F64, Old>(random_scene(edit rng))
    check_scene<Old, F32>(scene)
    check_scene<Old, F64>(scene)
    check_scene<Old, Number<Panicking>>(scene)
    check_scene<Old, Number<Saturating>>(scene)
    check_scene<Old, Number<Wrapping>>(scene)
    check_scene<Old, Fraction>(scene)
  }
}

test "a pose puts a point where the original does, between any two scalars" {
  check_scenes_from<F32>()
  check_scenes_from<F64>()
  check_scenes_from<Number<Panicking>>()
  check_scenes_from<Fraction>()
}

test "a pose that's converted to fractions is undone exactly" {
  var rng = random.new(2)
  for _ in 0..10 {
    rounded = nearest_scene<F64, F32>(random_scene(edit rng))
    Scene { flat, solid, .. } = nearest_scene<F32, Fraction>(rounded)
    expect flat.then(flat.inverse()) == Rigid2<Fraction>.identity()
    expect solid.then(solid.inverse()) == Rigid3<Fraction>.identity()
  }
}

test "a pose that's passed around a thousand times doesn't wander" {
  var rng = random.new(3)
  for _ in 0..20 {
    start = random_scene(edit rng)
    var scene = copy start
    for _ in 0..1000 {
      scene.flat = scene.flat.converted(F32).converted(F64)
      scene.solid = scene.solid.converted(F32).converted(F64)
    }

    for at, number in landings(scene) { expect is_close<F32, F64>(number, landings(start)[at], 20) }
  }
}

test "a pose with F64's largest and smallest numbers goes to fractions and back" {
  far = Point3<F64, Page>(F64.max_value(), -F64.max_value(), 5e-324)
  pose = Pose3(Turn<F64>.from_parts(-1, 5e-324, 1e-300, 1e-150), far)
  check_turn<F64, Fraction>(pose.rotation)
  expect pose.converted(exactly).converted(Fraction.rounded) == pose
}
