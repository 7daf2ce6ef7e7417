import geometry { Field, Point2, Point3, Pose2, Pose3, Refusal, SquareRoot, Vector2, Vector3 }
import math { pi }
import random { Rng }
import ./formats { Format, Number, Panicking, Saturating, Wrapping }
import ./samples { number, pose2, pose3 }
import ./scalars { Fraction, fraction }
import ./shapes { Affine2, Affine3, Page, Rigid2, Rigid3, Turn, affine2, affine3 }

fn rigid2<T: Field>(transform: Affine2<T>, tolerance: T) -> Rigid2<T> {
  Pose2.from_transform(transform, tolerance)
}

fn rigid3<T: SquareRoot>(transform: Affine3<T>, tolerance: T) -> Rigid3<T> {
  Pose3.from_transform(transform, tolerance)
}

// Whether each entry of the axes differs by at most `allowed`.
fn is_near2(a: Affine2<F64>, b: Affine2<F64>, allowed: F64) -> Bool {
  gaps = [a.x_axis.minus(b.x_axis), a.y_axis.minus(b.y_axis)]
  gaps.all(gap => [gap.x, gap.y].all(entry => entry.abs() <= allowed))
}

fn is_near3(a: Affine3<F64>, b: Affine3<F64>, allowed: F64) -> Bool {
  gaps = [a.x_axis.minus(b.x_axis), a.y_axis.minus(b.y_axis), a.z_axis.minus(b.z_axis)]
  gaps.all(gap => [gap.x, gap.y, gap.z].all(entry => entry.abs() <= allowed))
}

test "a calibration that's printed to three decimals becomes a true rotation" {
  printed = affine3<F64>([0.866, 0.5, 0, -0.5, 0.866, 0, 0, 0, 1], [1, 2, 3])
  pose = rigid3(printed, 1e-4)
  made = pose.to_transform()
  expect pose.position == Point3<F64, Page>(1, 2, 3)
  expect is_near3(made, printed, 4e-4)
  expect [made.x_axis, made.y_axis, made.z_axis].all(axis => axis.length().is_near(1, 1e-12))
  expect rigid3(printed, 1e-5) fails :not_rigid
  expect rigid3(printed, each(-0.01, 0.2)) fails :out_of_range
}

test "an exact half turn is accepted with no tolerance" {
  pose = rigid3(affine3<F64>([0, 1, 0, 1, 0, 0, 0, 0, -1], [1, 2, 3]), 0)
  expect pose.apply_to_vector(Vector3(1, 2, 3)).minus(Vector3(2, 1, -3)).length() < 1e-14
  expect rigid2(Affine2<F64>.scaling(-1, -1), each(0.0, 0.125)).heading().abs() == pi
}

test "of the matrices of 0, 1 and -1, just a cube's 24 turns are rigid" {
  var accepted = 0
  for code in 0..3.pow(9) {
    solid = affine3(List.filled_by(9, place => F64(code / 3.pow(place) % 3 - 1)), [1, 2, 3])
    pose = rigid3(solid, 0.125) catch :not_rigid { continue }
    expect is_near3(pose.to_transform(), solid, 1e-15)
    accepted += 1
  }

  expect accepted == 24
}

test "what mirrors, flattens, stretches or shears isn't rigid" {
  expect rigid3(Affine3<F64>.scaling(1, 1, -1), 0.125) fails :not_rigid
  expect rigid3(Affine3<F64>.scaling(1, 1, 0), 0.125) fails :not_rigid
  expect rigid3(Affine3<F64>.scaling(1e200, 1, 1), 0.125) fails :not_rigid
  expect rigid3(affine3<F64>([1, 0, 0, 0.6, 0.8, 0, 0, 0, 1], [1, 2, 3]), 0.125) fails :not_rigid
  expect rigid2(Affine2<F64>.scaling(1, each(-1.0, 0.0, 1e200)), 0.125) fails :not_rigid
  expect "{Refusal.not_rigid}" == "the transform isn't rigid: it stretches, shears or mirrors"
}

fn check_fixed<F: Format>() {
  one = Number<F>(1)
  eighth = Number<F>(0.125)

  // The first one's square wraps to 1, and the second is the least number, which has no negation.
  for size in [256.001953125, -32768, 32767.99998, -256.001953125, 182] {
    large = Number<F>(size)
    expect rigid3(Affine3<Number<F>>.scaling(large, one, one), eighth) fails :not_rigid
    expect rigid2(Affine2<Number<F>>.scaling(one, large), eighth) fails :not_rigid

    var sheared = Affine3<Number<F>>.identity()
    sheared.z_axis.x = large
    expect rigid3(sheared, eighth) fails :not_rigid

    shift = Affine3<Number<F>>.translation(Vector3(large, one, one))
    expect rigid3(shift, eighth).to_transform() == shift
    expect rigid3(shift, large) fails :out_of_range
  }

  turn = Turn<Number<F>>.from_parts(one, Number(2), Number(4), Number(10))
  made = rigid3(turn.to_transform(), Number<F>(0.001)).rotation
  gaps = [made.w.minus(turn.w), made.x.minus(turn.x), made.y.minus(turn.y), made.z.minus(turn.z)]
  expect gaps.all(gap => gap.steps.abs() <= 8)
}

test "in fixed point, a turn is found, and no large entry overflows or passes for rigid" {
  check_fixed<Panicking>()
  check_fixed<Saturating>()
  check_fixed<Wrapping>()
}

test "a bad tolerance is judged before rigidity" {
  bad = each(-1e-320, 0.125 + 3e-17, 1e308, F64.nan(), F64.infinity())
  scale = each(1.0, -5.0)
  expect rigid2(Affine2<F64>.scaling(scale, 1), bad) fails :out_of_range
  expect rigid3(Affine3<F64>.scaling(scale, 1, 1), bad) fails :out_of_range
}

test "so is a number that isn't finite, in an axis or the origin" {
  bad = each(F64.nan(), F64.infinity())
  scale = each(1.0, -5.0)
  expect rigid2(Affine2<F64>.scaling(scale, bad), 0.1) fails :out_of_range
  expect rigid2(Affine2<F64>.scaling(scale, 1).translated(Vector2(0, bad)), 0.1) fails :out_of_range
  expect rigid3(Affine3<F64>.scaling(scale, 1, bad), 0.1) fails :out_of_range

  shifted = Affine3<F64>.scaling(scale, 1, 1).translated(Vector3(0, 0, bad))
  expect rigid3(shifted, 0.1) fails :out_of_range
}

test "a squared length or a dot product may be off by just the tolerance" {
  (x, y, off) = each(
    (1.03125, 0.0, 65.0 / 1024),
    (0.96875, 0.0, 63.0 / 1024),
    (1.0, 0.125, 0.125),
    (1.0, -0.125, 0.125),
  )
  flat = Affine2<F64> { ..Affine2<F64>.identity(), x_axis: Vector2(x, y) }
  solid = affine3<F64>([x, 0, y, 0, 1, 0, 0, 0, 1], [1, 2, 3])
  expect rigid2(flat, off) succeeds
  expect rigid3(solid, off) succeeds
  expect rigid2(flat, off - 2e-17) fails :not_rigid
  expect rigid3(solid, off - 2e-17) fails :not_rigid
}

// About half a tolerance either way, which takes a product of two axes to the edge of what's
// allowed.
fn strain(edit rng: Rng, tolerance: F64) -> F64 {
  size = tolerance * (0.47 + 0.04 * number<F64>(edit rng))
  if rng.below(2) == 0 { size } else { -size }
}

fn strains(edit rng: Rng, tolerance: F64) -> [F64; 3] {
  [strain(edit rng, tolerance), strain(edit rng, tolerance), strain(edit rng, tolerance)]
}

test "a transform at the edge of its tolerance is judged by the rule, and moves by under four" {
  var rng = random.new(1), accepted = 0
  tolerance = each(1e-9, 1e-3, 0.125)
  for _ in 0..10_000 {
    [xx, yy, zz] = strains(edit rng, tolerance)
    [xy, xz, yz] = strains(edit rng, tolerance)
    given = affine3<F64>([1 + xx, xy, xz, xy, 1 + yy, yz, xz, yz, 1 + zz], [1, 2, 3])
      .then(pose3<F64>(edit rng).to_transform())
    (x, y, z) = (given.x_axis, given.y_axis, given.z_axis)
    errors = [x.dot(x) - 1, y.dot(y) - 1, z.dot(z) - 1, x.dot(y), x.dot(z), y.dot(z)]
    if errors.all(error => error.abs() <= tolerance) {
      made = rigid3(given, tolerance).to_transform()
      expect made.origin == given.origin and made.determinant().is_near(1, 1e-14)
      expect is_near3(made, given, 4 * tolerance)
      accepted += 1
    } else {
      expect rigid3(given, tolerance) fails :not_rigid
    }
  }

  expect 500 < accepted < 9500
}

test "in the plane it moves by under one tolerance" {
  var rng = random.new(2), accepted = 0
  tolerance = each(1e-9, 1e-3, 0.125)
  for _ in 0..5000 {
    [xx, yy, xy] = strains(edit rng, tolerance)
    strained = affine2<F64>([1 + xx, xy, xy, 1 + yy], [1, 2])
    given = strained.then(pose2<F64>(edit rng).to_transform())
    (x, y) = (given.x_axis, given.y_axis)
    if [x.dot(x) - 1, y.dot(y) - 1, x.dot(y)].all(error => error.abs() <= tolerance) {
      made = rigid2(given, tolerance).to_transform()
      expect made.origin == given.origin and made.determinant().is_near(1, 1e-14)
      expect is_near2(made, given, tolerance)
      accepted += 1
    } else {
      expect rigid2(given, tolerance) fails :not_rigid
    }
  }

  expect 500 < accepted < 4500
}

fn exact_turn(cos: Fraction, sin: Fraction) -> Affine2<Fraction> {
  x_axis = Vector2<Fraction, Page>(cos, sin)
  Affine2<Fraction> {
    x_axis,
    y_axis: x_axis.perpendicular(),
    origin: Point2(fraction(1), fraction(2)),
  }
}

test "with fractions, a plane pose is exactly rigid, and composes and inverts exactly" {
  exact = exact_turn(fraction(-3, 5), fraction(4, 5))
  first = rigid2(exact, fraction(0))
  second = rigid2(exact_turn(fraction(866, 1000), fraction(1, 2)), fraction(1, 10_000))
  expect first.to_transform() == exact
  expect second.to_transform().determinant() == fraction(1)
  expect first.then(second).to_transform() == exact.then(second.to_transform())
  expect first.inverse().to_transform() == exact.inverse()
  expect second.then(second.inverse()) == Rigid2<Fraction>.identity()
}
