// What a fixed-point inverse's numbers are. Only they have to fit the scalar, and not the products
// on the way to them. fixed_inverse_refusals.tests has the transforms that aren't inverted.
import geometry { Point2, Point3, Vector2, Vector3 }
import random { Rng }
import ./formats { Format, Number, Panicking, Saturating, Split, Thousandths, Wrapping }
import ./samples { number, squeeze2, squeeze3, turn_or_corner, vector2, vector3 }
import ./scalars { Fixed, Fraction, fixed, fraction, loose }
import ./shapes { Affine2, Affine3, Page, affine2, affine3, numbers2, numbers3 }

// The inverse is compared by its numbers: those of its axes, and then those of its origin.
fn check_exact2<F: Format>(t: Affine2<F64>, inverse: [F64]) {
  expect numbers2(t.converted(Number<F>.new).inverse()) == inverse.map(Number<F>.new)
}

fn check_exact3<F: Format>(t: Affine3<F64>, inverse: [F64]) {
  expect numbers3(t.converted(Number<F>.new).inverse()) == inverse.map(Number<F>.new)
}

fn check_distant_origins<F: Format>() {
  check_exact2<F>(affine2([0.125, 0, 0.25, 0.25], [6000, 5000]), [8, 0, -8, 4, -8000, -20000])
  check_exact3<F>(affine3([0.125, 0, 0, 0.25, 0.25, 0, 0, 0, 1], [6000, 5000, 7]), [
    8, 0, 0, -8, 4, 0, 0, 0, 1, -8000, -20000, -7,
  ])
}

test "an inverse's origin is right in 16.16, though its products don't fit" {
  check_distant_origins<Saturating>()
  check_distant_origins<Wrapping>()
  check_distant_origins<Panicking>()
}

fn check_close_axes<F: Format>() {
  check_exact2<F>(affine2([16, 16, 16, 15.9375], [0, 0]), [-15.9375, 16, 16, -16, 0, 0])
  check_exact3<F>(affine3([16, 16, 0, 16, 15.9375, 0, 0, 0, 1], [0, 0, 0]), [
    -15.9375, 16, 0, 16, -16, 0, 0, 0, 1, 0, 0, 0,
  ])
  expect affine2<F64>([16, 16, 8, 8], [0, 0]).converted(Number<F>.new).inverse() fails :singular
}

test "long axes that are nearly parallel are inverted in 8.24" {
  check_close_axes<Split<Saturating, 8, 24>>()
  check_close_axes<Split<Wrapping, 8, 24>>()
  check_close_axes<Split<Panicking, 8, 24>>()
}

fn as_fraction<F: Format>(entry: Number<F>) -> Fraction { fraction(entry.steps, F.steps_in_one) }

// Fractions give the exact inverse of the numbers as they're stored.
fn exact_inverse2<F: Format>(t: Affine2<Number<F>>) -> List<F64> {
  numbers2(t.converted(as_fraction<F>).inverse()).map(Fraction.rounded)
}

fn exact_inverse3<F: Format>(t: Affine3<Number<F>>) -> List<F64> {
  numbers3(t.converted(as_fraction<F>).inverse()).map(Fraction.rounded)
}

fn range_of<F: Format>() -> F64 { 1.0.ldexp(F.bits - 1) / F64(F.steps_in_one) }

// Each entry of the axes has to be within a step. The origin is allowed what that does to it.
fn check_inverse<F: Format>(inverse: [Number<F>], exact: [F64], origin: [F64]) {
  step = 1 / F64(F.steps_in_one)
  for at, entry in inverse {
    steps = if at < origin.size * origin.size { 1 } else { 1 + origin.sum(part => part.abs()) }
    expect entry.float().is_near(exact[at], steps * step)
  }
}

// A number from 1 / most to most. Half are at an end.
fn factor(edit rng: Rng, most: F64) -> F64 {
  most.pow(if rng.below(2) == 0 { number<F64>(edit rng) } else { F64(2 * rng.below(2) - 1) })
}

// A stretch that leaves room for four times itself and its reciprocal.
fn stretch<F: Format>(edit rng: Rng) -> F64 { factor(edit rng, range_of<F>() / 4) }

// The inverse's origin is drawn, and then both are scaled until the further is near the range's
// end.
fn check_flat<F: Format>(edit rng: Rng) {
  linear = squeeze2<F64>(edit rng, stretch<F>(edit rng), stretch<F>(edit rng))
  stored = Affine2<F64> { ..linear, origin: Point2.origin() }.converted(Number<F>.new)
  start = vector2<F64>(edit rng).normalized()
  end = stored.converted(Number<F>.float).apply_to_vector(start)
  origin = end.times(0.99 * range_of<F>() / max(end.length(), 1))
  t = stored.translated(origin.converted(Number<F>.new))
  check_inverse(numbers2(t.inverse()), exact_inverse2(t), [origin.x, origin.y])
}

fn check_solid<F: Format>(edit rng: Rng) {
  linear = squeeze3<F64>(edit rng, stretch<F>(edit rng), stretch<F>(edit rng), stretch<F>(edit rng))
  stored = Affine3<F64> { ..linear, origin: Point3.origin() }.converted(Number<F>.new)
  start = vector3<F64>(edit rng).normalized()
  end = stored.converted(Number<F>.float).apply_to_vector(start)
  origin = end.times(0.99 * range_of<F>() / max(end.length(), 1))
  t = stored.translated(origin.converted(Number<F>.new))
  check_inverse(numbers3(t.inverse()), exact_inverse3(t), [origin.x, origin.y, origin.z])
}

fn check_fitting<F: Format>(seed: u64) {
  var rng = random.new(seed)
  check_flat<F>(edit rng)
  check_solid<F>(edit rng)
}

test "a 16.16 inverse is right whenever it has room" (seed: u64) {
  check_fitting<Saturating>(seed)
  check_fitting<Wrapping>(seed)
  check_fitting<Panicking>(seed)
}

test "so is one in 8.24" (seed: u64) {
  check_fitting<Split<Saturating, 8, 24>>(seed)
  check_fitting<Split<Wrapping, 8, 24>>(seed)
  check_fitting<Split<Panicking, 8, 24>>(seed)
}

// A scaling by 100 and then a turn of 30 degrees gives this x axis. Both axes are counted in steps.
fn uneven<F: Format>(x: Int, y: Int) -> Affine2<Number<F>> {
  affine2([5675584, 3276800, x, y], [0, 0]).converted(Number<F>.counted)
}

fn check_entries<F: Format>(inverse: Affine2<Number<F>>, expected: [F64; 4]) {
  for at, entry in expected {
    expect numbers2(inverse)[at].float().is_near(entry, max(0.005 * entry.abs(), 8.0 / 65536))
  }
}

fn check_uneven_examples<F: Format>() {
  check_entries(uneven<F>(-328, 568).inverse(), [0.008660, -49.959, 0.005001, 86.531])
  check_entries(uneven<F>(-3277, 5676).inverse(), [0.008660, -4.9996, 0.005000, 8.6596])
  expect uneven<F>(0, 0).inverse() fails :singular
  expect uneven<F>(568, 328).inverse() fails :singular
}

test "an uneven scale and a turn are inverted in 16.16" {
  check_uneven_examples<Panicking>()
  check_uneven_examples<Saturating>()
  check_uneven_examples<Wrapping>()
}

fn check_share<F: Format>(axes: [Number<F>], exact: [F64]) {
  largest = exact.map(entry => entry.abs()).max() else panic("there are entries")
  for at, entry in axes { expect entry.float().is_near(exact[at], 0.005 * largest) }
}

fn check_uneven<F: Format>(seed: u64) {
  var rng = random.new(seed)
  turn2 = Affine2<F64>.rotation(4 * number<F64>(edit rng)).converted(Number<F>.new)
  scale2 =
    Affine2<F64>.scaling(factor(edit rng, 100), factor(edit rng, 100)).converted(Number<F>.new)
  for t in [scale2.then(turn2), turn2.then(scale2)] {
    check_share(numbers2(t.inverse())[..4], exact_inverse2(t)[..4])
  }

  turn3 = turn_or_corner(edit rng).converted(Number<F>.new).to_transform()
  scale3 = Affine3<F64>.scaling(factor(edit rng, 100), factor(edit rng, 100), factor(edit rng, 100))
    .converted(Number<F>.new)
  for t in [scale3.then(turn3), turn3.then(scale3)] {
    check_share(numbers3(t.inverse())[..9], exact_inverse3(t)[..9])
  }
}

test "any scaling from 0.01 to 100, before or after a turn, is inverted to within 0.5%" (
  seed: u64,
) {
  check_uneven<Panicking>(seed)
  check_uneven<Saturating>(seed)
  check_uneven<Wrapping>(seed)
}

test "an inverse's origin can be near the end of 16.16" {
  squashed = Affine3<F64>.scaling(1, 1, 0.25).translated(Vector3(0, 0, 8000))
  inverse: List<F64> = [1, 0, 0, 0, 1, 0, 0, 0, 4, 0, 0, -32000]
  check_exact3<Panicking>(squashed, inverse)
  check_exact3<Saturating>(squashed, inverse)
  check_exact3<Wrapping>(squashed, inverse)
}

fn check_ties<F: Format>() {
  origin = affine2([131072, 0, 0, 131072], [1, -3]).converted(Number<F>.counted).inverse().origin
  expect origin.x.steps == -1 and origin.y.steps == 2
}

test "a tie in an inverse's origin is rounded away from zero" {
  check_ties<Panicking>()
  check_ties<Saturating>()
  check_ties<Wrapping>()
}

fn check_narrow_inverse<F: Format>() {
  inverse = affine2<F64>([0, 0.75, -1.25, 0], [0.25, 0.25]).converted(Number<F>.new).inverse()
  expect numbers2(inverse).map(entry => entry.steps) == [0, -13107, 21845, 0, -5461, 3277]
}

test "a transform is inverted in 2.14, which can't hold 2" {
  check_narrow_inverse<Split<Panicking, 2, 14>>()
  check_narrow_inverse<Split<Saturating, 2, 14>>()
  check_narrow_inverse<Split<Wrapping, 2, 14>>()
}

test "the least number can be an origin, or an inverse's" {
  far = Point2<F64, Page>(-32768, 16384).converted(Number<Panicking>.new)
  scaling = Affine2<F64>.scaling(2, 0.5).converted(Number<Panicking>.new)
  inverse = Affine2<Number<Panicking>> { ..scaling, origin: far }.inverse()
  expect inverse.origin == Point2<Number<Panicking>, Page>(far.y, far.x)
}

// The answer has to be F64's, to the nearest step.
fn check_format<F: Format>(seed: u64, size: F64) {
  var rng = random.new(seed)
  stored = squeeze3<F64>(edit rng, size, 1, 0.5).converted(Number<F>.new)
  (actual, exact) =
    (stored.inverse().converted(Number<F>.float), stored.converted(Number<F>.float).inverse())
  for gap in [
    actual.x_axis.minus(exact.x_axis),
    actual.y_axis.minus(exact.y_axis),
    actual.z_axis.minus(exact.z_axis),
  ] {
    expect [gap.x, gap.y, gap.z].all(entry => entry.abs() <= 0.501 / F64(F.steps_in_one))
  }
}

test "an inverse is right with other steps and widths" (seed: u64) {
  check_format<Thousandths>(seed, 10)
  check_format<Split<Panicking, 26, 6>>(seed, 0.5)
  check_format<Split<Panicking, 32, 32>>(seed, 100)
}

test "a fixed-point inverse undoes its transform, to within a few steps" {
  skew = Affine2<Fixed> {
    x_axis: Vector2(fixed(0.7), fixed(0.3)),
    y_axis: Vector2(fixed(-0.2), fixed(1.1)),
    origin: Point2(fixed(2), fixed(-1)),
  }

  start = Point2<Fixed, Page>(fixed(1.5), fixed(-0.25))
  gap = start.vector_to(skew.inverse().apply_to_point(skew.apply_to_point(start)))
  expect gap.x.steps.abs() <= 8 and gap.y.steps.abs() <= 8
}

test "a user's float that passes for fixed point is inverted to a float's digits" (seed: u64) {
  var rng = random.new(seed)
  solid = squeeze3<F64>(edit rng, 3, 1, 0.5)
  round_trip = solid.then(solid.converted(loose).inverse().converted(entry => entry.value))
  point = Point3<F64, Page>(1, -1, 1)
  expect round_trip.apply_to_point(point).distance_to(point) <= 1e-13
}
