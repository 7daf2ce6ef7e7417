// Fixed-point inverses that fit their scalar, though the products on the way to them don't.
import geometry { Point2, Point3, Scalar, Vector2, Vector3 }
import random { Rng }
import sim
import tasks
import ./formats { Format, Number, Panicking, Saturating, Split, Wrapping }
import ./samples { number, squeeze2, squeeze3, turn_or_corner, vector2, vector3 }
import ./scalars { Fraction, fraction }
import ./shapes { Affine2, Affine3 }

// These take the numbers of the axes and then of the origin.
fn flat<F: Format>(e: [F64]) -> Affine2<Number<F>> {
  exact = Affine2<F64> {
    x_axis: Vector2(e[0], e[1]),
    y_axis: Vector2(e[2], e[3]),
    origin: Point2(e[4], e[5]),
  }

  exact.converted(Number<F>.new)
}

fn solid<F: Format>(e: [F64]) -> Affine3<Number<F>> {
  exact = Affine3<F64> {
    x_axis: Vector3(e[0], e[1], e[2]),
    y_axis: Vector3(e[3], e[4], e[5]),
    z_axis: Vector3(e[6], e[7], e[8]),
    origin: Point3(e[9], e[10], e[11]),
  }

  exact.converted(Number<F>.new)
}

fn check_distant_origins<F: Format>() {
  expect flat<F>([0.125, 0, 0.25, 0.25, 6000, 5000]).inverse()
    == flat<F>([8, 0, -8, 4, -8000, -20000])
  expect solid<F>([0.125, 0, 0, 0.25, 0.25, 0, 0, 0, 1, 6000, 5000, 7]).inverse()
    == solid<F>([8, 0, 0, -8, 4, 0, 0, 0, 1, -8000, -20000, -7])
}

test "an inverse's origin is right in 16.16, though its products don't fit" {
  check_distant_origins<Saturating>()
  check_distant_origins<Wrapping>()
  check_distant_origins<Panicking>()
}

fn check_close_axes<F: Format>() {
  expect flat<F>([16, 16, 16, 15.9375, 0, 0]).inverse() == flat<F>([-15.9375, 16, 16, -16, 0, 0])
  expect solid<F>([16, 16, 0, 16, 15.9375, 0, 0, 0, 1, 0, 0, 0]).inverse()
    == solid<F>([-15.9375, 16, 0, 16, -16, 0, 0, 0, 1, 0, 0, 0])
  expect flat<F>([16, 16, 8, 8, 0, 0]).inverse() fails :singular
}

test "long axes that are nearly parallel are inverted in 8.24" {
  check_close_axes<Split<Saturating, 8, 24>>()
  check_close_axes<Split<Wrapping, 8, 24>>()
  check_close_axes<Split<Panicking, 8, 24>>()
}

fn numbers2<T: Scalar>(t: Affine2<T>) -> List<T> {
  [t.x_axis.x, t.x_axis.y, t.y_axis.x, t.y_axis.y, t.origin.x, t.origin.y]
}

fn numbers3<T: Scalar>(t: Affine3<T>) -> List<T> {
  [t.x_axis, t.y_axis, t.z_axis, t.origin.from_origin()].flat_map(v => copy [v.x, v.y, v.z][..])
}

fn as_fraction<F: Format>(entry: Number<F>) -> Fraction { fraction(entry.steps, F.steps_in_one) }

// Fractions give the exact inverse of the numbers as they're stored.
fn exact_inverse2<F: Format>(t: Affine2<Number<F>>) -> List<F64> {
  numbers2(t.converted(as_fraction<F>).inverse()).map(Fraction.rounded)
}

fn exact_inverse3<F: Format>(t: Affine3<Number<F>>) -> List<F64> {
  numbers3(t.converted(as_fraction<F>).inverse()).map(Fraction.rounded)
}

fn range_of<F: Format>() -> F64 { 1.0.ldexp(F.bits - 1) / F64(F.steps_in_one) }

// Each entry of the axes has to be within a step. The origin is allowed what that does to it.
fn check_inverse<F: Format>(inverse: [Number<F>], exact: [F64], origin: [F64]) {
  step = 1 / F64(F.steps_in_one)
  for at, entry in inverse {
    steps = if at < origin.size * origin.size { 1 } else { 1 + origin.sum(part => part.abs()) }
    expect entry.float().is_near(exact[at], steps * step)
  }
}

// A number from 1 / most to most. Half are at an end.
fn factor(edit rng: Rng, most: F64) -> F64 {
  most.pow(if rng.below(2) == 0 { number<F64>(edit rng) } else { F64(2 * rng.below(2) - 1) })
}

// A stretch that leaves room for four times itself and its reciprocal.
fn stretch<F: Format>(edit rng: Rng) -> F64 { factor(edit rng, range_of<F>() / 4) }

// The inverse's origin is drawn, and then both are scaled until the further is near the range's
// end.
fn check_flat<F: Format>(edit rng: Rng) {
  linear = squeeze2<F64>(edit rng, stretch<F>(edit rng), stretch<F>(edit rng))
  stored = Affine2<F64> { ..linear, origin: Point2.origin() }.converted(Number<F>.new)
  start = vector2<F64>(edit rng).normalized()
  end = stored.converted(Number<F>.float).apply_to_vector(start)
  origin = end.times(0.99 * range_of<F>() / max(end.length(), 1))
  t = stored.translated(origin.converted(Number<F>.new))
  check_inverse(numbers2(t.inverse()), exact_inverse2(t), [origin.x, origin.y])
}

fn check_solid<F: Format>(edit rng: Rng) {
  linear = squeeze3<F64>(edit rng, stretch<F>(edit rng), stretch<F>(edit rng), stretch<F>(edit rng))
  stored = Affine3<F64> { ..linear, origin: Point3.origin() }.converted(Number<F>.new)
  start = vector3<F64>(edit rng).normalized()
  end = stored.converted(Number<F>.float).apply_to_vector(start)
  origin = end.times(0.99 * range_of<F>() / max(end.length(), 1))
  t = stored.translated(origin.converted(Number<F>.new))
  check_inverse(numbers3(t.inverse()), exact_inverse3(t), [origin.x, origin.y, origin.z])
}

fn check_fitting<F: Format>(seed: u64) {
  var rng = random.new(seed)
  check_flat<F>(edit rng)
  check_solid<F>(edit rng)
}

test "a 16.16 inverse is right whenever it has room" (seed: u64) {
  check_fitting<Saturating>(seed)
  check_fitting<Wrapping>(seed)
  check_fitting<Panicking>(seed)
}

test "so is one in 8.24" (seed: u64) {
  check_fitting<Split<Saturating, 8, 24>>(seed)
  check_fitting<Split<Wrapping, 8, 24>>(seed)
  check_fitting<Split<Panicking, 8, 24>>(seed)
}

// A scaling by 100 and then a turn of 30 degrees gives this x axis. The y axis is counted in steps.
fn uneven<F: Format>(x: F64, y: F64) -> Affine2<Number<F>> {
  flat<F>([5675584, 3276800, x, y, 0, 0].map(steps => F64(steps) / 65536))
}

fn check_entries<F: Format>(inverse: Affine2<Number<F>>, expected: [F64; 4]) {
  for at, entry in expected {
    expect numbers2(inverse)[at].float().is_near(entry, max(0.005 * entry.abs(), 8.0 / 65536))
  }
}

fn check_uneven_examples<F: Format>() {
  check_entries(uneven<F>(-328, 568).inverse(), [0.008660, -49.959, 0.005001, 86.531])
  check_entries(uneven<F>(-3277, 5676).inverse(), [0.008660, -4.9996, 0.005000, 8.6596])
  expect uneven<F>(0, 0).inverse() fails :singular
  expect uneven<F>(568, 328).inverse() fails :singular
}

test "an uneven scale and a turn are inverted in 16.16" {
  check_uneven_examples<Panicking>()
  check_uneven_examples<Saturating>()
  check_uneven_examples<Wrapping>()
}

fn check_share<F: Format>(axes: [Number<F>], exact: [F64]) {
  largest = exact.map(entry => entry.abs()).max() else panic("there are entries")
  for at, entry in axes { expect entry.float().is_near(exact[at], 0.005 * largest) }
}

fn check_uneven<F: Format>(seed: u64) {
  var rng = random.new(seed)
  turn2 = Affine2<F64>.rotation(4 * number<F64>(edit rng)).converted(Number<F>.new)
  scale2 =
    Affine2<F64>.scaling(factor(edit rng, 100), factor(edit rng, 100)).converted(Number<F>.new)
  for t in [scale2.then(turn2), turn2.then(scale2)] {
    check_share(numbers2(t.inverse())[..4], exact_inverse2(t)[..4])
  }

  turn3 = turn_or_corner(edit rng).converted(Number<F>.new).to_transform()
  scale3 = Affine3<F64>.scaling(factor(edit rng, 100), factor(edit rng, 100), factor(edit rng, 100))
    .converted(Number<F>.new)
  for t in [scale3.then(turn3), turn3.then(scale3)] {
    check_share(numbers3(t.inverse())[..9], exact_inverse3(t)[..9])
  }
}

test "any scaling from 0.01 to 100, before or after a turn, is inverted to within 0.5%" (
  seed: u64,
) {
  check_uneven<Panicking>(seed)
  check_uneven<Saturating>(seed)
  check_uneven<Wrapping>(seed)
}

// Counts of steps, as the numbers that they stand for.
fn stepped<F: Format>(counts: [Int]) -> List<F64> {
  counts.map(count => F64(count) / F64(F.steps_in_one))
}

// Takes nine counts of steps, and renames x, y and z to y, z and x in both spaces, `turns` times.
fn cycled<F: Format>(axes: [Int], turns: Int) -> Affine3<Number<F>> {
  counts = List.filled_by(9, at => axes[(at / 3 + 2 * turns) % 3 * 3 + (at + 2 * turns) % 3])
  solid<F>(stepped<F>(counts + [0, 0, 0]))
}

fn check_edge_of_singular<F: Format>(turns: Int) {
  flattened = [32770, -16382, 16382, -16382, 32770, 16382, 16382, 16382, 32770]
  expect cycled<F>(flattened, turns).inverse() fails :singular

  clear = [32771, -16381, 16381, -16381, 32771, 16381, 16381, 16381, 32771]
  inverse = numbers3(cycled<F>(clear, turns).inverse())
  axis = inverse[3 * turns..3 * turns + 3]
  expect [0, 1, 2].map(at => axis[(at + turns) % 3].steps) == [159131117, 159043736, -159043736]
}

test "what two steps in each entry would flatten is refused, though its inverse would fit" {
  turns = each(0..3)
  check_edge_of_singular<Panicking>(turns)
  check_edge_of_singular<Saturating>(turns)
  check_edge_of_singular<Wrapping>(turns)
}

fn squashed<F: Format>(height: F64) -> Affine3<Number<F>> {
  solid<F>([1, 0, 0, 0, 1, 0, 0, 0, 0.25, 0, 0, height])
}

fn check_far_origin<F: Format>() {
  expect squashed<F>(8000).inverse() == solid<F>([1, 0, 0, 0, 1, 0, 0, 0, 4, 0, 0, -32000])
}

test "an inverse's origin can be near the end of 16.16" {
  check_far_origin<Panicking>()
  check_far_origin<Saturating>()
  check_far_origin<Wrapping>()
}

test "an origin past the end of 16.16 is refused, or panics if the scalar does" {
  expect squashed<Saturating>(10_000).inverse() fails :out_of_range
  expect squashed<Wrapping>(10_000).inverse() fails :out_of_range

  sim.allow_panics(1)
  too_far = squashed<Panicking>(10_000)
  expect tasks.isolated(() => too_far.inverse()) fails tasks.StopReport { .. }
}

fn check_ties<F: Format>() {
  origin = flat<F>(stepped<F>([131072, 0, 0, 131072, 1, -3])).inverse().origin
  expect origin.x.steps == -1 and origin.y.steps == 2
}

test "a tie in an inverse's origin is rounded away from zero" {
  check_ties<Panicking>()
  check_ties<Saturating>()
  check_ties<Wrapping>()
}

fn check_narrow_inverse<F: Format>() {
  inverse = flat<F>([0, 0.75, -1.25, 0, 0.25, 0.25]).inverse()
  expect numbers2(inverse).map(entry => entry.steps) == [0, -13107, 21845, 0, -5461, 3277]
}

test "a transform is inverted in 2.14, which can't hold 2" {
  check_narrow_inverse<Split<Panicking, 2, 14>>()
  check_narrow_inverse<Split<Saturating, 2, 14>>()
  check_narrow_inverse<Split<Wrapping, 2, 14>>()
}
