// Fixed point rounds by a whole step at any size, so a small entry has few good digits.
import geometry { Point2, Point3, Vector2 }
import random
import ./formats { Format, Number, Panicking, Saturating, Split, Thousandths, Wrapping }
import ./samples { mirror2, mirror3, number, squeeze2, squeeze3, turn_or_corner }
import ./scalars { Fixed, Loose, fixed }
import ./shapes { Affine2, Affine3, Page, affine2, affine3, numbers2, numbers3 }

fn turn(degrees: F64) -> Affine2<Fixed> { Affine2<Fixed>.rotation(fixed(degrees.to_radians())) }

test "a flattening that also shrinks is refused after one more turn" {
  flatten = Affine2<Fixed>.scaling(fixed(each(1.0, 0.1, 0.01)), fixed(0))
  expect turn(30).then(flatten).then(turn(each(1.0, 40.0, 90.0))).inverse() fails :singular
}

// Each row is shrunk or grown by its own power of two, and rounded to a step.
fn rounded2(flat: Affine2<F64>, powers: [Int; 3]) -> Affine2<Fixed> {
  axes = List.filled_by(4, at => numbers2(flat)[at].ldexp(powers[at % 2]))
  affine2(axes, [0, 0]).converted(fixed)
}

fn rounded3(solid: Affine3<F64>, powers: [Int; 3]) -> Affine3<Fixed> {
  axes = List.filled_by(9, at => numbers3(solid)[at].ldexp(powers[at % 3]))
  affine3(axes, [0, 0, 0]).converted(fixed)
}

// The least of these scales is half a step.
type Power = Int where -17 <= it <= 12

test "a singular transform is still refused once it's been rounded, whatever its rows' sizes" (
  seed: u64,
  powers: [Power; 3],
) {
  var rng = random.new(seed)
  sizes = [Int(powers[0]), powers[1], powers[2]]
  for _ in 0..20 {
    expect rounded2(squeeze2<F64>(edit rng, 1, 0), sizes).inverse() fails :singular
    for middle in [1.0, 0.01, 0.0] {
      expect rounded3(squeeze3<F64>(edit rng, 1, middle, 0), sizes).inverse() fails :singular
    }
  }
}

// The least of these scales is 128 steps.
type ClearPower = Int where -9 <= it <= 12

test "one that's clear of singular is inverted, whatever its rows' sizes" (
  seed: u64,
  powers: [ClearPower; 3],
) {
  var rng = random.new(seed)
  sizes = [Int(powers[0]), powers[1], powers[2]]

  // Either the smallest row or the inverse of the largest has the fewest digits.
  allowed = 8.0.ldexp(max(powers[0].abs(), max(powers[1].abs(), powers[2].abs())) - 16)
  for _ in 0..20 {
    flat = rounded2(mirror2<F64>(edit rng), sizes)
    back2 = flat.inverse().apply_to_vector(flat.x_axis)
    expect back2.x.float().is_near(1, allowed) and back2.y.float().is_near(0, allowed)

    solid = rounded3(mirror3<F64>(edit rng), sizes)
    back3 = solid.inverse().apply_to_vector(solid.z_axis)
    expect back3.x.float().is_near(0, allowed) and back3.y.float().is_near(0, allowed)
    expect back3.z.float().is_near(1, allowed)
  }
}

fn check_flattenings<F: Format>(seed: u64) {
  var rng = random.new(seed)
  for halvings in 0..20 {
    size = Number<F>(30.0.ldexp(-halvings))
    turns = List.filled_by(2, _ => turn_or_corner(edit rng).converted(Number<F>.new).to_transform())
    solid = turns[0].then(Affine3<Number<F>>.scaling(size, size, Number(0))).then(turns[1])
    expect solid.inverse() fails :singular

    spins = List.filled_by(
      2,
      _ => Affine2<F64>.rotation(4 * number<F64>(edit rng)).converted(Number<F>.new),
    )
    expect spins[0]
      .then(Affine2<Number<F>>.scaling(size, Number(0)))
      .then(spins[1])
      .inverse() fails :singular
  }
}

test "a flattening between two turns is refused at any size, and doesn't overflow" (seed: u64) {
  check_flattenings<Panicking>(seed)
  check_flattenings<Saturating>(seed)
  check_flattenings<Wrapping>(seed)
  check_flattenings<Split<Panicking, 8, 24>>(seed)
}

fn counted(steps: Int) -> Fixed { Fixed { steps } }

test "it's singular if four steps in one entry would flatten it, or two in each" {
  expect affine2([65536, 0, 0, 4], [0, 0]).converted(counted).inverse() fails :singular
  expect affine2([65536, 0, 0, 5], [0, 0]).converted(counted).inverse() succeeds
  expect affine2([65538, 65534, 65534, 65538], [0, 0]).converted(counted).inverse() fails :singular
  expect affine2([65539, 65534, 65534, 65538], [0, 0]).converted(counted).inverse() succeeds
}

test "the least number can be an origin, or an inverse's" {
  far = Point2<F64, Page>(-32768, 16384).converted(Number<Panicking>.new)
  scaling = Affine2<F64>.scaling(2, 0.5).converted(Number<Panicking>.new)
  inverse = Affine2<Number<Panicking>> { ..scaling, origin: far }.inverse()
  expect inverse.origin == Point2<Number<Panicking>, Page>(far.y, far.x)
}

fn check_too_large<F: Format>(seed: u64) {
  var rng = random.new(seed)
  sign = F64(2 * rng.below(2) - 1)
  for size in [128.1, 256, 128.1 * 10_000.0.pow(rng.float())] {
    expect Affine2<F64>.scaling(1, sign / size)
      .converted(Number<F>.new)
      .inverse() fails :out_of_range
  }

  far = Affine2<F64>.scaling(1, 0.125).translated(Vector2(0, sign * (16.1 + 100 * rng.float())))
  expect far.converted(Number<F>.new).inverse() fails :out_of_range
}

test "an inverse that 8.24 can't hold is refused, if the scalar saturates or wraps" (seed: u64) {
  check_too_large<Split<Saturating, 8, 24>>(seed)
  check_too_large<Split<Wrapping, 8, 24>>(seed)
}

// The answer has to be F64's, to the nearest step.
fn check_format<F: Format>(seed: u64, size: F64) {
  var rng = random.new(seed)
  stored = squeeze3<F64>(edit rng, size, 1, 0.5).converted(Number<F>.new)
  (actual, exact) =
    (stored.inverse().converted(Number<F>.float), stored.converted(Number<F>.float).inverse())
  for gap in [
    actual.x_axis.minus(exact.x_axis),
    actual.y_axis.minus(exact.y_axis),
    actual.z_axis.minus(exact.z_axis),
  ] {
    expect [gap.x, gap.y, gap.z].all(entry => entry.abs() <= 0.501 / F64(F.steps_in_one))
  }
}

test "an inverse is right with other steps and widths" (seed: u64) {
  check_format<Thousandths>(seed, 10)
  check_format<Split<Panicking, 26, 6>>(seed, 0.5)
  check_format<Split<Panicking, 32, 32>>(seed, 100)
}

fn loose(value: F64) -> Loose { Loose { value } }

test "a user's float that passes for fixed point is inverted to a float's digits" (seed: u64) {
  var rng = random.new(seed)
  solid = squeeze3<F64>(edit rng, 3, 1, 0.5)
  round_trip = solid.then(solid.converted(loose).inverse().converted(entry => entry.value))
  point = Point3<F64, Page>(1, -1, 1)
  expect round_trip.apply_to_point(point).distance_to(point) <= 1e-13
}

test "its infinities are still refused" {
  expect Affine2<F64>.scaling(1, F64.infinity()).converted(loose).inverse() fails :out_of_range
  far = Vector2<F64, Page>(each(F64.nan(), F64.infinity(), 1e308), 0)
  expect Affine2<F64>.scaling(0.25, 1)
    .translated(far)
    .converted(loose)
    .inverse() fails :out_of_range
}
