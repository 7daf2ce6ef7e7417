// Which fixed-point transforms are refused, as singular or out of range, and which only just
// aren't. Fixed point rounds by a whole step at any size, so a small entry has few good digits.
import geometry { Vector2, Vector3 }
import random
import sim
import tasks
import ./formats { Format, Number, Panicking, Saturating, Split, Wide, Wrapping }
import ./samples { mirror2, mirror3, number, squeeze2, squeeze3, turn_or_corner }
import ./scalars { Fixed, fixed, loose }
import ./shapes { Affine2, Affine3, Page, affine2, affine3, numbers2, numbers3 }

fn turn(degrees: F64) -> Affine2<Fixed> { Affine2<Fixed>.rotation(fixed(degrees.to_radians())) }

test "a flattening that also shrinks is refused after one more turn" {
  flatten = Affine2<Fixed>.scaling(fixed(each(1.0, 0.1, 0.01)), fixed(0))
  expect turn(30).then(flatten).then(turn(each(1.0, 40.0, 90.0))).inverse() fails :singular
}

// Each row is shrunk or grown by its own power of two, and rounded to a step.
fn rounded2(flat: Affine2<F64>, powers: [Int; 3]) -> Affine2<Fixed> {
  axes = List.filled_by(4, at => numbers2(flat)[at].ldexp(powers[at % 2]))
  affine2(axes, [0, 0]).converted(fixed)
}

fn rounded3(solid: Affine3<F64>, powers: [Int; 3]) -> Affine3<Fixed> {
  axes = List.filled_by(9, at => numbers3(solid)[at].ldexp(powers[at % 3]))
  affine3(axes, [0, 0, 0]).converted(fixed)
}

// The least of these scales is half a step.
type Power = Int where -17 <= it <= 12

test "a singular transform is still refused once it's been rounded, whatever its rows' sizes" (
  seed: u64,
  powers: [Power; 3],
) {
  var rng = random.new(seed)
  sizes = [Int(powers[0]), powers[1], powers[2]]
  for _ in 0..20 {
    expect rounded2(squeeze2<F64>(edit rng, 1, 0), sizes).inverse() fails :singular
    for middle in [1.0, 0.01, 0.0] {
      expect rounded3(squeeze3<F64>(edit rng, 1, middle, 0), sizes).inverse() fails :singular
    }
  }
}

// The least of these scales is 128 steps.
type ClearPower = Int where -9 <= it <= 12

test "one that's clear of singular is inverted, whatever its rows' sizes" (
  seed: u64,
  powers: [ClearPower; 3],
) {
  var rng = random.new(seed)
  sizes = [Int(powers[0]), powers[1], powers[2]]

  // Either the smallest row or the inverse of the largest has the fewest digits.
  allowed = 8.0.ldexp(max(powers[0].abs(), max(powers[1].abs(), powers[2].abs())) - 16)
  for _ in 0..20 {
    flat = rounded2(mirror2<F64>(edit rng), sizes)
    back2 = flat.inverse().apply_to_vector(flat.x_axis)
    expect back2.x.float().is_near(1, allowed) and back2.y.float().is_near(0, allowed)

    solid = rounded3(mirror3<F64>(edit rng), sizes)
    back3 = solid.inverse().apply_to_vector(solid.z_axis)
    expect back3.x.float().is_near(0, allowed) and back3.y.float().is_near(0, allowed)
    expect back3.z.float().is_near(1, allowed)
  }
}

fn check_flattenings<F: Format>(seed: u64) {
  var rng = random.new(seed)
  for halvings in 0..20 {
    size = Number<F>(30.0.ldexp(-halvings))
    turns = List.filled_by(2, _ => turn_or_corner(edit rng).converted(Number<F>.new).to_transform())
    solid = turns[0].then(Affine3<Number<F>>.scaling(size, size, Number(0))).then(turns[1])
    expect solid.inverse() fails :singular

    spins = List.filled_by(
      2,
      _ => Affine2<F64>.rotation(4 * number<F64>(edit rng)).converted(Number<F>.new),
    )
    expect spins[0]
      .then(Affine2<Number<F>>.scaling(size, Number(0)))
      .then(spins[1])
      .inverse() fails :singular
  }
}

test "a flattening between two turns is refused at any size, and doesn't overflow" (seed: u64) {
  check_flattenings<Panicking>(seed)
  check_flattenings<Saturating>(seed)
  check_flattenings<Wrapping>(seed)
  check_flattenings<Split<Panicking, 8, 24>>(seed)
}

fn counted(steps: Int) -> Fixed { Fixed { steps } }

test "it's singular if four steps in one entry would flatten it, or two in each" {
  expect affine2([65536, 0, 0, 4], [0, 0]).converted(counted).inverse() fails :singular
  expect affine2([65536, 0, 0, 5], [0, 0]).converted(counted).inverse() succeeds
  expect affine2([65538, 65534, 65534, 65538], [0, 0]).converted(counted).inverse() fails :singular
  expect affine2([65539, 65534, 65534, 65538], [0, 0]).converted(counted).inverse() succeeds
}

// Takes nine counts of steps, and renames x, y and z to y, z and x in both spaces, `turns` times.
fn cycled<F: Format>(axes: [Int], turns: Int) -> Affine3<Number<F>> {
  counts = List.filled_by(9, at => axes[(at / 3 + 2 * turns) % 3 * 3 + (at + 2 * turns) % 3])
  affine3(counts, [0, 0, 0]).converted(Number<F>.counted)
}

fn check_edge_of_singular<F: Format>(turns: Int) {
  flattened = [32770, -16382, 16382, -16382, 32770, 16382, 16382, 16382, 32770]
  expect cycled<F>(flattened, turns).inverse() fails :singular

  clear = [32771, -16381, 16381, -16381, 32771, 16381, 16381, 16381, 32771]
  inverse = numbers3(cycled<F>(clear, turns).inverse())
  axis = inverse[3 * turns..3 * turns + 3]
  expect [0, 1, 2].map(at => axis[(at + turns) % 3].steps) == [159131117, 159043736, -159043736]
}

test "what two steps in each entry would flatten is refused, though its inverse would fit" {
  turns = each(0..3)
  check_edge_of_singular<Panicking>(turns)
  check_edge_of_singular<Saturating>(turns)
  check_edge_of_singular<Wrapping>(turns)
}

test "an origin past the end of 16.16 is refused, or panics if the scalar does" {
  squashed = Affine3<F64>.scaling(1, 1, 0.25).translated(Vector3(0, 0, 10_000))
  expect squashed.converted(Number<Saturating>.new).inverse() fails :out_of_range
  expect squashed.converted(Number<Wrapping>.new).inverse() fails :out_of_range

  sim.allow_panics(1)
  panicking = squashed.converted(Number<Panicking>.new)
  expect tasks.isolated(() => panicking.inverse()) fails tasks.StopReport { .. }
}

fn check_too_large<F: Format>(seed: u64) {
  var rng = random.new(seed)
  sign = F64(2 * rng.below(2) - 1)
  for size in [128.1, 256, 128.1 * 10_000.0.pow(rng.float())] {
    expect Affine2<F64>.scaling(1, sign / size)
      .converted(Number<F>.new)
      .inverse() fails :out_of_range
  }

  far = Affine2<F64>.scaling(1, 0.125).translated(Vector2(0, sign * (16.1 + 100 * rng.float())))
  expect far.converted(Number<F>.new).inverse() fails :out_of_range
}

test "an inverse that 8.24 can't hold is refused, if the scalar saturates or wraps" (seed: u64) {
  check_too_large<Split<Saturating, 8, 24>>(seed)
  check_too_large<Split<Wrapping, 8, 24>>(seed)
}

test "a fixed-point scale is refused if its reciprocal would round to zero" {
  expect Affine2<Number<Wide>>.scaling(Number(100_000), Number(1)).inverse() fails :out_of_range
}

test "a user's float that passes for fixed point is still refused for its infinities" {
  expect Affine2<F64>.scaling(1, F64.infinity()).converted(loose).inverse() fails :out_of_range
  far = Vector2<F64, Page>(each(F64.nan(), F64.infinity(), 1e308), 0)
  expect Affine2<F64>.scaling(0.25, 1)
    .translated(far)
    .converted(loose)
    .inverse() fails :out_of_range
}
