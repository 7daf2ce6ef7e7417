// Lengths in a scalar that has no infinity, and can't hold the square of most of its numbers.
import big { Integer }
import geometry { Point2, Point3, Vector2, Vector3 }
import random
import sim
import tasks
import ./formats {
  Format, Number, Panicking, Saturating, Split, Thousandths, Wide, Wrapping, whole_root,
}
import ./scalars { Loose }
import ./shapes { Page }

fn flat<F: Format>(x: F64, y: F64) -> Point2<Number<F>, Page> { Point2(Number(x), Number(y)) }

fn solid<F: Format>(x: F64, y: F64, z: F64) -> Point3<Number<F>, Page> {
  Point3(Number(x), Number(y), Number(z))
}

fn check_near<F: Format>(length: Number<F>, expected: F64) {
  expect F64(length.steps).is_near(expected * F64(F.steps_in_one), 8)
}

fn check_examples<F: Format>() {
  check_near(flat<F>(300, 400).from_origin().length(), 500)
  check_near(flat<F>(100, 50).distance_to(flat(740, 530)), 800)
  check_near(flat<F>(740, 530).distance_to(flat(100, 50)), 800)
  check_near(solid<F>(200, 300, 600).from_origin().length(), 700)
  check_near(solid<F>(100, 100, 100).distance_to(solid(-100, -200, -500)), 700)

  check_near(flat<F>(128, 128).from_origin().length(), 181.019336)
  check_near(flat<F>(-182, 0).from_origin().length(), 182)
  check_near(flat<F>(20000, 20000).from_origin().length(), 28284.271247)
  check_near(flat<F>(30000, 100).from_origin().length(), 30000.166666)
  check_near(flat<F>(-19200, 25600).from_origin().length(), 32000)

  expect Vector2<Number<F>, Page>(Number { steps: 3 }, Number { steps: 4 }).length().steps == 5
  expect Vector3<Number<F>, Page>.zero().length().steps == 0
}

test "a screen is measured with a scalar that panics" { check_examples<Panicking>() }

test "a screen is measured with a scalar that saturates" { check_examples<Saturating>() }

test "a screen is measured with a scalar that wraps" { check_examples<Wrapping>() }

test "a screen is measured with 64 bits" { check_examples<Wide>() }

fn most_steps<F: Format>() -> Int { Int((i128(1) << (F.bits - 1)) - 1) }

// Measures two or three coordinates as a vector, and both ways between points that far apart.
fn measurements<F: Format>(steps: [Int]) -> [Number<F>; 3] {
  offset = steps.map(count => Number<F> { steps: count })
  back = steps.map(count => Number<F> { steps: -count / 3 })
  if steps.size == 2 {
    vector = Vector2<Number<F>, Page>(offset[0], offset[1])
    start = Point2<Number<F>, Page>(back[0], back[1])
    [vector.length(), start.distance_to(start.plus(vector)), start.plus(vector).distance_to(start)]
  } else {
    vector = Vector3<Number<F>, Page>(offset[0], offset[1], offset[2])
    start = Point3<Number<F>, Page>(back[0], back[1], back[2])
    [vector.length(), start.distance_to(start.plus(vector)), start.plus(vector).distance_to(start)]
  }
}

fn exact_length(steps: [Int]) -> i128 {
  var sum = Integer.from_int(0)
  for count in steps { sum = sum.add(Integer.from_i128(i128(count) * count)) }
  whole_root(sum)
}

// The answer has to be what the scalar makes of the true length, even if that overflows.
fn check_length<F: Format>(steps: [Int]) {
  exact = exact_length(steps)
  if exact > most_steps<F>() and F.overflow is :panics { return }  // This has its own test.
  for length in measurements<F>(steps) {
    expect (length.steps - Number<F>.fitted(exact).steps).abs() <= 8
    expect (length.steps == 0) == (exact == 0)
  }
}

// Draws coordinates from the whole range, and halves them down to zero: all together, and then
// leaving one or two of them long.
fn check_every_size<F: Format>(seed: u64) {
  var rng = random.new(seed)
  drawn = List.filled_by(3, _ => (1 + rng.below(most_steps<F>())) * (2 * rng.below(2) - 1))
  for halvings in 0..F.bits {
    for long in 0..3 {
      var steps = copy drawn
      for edit count in steps[long..] { count = count.sign() * (count.abs() >> halvings) }
      rng.shuffle(edit steps)
      check_length<F>(steps)
      check_length<F>(steps[..2])
    }
  }
}

test "a 16.16 length is right at every size, whatever the scalar does on overflow" (seed: u64) {
  check_every_size<Panicking>(seed)
  check_every_size<Saturating>(seed)
  check_every_size<Wrapping>(seed)
}

test "so is a length with that step and 64 bits" (seed: u64) { check_every_size<Wide>(seed) }

// Equal coordinates have the largest squares for their size, and these include the range's ends.
fn check_diagonals<F: Format>() {
  var size = most_steps<F>()
  while size > 0 {
    check_length<F>([0, -size])
    check_length<F>([size, size])
    check_length<F>([size, -size, size])
    size -= size.ceil_div(16)
  }
}

test "a length is right along the axes and the diagonals" {
  check_diagonals<Panicking>()
  check_diagonals<Saturating>()
  check_diagonals<Wrapping>()
  check_diagonals<Wide>()
}

test "a length that the scalar can't hold panics, if that's how the scalar overflows" {
  sim.allow_panics(1)
  size = each(18919.0, 32767.0)
  vector = solid<Panicking>(size, -size, size).from_origin()
  expect tasks.isolated(() => vector.length()) fails tasks.StopReport { .. }
}

test "a distance that wraps to the least number isn't taken for zero" {
  expect flat<Wrapping>(-16384, 0).distance_to(flat(16384, 0)) == Number<Wrapping>(-32768)
  expect solid<Wrapping>(0, -32768, -32768).from_origin().length() == Number<Wrapping>(-32768)
  check_length<Saturating>([0, -0x8000_0000])
}

type RoundingUp {}

RoundingUp is Format { rounding = :up }

test "a tiny vector is measured with a scalar that rounds away from zero" {
  tiny = Vector2<Number<RoundingUp>, Page>(Number { steps: 3 }, Number { steps: 4 })
  expect tiny.length().steps == 5
}

test "a 16.16 length is right at every size, if the scalar rounds away from zero" (seed: u64) {
  check_every_size<RoundingUp>(seed)
}

test "a length is right with other steps and widths" (seed: u64) {
  check_every_size<Split<Panicking, 8, 8>>(seed)
  check_every_size<Split<Panicking, 32, 32>>(seed)
  check_every_size<Thousandths>(seed)
}

// Its largest number is 63 steps, and 8 steps or more is too long to square.
type Tiny = Split<Panicking, 4, 3>

test "in a tiny format, every long length that fits is the true one, rounded down" {
  for x in 0..64 {
    for y in 0..64 {
      for z in 8..64 {
        exact = (x * x + y * y + z * z).isqrt()
        vector =
          Vector3<Number<Tiny>, Page>(Number { steps: x }, Number { steps: y }, Number { steps: z })
        if exact < 64 { expect vector.length().steps == exact }
      }
    }
  }
}

fn loose_length(x: F64, y: F64) -> F64 {
  Vector2<Loose, Page>(Loose { value: x }, Loose { value: y }).length().value
}

test "a user's float that passes for fixed point is still measured" {
  for power in -300..=300 {
    size = 10.0.powi(power)
    expect loose_length(5 * size, -12 * size).is_near(13 * size, 2e-9 + 1e-13 * size)
  }

  expect loose_length(1e6, F64.infinity()) == F64.infinity()
  expect loose_length(1e6, F64.nan()).is_nan()
}
