// What rounding does to one row operation, and to the determinant, on plain numbers.
import ../../geometry { Estimate }

pub spec data Triple { x: F64, y: F64, z: F64 }

pub spec fn Triple.is_within(self, limit: F64) -> Bool {
  @x.abs() <= limit and @y.abs() <= limit and @z.abs() <= limit
}

pub spec fn Triple.dot(self, other: Triple) -> F64 { @x * other.x + @y * other.y + @z * other.z }

pub spec fn Triple.over(self, divisor: F64) -> Triple {
  Triple { x: @x / divisor, y: @y / divisor, z: @z / divisor }
}

pub spec fn Triple.minus(self, factor: F64, other: Triple) -> Triple {
  Triple { x: @x - factor * other.x, y: @y - factor * other.y, z: @z - factor * other.z }
}

// Limits on the size of an entry of `left` and its error, on an entry of `right`, and on the gap
// between `left` and `right` times the input.
pub spec data Limits { entry: F64, error: F64, right: F64, gap: F64 }

pub spec fn Limits.are_modest(self) -> Bool {
  1 <= @entry <= 5 and 1e-14 <= @error <= 1e-7 and 1 <= @right <= 1e6 and 0 <= @gap <= 1e-7
}

pub spec fn Limits.allow(self, estimate: Estimate<F64>) -> Bool {
  estimate.value.abs() <= @entry and 0 <= estimate.error <= @error
}

pub spec fn Limits.allow_pivot(self, pivot: F64) -> Bool { 1e-5 <= pivot.abs() <= @entry }

// The limits on the pivot's row, once it's been divided by the pivot.
pub spec fn Limits.of_pivot_row(self, pivot: F64) -> Limits {
  Limits {
    entry: 1.02,
    error: 2.2 * @error / pivot.abs(),
    right: 1.01 * @right / pivot.abs(),
    gap: (1.01 * @gap + 4e-15 * @right) / pivot.abs(),
  }
}

// The limits on every row, once the pivot's row has been subtracted from the others.
pub spec fn Limits.after(self, pivot: F64) -> Limits {
  divided = @of_pivot_row(pivot)
  Limits {
    entry: 2.1 * @entry,
    error: 2.3 * @entry * divided.error,
    right: 2.05 * @entry * divided.right,
    gap: 2.05 * @entry * (divided.gap + 5e-15 * divided.right),
  }
}

pub proof fn dividing_an_estimate(limits: Limits, entry: Estimate<F64>, pivot: Estimate<F64>) {
  require limits.are_modest(),
    limits.allow(entry),
    limits.allow(pivot),
    limits.allow_pivot(pivot.value)
  require entry.value.abs() <= 1.01 * pivot.value.abs()

  spec ratio = entry.value / pivot.value

  claim limits.of_pivot_row(pivot.value).allow(entry.over(pivot)) by {
    prove ratio.abs() <= 1.02
    prove identical(geometry.magnitude(pivot.value), pivot.value.abs())
    error_of_a_quotient(
      limits.error,
      entry.error,
      pivot.error,
      pivot.value.abs(),
      geometry.magnitude(ratio),
      rounding(ratio),
    )
  }
}

pub spec fn rounding(x: F64) -> F64 { max(x.abs() * F64.epsilon(), F64.smallest_normal()) }

pub proof fn rounding_is_small(x: F64) {
  require x.abs() <= 11

  claim 0 <= rounding(x) <= 2.5e-15
  claim if x.abs() <= 1.02 { rounding(x) <= 2.3e-16 }
}

proof fn error_of_a_quotient(
  most: F64,
  top: F64,
  bottom: F64,
  pivot: F64,
  ratio: F64,
  rounded: F64,
) {
  require 1e-14 <= most <= 1e-7, 0 <= top <= most, 0 <= bottom <= most
  require 1e-5 <= pivot <= 5, 0 <= ratio <= 1.02, 0 <= rounded <= 2.3e-16

  claim 0 <= (top + bottom * ratio) / (pivot - bottom) + rounded <= 2.2 * most / pivot
}

pub proof fn subtracting_an_estimate(
  limits: Limits,
  pivot: F64,
  entry: Estimate<F64>,
  factor: Estimate<F64>,
  ratio: Estimate<F64>,
) {
  require limits.are_modest(), limits.allow(entry), limits.allow(factor), limits.allow_pivot(pivot)
  require limits.of_pivot_row(pivot).allow(ratio)

  spec product = factor.value * ratio.value

  claim limits.after(pivot).allow(entry.minus(factor.times(ratio))) by {
    the_pivot_row_is_no_worse(limits, pivot)
    prove product.abs() <= 5.2 and (entry.value - product).abs() <= 2.1 * limits.entry
    rounding_is_small(entry.value - product)
    error_of_a_difference(
      limits,
      limits.of_pivot_row(pivot).error,
      Triple { x: entry.error, y: factor.error, z: ratio.error },
      geometry.magnitude(factor.value),
      geometry.magnitude(ratio.value),
      rounding(product),
      rounding(entry.value - product),
    )
  }
}

proof fn error_of_a_difference(
  limits: Limits,
  most: F64,
  errors: Triple,
  factor: F64,
  ratio: F64,
  first: F64,
  second: F64,
) {
  require limits.are_modest(), 0 <= most <= 0.03, 2.19 * limits.error <= limits.entry * most
  require 0 <= errors.x <= limits.error, 0 <= errors.y <= limits.error, 0 <= errors.z <= most
  require 0 <= factor <= limits.entry,
    0 <= ratio <= 1.02,
    0 <= first <= 2.5e-15,
    0 <= second <= 2.5e-15

  spec product = errors.y * (ratio + errors.z) + errors.z * factor + first

  claim 0 <= errors.x + product + second <= 2.3 * limits.entry * most
}

pub proof fn dividing_a_number(limits: Limits, pivot: F64, number: F64) {
  require limits.are_modest(), limits.allow_pivot(pivot), number.abs() <= limits.right

  claim (number / pivot).abs() <= limits.of_pivot_row(pivot).right
}

pub proof fn subtracting_a_number(
  limits: Limits,
  pivot: F64,
  number: F64,
  factor: F64,
  ratio: F64,
) {
  require limits.are_modest(), limits.allow_pivot(pivot), number.abs() <= limits.right
  require factor.abs() <= limits.entry,
    ratio.abs() <= limits.of_pivot_row(pivot).right,
    ratio.abs() <= 1e12

  claim (number - factor * ratio).abs() <= limits.after(pivot).right
}

pub proof fn dividing_keeps_the_gap(
  limits: Limits,
  pivot: F64,
  row: Triple,
  column: Triple,
  entry: F64,
) {
  require limits.are_modest(),
    limits.allow_pivot(pivot),
    row.is_within(limits.right),
    column.is_within(1)
  require entry.abs() <= 5, (row.dot(column) - entry).abs() <= limits.gap

  claim (row.over(pivot).dot(column) - entry / pivot).abs() <= limits.of_pivot_row(pivot).gap by {
    cases pivot < 0
  }
}

pub proof fn subtracting_keeps_the_gap(
  limits: Limits,
  pivot: F64,
  column: Triple,
  row: Triple,
  entry: F64,
  factor: F64,
  pivot_row: Triple,
  ratio: F64,
) {
  spec divided = limits.of_pivot_row(pivot)

  require limits.are_modest(),
    limits.allow_pivot(pivot),
    column.is_within(1),
    factor.abs() <= limits.entry
  require row.is_within(limits.right),
    entry.abs() <= limits.entry,
    (row.dot(column) - entry).abs() <= limits.gap
  require pivot_row.is_within(divided.right),
    ratio.abs() <= 1.02,
    (pivot_row.dot(column) - ratio).abs() <= divided.gap

  claim (row.minus(factor, pivot_row).dot(column) - (entry - factor * ratio)).abs()
      <= limits.after(pivot).gap by {
    gaps_combine(limits, divided, column, row, entry, factor, pivot_row, ratio)
  }
}

proof fn gaps_combine(
  limits: Limits,
  divided: Limits,
  column: Triple,
  row: Triple,
  entry: F64,
  factor: F64,
  pivot_row: Triple,
  ratio: F64,
) {
  require limits.are_modest(), 0.2 <= divided.right <= 1e12, 0 <= divided.gap <= 1
  require limits.right <= limits.entry * divided.right, limits.gap <= limits.entry * divided.gap
  require column.is_within(1), factor.abs() <= limits.entry
  require row.is_within(limits.right),
    entry.abs() <= limits.entry,
    (row.dot(column) - entry).abs() <= limits.gap
  require pivot_row.is_within(divided.right),
    ratio.abs() <= 1.02,
    (pivot_row.dot(column) - ratio).abs() <= divided.gap

  spec gap = (row.minus(factor, pivot_row).dot(column) - (entry - factor * ratio)).abs()

  claim gap <= 2.05 * limits.entry * (divided.gap + 5e-15 * divided.right)
}

pub proof fn the_pivot_row_is_no_worse(limits: Limits, pivot: F64) {
  require limits.are_modest(), limits.allow_pivot(pivot)

  spec divided = limits.of_pivot_row(pivot)
  spec after = limits.after(pivot)

  claim divided.entry <= after.entry
  claim divided.error <= after.error and divided.error <= 0.03
  claim divided.right <= after.right and divided.right <= 1e12
  claim divided.gap <= after.gap
}

pub spec fn determinant2(a: F64, b: F64, c: F64, d: F64) -> F64 { a * d - b * c }

pub spec fn determinant3(a: Triple, b: Triple, c: Triple) -> F64 {
  a.x * (b.y * c.z - b.z * c.y) - a.y * (b.x * c.z - b.z * c.x) + a.z * (b.x * c.y - b.y * c.x)
}

// Eliminating a row and a column divides the determinant by their pivot.
pub proof fn condensing2(a: F64, b: F64, c: F64, d: F64) {
  require 1e-5 <= a.abs() <= 5, b.abs() <= 5, c.abs() <= 5, d.abs() <= 5, b.abs() <= 1.01 * a.abs()

  claim (d - c * (b / a)).abs() <= 100
  claim ((d - c * (b / a)) * a - determinant2(a, b, c, d)).abs() <= 1e-7
}

pub proof fn condensing3(a: Triple, b: Triple, c: Triple) {
  require a.is_within(1), b.is_within(1), c.is_within(1), a.x.abs() >= 1e-5
  require (a.y / a.x).abs() <= 1.02, (a.z / a.x).abs() <= 1.02

  spec top = b.minus(b.x, a.over(a.x))
  spec bottom = c.minus(c.x, a.over(a.x))

  claim determinant2(top.y, top.z, bottom.y, bottom.z).abs() <= 100
  claim (determinant2(top.y, top.z, bottom.y, bottom.z) * a.x - determinant3(a, b, c)).abs() <= 1e-7
}

pub proof fn swapping2(a: F64, b: F64, c: F64, d: F64) {
  require a.abs() <= 5, b.abs() <= 5, c.abs() <= 5, d.abs() <= 5

  spec least = determinant2(a, b, c, d).abs() - 1e-7

  claim determinant2(a, b, c, d).abs() >= least
  claim determinant2(b, a, d, c).abs() >= least
  claim determinant2(c, d, a, b).abs() >= least
  claim determinant2(d, c, b, a).abs() >= least
}

// The same numbers, with the one at `at` swapped to the front.
pub spec fn Triple.led_by(self, at: Int) -> Triple {
  match at {
    0 => self
    1 => Triple { x: @y, y: @x, z: @z }
    else => Triple { x: @z, y: @y, z: @x }
  }
}

pub proof fn swapping3(a: Triple, b: Triple, c: Triple, column: Int) {
  require a.is_within(1), b.is_within(1), c.is_within(1), 0 <= column < 3

  spec least = determinant3(a, b, c).abs() - 1e-7
  spec top = a.led_by(column)
  spec middle = b.led_by(column)
  spec bottom = c.led_by(column)

  claim determinant3(top, middle, bottom).abs() >= least
      and determinant3(middle, top, bottom).abs() >= least
      and determinant3(bottom, middle, top).abs() >= least by {
    swapping_negates(top, middle, bottom)
    negating_twice(
      determinant3(a, b, c),
      determinant3(top, middle, bottom),
      determinant3(middle, top, bottom),
    )
    negating_twice(
      determinant3(a, b, c),
      determinant3(top, middle, bottom),
      determinant3(bottom, middle, top),
    )
  }
}

spec fn is_negation(one: F64, other: F64) -> Bool {
  one.abs() <= 7 and other.abs() <= 7 and (one + other).abs() <= 1e-9
}

proof fn swapping_negates(a: Triple, b: Triple, c: Triple) {
  require a.is_within(1), b.is_within(1), c.is_within(1)

  claim is_negation(determinant3(a, b, c), determinant3(b, a, c))
  claim is_negation(determinant3(a, b, c), determinant3(c, b, a))
  claim is_negation(determinant3(a, b, c), determinant3(a.led_by(1), b.led_by(1), c.led_by(1)))
  claim is_negation(determinant3(a, b, c), determinant3(a.led_by(2), b.led_by(2), c.led_by(2)))
}

proof fn negating_twice(first: F64, second: F64, third: F64) {
  require identical(first, second) or is_negation(first, second), is_negation(second, third)

  claim second.abs() >= first.abs() - 1e-7 and third.abs() >= first.abs() - 1e-7
}

pub proof fn equal_entries_have_equal_gaps(product: F64, one: F64, other: F64, gap: F64) {
  require one == other, (product - one).abs() <= gap

  claim (product - other).abs() <= gap
}

// The columns that the code doesn't update are what the same arithmetic would have made them.
pub proof fn cleared_columns_need_no_work(number: F64, other: F64) {
  require number.abs() <= 5, other.abs() <= 5

  claim if number != 0 { number / number == 1.0 and 0.0 / number == 0.0 }
  claim if other == 0 { 0.0 - number * other == 0.0 and 1.0 - number * other == 1.0 }
  claim number - number * 1.0 == 0.0
}
