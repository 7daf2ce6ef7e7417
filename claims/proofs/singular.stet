// Shows that F64's elimination runs out of pivots.
import ../../geometry { Elimination, Estimate }
import ./float_order { sums_keep_order }
import ./swaps { Work, exchanged, is_swapped, swapping_moves_entries }
import ../inverses { Matrix, is_start, starting_scales_each_row }
import ../terms { is_zero_or_ordinary }

// These are worded so that a NaN meets them, since nothing here is known to stay finite.
spec fn is_void(x: F64) -> Bool { not (x.abs() > 0) }

spec fn has_no_negative_errors<n>(work: Work<n>, step: Int) -> Bool {
  require 0 <= step

  every r in 0..n {
    every c in step..n { not (work.left[r][c].error < 0) }
  }
}

// The input's column `axis` is still waiting for a pivot, and has nothing that could be one.
spec fn is_stuck<n>(work: Work<n>, step: Int, axis: Int) -> Bool {
  require 0 <= step, 0 <= axis < n

  place = work.places[axis]
  step <= place < n
    and has_no_negative_errors(work, step)
    and every r in 0..n { is_void(work.left[r][place].value) }
}

spec fn has_zero_line<n>(rows: Matrix<n>, at: Int) -> Bool {
  require 0 <= at < n

  (rows[0][at] == 0 and rows[1][at] == 0 and rows[n - 1][at] == 0)
    or (rows[at][0] == 0 and rows[at][1] == 0 and rows[at][n - 1] == 0)
}

pub proof fn zero_lines_are_refused<n>(rows: Matrix<n>, at: Int) {
  require 0 <= at < n

  claim if has_zero_line(rows, at) { not (geometry.inverted(rows) succeeds) } by {
    if (every r in 0..n { rows[r][at] == 0 }) {
      a_zero_column_is_refused(rows, at)
    } else {
      prove geometry.largest_magnitude(rows[at]) == 0
    }
  }
}

proof fn a_zero_column_is_refused<n>(rows: Matrix<n>, axis: Int) {
  require 0 <= axis < n, every r in 0..n { rows[r][axis] == 0 }

  claim not (geometry.inverted(rows) succeeds) by {
    if geometry.row_scales(rows) returns scales {
      start = Elimination<F64, n>.start(rows, scales)
      a_zero_column_starts_stuck(rows, scales, start, axis)
      being_stuck_never_finishes(start, axis)
    }
  }
}

proof fn a_zero_column_starts_stuck<n>(
  rows: Matrix<n>,
  scales: [F64; n],
  start: Work<n>,
  axis: Int,
) {
  require 0 <= axis < n, is_start(rows, scales, start), every r in 0..n { rows[r][axis] == 0 }

  claim is_stuck(start, 0, axis) by {
    prove every r in 0..n { is_void(start.left[r][axis].value) } by {
      dividing_nothing(rows[r][axis], scales[r])
    }
  }
}

proof fn being_stuck_never_finishes<n>(start: Work<n>, axis: Int) {
  require 0 <= axis < n, is_stuck(start, 0, axis)

  claim not (start.finished() succeeds) by {
    // The column is still waiting after every step, but after the last there's nowhere to wait.
    a_step_stays_stuck(start, 0, axis)
    if start.advanced(0) returns one {
      a_step_stays_stuck(one, 1, axis)
      if n == 3 and one.advanced(1) returns two { a_step_stays_stuck(two, 2, axis) }
    }
  }
}

proof fn a_step_stays_stuck<n>(work: Work<n>, step: Int, axis: Int) {
  require 0 <= step < n, 0 <= axis < n, is_stuck(work, step, axis)

  claim if work.advanced(step) returns next { is_stuck(next, step + 1, axis) } by {
    if work.find_pivot(step) is some((row, column)) {
      swapped = work.swapped(step, row, column)
      swapping_moves_entries(work, step, row, column)
      swapping_stays_stuck(work, swapped, step, row, column, axis)
      eliminating_stays_stuck(swapped, step, axis)
    }
  }
}

proof fn swapping_stays_stuck<n>(
  before: Work<n>,
  after: Work<n>,
  step: Int,
  row: Int,
  column: Int,
  axis: Int,
) {
  require 0 <= step <= row < n, step <= column < n, 0 <= axis < n
  require is_swapped(before, after, step, row, column), is_stuck(before, step, axis)

  claim is_stuck(after, step, axis)
}

proof fn eliminating_stays_stuck<n>(work: Work<n>, step: Int, axis: Int) {
  require 0 <= step < n,
    0 <= axis < n,
    is_stuck(work, step, axis),
    work.left[step][step].is_clear_of_zero()

  spec after = work.eliminated(step)
  spec pivot = work.left[step][step]

  claim is_stuck(after, step + 1, axis) by {
    place = work.places[axis]
    a_pivot_exceeds_its_error(pivot)
    prove every r in 0..n { is_void(after.left[r][place].value) } by {
      subtracting_nothing(
        work.left[r][place].value,
        work.left[r][step].value,
        work.left[step][place].value / pivot.value,
      )
    }

    prove every r in 0..n {
      every c in step + 1..n { not (after.left[r][c].error < 0) }
    } by {
      dividing_keeps_errors_positive(work.left[step][c], pivot)
      subtracting_keeps_errors_positive(
        work.left[r][c],
        work.left[r][step],
        work.left[step][c].over(pivot),
      )
    }
  }
}

proof fn dividing_nothing(nothing: F64, divisor: F64) {
  require is_void(nothing)

  claim is_void(nothing / divisor)
}

proof fn subtracting_nothing(nothing: F64, factor: F64, other: F64) {
  require is_void(nothing), is_void(other)

  claim is_void(nothing - factor * other)
}

proof fn rounding_is_not_negative(x: F64) { claim not (Estimate<F64>.rounded(x).error < 0) }

proof fn a_pivot_exceeds_its_error(pivot: Estimate<F64>) {
  require pivot.is_clear_of_zero(), not (pivot.error < 0)

  claim not is_void(pivot.value) and geometry.magnitude(pivot.value) - pivot.error > 0
}

proof fn dividing_keeps_errors_positive(entry: Estimate<F64>, pivot: Estimate<F64>) {
  require not (entry.error < 0),
    not (pivot.error < 0),
    geometry.magnitude(pivot.value) - pivot.error > 0

  claim not (entry.over(pivot).error < 0) by {
    prove not (geometry.magnitude(entry.value / pivot.value) < 0)
    rounding_is_not_negative(entry.value / pivot.value)
  }
}

proof fn subtracting_keeps_errors_positive(
  entry: Estimate<F64>,
  factor: Estimate<F64>,
  ratio: Estimate<F64>,
) {
  require not (entry.error < 0), not (factor.error < 0), not (ratio.error < 0)

  claim not (entry.minus(factor.times(ratio)).error < 0)
}

spec fn is_flat(a: F64, b: F64, c: F64, d: F64) -> Bool {
  is_zero_or_ordinary(a)
    and is_zero_or_ordinary(b)
    and is_zero_or_ordinary(c)
    and is_zero_or_ordinary(d)
    and a * d == b * c
}

pub proof fn flat_planes_are_refused(rows: Matrix<2>) {
  claim if has_zero_line(rows, 0)
      or has_zero_line(rows, 1)
      or is_flat(rows[0][0], rows[0][1], rows[1][0], rows[1][1]) {
    not (geometry.inverted(rows) succeeds)
  } by {
    // Without a line of zeros, a determinant of zero means that no entry is zero.
    zero_lines_are_refused(rows, 0)
    zero_lines_are_refused(rows, 1)
    if not has_zero_line(rows, 0) and not has_zero_line(rows, 1) {
      zeros_come_in_lines(rows[0][0], rows[0][1], rows[1][0], rows[1][1])
      a_flat_plane_is_refused(rows)
    }
  }
}

proof fn zeros_come_in_lines(a: F64, b: F64, c: F64, d: F64) {
  require is_flat(a, b, c, d)

  claim (a == 0 or d == 0) == (b == 0 or c == 0) by { cases a == 0, b == 0, c == 0, d == 0 }
}

// In a plane there's only one subtraction, and what's left of it is all rounding.
proof fn a_flat_plane_is_refused(rows: Matrix<2>) {
  require every r in 0..2 {
    every c in 0..2 { 1e-9 <= rows[r][c].abs() <= 1e9 }
  }

  require rows[0][0] * rows[1][1] == rows[0][1] * rows[1][0]

  claim not (geometry.inverted(rows) succeeds) by {
    if geometry.row_scales(rows) returns scales {
      start = Elimination<F64, 2>.start(rows, scales)
      starting_scales_each_row(rows, scales)
      prove 1e-9 <= scales[0] <= 1e9, 1e-9 <= scales[1] <= 1e9
      if start.find_pivot(0) is some((row, column)) {
        swapped = start.swapped(0, row, column)
        swapping_moves_entries(start, 0, row, column)
        a = rows[row][column]
        b = rows[row][1 - column]
        c = rows[1 - row][column]
        d = rows[1 - row][1 - column]
        swapping_keeps_it_flat(rows, row, column)
        prove identical(swapped.left[0][0], scaled(a, scales[row])),
          identical(swapped.left[0][1], scaled(b, scales[row]))
        prove identical(swapped.left[1][0], scaled(c, scales[1 - row])),
          identical(swapped.left[1][1], scaled(d, scales[1 - row]))
        only_rounding_is_left(a, b, c, d, scales[row], scales[1 - row])
        last = swapped.eliminated(0)
        prove geometry.is_eliminated_row(swapped, last, 0, 1)
        prove not last.left[1][1].is_clear_of_zero()
        prove last.find_pivot(1) is none
      }

      prove not (start.finished() succeeds)
    }
  }
}

proof fn swapping_keeps_it_flat(rows: Matrix<2>, row: Int, column: Int) {
  require 0 <= row < 2, 0 <= column < 2, rows[0][0] * rows[1][1] == rows[0][1] * rows[1][0]

  claim rows[row][column] * rows[1 - row][1 - column]
      == rows[row][1 - column] * rows[1 - row][column] by {
    prove identical(rows[0][0] * rows[1][1], rows[1][1] * rows[0][0])
    prove identical(rows[0][1] * rows[1][0], rows[1][0] * rows[0][1])
  }
}

spec fn scaled(x: F64, scale: F64) -> Estimate<F64> { Estimate<F64>.rounded(x / scale) }

proof fn only_rounding_is_left(a: F64, b: F64, c: F64, d: F64, upper: F64, lower: F64) {
  require 1e-9 <= a.abs() <= 1e9,
    1e-9 <= b.abs() <= 1e9,
    1e-9 <= c.abs() <= 1e9,
    1e-9 <= d.abs() <= 1e9
  require 1e-9 <= upper <= 1e9,
    1e-9 <= lower <= 1e9,
    a * d == b * c,
    scaled(a, upper).is_clear_of_zero()

  spec ratio = scaled(b, upper).over(scaled(a, upper))

  claim not scaled(d, lower).minus(scaled(c, lower).times(ratio)).is_clear_of_zero() by {
    rounding_is_not_negative(a / upper)
    rounding_is_not_negative(b / upper)
    rounding_is_not_negative(c / lower)
    a_pivot_exceeds_its_error(scaled(a, upper))
    dividing_keeps_errors_positive(scaled(b, upper), scaled(a, upper))
    a_product_has_its_own_rounding(scaled(c, lower), ratio)
    the_two_sides_agree(a, b, c, d, upper, lower)
    near_equals_cancel(d / lower, scaled(c, lower).times(ratio))
  }
}

proof fn a_product_has_its_own_rounding(factor: Estimate<F64>, ratio: Estimate<F64>) {
  require not (factor.error < 0), not (ratio.error < 0)

  spec product = factor.times(ratio)

  claim not (product.error < Estimate<F64>.rounded(product.value).error) by {
    prove not (geometry.magnitude(factor.value) < 0), not (geometry.magnitude(ratio.value) < 0)
    prove not (factor.error * (geometry.magnitude(ratio.value) + ratio.error)
        + ratio.error * geometry.magnitude(factor.value)
      < 0)
  }
}

spec fn is_nearly(x: F64, y: F64) -> Bool {
  1e-19 <= x.abs() <= 1e19 and y.abs() <= 1e20 and (x - y).abs() <= 1.6e-15 * x.abs()
}

proof fn the_two_sides_agree(a: F64, b: F64, c: F64, d: F64, upper: F64, lower: F64) {
  require 1e-9 <= a.abs() <= 1e9,
    1e-9 <= b.abs() <= 1e9,
    1e-9 <= c.abs() <= 1e9,
    1e-9 <= d.abs() <= 1e9
  require 1e-9 <= upper <= 1e9, 1e-9 <= lower <= 1e9, a * d == b * c

  claim is_nearly(d / lower, c / lower * (b / upper / (a / upper))) by {
    cases a < 0, b < 0, c < 0, d < 0
    other = c / lower * (b / upper / (a / upper))
    prove (other - b * c / a / lower).abs() <= 1e-15 * (b * c / a / lower).abs()
    prove (a * d / a / lower - d / lower).abs() <= 5e-16 * (d / lower).abs()
    prove identical(a * d, b * c)
  }
}

proof fn near_equals_cancel(x: F64, other: Estimate<F64>) {
  require is_nearly(x, other.value), not (other.error < Estimate<F64>.rounded(other.value).error)

  claim not Estimate<F64>.rounded(x).minus(other).is_clear_of_zero() by {
    left = Estimate<F64>.rounded(x).minus(other)
    ours = Estimate<F64>.rounded(x).error
    theirs = Estimate<F64>.rounded(other.value).error
    least = ours + theirs
    rounding_is_not_negative(left.value)
    prove 0 <= ours <= 1e5 and 0 <= theirs <= 1e5
    the_margin_covers_it(x, other.value, ours, theirs)
    if not left.error.is_nan() {
      prove other.error >= theirs
      prove ours + other.error >= least
      prove left.error >= ours + other.error
      sums_keep_order(least, left.error, least, left.error)
      sums_keep_order(
        least + least,
        left.error + left.error,
        least + least,
        left.error + left.error,
      )
    }
  }
}

proof fn the_margin_covers_it(x: F64, y: F64, ours: F64, theirs: F64) {
  require is_nearly(x, y),
    x.abs() * F64.epsilon() <= ours <= 1e5,
    y.abs() * F64.epsilon() <= theirs <= 1e5

  spec least = ours + theirs

  claim (x - y).abs() <= least + least + (least + least)
}
