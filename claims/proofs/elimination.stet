// Shows that F64's elimination stays accurate, if the determinant is clear of zero.
//
// At each step, `right` times the input is nearly `left`. Dividing by a small pivot widens that
// gap, but it makes the determinant of what's left larger in the same proportion. So the limits are
// multiples of that determinant, which ends at 1.
import ../../geometry { Estimate }
import ./row_operations { Limits, Triple, determinant2, determinant3 }
import ./swaps { Work, exchanged, is_swapped, swapping_moves_entries }

// A row of two numbers repeats its last, which a column of two then multiplies by zero.
pub spec fn row_of<n>(row: [F64; n]) -> Triple { Triple { x: row[0], y: row[1], z: row[n - 1] } }

pub spec fn column_of<n>(work: Work<n>, c: Int) -> Triple {
  require 0 <= c < n

  Triple {
    x: work.left[0][c].value,
    y: work.left[1][c].value,
    z: if n == 3 { work.left[n - 1][c].value } else { 0.0 },
  }
}

spec fn values_of<n>(row: [Estimate<F64>; n]) -> Triple {
  Triple { x: row[0].value, y: row[1].value, z: row[n - 1].value }
}

// The determinant of the rows and columns that have no pivot yet.
pub spec fn minor<n>(work: Work<n>, step: Int) -> F64 {
  upper = work.left[n - 2]
  lower = work.left[n - 1]
  if step >= n {
    1.0
  } else if step == n - 1 {
    lower[n - 1].value
  } else if step == n - 2 {
    determinant2(upper[n - 2].value, upper[n - 1].value, lower[n - 2].value, lower[n - 1].value)
  } else {
    determinant3(values_of(work.left[0]), values_of(upper), values_of(lower))
  }
}

// An entry of `left`, as it would be if the code wrote out the columns that it has cleared.
pub spec fn entry_at<n>(work: Work<n>, step: Int, r: Int, c: Int) -> F64 {
  require 0 <= r < n, 0 <= c < n

  if c >= step { work.left[r][c].value } else if r == c { 1.0 } else { 0.0 }
}

spec fn least_minor(step: Int) -> F64 {
  if step == 0 { 9.5e-4 } else if step == 1 { 9e-4 } else { 4e-4 }
}

// Each step's limits are a little above what `Limits.after` makes of the step before.
pub spec fn limits_at(step: Int, size: F64) -> Limits {
  match step {
    0 => Limits { entry: 1, error: 1.1e-11 * size, right: 1.1e3 * size, gap: 0 }
    1 => Limits { entry: 2.1, error: 6e-11 * size, right: 2.3e3 * size, gap: 2.1e-11 * size }
    2 => Limits { entry: 4.5, error: 6.5e-10 * size, right: 1.01e4 * size, gap: 1.9e-10 * size }
    else => Limits { entry: 9.5, error: 1.5e-8 * size, right: 9.5e4 * size, gap: 2.7e-9 * size }
  }
}

pub spec fn has_valid_weights_and_places<n>(work: Work<n>) -> Bool {
  every r in 0..n {
    1e-9 <= work.weights[r] <= 1e9
      and 0 <= work.places[r] < n
      and every other in 0..n { other == r or work.places[other] != work.places[r] }
  }
}

// `start` is the work before the first step, whose `left` is the scaled input.
pub spec fn holds_at<n>(
  work: Work<n>,
  start: Work<n>,
  step: Int,
  limits: Limits,
  r: Int,
  c: Int,
) -> Bool {
  require 0 <= r < n, 0 <= c < n

  (c < step or limits.allow(work.left[r][c]))
    and work.right[r][c].abs() <= limits.right
    and 0 <= work.places[c] < n
    and (
      row_of(work.right[r]).dot(column_of(start, c)) - entry_at(work, step, r, work.places[c])
    ).abs() <= limits.gap
}

pub spec fn holds<n>(work: Work<n>, start: Work<n>, step: Int, limits: Limits) -> Bool {
  every r in 0..n {
    every c in 0..n { holds_at(work, start, step, limits, r, c) }
  }
}

pub spec fn is_on_track<n>(work: Work<n>, start: Work<n>, step: Int) -> Bool {
  size = minor(work, step).abs()
  has_valid_weights_and_places(work)
    and size >= least_minor(step)
    and holds(work, start, step, limits_at(step, size))
}

pub spec fn is_scaled<n>(start: Work<n>) -> Bool {
  every c in 0..n { column_of(start, c).is_within(1) }
}

pub proof fn a_step_stays_on_track<n>(work: Work<n>, start: Work<n>, step: Int) {
  require 0 <= step < n, is_scaled(start), is_on_track(work, start, step)

  claim is_on_track(work.advanced(step), start, step + 1) by {
    size = minor(work, step).abs()
    limits = limits_at(step, size)
    entries_are_limited(work, start, step, limits)
    minors_are_bounded(work, step)
    limits_are_modest(step, size)
    there_is_a_pivot(work, step, limits)
    if work.find_pivot(step) is some((row, column)) {
      swapped = work.swapped(step, row, column)
      the_pivot_leads_its_row(work, step, limits, row, column)
      swapping_moves_entries(work, step, row, column)
      swapping_keeps_the_limits(work, swapped, start, step, limits, row, column)
      swapping_keeps_the_minor(work, swapped, step, row, column)
      entries_are_limited(swapped, start, step, limits)
      prove every c in step..n {
        is_led_by(swapped.left[step][step].value, swapped.left[step][c].value)
      }

      eliminating_stays_on_track(swapped, start, step, size)
    }
  }
}

spec fn has_entries_within<n>(work: Work<n>, step: Int, limits: Limits) -> Bool {
  require 0 <= step

  every r in 0..n {
    every c in step..n { limits.allow(work.left[r][c]) }
  }
}

spec fn has_small_entries<n>(work: Work<n>, step: Int) -> Bool {
  require 0 <= step

  every r in 0..n {
    every c in step..n { work.left[r][c].value.abs() <= limits_at(step, 1).entry }
  }
}

proof fn entries_are_limited<n>(work: Work<n>, start: Work<n>, step: Int, limits: Limits) {
  require 0 <= step < n, holds(work, start, step, limits), limits.entry == limits_at(step, 1).entry

  claim has_entries_within(work, step, limits)

  claim has_small_entries(work, step)
}

proof fn minors_are_bounded<n>(work: Work<n>, step: Int) {
  require 0 <= step < n, has_small_entries(work, step)

  claim minor(work, step).abs() <= 9 by { cases step }
  claim if (every c in step..n { work.left[step][c].value.abs() <= 2e-5 }) {
    minor(work, step).abs() <= 3e-4
  } by {
    cases step
  }
}

proof fn limits_are_modest(step: Int, size: F64) {
  require 0 <= step < 3, least_minor(step) <= size <= 9

  claim limits_at(step, size).are_modest()
}

proof fn unclear_entries_are_tiny(limits: Limits, entry: Estimate<F64>) {
  require limits.are_modest(), limits.allow(entry)

  claim entry.is_clear_of_zero() or entry.value.abs() <= 1e-6
}

proof fn there_is_a_pivot<n>(work: Work<n>, step: Int, limits: Limits) {
  require 0 <= step < n, limits.are_modest(), has_entries_within(work, step, limits)
  require has_small_entries(work, step), minor(work, step).abs() >= 4e-4

  claim work.find_pivot(step) is not none by {
    minors_are_bounded(work, step)
    prove every c in step..n {
      work.left[step][c].is_clear_of_zero() or work.left[step][c].value.abs() <= 2e-5
    } by {
      unclear_entries_are_tiny(limits, work.left[step][c])
    }
  }
}

// An entry may be larger than its row's pivot only by rounding, or if both are tiny.
spec fn is_led_by(pivot: F64, entry: F64) -> Bool {
  entry.abs() <= 1e-6 or entry.abs() <= 1.005 * pivot.abs()
}

proof fn the_pivot_leads_its_row<n>(
  work: Work<n>,
  step: Int,
  limits: Limits,
  row: Int,
  column: Int,
) {
  require 0 <= step < n, limits.are_modest(), has_entries_within(work, step, limits)
  require has_valid_weights_and_places(work), work.find_pivot(step) == (row, column)

  claim step <= row < n and step <= column < n
  claim every c in step..n {
    is_led_by(work.left[row][column].value, work.left[row][c].value)
  } by {
    floats_are_ordered()
    unclear_entries_are_tiny(limits, work.left[row][c])
    prove limits.allow(work.left[row][column])
    prove 1e-9 <= work.weights[row] <= 1e9
    if work.left[row][c].is_clear_of_zero() {
      prove not (work.weighted(row, column) < work.weighted(row, c))
      weights_cancel(work.weights[row], work.left[row][column].value, work.left[row][c].value)
    }
  }
}

proof fn floats_are_ordered() { claim geometry.is_ordered<F64>() }

proof fn weights_cancel(weight: F64, pivot: F64, entry: F64) {
  require 1e-9 <= weight <= 1e9, pivot.abs() <= 5, entry.abs() <= 5

  claim is_led_by(pivot, entry)
    or geometry.magnitude(pivot) * weight < geometry.magnitude(entry) * weight
}

proof fn swapping_keeps_the_limits<n>(
  before: Work<n>,
  after: Work<n>,
  start: Work<n>,
  step: Int,
  limits: Limits,
  row: Int,
  column: Int,
) {
  require 0 <= step <= row < n, step <= column < n, is_swapped(before, after, step, row, column)
  require has_valid_weights_and_places(before), holds(before, start, step, limits)

  claim has_valid_weights_and_places(after)
  claim every r in 0..n {
    every c in 0..n { holds_at(after, start, step, limits, r, c) }
  } by {
    was = exchanged(r, step, row)
    prove holds_at(before, start, step, limits, was, c)
    prove holds_at(before, start, step, limits, was, exchanged(c, step, column))
    prove identical(
      entry_at(after, step, r, after.places[c]),
      entry_at(before, step, was, before.places[c]),
    )
  }
}

proof fn swapping_keeps_the_minor<n>(
  before: Work<n>,
  after: Work<n>,
  step: Int,
  row: Int,
  column: Int,
) {
  require 0 <= step <= row < n, step <= column < n, is_swapped(before, after, step, row, column)
  require has_small_entries(before, step)

  claim minor(after, step).abs() >= minor(before, step).abs() - 1e-7 by {
    upper = before.left[n - 2]
    lower = before.left[n - 1]
    if step == n - 2 {
      row_operations.swapping2(
        upper[n - 2].value,
        upper[n - 1].value,
        lower[n - 2].value,
        lower[n - 1].value,
      )
      cases row, column
    } else if step == n - 3 {
      row_operations.swapping3(
        values_of(before.left[0]),
        values_of(upper),
        values_of(lower),
        column,
      )
      prove every r in 0..n {
        identical(
          values_of(after.left[r]),
          values_of(before.left[exchanged(r, 0, row)]).led_by(column),
        )
      } by {
        cases column
      }

      cases row
    }
  }
}

proof fn eliminating_stays_on_track<n>(work: Work<n>, start: Work<n>, step: Int, size: F64) {
  spec limits = limits_at(step, size)
  spec pivot = work.left[step][step].value

  require 0 <= step < n,
    is_scaled(start),
    has_valid_weights_and_places(work),
    holds(work, start, step, limits)
  require least_minor(step) <= size <= 9, minor(work, step).abs() >= size - 1e-7
  require every c in step..n { is_led_by(pivot, work.left[step][c].value) }

  claim is_on_track(work.eliminated(step), start, step + 1) by {
    after = work.eliminated(step)
    limits_are_modest(step, size)
    entries_are_limited(work, start, step, limits)
    minors_are_bounded(work, step)
    prove limits.allow_pivot(pivot)
    prove every c in step..n { work.left[step][c].value.abs() <= 1.01 * pivot.abs() }
    eliminating_divides_the_minor(work, after, step)
    next_size = minor(after, step + 1).abs()
    the_limits_keep_up(step, size, pivot, minor(work, step), minor(after, step + 1))
    prove every r in 0..n {
      every c in 0..n {
        holds_at(after, start, step + 1, limits_at(step + 1, next_size), r, c)
      }
    } by {
      eliminating_keeps_the_limits(work, after, start, step, limits, r, c)
    }
  }
}

spec fn is_eliminated<n>(before: Work<n>, after: Work<n>, step: Int) -> Bool {
  require 0 <= step < n

  after.places == before.places
    and every r in 0..n { geometry.is_eliminated_row(before, after, step, r) }
}

spec fn has_a_good_pivot<n>(work: Work<n>, step: Int) -> Bool {
  require 0 <= step < n

  pivot = work.left[step][step].value
  pivot.abs() >= 1e-5
    and every c in step..n { work.left[step][c].value.abs() <= 1.01 * pivot.abs() }
}

proof fn eliminating_divides_the_minor<n>(before: Work<n>, after: Work<n>, step: Int) {
  require 0 <= step < n,
    is_eliminated(before, after, step),
    has_a_good_pivot(before, step),
    has_small_entries(before, step)

  claim minor(after, step + 1).abs() <= 100
      and (minor(after, step + 1) * before.left[step][step].value - minor(before, step)).abs()
        <= 1e-7 by {
    upper = before.left[n - 2]
    lower = before.left[n - 1]
    prove geometry.is_eliminated_row(before, after, step, n - 1)
    prove geometry.is_eliminated_row(before, after, step, n - 2)
    if step == n - 1 {
      prove minor(after, step + 1) == 1.0
    } else if step == n - 2 {
      (a, b, c, d) =
        (upper[n - 2].value, upper[n - 1].value, lower[n - 2].value, lower[n - 1].value)
      row_operations.condensing2(a, b, c, d)
      prove identical(minor(after, step + 1), d - c * (b / a))
    } else {
      (a, b, c) = (values_of(before.left[0]), values_of(upper), values_of(lower))
      row_operations.condensing3(a, b, c)
      top = b.minus(b.x, a.over(a.x))
      bottom = c.minus(c.x, a.over(a.x))
      prove identical(after.left[n - 2][n - 2].value, top.y),
        identical(after.left[n - 2][n - 1].value, top.z)
      prove identical(after.left[n - 1][n - 2].value, bottom.y),
        identical(after.left[n - 1][n - 1].value, bottom.z)
    }
  }
}

proof fn the_limits_keep_up(step: Int, size: F64, pivot: F64, before: F64, after: F64) {
  require 0 <= step < 3, least_minor(step) <= size <= 9, limits_at(step, size).allow_pivot(pivot)
  require size - 1e-7 <= before.abs() <= 9,
    after.abs() <= 100,
    (after * pivot - before).abs() <= 1e-7

  spec reached = limits_at(step, size).after(pivot)
  spec allowed = limits_at(step + 1, after.abs())

  claim (step == 2 or after.abs() >= least_minor(step + 1))
      and reached.entry <= allowed.entry
      and reached.error <= allowed.error
      and reached.right <= allowed.right
      and reached.gap <= allowed.gap by {
    prove after.abs() * pivot.abs() >= 0.999 * size by { cases after < 0, pivot < 0 }
    prove after.abs() >= 0.998 * size / pivot.abs()
    cases step, pivot < 0
  }
}

proof fn eliminating_keeps_the_limits<n>(
  before: Work<n>,
  after: Work<n>,
  start: Work<n>,
  step: Int,
  limits: Limits,
  r: Int,
  c: Int,
) {
  spec pivot = before.left[step][step]

  require 0 <= step < n,
    0 <= r < n,
    0 <= c < n,
    is_eliminated(before, after, step),
    has_a_good_pivot(before, step)
  require is_scaled(start), limits.are_modest(), holds(before, start, step, limits)

  claim holds_at(after, start, step + 1, limits.after(pivot.value), r, c) by {
    row_operations.the_pivot_row_is_no_worse(limits, pivot.value)
    the_pivot_row_keeps_the_limits(before, after, start, step, limits, c)
    if r != step {
      other_rows_keep_the_limits(before, after, start, step, limits, r, c)
    }
  }
}

proof fn entries_are_combined<n>(before: Work<n>, after: Work<n>, step: Int, r: Int, c: Int) {
  spec pivot = before.left[step][step].value
  spec factor = before.left[r][step].value
  spec entry = entry_at(before, step, r, c)
  spec ratio = entry_at(after, step + 1, step, c)
  spec combined = if r == step { entry / pivot } else { entry - factor * ratio }

  require 0 <= step < n, 0 <= r < n, 0 <= c < n, is_eliminated(before, after, step)
  require 0 < pivot.abs() <= 5, factor.abs() <= 5

  claim combined.is_nan() or entry_at(after, step + 1, r, c) == combined by {
    row_operations.cleared_columns_need_no_work(factor, 0.0)
  }
}

proof fn the_pivot_row_keeps_the_limits<n>(
  before: Work<n>,
  after: Work<n>,
  start: Work<n>,
  step: Int,
  limits: Limits,
  c: Int,
) {
  spec pivot = before.left[step][step]

  require 0 <= step < n,
    0 <= c < n,
    is_eliminated(before, after, step),
    has_a_good_pivot(before, step)
  require is_scaled(start), limits.are_modest(), holds(before, start, step, limits)

  claim holds_at(after, start, step + 1, limits.of_pivot_row(pivot.value), step, c) by {
    if c > step {
      row_operations.dividing_an_estimate(limits, before.left[step][c], pivot)
    }

    row_operations.dividing_a_number(limits, pivot.value, before.right[step][c])

    place = before.places[c]
    entry = entry_at(before, step, step, place)
    row = row_of(before.right[step])
    row_operations.dividing_keeps_the_gap(limits, pivot.value, row, column_of(start, c), entry)
    entries_are_combined(before, after, step, step, place)
    row_operations.equal_entries_have_equal_gaps(
      row.over(pivot.value).dot(column_of(start, c)),
      entry / pivot.value,
      entry_at(after, step + 1, step, place),
      limits.of_pivot_row(pivot.value).gap,
    )
  }
}

proof fn other_rows_keep_the_limits<n>(
  before: Work<n>,
  after: Work<n>,
  start: Work<n>,
  step: Int,
  limits: Limits,
  r: Int,
  c: Int,
) {
  spec pivot = before.left[step][step].value
  spec factor = before.left[r][step]
  spec divided = limits.of_pivot_row(pivot)

  require 0 <= step < n,
    0 <= r < n,
    r != step,
    0 <= c < n,
    is_eliminated(before, after, step),
    has_a_good_pivot(before, step)
  require is_scaled(start), limits.are_modest(), holds(before, start, step, limits)

  claim holds_at(after, start, step + 1, limits.after(pivot), r, c) by {
    prove geometry.is_eliminated_row(before, after, step, step)
    prove geometry.is_eliminated_row(before, after, step, r)
    prove every at in 0..n { holds_at(after, start, step + 1, divided, step, at) } by {
      the_pivot_row_keeps_the_limits(before, after, start, step, limits, at)
    }

    prove holds_at(after, start, step + 1, divided, step, c)
    row_operations.the_pivot_row_is_no_worse(limits, pivot)
    if c > step {
      row_operations.subtracting_an_estimate(
        limits,
        pivot,
        before.left[r][c],
        factor,
        after.left[step][c],
      )
    }

    row_operations.subtracting_a_number(
      limits,
      pivot,
      before.right[r][c],
      factor.value,
      after.right[step][c],
    )

    place = before.places[c]
    entry = entry_at(before, step, r, place)
    ratio = entry_at(after, step + 1, step, place)
    row = row_of(before.right[r])
    pivot_row = row_of(after.right[step])
    row_operations.subtracting_keeps_the_gap(
      limits,
      pivot,
      column_of(start, c),
      row,
      entry,
      factor.value,
      pivot_row,
      ratio,
    )
    prove identical(row_of(after.right[r]), row.minus(factor.value, pivot_row))
    entries_are_combined(before, after, step, r, place)
    row_operations.equal_entries_have_equal_gaps(
      row.minus(factor.value, pivot_row).dot(column_of(start, c)),
      entry - factor.value * ratio,
      entry_at(after, step + 1, r, place),
      limits.after(pivot).gap,
    )
  }
}
