// Inverts a transform in floats or an exact scalar, by Gauss-Jordan elimination.
//
// Dividing by the determinant would be shorter, but that overflows or vanishes for a transform
// that's merely large or small, and loses twice the digits when two axes are squeezed at once.
part of geometry

fn inverted_by_elimination<T: Field, n>(rows: [[T; n]; n], origin: [T; n]) -> ([[T; n]; n], [T; n])
    fails Refusal {
  require n > 0

  inverse = inverted(rows)
  back = array_by<T, n>(row => {
    var sum = inverse[row][0].times(origin[0])
    for at in 1..n { sum = sum.plus(inverse[row][at].times(origin[at])) }
    negative(sum)
  })

  if not are_finite(back) { fail :out_of_range }
  (inverse, back)
}

// Takes a matrix by rows, and returns its inverse by rows.
internal fn inverted<T: Field, n>(rows: [[T; n]; n]) -> [[T; n]; n] fails Refusal {
  require n > 0

  scales = row_scales(rows)
  inverse = Elimination.start(rows, scales).finished().inverse(scales)
  if not are_all_finite(inverse) { fail :out_of_range }
  inverse
}

// What to divide each row by, which is the size of its largest entry.
internal fn row_scales<T: Field, n>(rows: [[T; n]; n]) -> [T; n] fails Refusal {
  require n > 0

  scales = row_sizes(rows)
  if not scales.all(scale => has_reciprocal(scale)) { fail :out_of_range }
  scales
}

// A computed number, and how far rounding may have moved it from the true one.
internal data Estimate<T: Field> { value: T, error: T }

internal fn Estimate.rounded(value: T) -> Estimate<T> {
  Estimate { value, error: value.rounding_error() }
}

// The margin of 4 allows for the rounding of the error itself, and for the few roundings that built
// the transform.
internal fn Estimate.is_clear_of_zero(self) -> Bool {
  doubled(doubled(@error)).is_less(magnitude(@value))
}

internal fn Estimate.minus(self, other: Estimate<T>) -> Estimate<T> {
  value = @value.minus(other.value)
  Estimate { value, error: @error.plus(other.error).plus(value.rounding_error()) }
}

internal fn Estimate.times(self, other: Estimate<T>) -> Estimate<T> {
  value = @value.times(other.value)
  ours = @error.times(magnitude(other.value).plus(other.error))
  theirs = other.error.times(magnitude(@value))
  Estimate { value, error: ours.plus(theirs).plus(value.rounding_error()) }
}

// The divisor has to be clear of zero.
internal fn Estimate.over(self, divisor: Estimate<T>) -> Estimate<T> {
  value = @value.over(divisor.value)
  least_divisor = magnitude(divisor.value).minus(divisor.error)
  inherited = @error.plus(divisor.error.times(magnitude(value))).over(least_divisor)
  Estimate { value, error: inherited.plus(value.rounding_error()) }
}

// The row operations that turn `left` into the identity turn `right` into the inverse.
internal data Elimination<T: Field, n> {
  left: [[Estimate<T>; n]; n],
  right: [[T; n]; n],

  // Where each column of the input is now, since the pivots are swapped onto the diagonal.
  places: [Int; n],

  // What each row was divided by at the start.
  weights: [T; n],
}

// Each row is first scaled so that its largest entry is 1, so that rows in very different units
// don't underflow when they're combined.
internal fn Elimination.start(rows: [[T; n]; n], scales: [T; n]) -> Elimination<T, n> {
  require n > 0

  Elimination {
    left: square<Estimate<T>, n>((row, column) => {
      Estimate.rounded(rows[row][column].over(scales[row]))
    }),
    right: square<T, n>((row, column) => if row == column { T.one() } else { T.zero() }),
    places: array_by<Int, n>(column => column),
    weights: scales,
  }
}

internal fn Elimination.finished(take self) -> Elimination<T, n> fails Refusal {
  for step in 0..n { self = @advanced(step) }
  self
}

internal fn Elimination.advanced(take self, step: Int) -> Elimination<T, n> fails Refusal {
  require 0 <= step < n

  (row, column) = @find_pivot(step) else fail :singular
  @swapped(step, row, column).eliminated(step)
}

// The row and column of the largest entry that's left, among those that rounding can't account for.
// If there's none, the matrix may be singular. The weights undo the scaling of the rows, which
// would otherwise make a poor entry in a large column look as good as its best.
internal fn Elimination.find_pivot(self, step: Int) -> (Int, Int)? {
  require 0 <= step < n
  claim @is_best_so_far(result, step, n, step)

  var pivot: (Int, Int)? = none, largest = T.zero()
  for row in step..n {
    invariant @is_best_so_far(pivot, step, row, step)
    invariant if pivot is some((r, c)) { identical(largest, @weighted(r, c)) }

    for column in step..n {
      invariant @is_best_so_far(pivot, step, row, column)
      invariant if pivot is some((r, c)) { identical(largest, @weighted(r, c)) }

      size = @weighted(row, column)
      if @left[row][column].is_clear_of_zero() and (pivot is none or largest.is_less(size)) {
        pivot = (row, column)
        largest = size
      }
    }
  }

  pivot
}

internal fn Elimination.weighted(self, row: Int, column: Int) -> T {
  require 0 <= row < n, 0 <= column < n

  magnitude(@left[row][column].value).times(@weights[row])
}

// Moves the entry at `row` and `column` onto the diagonal.
internal fn Elimination.swapped(take self, step: Int, row: Int, column: Int) -> Elimination<T, n> {
  require 0 <= step <= row < n, step <= column < n

  @weights.swap(step, row)
  @left.swap(step, row)
  @right.swap(step, row)
  for edit entries in @left { entries.swap(step, column) }
  for edit place in @places {
    if place == step { place = column } else if place == column { place = step }
  }

  self
}

// Divides row `step` by its pivot, and subtracts it from the others to clear the pivot's column.
// That column and the ones before it are never read again, so they aren't updated.
internal fn Elimination.eliminated(take self, step: Int) -> Elimination<T, n> {
  require 0 <= step < n
  claim identical(result.weights, @weights) and result.places == @places
  claim every row in 0..n { is_eliminated_row(self, result, step, row) }

  spec before = self
  @divide_by_pivot(step)
  for row in 0..n {
    invariant every at in 0..n {
      if at < row or at == step {
        is_eliminated_row(before, self, step, at)
      } else {
        has_same_row(before, self, at)
      }
    }

    if row != step { @subtract_pivot_row(step, row) }
  }

  self
}

fn Elimination.divide_by_pivot(edit self, step: Int) {
  require 0 <= step < n
  claim changes_only(old self, self, step), is_eliminated_row(old self, self, step, step)

  pivot = @left[step][step]
  for column in step + 1..n { @left[step][column] = @left[step][column].over(pivot) }
  for column in 0..n {
    @right[step][column] = @right[step][column].over(pivot.value)
  }
}

fn Elimination.subtract_pivot_row(edit self, step: Int, row: Int) {
  require 0 <= step < n, 0 <= row < n, row != step
  claim changes_only(old self, self, row), is_subtracted(old self, self, step, row)

  factor = @left[row][step]
  for column in step + 1..n {
    @left[row][column] = @left[row][column].minus(factor.times(@left[step][column]))
  }

  for column in 0..n {
    @right[row][column] = @right[row][column].minus(factor.value.times(@right[step][column]))
  }
}

// After the last step, this undoes the swaps of columns and the scaling of rows.
internal fn Elimination.inverse(self, scales: [T; n]) -> [[T; n]; n] {
  require n > 0
  claim every row in 0..n {
    0 <= @places[row] < n and every column in 0..n {
      identical(result[row][column], @right[@places[row]][column].over(scales[column]))
    }
  }

  square<T, n>((row, column) => @right[@places[row]][column].over(scales[column]))
}
