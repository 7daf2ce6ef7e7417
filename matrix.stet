// Inverts the square part of a transform, for both dimensions.
//
// It uses Gauss-Jordan elimination. Dividing by the determinant would be shorter, but that
// overflows or vanishes for a transform that's merely large or small, and loses twice the digits
// when two axes are squeezed at once.
part of geometry

// A computed number, and how far rounding may have moved it from the true one.
type Estimate<T: Field> { value: T, error: T }

fn Estimate.rounded(value: T) -> Estimate<T> { Estimate { value, error: value.rounding_error() } }

// The margin of 4 allows for the rounding of the error itself, and for the few roundings that built
// the transform.
fn Estimate.is_clear_of_zero(self) -> Bool { doubled(doubled(@error)).is_less(magnitude(@value)) }

fn Estimate.minus(self, other: Estimate<T>) -> Estimate<T> {
  value = @value.minus(other.value)
  Estimate { value, error: @error.plus(other.error).plus(value.rounding_error()) }
}

fn Estimate.times(self, other: Estimate<T>) -> Estimate<T> {
  value = @value.times(other.value)
  ours = @error.times(magnitude(other.value).plus(other.error))
  theirs = other.error.times(magnitude(@value))
  Estimate { value, error: ours.plus(theirs).plus(value.rounding_error()) }
}

// The divisor has to be clear of zero.
fn Estimate.over(self, divisor: Estimate<T>) -> Estimate<T> {
  value = @value.over(divisor.value)
  least_divisor = magnitude(divisor.value).minus(divisor.error)
  inherited = @error.plus(divisor.error.times(magnitude(value))).over(least_divisor)
  Estimate { value, error: inherited.plus(value.rounding_error()) }
}

// Takes a matrix by rows, and returns its inverse by rows.
fn inverted<T: Field, n>(rows: [[T; n]; n]) -> [[T; n]; n] fails Refusal {
  // Each row is first scaled so that its largest entry is 1, so that rows in very different units
  // don't underflow when they're combined.
  if not rows.all(row => are_finite(row)) { fail :out_of_range }
  scales = array_by<T, n>(row => largest_magnitude(rows[row]))
  if not scales.all(scale => is_positive(scale)) { fail :singular }
  if not scales.all(scale => has_reciprocal(scale)) { fail :out_of_range }

  // The row operations that turn `left` into the identity turn `right` into the inverse.
  var left = square<Estimate<T>, n>((row, column) => {
    Estimate.rounded(rows[row][column].over(scales[row]))
  })

  var right = square<T, n>((row, column) => if row == column { T.one() } else { T.zero() })

  // Where each column of the input is now, since the pivots are swapped onto the diagonal.
  var places = array_by<Int, n>(column => column)
  var weights = copy scales
  for step in 0..n {
    (row, column) = find_pivot(left, weights, step) else fail :singular
    weights.swap(step, row)
    left.swap(step, row)
    right.swap(step, row)
    for edit entries in left { entries.swap(step, column) }
    for edit place in places {
      if place == step { place = column } else if place == column { place = step }
    }

    eliminate(edit left, edit right, step)
  }

  inverse = square<T, n>((row, column) => right[places[row]][column].over(scales[column]))
  if not inverse.all(row => are_finite(row)) { fail :out_of_range }
  inverse
}

// A large fixed-point number has none, since it would round to zero.
fn has_reciprocal<T: Field>(number: T) -> Bool {
  reciprocal = T.one().over(number)
  reciprocal.rounding_error().is_less(reciprocal)
}

fn square<Entry: Copy + Owned, n>(entry_at: fn(Int, Int) -> Entry) -> [[Entry; n]; n] {
  array_by<[Entry; n], n>(row => array_by<Entry, n>(column => entry_at(row, column)))
}

fn array_by<Item: Copy + Owned, n>(item_at: fn(Int) -> Item) -> [Item; n] {
  var items = [item_at(0); n]
  for at in 1..n { items[at] = item_at(at) }
  items
}

// The row and column of the largest entry that's left, among those that rounding can't account for.
// If there's none, the matrix may be singular. The weights undo the scaling of the rows, which
// would otherwise make a poor entry in a large column look as good as its best.
fn find_pivot<T: Field, n>(left: [[Estimate<T>; n]; n], weights: [T; n], step: Int) -> (Int, Int)? {
  var pivot: (Int, Int)? = none, largest = T.zero()
  for row in step..n {
    for column in step..n {
      entry = left[row][column]
      size = magnitude(entry.value).times(weights[row])
      if entry.is_clear_of_zero() and (pivot is none or largest.is_less(size)) {
        pivot = (row, column)
        largest = size
      }
    }
  }

  pivot
}

// Divides row `step` by its pivot, and subtracts it from the others to clear the pivot's column.
// That column and the ones before it are never read again, so they aren't updated.
fn eliminate<T: Field, n>(edit left: [[Estimate<T>; n]; n], edit right: [[T; n]; n], step: Int) {
  pivot = left[step][step]
  for column in step + 1..n { left[step][column] = left[step][column].over(pivot) }
  for column in 0..n { right[step][column] = right[step][column].over(pivot.value) }

  for row in 0..n {
    if row == step { continue }
    factor = left[row][step]
    for column in step + 1..n {
      left[row][column] = left[row][column].minus(factor.times(left[step][column]))
    }

    for column in 0..n {
      right[row][column] = right[row][column].minus(factor.value.times(right[step][column]))
    }
  }
}
