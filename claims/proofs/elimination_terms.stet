// The terms that the claims in the package's elimination.stet use. They hold for any scalar.
part of geometry

// Whether `pivot` is the right choice among the entries that come before `row` and `column`.
internal spec fn Elimination.is_best_so_far(
  self,
  pivot: (Int, Int)?,
  step: Int,
  row: Int,
  column: Int,
) -> Bool {
  require 0 <= step

  is_allowed = pivot is none
    or (pivot is some((r, c))
      and step <= r < n
      and step <= c < n
      and @left[r][c].is_clear_of_zero())
  is_allowed and every r in step..n {
    every c in step..n {
      if (r < row or (r == row and c < column)) and @left[r][c].is_clear_of_zero() {
        pivot is some(best)
          and (not is_ordered<T>() or not @weighted(best.0, best.1).is_less(@weighted(r, c)))
      }
    }
  }
}

// Nothing makes a user's scalar compare sensibly, and without that there's no largest pivot.
internal spec fn is_ordered<T: Field>() -> Bool {
  (every a: T { not a.is_less(a) }) and every a: T {
    every b: T {
      every c: T {
        if a.is_less(b) and b.is_less(c) { a.is_less(c) }
      }
    }
  }
}

spec fn has_same_row<T: Field, n>(
  before: Elimination<T, n>,
  after: Elimination<T, n>,
  row: Int,
) -> Bool {
  require 0 <= row < n

  identical(after.left[row], before.left[row]) and identical(after.right[row], before.right[row])
}

spec fn changes_only<T: Field, n>(
  before: Elimination<T, n>,
  after: Elimination<T, n>,
  row: Int,
) -> Bool {
  identical(after.weights, before.weights)
    and after.places == before.places
    and every at in 0..n { at == row or has_same_row(before, after, at) }
}

spec fn is_subtracted<T: Field, n>(
  before: Elimination<T, n>,
  after: Elimination<T, n>,
  step: Int,
  row: Int,
) -> Bool {
  require 0 <= step < n, 0 <= row < n

  factor = before.left[row][step]
  every at in 0..n {
    identical(
      after.right[row][at],
      before.right[row][at].minus(factor.value.times(before.right[step][at])),
    )
      and (at <= step
        or identical(
          after.left[row][at],
          before.left[row][at].minus(factor.times(before.left[step][at])),
        ))
  }
}

internal spec fn is_eliminated_row<T: Field, n>(
  before: Elimination<T, n>,
  after: Elimination<T, n>,
  step: Int,
  row: Int,
) -> Bool {
  require 0 <= step < n, 0 <= row < n

  pivot = before.left[step][step]
  factor = before.left[row][step]
  every at in 0..n {
    left = before.left[step][at].over(pivot)
    right = before.right[step][at].over(pivot.value)
    identical(
      after.right[row][at],
      if row == step { right } else { before.right[row][at].minus(factor.value.times(right)) },
    )
      and (at <= step
        or identical(
          after.left[row][at],
          if row == step { left } else { before.left[row][at].minus(factor.times(left)) },
        ))
  }
}
