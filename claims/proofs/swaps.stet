// Where the elimination's swaps put each entry.
import ../../geometry { Elimination }

pub type Work<n> = Elimination<F64, n>

// Where `at` goes when `one` and `other` change places.
pub spec fn exchanged(at: Int, one: Int, other: Int) -> Int {
  if at == one { other } else if at == other { one } else { at }
}

pub spec fn is_swapped<n>(
  before: Work<n>,
  after: Work<n>,
  step: Int,
  row: Int,
  column: Int,
) -> Bool {
  require 0 <= step <= row < n, step <= column < n

  every r in 0..n {
    identical(after.right[r], before.right[exchanged(r, step, row)])
      and identical(after.weights[r], before.weights[exchanged(r, step, row)])
      and after.places[r] == exchanged(before.places[r], step, column)
      and every c in 0..n {
        identical(
          after.left[r][c],
          before.left[exchanged(r, step, row)][exchanged(c, step, column)],
        )
      }
  }
}

pub proof fn swapping_moves_entries<n>(work: Work<n>, step: Int, row: Int, column: Int) {
  require 0 <= step <= row < n, step <= column < n

  claim is_swapped(work, work.swapped(step, row, column), step, row, column)
}
