// Inverts a transform in fixed point, by Cramer's rule on whole counts of steps.
//
// Elimination in the scalar itself has no safe way to scale its rows. Scaling down leaves a short
// axis with few digits, and scaling up overflows at a size that the scalar doesn't tell.
part of geometry

// Each number is rounded once, to the nearest step. The origin is worked out from the rounded
// entries, so that the inverse takes the transform's origin back to zero.
fn inverted_in_steps<T: Field, n>(rows: [[T; n]; n], origin: [T; n]) -> ([[T; n]; n], [T; n])
    fails Refusal {
  require 2 <= n <= 3

  if row_sizes(rows).any(size => is_too_large_to_invert(size)) { fail :out_of_range }
  unit = finest_step<T>()
  counts = square<Integer, n>((row, column) => count_of(rows[row][column], unit))
  cofactors = square<Integer, n>((row, column) => cofactor(counts, row, column))
  determinant = sum_of_products(cofactors[0], counts[0])
  if is_nearly_flat(determinant, cofactors, count_of(step<T>(), unit)) { fail :singular }
  if not are_finite(origin) { fail :out_of_range }

  one = count_of(T.one(), unit)
  one_squared = product(one, one)
  back = array_by<Integer, n>(row => count_of(origin[row], unit).neg())
  var inverse = copy rows, inverse_origin = copy origin
  for row in 0..n {
    entries = array_by<Integer, n>(column => {
      nearest_quotient(product(cofactors[column][row], one_squared), determinant)
    })

    for column, entry in entries { inverse[row][column] = number_of(entry, unit) }
    inverse_origin[row] = number_of(nearest_quotient(sum_of_products(entries, back), one), unit)
  }

  (inverse, inverse_origin)
}

// Whether a size's reciprocal rounds to a step or less. A small size's isn't worked out, since it
// might overflow, and the matrix may yet be refused as singular.
fn is_too_large_to_invert<T: Field>(size: T) -> Bool {
  not (size.is_less(T.one()) or has_reciprocal(size))
}

// How much the determinant grows for each unit that's added to the entry at `row` and `column`.
// That's the determinant of what's left without that row and column, negated if row + column is
// odd.
fn cofactor<n>(counts: [[Integer; n]; n], row: Int, column: Int) -> Integer {
  require 2 <= n <= 3, 0 <= row < n, 0 <= column < n

  // In two dimensions, only the opposite entry is left.
  if n == 2 {
    opposite = counts[1 - row][1 - column]
    return if row == column { opposite } else { opposite.neg() }
  }

  // In three, the other rows and columns are taken by counting on from this entry and wrapping
  // round. For the middle row or column, that swaps the other two, which gives the negation.
  (upper, lower) = (counts[(row + 1) % n], counts[(row + 2) % n])
  (left, right) = ((column + 1) % n, (column + 2) % n)
  product(upper[left], lower[right]).sub(product(upper[right], lower[left]))
}

// Whether the matrix is flattened by moving one entry up to four steps, or every entry up to two. A
// flattening that's been rounded, or has then been turned, is within that.
fn is_nearly_flat<n>(
  determinant: Integer,
  cofactors: [[Integer; n]; n],
  step_count: Integer,
) -> Bool {
  require 2 <= n <= 3

  (two_steps, four_steps) = (step_count.mul_int(2), step_count.mul_int(4))
  cofactors.any(row => row.any(change => reaches(product(change, four_steps), determinant)))
    or reaches(product(greatest_change(cofactors), two_steps), determinant)
}

fn reaches(change: Integer, determinant: Integer) -> Bool {
  change.magnitude.compare(determinant.magnitude) >= 0
}

// The most that the determinant changes for each unit that every entry is moved. By Rohn's theorem,
// the soonest way to flatten it gives each row and each column a sign, and moves each entry by its
// row's sign times its column's.
//
// So this tries each choice of signs for the columns. The rows' needn't be tried, since the best
// sign for a row is the one that makes its sum positive. Negating every column changes nothing, so
// the first is never negated, which leaves two choices in two dimensions and four in three.
fn greatest_change<n>(cofactors: [[Integer; n]; n]) -> Integer {
  require 2 <= n <= 3

  var greatest = Integer.from_int(0)
  for negations in column_negations[..2 * (n - 1)] {
    var change = Integer.from_int(0)
    for row in cofactors {
      var sum = copy row[0]
      for column in 1..n {
        sum = if negations[column] { sum.sub(row[column]) } else { sum.add(row[column]) }
      }

      change = change.add(sum.abs())
    }

    if greatest.compare(change) < 0 { greatest = change }
  }

  greatest
}

// Each choice of which columns to negate. Two dimensions use just the first two choices.
const column_negations = [
  [false, false, false],
  [false, true, false],
  [false, false, true],
  [false, true, true],
]

fn sum_of_products<n>(first: [Integer; n], second: [Integer; n]) -> Integer {
  var sum = Integer.from_int(0)
  for at in 0..n { sum = sum.add(product(first[at], second[at])) }
  sum
}

// Integer's own `mul` and `div_rounded` are recursive. These two aren't, since a proof that an
// inverse never panics has to allow for running out of stack in any code that it names, even with
// F64.
fn product(first: Integer, second: Integer) -> Integer {
  if second.to_int() is some(small) { return first.mul_int(small) }
  var sum = Integer.from_int(0)
  for limb in reverse second.magnitude.limbs {
    for half in [limb >> 32, limb & 0xffff_ffff] { sum = sum.shl(32).add(first.mul_int(Int(half))) }
  }

  if second.negative { sum.neg() } else { sum }
}

// A tie is rounded away from zero.
fn nearest_quotient(top: Integer, bottom: Integer) -> Integer {
  raised = top.magnitude.add(bottom.magnitude.shr(1))
  division = raised.long_div_rem(bottom.magnitude) else panic("the divisor isn't zero")
  Integer.from_sign_and_magnitude(top.negative != bottom.negative, division.quotient)
}
