// Scales the input for the lemmas in elimination.stet, and carries its answer back to a transform.
part of inverses

pub type Matrix<n> = [[F64; n]; n]

spec fn rows_of2(t: Transform2<F64, A, B>) -> Matrix<2> {
  [[t.x_axis.x, t.y_axis.x], [t.x_axis.y, t.y_axis.y]]
}

spec fn rows_of3(t: Transform3<F64, A, B>) -> Matrix<3> {
  [
    [t.x_axis.x, t.y_axis.x, t.z_axis.x],
    [t.x_axis.y, t.y_axis.y, t.z_axis.y],
    [t.x_axis.z, t.y_axis.z, t.z_axis.z],
  ]
}

spec fn scale_of<n>(row: [F64; n]) -> F64 {
  largest(row[0], row[1], if n == 3 { row[n - 1] } else { 0.0 })
}

spec fn is_clear<n>(rows: Matrix<n>, scales: Triple) -> Bool {
  if n == 2 {
    determinant2(rows[0][0], rows[0][1], rows[1][0], rows[1][1]).abs() >= 1e-3 * scales.x * scales.y
  } else {
    determinant3(row_of(rows[0]), row_of(rows[1]), row_of(rows[n - 1])).abs()
      >= 1e-3 * scales.x * scales.y * scales.z
  }
}

spec fn are_scales<n>(rows: Matrix<n>, scales: [F64; n]) -> Bool {
  every r in 0..n {
    1e-9 <= scales[r] <= 1e9 and every c in 0..n { rows[r][c].abs() <= scales[r] }
  }
}

spec fn product_at<n>(inverse: Matrix<n>, rows: Matrix<n>, r: Int, c: Int) -> F64 {
  require 0 <= r < n, 0 <= c < n

  two = inverse[r][0] * rows[0][c] + inverse[r][1] * rows[1][c]
  if n == 2 { two } else { two + inverse[r][n - 1] * rows[n - 1][c] }
}

spec fn undoes_at<n>(inverse: Matrix<n>, rows: Matrix<n>, r: Int, c: Int) -> Bool {
  require 0 <= r < n, 0 <= c < n

  inverse[r][c].abs() <= 1e15
    and is_near(product_at(inverse, rows, r, c), if r == c { 1.0 } else { 0.0 }, 1e-8)
}

spec fn undoes<n>(inverse: Matrix<n>, rows: Matrix<n>) -> Bool {
  every r in 0..n {
    every c in 0..n { undoes_at(inverse, rows, r, c) }
  }
}

spec fn scales_of<n>(rows: Matrix<n>) -> Triple {
  Triple { x: scale_of(rows[0]), y: scale_of(rows[1]), z: scale_of(rows[n - 1]) }
}

proof fn the_matrix_is_undone<n>(rows: Matrix<n>) {
  require are_ordinary(scales_of(rows)), is_clear(rows, scales_of(rows))

  claim geometry.inverted(rows) succeeds and undoes(geometry.inverted(rows), rows) by {
    scales_are_the_largest_entries(rows)
    scales = geometry.row_scales(rows)
    start = geometry.Elimination<F64, n>.start(rows, scales)
    starting_scales_each_row(rows, scales)
    starting_is_on_track(rows, scales, start)
    finishing_stays_on_track(start)
    ending_undoes_the_matrix(rows, scales, start, start.finished())
    an_answer_is_finite(start.finished().inverse(scales), rows)
  }
}

proof fn an_answer_is_finite<n>(inverse: Matrix<n>, rows: Matrix<n>) {
  require undoes(inverse, rows)

  claim geometry.are_all_finite(inverse)
}

proof fn finishing_stays_on_track<n>(start: geometry.Elimination<F64, n>) {
  require is_scaled(start), is_on_track(start, start, 0)

  claim is_on_track(start.finished(), start, n) by {
    a_step_stays_on_track(start, start, 0)
    a_step_stays_on_track(start.advanced(0), start, 1)
    if n == 3 {
      a_step_stays_on_track(start.advanced(0).advanced(1), start, 2)
    }
  }
}

proof fn scales_are_the_largest_entries<n>(rows: Matrix<n>) {
  require are_ordinary(scales_of(rows))

  claim geometry.row_scales(rows) returns scales
      and identical(row_of(scales), scales_of(rows))
      and are_scales(rows, scales) by {
    prove every r in 0..n {
      identical(geometry.largest_magnitude(rows[r]), scale_of(rows[r]))
        and geometry.has_reciprocal(scale_of(rows[r]))
    } by {
      prove 1e-9 <= scale_of(rows[r]) <= 1e9 by { cases r }
      ordinary_scales_have_reciprocals(scale_of(rows[r]))
    }

    prove every r in 0..n {
      every c in 0..n { rows[r][c].abs() <= scale_of(rows[r]) <= 1e9 }
    } by {
      cases r, c
    }

    prove geometry.are_all_finite(rows)
    prove geometry.row_scales(rows) succeeds
  }
}

pub spec fn is_start<n>(
  rows: Matrix<n>,
  scales: [F64; n],
  start: geometry.Elimination<F64, n>,
) -> Bool {
  identical(start.weights, scales) and every r in 0..n {
    start.places[r] == r and every c in 0..n {
      identical(start.left[r][c], geometry.Estimate<F64>.rounded(rows[r][c] / scales[r]))
        and identical(start.right[r][c], if r == c { 1.0 } else { 0.0 })
    }
  }
}

pub proof fn starting_scales_each_row<n>(rows: Matrix<n>, scales: [F64; n]) {
  claim is_start(rows, scales, geometry.Elimination<F64, n>.start(rows, scales))
}

proof fn starting_is_on_track<n>(
  rows: Matrix<n>,
  scales: [F64; n],
  start: geometry.Elimination<F64, n>,
) {
  require are_scales(rows, scales), is_clear(rows, row_of(scales)), is_start(rows, scales, start)

  claim is_scaled(start) and is_on_track(start, start, 0) by {
    prove every r in 0..n {
      every c in 0..n {
        start.left[r][c].value.abs() <= 1 and 0 <= start.left[r][c].error <= 2.3e-16
      }
    } by {
      largest_becomes_one(rows[r][c], scales[r])
      row_operations.rounding_is_small(rows[r][c] / scales[r])
    }

    prove is_scaled(start)
    scaling_keeps_it_clear(rows, scales, start)
    size = minor(start, 0).abs()
    prove every r in 0..n {
      every c in 0..n { holds_at(start, start, 0, limits_at(0, size), r, c) }
    } by {
      the_identity_picks_an_entry(column_of(start, c))
      prove limits_at(0, size).error >= 1e-14 and limits_at(0, size).right >= 1
    }
  }
}

proof fn the_identity_picks_an_entry(column: Triple) {
  require column.is_within(1)

  claim (Triple { x: 1, y: 0, z: 0 }.dot(column) - column.x).abs() <= 0
  claim (Triple { x: 0, y: 1, z: 0 }.dot(column) - column.y).abs() <= 0
  claim (Triple { x: 0, y: 0, z: 1 }.dot(column) - column.z).abs() <= 0
  claim if column.z == 0 {
    (Triple { x: 0, y: 1, z: 1 }.dot(column) - column.y).abs() <= 0
  }
}

proof fn scaling_keeps_it_clear<n>(
  rows: Matrix<n>,
  scales: [F64; n],
  start: geometry.Elimination<F64, n>,
) {
  require are_scales(rows, scales), is_clear(rows, row_of(scales)), is_start(rows, scales, start)

  claim 9.5e-4 <= minor(start, 0).abs() <= 9 by {
    if n == 2 {
      scaling2(rows[0][0], rows[0][1], rows[1][0], rows[1][1], scales[0], scales[1])
    } else {
      scaling3(row_of(rows[0]), row_of(rows[1]), row_of(rows[n - 1]), row_of(scales))
    }
  }
}

proof fn scaling2(a: F64, b: F64, c: F64, d: F64, upper: F64, lower: F64) {
  require 1e-9 <= upper <= 1e9, a.abs() <= upper, b.abs() <= upper
  require 1e-9 <= lower <= 1e9, c.abs() <= lower, d.abs() <= lower
  require determinant2(a, b, c, d).abs() >= 1e-3 * upper * lower

  claim 9.5e-4 <= determinant2(a / upper, b / upper, c / lower, d / lower).abs() <= 9
}

spec fn are_ordinary(scales: Triple) -> Bool {
  1e-9 <= scales.x <= 1e9 and 1e-9 <= scales.y <= 1e9 and 1e-9 <= scales.z <= 1e9
}

proof fn scaling3(a: Triple, b: Triple, c: Triple, scales: Triple) {
  require are_ordinary(scales), a.is_within(scales.x), b.is_within(scales.y), c.is_within(scales.z)
  require determinant3(a, b, c).abs() >= 1e-3 * scales.x * scales.y * scales.z

  claim 9.5e-4 <= determinant3(a.over(scales.x), b.over(scales.y), c.over(scales.z)).abs() <= 9 by {
    scaled = determinant3(a.over(scales.x), b.over(scales.y), c.over(scales.z))
    volume = scales.x * scales.y * scales.z
    scaling_divides_the_determinant(a, b, c, scales)
    prove 1e-28 <= volume <= 1e28 and determinant3(a, b, c).abs() >= 9.9e-4 * volume
    the_quotient_is_clear(determinant3(a, b, c), volume, scaled)
  }
}

proof fn scaling_divides_the_determinant(a: Triple, b: Triple, c: Triple, scales: Triple) {
  require are_ordinary(scales), a.is_within(scales.x), b.is_within(scales.y), c.is_within(scales.z)

  spec scaled = determinant3(a.over(scales.x), b.over(scales.y), c.over(scales.z))
  spec volume = scales.x * scales.y * scales.z

  claim determinant3(a, b, c).abs() <= 1e28
  claim scaled.abs() <= 9 by {
    scaled_rows_are_small(a, scales.x)
    scaled_rows_are_small(b, scales.y)
    scaled_rows_are_small(c, scales.z)
  }

  claim (scaled * volume - determinant3(a, b, c)).abs() <= 1e-6 * volume
}

proof fn scaled_rows_are_small(row: Triple, scale: F64) {
  require 1e-9 <= scale <= 1e9, row.is_within(scale)

  claim row.over(scale).is_within(1.001)
}

proof fn the_quotient_is_clear(whole: F64, volume: F64, scaled: F64) {
  require 1e-28 <= volume <= 1e28, 9.9e-4 * volume <= whole.abs() <= 1e28, scaled.abs() <= 9
  require (scaled * volume - whole).abs() <= 1e-6 * volume

  claim scaled.abs() >= 9.5e-4
}

proof fn ending_undoes_the_matrix<n>(
  rows: Matrix<n>,
  scales: [F64; n],
  start: geometry.Elimination<F64, n>,
  end: geometry.Elimination<F64, n>,
) {
  require are_scales(rows, scales), is_start(rows, scales, start), is_on_track(end, start, n)

  spec inverse = end.inverse(scales)

  claim every r in 0..n {
    every c in 0..n { undoes_at(inverse, rows, r, c) }
  } by {
    place = end.places[r]
    limits = limits_at(n, 1)
    prove every at in 0..n { identical(inverse[r][at], end.right[place][at] / scales[at]) }

    prove every at in 0..n { end.right[place][at].abs() <= 1e5 } by {
      prove holds_at(end, start, n, limits, place, at)
    }

    prove holds_at(end, start, n, limits, place, c)
    expected = if r == c { 1.0 } else { 0.0 }
    prove identical(elimination.entry_at(end, n, place, end.places[c]), expected)
    prove (end.right[place][c] / scales[c]).abs() <= 1e15
    if n == 2 {
      unscaling2(row_of(end.right[place]), rows[0][c], rows[1][c], row_of(scales), expected)
    } else {
      unscaling3(
        row_of(end.right[place]),
        Triple { x: rows[0][c], y: rows[1][c], z: rows[n - 1][c] },
        row_of(scales),
        expected,
      )
    }
  }
}

proof fn unscaling2(row: Triple, x: F64, y: F64, scales: Triple, expected: F64) {
  require row.is_within(1e5),
    are_ordinary(scales),
    x.abs() <= scales.x,
    y.abs() <= scales.y,
    expected.abs() <= 1
  require (row.dot(Triple { x: x / scales.x, y: y / scales.y, z: 0 }) - expected).abs() <= 3e-9

  claim is_near(row.x / scales.x * x + row.y / scales.y * y, expected, 1e-8)
}

proof fn unscaling3(row: Triple, column: Triple, scales: Triple, expected: F64) {
  spec scaled = Triple { x: column.x / scales.x, y: column.y / scales.y, z: column.z / scales.z }
  spec unscaled = Triple { x: row.x / scales.x, y: row.y / scales.y, z: row.z / scales.z }

  require row.is_within(1e5), are_ordinary(scales), expected.abs() <= 1
  require column.x.abs() <= scales.x, column.y.abs() <= scales.y, column.z.abs() <= scales.z
  require (row.dot(scaled) - expected).abs() <= 3e-9

  claim is_near(unscaled.dot(column), expected, 1e-8)
}

proof fn ordinary_scales_have_reciprocals(scale: F64) {
  require 1e-9 <= scale <= 1e9

  claim geometry.has_reciprocal(scale)
}

proof fn the_transform_is_undone2(t: Transform2<F64, A, B>) {
  require is_clear_of_singular2(t), largest(t.origin.x, t.origin.y, 0) <= 1e30

  spec rows = rows_of2(t)

  claim geometry.inverted(rows) returns inverse
      and undoes_row2(inverse, t, 0)
      and undoes_row2(inverse, t, 1) by {
    the_matrix_is_undone(rows)
    found = geometry.inverted(rows)
    prove every r in 0..2 { undoes_row2(found, t, r) } by {
      prove undoes_at(found, rows, r, 0), undoes_at(found, rows, r, 1)
      origins_cancel2(found[r][0], found[r][1], t.origin.x, t.origin.y)
    }
  }
}

spec fn undoes_row2(inverse: Matrix<2>, t: Transform2<F64, A, B>, r: Int) -> Bool {
  require 0 <= r < 2

  undoes_at(inverse, rows_of2(t), r, 0)
    and undoes_at(inverse, rows_of2(t), r, 1)
    and cancels(inverse[r][0] * t.origin.x + inverse[r][1] * t.origin.y)
}

proof fn the_transform_is_undone3(t: Transform3<F64, A, B>) {
  require is_clear_of_singular3(t), largest(t.origin.x, t.origin.y, t.origin.z) <= 1e30

  spec rows = rows_of3(t)

  claim geometry.inverted(rows) returns inverse
      and undoes_row3(inverse, t, 0)
      and undoes_row3(inverse, t, 1)
      and undoes_row3(inverse, t, 2) by {
    the_matrix_is_undone(rows)
    found = geometry.inverted(rows)
    prove every r in 0..3 { undoes_row3(found, t, r) } by {
      origins_cancel3(row_of(found[r]), Triple { x: t.origin.x, y: t.origin.y, z: t.origin.z })
    }
  }
}

spec fn undoes_row3(inverse: Matrix<3>, t: Transform3<F64, A, B>, r: Int) -> Bool {
  require 0 <= r < 3

  undoes_at(inverse, rows_of3(t), r, 0)
    and undoes_at(inverse, rows_of3(t), r, 1)
    and undoes_at(inverse, rows_of3(t), r, 2)
    and cancels(row_of(inverse[r]).dot(Triple { x: t.origin.x, y: t.origin.y, z: t.origin.z }))
}

// The inverse's origin is worked out by the same sum that later cancels it, so that's exact.
spec fn cancels(moved: F64) -> Bool { (0.0 - moved).is_finite() and 0.0 - moved + moved == 0 }

proof fn origins_cancel2(a: F64, b: F64, x: F64, y: F64) {
  require a.abs() <= 1e15, b.abs() <= 1e15, x.abs() <= 1e30, y.abs() <= 1e30

  claim cancels(a * x + b * y)
}

proof fn origins_cancel3(row: Triple, origin: Triple) {
  require row.is_within(1e15), origin.is_within(1e30)

  claim cancels(row.dot(origin))
}
