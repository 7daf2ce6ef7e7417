// Small helpers on scalars and on arrays of them, which the rest of the package shares.
part of geometry

fn negative<T: Scalar>(number: T) -> T { T.zero().minus(number) }

fn doubled<T: Scalar>(number: T) -> T { number.plus(number) }

// Fixed point may not hold 2, so there a half is found as one step over two steps.
fn halved<T: Field>(number: T) -> T {
  if is_fixed_point<T>() { return number.times(step<T>().over(doubled(step<T>()))) }
  number.over(doubled(T.one()))
}

fn quartered<T: Field>(number: T) -> T { number.times(halved(halved(T.one()))) }

fn is_positive<T: Field>(number: T) -> Bool { T.zero().is_less(number) }

internal fn magnitude<T: Field>(number: T) -> T {
  if number.is_less(T.zero()) { negative(number) } else { number }
}

fn is_within<T: Field>(number: T, limit: T) -> Bool {
  not (number.is_less(negative(limit)) or limit.is_less(number))
}

fn is_below_half<T: Field>(number: T) -> Bool {
  // The first test keeps the second from overflowing.
  number.is_less(T.one()) and doubled(number).is_less(T.one())
}

// This form gives exactly `start` at 0 and exactly `end` at 1, which start + (end - start) *
// fraction doesn't.
fn interpolated<T: Scalar>(start: T, end: T, fraction: T) -> T {
  start.times(T.one().minus(fraction)).plus(end.times(fraction))
}

internal fn are_finite<T: Field, n>(numbers: [T; n]) -> Bool {
  numbers.all(number => number.is_finite())
}

internal fn are_all_finite<T: Field, n>(rows: [[T; n]; n]) -> Bool {
  rows.all(row => are_finite(row))
}

internal fn largest_magnitude<T: Field, n>(numbers: [T; n]) -> T {
  var largest = T.zero()
  for number in numbers {
    if largest.is_less(magnitude(number)) { largest = magnitude(number) }
  }

  largest
}

internal fn sum_of_squares<T: Scalar, n>(numbers: [T; n]) -> T {
  var sum = T.zero()
  for number in numbers { sum = sum.plus(number.times(number)) }
  sum
}

fn multiplied<T: Scalar, n>(numbers: [T; n], factor: T) -> [T; n] {
  var products = copy numbers
  for edit number in products { number = number.times(factor) }
  products
}

internal fn divided<T: Field, n>(numbers: [T; n], divisor: T) -> [T; n] {
  var quotients = copy numbers
  for edit number in quotients { number = number.over(divisor) }
  quotients
}

fn array_by<Item: Copy + Owned, n>(item_at: fn(Int) -> Item) -> [Item; n] {
  var items = [item_at(0); n]
  for at in 1..n { items[at] = item_at(at) }
  items
}

fn square<Entry: Copy + Owned, n>(entry_at: fn(Int, Int) -> Entry) -> [[Entry; n]; n] {
  array_by<[Entry; n], n>(row => array_by<Entry, n>(column => entry_at(row, column)))
}
