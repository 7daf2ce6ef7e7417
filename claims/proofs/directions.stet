// Shows that the code follows a model on four numbers, and then that the model gives a direction.
part of directions

spec fn over_length(input: Parts) -> Parts { input.over(input.squared_length().sqrt()) }

spec fn normalized(input: Parts) -> Parts { over_length(input.over(input.largest())) }

spec fn parts<n>(numbers: [F64; n]) -> Parts {
  Parts {
    a: numbers.get(0) else 0.0,
    b: numbers.get(1) else 0.0,
    c: numbers.get(2) else 0.0,
    d: numbers.get(3) else 0.0,
  }
}

proof fn follows_the_model<n>(numbers: [F64; n]) {
  spec input = parts(numbers)

  claim if geometry.unit_of(numbers) returns unit {
    input.has_direction() and identical(parts(unit), normalized(input))
  } by {
    rescaling_follows_the_model(numbers)
    if geometry.rescaled(numbers) returns moderate {
      summing_follows_the_model(moderate)
      rescaling_makes_them_ordinary(input)
      dividing_follows_the_model(moderate, parts(moderate).squared_length().sqrt())
    }
  }
}

proof fn summing_follows_the_model<n>(numbers: [F64; n]) {
  claim identical(geometry.sum_of_squares(numbers), parts(numbers).squared_length()) by {
    input = parts(numbers)
    two = 0.0 + input.a * input.a + input.b * input.b
    three = two + input.c * input.c
    prove identical(two + 0.0, two)
    prove identical(three + 0.0, three)
  }
}

proof fn dividing_follows_the_model<n>(numbers: [F64; n], divisor: F64) {
  require divisor > 0, divisor.is_finite()

  claim identical(parts(geometry.divided(numbers, divisor)), parts(numbers).over(divisor)) by {
    prove identical(0.0 / divisor, 0.0)
  }
}

proof fn rescaling_follows_the_model<n>(numbers: [F64; n]) {
  spec input = parts(numbers)

  claim if geometry.rescaled(numbers) returns moderate {
    input.has_direction() and identical(parts(moderate), input.over(input.largest()))
  } by {
    if input.are_within(F64.max_value()) {
      prove geometry.largest_magnitude(numbers) == input.largest()
      if input.largest() > 0 { dividing_follows_the_model(numbers, input.largest()) }
    }
  }
}

proof fn a_direction_is_found<n>(numbers: [F64; n]) {
  require parts(numbers).has_direction()

  claim geometry.unit_of(numbers) succeeds by {
    prove geometry.largest_magnitude(numbers) == parts(numbers).largest()
  }
}

proof fn the_model_gives_the_direction(input: Parts) {
  require input.has_direction()

  claim is_direction_of(normalized(input), input) by {
    rescaling_makes_them_ordinary(input)
    ordinary_parts_are_normalized(input.over(input.largest()))
    if input.is_ordinary() { rescaling_keeps_the_direction(input) }
  }
}

proof fn rescaling_makes_them_ordinary(input: Parts) {
  require input.has_direction()

  claim input.over(input.largest()).is_sized(1, 1) by {
    largest_becomes_one(input.a, input.largest())
    largest_becomes_one(input.b, input.largest())
    largest_becomes_one(input.c, input.largest())
    largest_becomes_one(input.d, input.largest())
  }
}

proof fn ordinary_parts_are_normalized(input: Parts) {
  require input.is_ordinary()

  spec squared = input.squared_length()
  spec unit = over_length(input)

  claim unit.is_unit(1e-14) and unit.is_ordinary() and points_along(unit, input) by {
    prove 1e-41 <= squared <= 1e41
    dividing_gives_a_length_of_one(input.a, input.b, input.c, input.d)
    dividing_is_undone(input.a, squared)
    dividing_is_undone(input.b, squared)
    dividing_is_undone(input.c, squared)
    dividing_is_undone(input.d, squared)
    a_unit_is_ordinary(unit)
  }
}

pub proof fn a_unit_is_ordinary(unit: Parts) {
  require unit.is_unit(1e-9)

  claim unit.is_sized(0.4, 1.1)
}

proof fn dividing_gives_a_length_of_one(a: F64, b: F64, c: F64, d: F64) {
  spec input = Parts { a, b, c, d }

  require input.are_within(1e20), 1e-41 <= input.squared_length() <= 1e41

  claim over_length(input).is_unit(1e-14)
}

proof fn dividing_is_undone(part: F64, squared: F64) {
  require part.abs() <= 1e20, 1e-41 <= squared <= 1e41, part * part <= squared

  spec length = squared.sqrt()

  claim (part / length * length - part).abs() <= 1e-15 * length
}
