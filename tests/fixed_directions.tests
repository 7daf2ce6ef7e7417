// Directions in a scalar that has no infinity, and can't hold the square of most of its numbers.
import geometry { Vector2, Vector3 }
import ./scalars { Fixed, Steps, fixed }
import ./shapes { Page, Turn }

test "a vector is normalized though its squares don't fit the scalar" {
  expect Vector2<Fixed, Page>(fixed(300), fixed(400)).normalized()
    == Vector2<Fixed, Page>(fixed(0.6), fixed(0.8))
}

test "parts whose squares don't fit the scalar aren't unit parts" {
  expect Turn<Fixed>.from_unit_parts(fixed(256), fixed(1), fixed(0), fixed(0)) fails :not_unit
}

const step = 1.0 / 65536

// Each check is tried on the drawn numbers, and on their halves, quarters and so on down to zero.
fn at_every_size(steps: [Steps], check: fn([Fixed])) {
  for halvings in 0..=31 {
    check(steps.map(count => Fixed { steps: count / 2.pow(halvings) }))
  }
}

fn length(numbers: [Fixed]) -> F64 {
  numbers.map(number => number.float() * number.float()).sum().sqrt()
}

fn check_direction(numbers: [Fixed], unit: [Fixed], size: F64 = 1) {
  for at, number in numbers {
    expect unit[at].float().is_near(size * number.float() / length(numbers), 8 * step)
  }
}

test "every vector but zero has a direction" (steps: [Steps; 3]) {
  at_every_size(steps, numbers => {
    if length(numbers[..2]) > 0 {
      flat = Vector2<Fixed, Page>(numbers[0], numbers[1]).normalized()
      check_direction(numbers[..2], [flat.x, flat.y])
    }

    if length(numbers) > 0 {
      solid = Vector3<Fixed, Page>(numbers[0], numbers[1], numbers[2]).normalized()
      check_direction(numbers, [solid.x, solid.y, solid.z])
    }
  })
}

test "every vector but zero makes an angle" (steps: [Steps; 3]) {
  at_every_size(steps, numbers => {
    [x, y, z] = numbers else panic("three were drawn")
    if length([x, y]) > 0 {
      expect Vector2<Fixed, Page>.unit_x()
        .angle_to(Vector2<Fixed, Page>(x, y))
        .float()
        .abs()
        .is_near(y.float().atan2(x.float()).abs(), 8 * step)
      expect Vector3<Fixed, Page>.unit_x()
        .angle_to(Vector3<Fixed, Page>(x, y, z))
        .float()
        .is_near(length([y, z]).atan2(x.float()), 8 * step)
    }
  })
}

test "any parts or axis but zero make the right rotation" (steps: [Steps; 4]) {
  at_every_size(steps, numbers => {
    [w, x, y, z] = numbers else panic("four were drawn")
    if length(numbers) > 0 {
      turn = Turn<Fixed>.from_parts(w, x, y, z)
      check_direction(numbers, [turn.w, turn.x, turn.y, turn.z])
    }

    if length([x, y, z]) > 0 {
      turn = Turn<Fixed>.from_axis_angle(Vector3<Fixed, Page>(x, y, z), fixed(2))
      check_direction([x, y, z], [turn.x, turn.y, turn.z], 1.0.sin())
    }
  })
}

// The squared length is allowed 16 steps, and rounding its four squares takes up to 4 more or less.
test "unit parts are accepted, and no others" (steps: [Steps; 4]) {
  at_every_size(steps, numbers => {
    [w, x, y, z] = numbers else panic("four were drawn")
    if not length(numbers).powi(2).is_near(1, 20 * step) {
      expect Turn<Fixed>.from_unit_parts(w, x, y, z) fails :not_unit
    }

    if length(numbers) > 0 {
      unit = numbers.map(number => fixed(number.float() / length(numbers)))
      expect Turn<Fixed>.from_unit_parts(unit[0], unit[1], unit[2], unit[3]) succeeds
    }
  })
}
