import geometry { Field, Point2, Point3, Transform2, Transform3, Vector2, Vector3 }
import math { pi }
import random
import ./samples { mirror3, squeeze2, squeeze3, vector2, vector3 }
import ./shapes { Affine2, Affine3, Page, Screen }

test "an inverse maps back to the first space" {
  zoom = Affine2<F64>.scaling(2, -4).then<Screen>(Transform2.translation(Vector2(10, 20)))
  expect zoom.inverse().apply_to_point(Point2(16, 4)) == Point2<F64, Page>(3, 4)

  cycle = Transform3<F32, Page, Screen> {
    x_axis: Vector3(0, 2, 0),
    y_axis: Vector3(0, 0, 4),
    z_axis: Vector3(8, 0, 0),
    origin: Point3(1, 2, 3),
  }

  expect cycle.inverse().apply_to_point(Point3(57, 8, 23)) == Point3<F32, Page>(3, 5, 7)
}

// Sends random points there and back, and back and there. The transform has the given overall size,
// and squeezes one or two axes by `ratio`.
fn check_round_trips<T: Float + Ordered + Field>(size: F64, ratio: F64) {
  var rng = random.new(1)
  allowed = T(16 * ratio) * T.epsilon()
  for _ in 0..300 {
    flat = squeeze2<T>(edit rng, size, size / ratio)
    start = Point2<T, Page>.origin().plus(vector2(edit rng))
    back = flat.inverse().apply_to_point(flat.apply_to_point(start))
    expect back.squared_distance_to(start) <= allowed * allowed

    for middle in [size, size / ratio] {
      solid = squeeze3<T>(edit rng, size, middle, size / ratio)
      inverse = solid.inverse()
      point = Point3<T, Page>.origin().plus(vector3(edit rng))
      there = inverse.apply_to_point(solid.apply_to_point(point))
      expect there.squared_distance_to(point) <= allowed * allowed

      vector = vector3<T>(edit rng)
      returned = solid.apply_to_vector(inverse.apply_to_vector(vector))
      expect returned.minus(vector).squared_length() <= allowed * allowed
    }
  }
}

test "an inverse's error grows only in proportion to the squeeze, at any size" {
  check_round_trips<F64>(each(1e-200, 1e-12, 1.0, 1e200), each(1.0, 1e3, 1e8, 1e13))
}

test "the same holds in F32" {
  check_round_trips<F32>(each(1e-25, 1.0, 1e25), each(1.0, 100.0, 1e4))
}

test "axes in very different units aren't mistaken for a singular transform" {
  var rng = random.new(2)
  size = each(1e20, 1e100)
  units = Affine3<F64>.scaling(size, 1, 1 / size)
  unscale = Affine3<F64>.scaling(1 / size, 1, size)
  for _ in 0..100 {
    turn = mirror3<F64>(edit rng)
    vector = vector3<F64>(edit rng)
    turned = turn.apply_to_vector(vector)

    back = turn.then(units).inverse().apply_to_vector(units.apply_to_vector(turned))
    expect back.minus(vector).squared_length() <= 1e-28

    rescaled = units.apply_to_vector(units.then(turn).inverse().apply_to_vector(turned))
    expect rescaled.minus(vector).squared_length() <= 1e-28
  }

  expect units.inverse() == unscale
}

// The turn's tiny entries are large once they're scaled, and mustn't be taken for pivots.
test "an uneven scale keeps its digits when it's followed by nearly a quarter turn" {
  units = Affine2<F64>.scaling(each(1.0, 1e10, 1e20), each(1.0, 1e10, 1e20))
  turn = Affine2<F64>.rotation(each(0.0, pi / 2) + each(0.0, 1e-9, 1e-5))
  vector = Vector2<F64, Page>(0.3, 0.7)
  back = units.then(turn).inverse().apply_to_vector(turn.apply_to_vector(vector))
  expect units.apply_to_vector(back).minus(vector).length() <= 1e-15
}

test "a scale of zero is refused" {
  expect Affine2<F64>.scaling(each(0.0, 1.0), 0).inverse() fails :singular
  expect Affine3<F32>.scaling(1, 0, 1).inverse() fails :singular
}

test "a singular transform is refused when its determinant rounds to something else" {
  tenths = Affine3<F64> {
    x_axis: Vector3(0.1, 0.2, 0.3),
    y_axis: Vector3(0.4, 0.5, 0.6),
    z_axis: Vector3(0.7, 0.8, 0.9),
    origin: Point3.origin(),
  }

  expect tenths.determinant() != 0
  expect tenths.inverse() fails :singular
}

// flattening.tests has longer chains, which aren't always refused.
test "a flattening is refused when it's composed between two reflections" {
  var rng = random.new(3)
  for _ in 0..2000 {
    expect squeeze2<F64>(edit rng, 3, 0).inverse() fails :singular
    expect squeeze2<F32>(edit rng, 3, 0).inverse() fails :singular
    expect squeeze3<F64>(edit rng, 3, 0.7, 0).inverse() fails :singular
    expect squeeze3<F32>(edit rng, 3, 0.7, 0).inverse() fails :singular
    expect squeeze3<F64>(edit rng, 3, 0, 0).inverse() fails :singular
  }
}

// Each number here is exact, so the transform is truly singular. The powers of two set its units.
test "three axes in one plane are refused" (
  u: [i16; 3],
  v: [i16; 3],
  mix: [i8; 6],
  powers: [i8; 6],
) {
  axes = [0, 1, 2].map(column => {
    numbers = [0, 1, 2].map(row => {
      whole = Int(u[row]) * mix[column] + Int(v[row]) * mix[column + 3]
      F64(whole).ldexp(Int(powers[row]) + powers[column + 3])
    })

    Vector3<F64, Page>(numbers[0], numbers[1], numbers[2])
  })

  plane = Affine3<F64> {
    x_axis: axes[0],
    y_axis: axes[1],
    z_axis: axes[2],
    origin: Point3.origin(),
  }

  expect plane.inverse() fails :singular
}

test "a number that isn't finite is refused" {
  bad = each(F64.nan(), F64.infinity(), -F64.infinity())
  expect Affine2<F64>.scaling(1, bad).inverse() fails :out_of_range
  expect Affine2<F64>.translation(Vector2(0, bad)).inverse() fails :out_of_range
  expect Affine3<F64>.scaling(1, 1, bad).inverse() fails :out_of_range
  expect Affine3<F64>.translation(Vector3(0, 0, bad)).inverse() fails :out_of_range
}

test "an inverse that the scalar can't hold is refused" {
  expect Affine2<F64>.scaling(1, 1e-320).inverse() fails :out_of_range
  far = Affine2<F64> { ..Affine2<F64>.scaling(1e-200, 1), origin: Point2(1e200, 0) }
  expect far.inverse() fails :out_of_range
}

test "an entry is refused once it's so large that its reciprocal loses its digits" {
  expect Affine2<F64>.scaling(4e307, 1).inverse() == Affine2<F64>.scaling(1 / 4e307, 1)
  expect Affine2<F64>.scaling(1e308, 1).inverse() fails :out_of_range
  expect Affine2<F32>.scaling(8e37, 1).inverse() == Affine2<F32>.scaling(1 / F32(8e37), 1)
  expect Affine2<F32>.scaling(1e38, 1).inverse() fails :out_of_range
}

test "whatever the numbers, an inverse is finite or refused" (solid: Affine3<F64>) {
  inverse = solid.inverse() catch _ { return }
  for column in [inverse.x_axis, inverse.y_axis, inverse.z_axis, inverse.origin.from_origin()] {
    expect column.x.is_finite() and column.y.is_finite() and column.z.is_finite()
  }
}
