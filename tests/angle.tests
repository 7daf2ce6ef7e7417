import geometry { Point2, Transform2, Vector2, Vector3 }
import math { pi }
import ./shapes { Affine2, Page, Screen, Turn }

test "a positive angle turns x toward y" {
  turn = Transform2<F64, Page, Screen>.rotation(pi / 6)
  expect turn.apply_to_point(Point2(2, 0)).distance_to(Point2(3.0.sqrt(), 1)) < 1e-15
  expect turn.apply_to_point(Point2(0, 2)).distance_to(Point2(-1, 3.0.sqrt())) < 1e-15

  quarter = Transform2<F32, Page, Screen>.rotation(F32(pi / 2))
  expect quarter.apply_to_vector(Vector2(1, 2)).minus(Vector2(-2, 1)).length() < 1e-6
}

test "a rotation by any finite angle keeps areas" {
  expect Affine2<F64>.rotation(each(-7.0, 1e300)).determinant().is_near(1, 1e-15)
  expect Affine2<F32>.rotation(1e30).determinant().is_near(1, 1e-6)
}

// claims/float_rotations.stet supposes this of F64.
test "a rotation's cosine and sine lie on the circle" (double: F64, single: F32) {
  if double.is_finite() {
    expect Affine2<F64>.rotation(double).x_axis.squared_length().is_near(1, 1e-15)
  }

  if single.is_finite() {
    expect Affine2<F32>.rotation(single).x_axis.squared_length().is_near(1, 1e-6)
  }
}

test "angle_to gives back the angle of a rotation, with its sign" {
  angle = each(-3.0, -1e-3, 0.0, 1.0, 3.0)
  start = Vector2<F64, Page>(2, 5).times(each(1e-200, 1.0, 1e200))
  end = Affine2<F64>.rotation(angle).apply_to_vector(start)
  expect start.angle_to(end).is_near(angle, 1e-15)
}

test "in F32 too, a turn from y toward x is negative" {
  start = Vector2<F32, Page>(1, 0)
  expect F64(start.angle_to(Vector2(0, -1))).is_near(-pi / 2, 1e-6)
  expect F64(start.angle_to(Vector2(-1, -1))).is_near(-3 * pi / 4, 1e-6)
  expect F64(start.angle_to(Vector2(-1, 1))).is_near(3 * pi / 4, 1e-6)
  expect F64(start.angle_to(Vector2(-1, 0))).is_near(pi, 1e-6)
}

// This is worked out in F64, so that it owes nothing to F32's trigonometry.
fn heading(degrees: Int, size: F64 = 1) -> Vector2<F32, Page> {
  angle = F64(degrees).to_radians()
  Vector2(F32(size * angle.cos()), F32(size * angle.sin()))
}

// A half turn is left to the test above, since rounding decides its sign.
test "F32's angle_to is right all the way round, from any start" {
  size = each(1e-30, 1.0, 1e30)
  for first in 0..360 by 15 {
    for degrees in -179..=179 {
      start = heading(first, size)
      end = heading(first + degrees, 3 * size)
      expect F64(start.angle_to(end)).is_near(F64(degrees).to_radians(), 1e-6)
    }
  }
}

test "so are F32's rotations, and its angles in three dimensions" {
  for degrees in -180..=180 {
    angle = F64(degrees).to_radians()
    flat = heading(degrees)
    expect Affine2<F32>.rotation(F32(angle)).x_axis.minus(flat).length() < 1e-6

    solid = Vector3<F32, Page>(flat.x, flat.y, 0)
    turn = Turn<F32>.from_axis_angle(Vector3.unit_z(), F32(angle))
    expect turn.apply_to_vector(Vector3.unit_x()).minus(solid).length() < 1e-6
    expect F64(turn.angle()).is_near(angle.abs(), 1e-6)
    expect F64(solid.angle_to(Vector3.unit_x())).is_near(angle.abs(), 1e-6)
  }
}

test "in three dimensions an angle goes from 0 to pi" {
  expect Vector3<F64, Page>(0, 0, 3).angle_to(Vector3<F64, Page>(0, 0, 5)) == 0
  expect Vector3<F64, Page>(0, 0, 3).angle_to(Vector3<F64, Page>(0, -2, 2)).is_near(pi / 4, 1e-15)
  expect Vector3<F64, Page>(0, 0, 1e200).angle_to(Vector3<F64, Page>(0, 0, -1e200)) == pi
  expect Vector3<F32, Page>(1, 0, 0).angle_to(Vector3(0, 7, 0)) == F32(pi / 2)
}

test "a tiny angle keeps its digits" {
  expect Vector3<F64, Page>(1, 0, 0).angle_to(Vector3<F64, Page>(1, 1e-12, 0)).is_near(1e-12, 1e-27)
}

test "a zero vector makes no angle" {
  expect Vector2<F64, Page>.zero().angle_to(Vector2<F64, Page>(1, 0)) fails :zero_length
  expect Vector2<F64, Page>(1, 0).angle_to(Vector2<F64, Page>.zero()) fails :zero_length
  expect Vector3<F64, Page>.zero().angle_to(Vector3<F64, Page>(1, 0, 0)) fails :zero_length
  expect Vector3<F64, Page>(1, 0, 0).angle_to(Vector3<F64, Page>.zero()) fails :zero_length
}
