import geometry { Point2, Point3, Transform2, Transform3, Vector2, Vector3 }
import ./scalars { Fraction, fraction }
import ./shapes { Affine2, Page, Screen, affine2, affine3 }

test "an F32 point or vector keeps its exact value in F64, and comes back" {
  tenth = 0.100000001490116119384765625
  point = Point3<F32, Page>(0.1, -2.5, 3)
  expect point.converted(F64) == Point3<F64, Page>(tenth, -2.5, 3)
  expect point.converted(F64).converted(F32) == point

  vector = Vector3<F32, Page>(0.1, -2.5, 3)
  expect vector.converted(F64) == Vector3<F64, Page>(tenth, -2.5, 3)
  expect vector.converted(F64).converted(F32) == vector
}

fn nearest_whole(number: F64) -> Int { Int(number.round()) }

test "a point or a vector is rounded to whole numbers as the conversion says" {
  point = Point2<F64, Screen>(100.4, 149.6)
  expect point.converted(nearest_whole) == Point2<Int, Screen>(100, 150)
  expect point.converted(number => Int(number.floor())) == Point2<Int, Screen>(100, 149)
  expect Vector2<F64, Screen>(-2.6, 0.2).converted(nearest_whole) == Vector2<Int, Screen>(-3, 0)
}

test "a transform in whole numbers can be inverted once it's in floats" {
  view = Transform2<Int, Page, Screen>.scaling(4, -4).translated(Vector2(100, 900))
  expect view.converted(F64).inverse().apply_to_point(Point2(501, 302))
    == Point2<F64, Page>(100.25, 149.5)
}

test "a transform in whole numbers is exact in fractions" {
  whole = Transform3<Int, Page, Screen> {
    x_axis: Vector3(1, 2, 3),
    y_axis: Vector3(4, 5, 6),
    z_axis: Vector3(7, 8, 10),
    origin: Point3(11, 12, 13),
  }

  exact = whole.converted(number => fraction(number))
  expect exact.apply_to_point(Point3(fraction(1, 2), fraction(0), fraction(1, 3)))
    == Point3<Fraction, Screen>(fraction(83, 6), fraction(47, 3), fraction(107, 6))
}

test "a point, a vector or a transform isn't refused for a number that becomes infinite" {
  far = Vector2<F64, Page>(1e300, 1)
  endless = Vector2<F32, Page>(F32.infinity(), 1)
  expect Point2<F64, Page>(1e300, 1).converted(F32) == Point2<F32, Page>(F32.infinity(), 1)
  expect far.converted(F32) == endless
  expect Affine2<F64>.translation(far).converted(F32) == Affine2<F32>.translation(endless)
}

// They're compared as text, since a NaN doesn't equal itself.
test "any F32 transform comes back from F64 as it was" (numbers: [F32; 12]) {
  flat = affine2(numbers[..4], numbers[4..6])
  solid = affine3(numbers[..9], numbers[9..])
  expect "{flat.converted(F64).converted(F32)}" == "{flat}"
  expect "{solid.converted(F64).converted(F32)}" == "{solid}"
}

test "so does a point with an infinity, a NaN and a negative zero" {
  back = Point3<F32, Page>(-F32.infinity(), F32.nan(), -0.0).converted(F64).converted(F32)
  expect back.x == -F32.infinity() and back.y.is_nan() and back.z.bits() == 0x8000_0000
}
