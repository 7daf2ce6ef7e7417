import geometry { Point3, Vector3 }
import ./shapes { Page, Screen }

type Vector = Vector3<Int, Page>
type Point = Point3<Int, Page>

test "vectors add, subtract and scale" {
  expect Vector(1, 2, 3).plus(Vector(10, 30, 50)) == Vector(11, 32, 53)
  expect Vector(1, 2, 3).minus(Vector(10, 30, 50)) == Vector(-9, -28, -47)
  expect Vector(1, -2, 3).negated() == Vector(-1, 2, -3)
  expect Vector(1, -2, 3).times(3) == Vector(3, -6, 9)
  expect Vector.zero() == Vector(0, 0, 0)
}

test "dot and cross products" {
  expect Vector(2, 3, 4).dot(Vector(5, 7, 11)) == 75
  expect Vector(2, 3, 4).cross(Vector(5, 7, 11)) == Vector(5, -2, -1)
  expect Vector(2, 3, 6).squared_length() == 49
}

test "the axes are right-handed" {
  expect Vector.unit_x().cross(Vector.unit_y()) == Vector(0, 0, 1)
  expect Vector.unit_y().cross(Vector.unit_z()) == Vector(1, 0, 0)
  expect Vector.unit_z().cross(Vector.unit_x()) == Vector(0, 1, 0)
}

test "a vector moves a point, and leads from one point to another" {
  expect Point(1, 2, 3).plus(Vector(10, 30, 50)) == Point(11, 32, 53)
  expect Point(1, 2, 3).minus(Vector(10, 30, 50)) == Point(-9, -28, -47)
  expect Point(1, 2, 3).vector_to(Point(3, 5, 9)) == Vector(2, 3, 6)
  expect Point(1, 2, 3).squared_distance_to(Point(3, 5, 9)) == 49
  expect Point(1, 2, 3).from_origin() == Vector(1, 2, 3)
  expect Point.origin() == Point(0, 0, 0)
}

test "lerp goes between its ends and past them" {
  expect Point3<F32, Page>(0, 8, 4).lerp(Point3(4, 16, 0), 0.25) == Point3(1, 10, 3)
  expect Vector(1, 8, 4).lerp(Vector(4, 16, 0), 2) == Vector(7, 24, -4)
}

test "retag keeps the numbers" {
  expect Point(1, 2, 3).retag<Screen>() == Point3<Int, Screen>(1, 2, 3)
  expect Vector(1, 2, 3).retag<Screen>() == Vector3<Int, Screen>(1, 2, 3)
}
