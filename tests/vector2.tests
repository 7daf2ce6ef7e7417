import geometry { Point2, Vector2 }
import ./shapes { Page, Screen }

type Vector = Vector2<Int, Page>
type Point = Point2<Int, Page>

test "vectors add, subtract and scale" {
  expect Vector(1, 2).plus(Vector(10, 30)) == Vector(11, 32)
  expect Vector(1, 2).minus(Vector(10, 30)) == Vector(-9, -28)
  expect Vector(1, -2).negated() == Vector(-1, 2)
  expect Vector(1, -2).times(3) == Vector(3, -6)
  expect Vector.zero() == Vector(0, 0)
}

test "dot and cross products" {
  expect Vector(2, 3).dot(Vector(5, 7)) == 31
  expect Vector(2, 3).cross(Vector(5, 7)) == -1
  expect Vector.unit_x().cross(Vector.unit_y()) == 1
  expect Vector(3, 4).squared_length() == 25
}

test "a quarter turn goes from x toward y" {
  expect Vector.unit_x().perpendicular() == Vector(0, 1)
  expect Vector.unit_y().perpendicular() == Vector(-1, 0)
}

test "a vector moves a point, and leads from one point to another" {
  expect Point(1, 2).plus(Vector(10, 30)) == Point(11, 32)
  expect Point(1, 2).minus(Vector(10, 30)) == Point(-9, -28)
  expect Point(1, 2).vector_to(Point(4, 6)) == Vector(3, 4)
  expect Point(1, 2).squared_distance_to(Point(4, 6)) == 25
  expect Point(1, 2).from_origin() == Vector(1, 2)
  expect Point.origin() == Point(0, 0)
}

test "lerp lands exactly on both ends" {
  start = Point2<F64, Page>(1e17, 0.1)
  end = Point2<F64, Page>(1, 0.3)
  expect start.lerp(end, 0) == start and start.lerp(end, 1) == end
}

test "lerp goes between its ends and past them" {
  expect Point2<F32, Page>(0, 8).lerp(Point2(4, 16), 0.25) == Point2(1, 10)
  expect Vector2<i32, Page>(1, 8).lerp(Vector2(4, 16), 2) == Vector2(7, 24)
}

test "retag keeps the numbers" {
  expect Point(1, 2).retag<Screen>() == Point2<Int, Screen>(1, 2)
  expect Vector(1, 2).retag<Screen>() == Vector2<Int, Screen>(1, 2)
}
