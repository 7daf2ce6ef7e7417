import geometry { Point2, Point3, Transform2, Transform3, Vector2, Vector3 }
import random
import ./samples { squeeze2, squeeze3, vector2, vector3 }
import ./shapes { Page, Screen, Sketch }

type PageToScreen2 = Transform2<Int, Page, Screen>
type PageToScreen3 = Transform3<Int, Page, Screen>

const flat = PageToScreen2 {
  x_axis: Vector2(1, 2),
  y_axis: Vector2(3, 4),
  origin: Point2(500, 600),
}

const solid = PageToScreen3 {
  x_axis: Vector3(1, 2, 3),
  y_axis: Vector3(4, 5, 6),
  z_axis: Vector3(7, 8, 10),
  origin: Point3(1000, 2000, 3000),
}

test "the columns say where the axes and the origin land" {
  expect flat.apply_to_vector(Vector2(1, 10)) == Vector2(31, 42)
  expect flat.apply_to_point(Point2(1, 10)) == Point2(531, 642)
  expect solid.apply_to_vector(Vector3(1, 10, 100)) == Vector3(741, 852, 1063)
  expect solid.apply_to_point(Point3(1, 10, 100)) == Point3(1741, 2852, 4063)
}

test "the identity changes nothing" {
  expect PageToScreen2.identity().apply_to_point(Point2(3, 4)) == Point2(3, 4)
  expect PageToScreen3.identity().apply_to_point(Point3(3, 4, 5)) == Point3(3, 4, 5)
}

test "a translation moves points and leaves vectors alone" {
  shift = PageToScreen2.translation(Vector2(10, 20))
  expect shift.apply_to_point(Point2(3, 4)) == Point2(13, 24)
  expect shift.apply_to_vector(Vector2(3, 4)) == Vector2(3, 4)

  lift = PageToScreen3.translation(Vector3(10, 20, 30))
  expect lift.apply_to_point(Point3(3, 4, 5)) == Point3(13, 24, 35)
  expect lift.apply_to_vector(Vector3(3, 4, 5)) == Vector3(3, 4, 5)
}

test "a scaling stretches each axis by its own factor" {
  expect PageToScreen2.scaling(2, -3).apply_to_point(Point2(3, 4)) == Point2(6, -12)
  expect PageToScreen3.scaling(2, -3, 7).apply_to_point(Point3(3, 4, 5)) == Point3(6, -12, 35)
}

test "then applies its receiver first" {
  double = Transform2<Int, Sketch, Page>.scaling(2, 2)
  expect double.then(PageToScreen2.translation(Vector2(10, 20))).apply_to_point(Point2(3, 4))
    == Point2(16, 28)

  lift = Transform3<Int, Sketch, Page>.translation(Vector3(10, 20, 30))
  expect lift.then(PageToScreen3.scaling(2, 2, 2)).apply_to_point(Point3(3, 4, 5))
    == Point3(26, 48, 70)
}

test "translated is short for composing with a translation" {
  shift = Transform2<Int, Screen, Screen>.translation(Vector2(10, 20))
  expect flat.translated(Vector2(10, 20)) == flat.then(shift)

  lift = Transform3<Int, Screen, Screen>.translation(Vector3(10, 20, 30))
  expect solid.translated(Vector3(10, 20, 30)) == solid.then(lift)
}

test "the determinant is the growth in area or volume, and negative for a mirror" {
  expect PageToScreen2.scaling(2, 3).determinant() == 6 and flat.determinant() == -2
  expect PageToScreen3.scaling(2, 3, 4).determinant() == 24 and solid.determinant() == -3
}

test "retag keeps the numbers" {
  expect flat.retag<Screen, Sketch>().apply_to_point(Point2(1, 10)) == Point2<Int, Sketch>(531, 642)
  expect solid.retag<Screen, Sketch>().apply_to_point(Point3(1, 10, 100))
    == Point3<Int, Sketch>(1741, 2852, 4063)
  expect solid.retag<Screen, Sketch>().retag<Page, Screen>() == solid
}

test "in F32, composing differs from applying in turn only by rounding, at any size" {
  var rng = random.new(1)
  size = each(1e-10, 1.0, 1e10)
  allowed = 16 * F32(size) * F32.epsilon()
  for _ in 0..300 {
    first2 = squeeze2<F32>(edit rng, 1, 0.3)
    second2 = squeeze2<F32>(edit rng, size, size / 5)
    point2 = Point2<F32, Page>.origin().plus(vector2(edit rng))
    in_turn2 = second2.apply_to_point(first2.apply_to_point(point2))
    expect first2.then(second2).apply_to_point(point2).distance_to(in_turn2) <= allowed

    first3 = squeeze3<F32>(edit rng, 1, 0.7, 0.3)
    second3 = squeeze3<F32>(edit rng, size, size / 2, size / 5)
    point3 = Point3<F32, Page>.origin().plus(vector3(edit rng))
    in_turn3 = second3.apply_to_point(first3.apply_to_point(point3))
    expect first3.then(second3).apply_to_point(point3).distance_to(in_turn3) <= allowed
  }
}
