import geometry { Field, Point2, Pose2, SquareRoot, Trigonometry, Vector2 }
import math { pi }
import random
import ./samples { point2, pose2, vector2 }
import ./scalars { Fixed, fixed }
import ./shapes { Affine2, Page, Rigid2, Screen }

test "a plane pose turns and then shifts a point, and only turns a vector" {
  pose = Rigid2<F64>(pi / 2, Point2(10, 20))
  expect pose.apply_to_point(Point2(1, 2)).distance_to(Point2(8, 21)) < 1e-14
  expect pose.apply_to_vector(Vector2(1, 2)).minus(Vector2(-2, 1)).length() < 1e-15
  expect pose.position == Point2<F64, Page>(10, 20)
  expect Rigid2<Int>.identity().apply_to_point(Point2(3, 4)) == Point2<Int, Page>(3, 4)
}

test "a heading is read back from -pi to pi, all the way round" {
  laps = each(-2.0, 0.0, 1.0)
  for degrees in -179..=179 {
    heading = F64(degrees).to_radians()
    given = heading + laps * 2 * pi
    expect Rigid2<F64>(given, Point2.origin()).heading().is_near(heading, 1e-14)
    expect F64(Rigid2<F32>(F32(given), Point2.origin()).heading()).is_near(heading, 2e-6)
  }
}

test "any finite heading is taken, and any other is refused" (heading: F64) {
  if heading.is_finite() {
    pose = Rigid2<F64>(heading, Point2.origin())
    expect pose.heading().abs() <= pi and pose.x_axis.length().is_near(1, 1e-15)
  }

  for bad in [F64.nan(), F64.infinity(), -F64.infinity()] {
    expect Rigid2<F64>(bad, Point2.origin()) fails :out_of_range
  }
}

test "composed headings add up, and wrap past half a turn" {
  first = Rigid2<F64>(120.0.to_radians(), Point2(1, 0))
  both = first.then(Rigid2<F64>(90.0.to_radians(), Point2(2, 3)))
  expect both.heading().is_near(-(150.0.to_radians()), 1e-9)
  expect both.position.distance_to(Point2(2, 4)) < 1e-9
}

test "a plane pose is retagged, compared and shown by its numbers" {
  pose = Rigid2<F64>(1, Point2(2, 3))
  expect pose.retag<Page, Screen>() == Pose2<F64, Page, Screen>(1, Point2(2, 3))
  expect pose != Rigid2<F64>(-1, Point2(2, 3))
  expect "{Rigid2<F64>(0, Point2(2, 3))}"
    == `Pose2 { x_axis: Vector2 { x: 1, y: 0 }, position: Point2 { x: 2, y: 3 } }`
}

fn check_laws<T: Float + Ordered + SquareRoot + Trigonometry>() {
  var rng = random.new(1)
  allowed = 16 * T.epsilon()
  for _ in 0..500 {
    first = pose2<T>(edit rng)
    second = pose2<T>(edit rng)
    point = point2<T>(edit rng)
    moved = first.apply_to_point(point)
    at_once = first.then(second).apply_to_point(point)
    expect moved == first.to_transform().apply_to_point(point)
    expect at_once.distance_to(second.apply_to_point(moved)) <= allowed
    expect first.inverse().apply_to_point(moved).distance_to(point) <= allowed
    expect first.apply_to_point(first.inverse().apply_to_point(point)).distance_to(point) <= allowed

    vector = vector2<T>(edit rng)
    turned = Affine2<T>.rotation(first.heading()).apply_to_vector(vector)
    expect first.apply_to_vector(vector).minus(turned).length() <= allowed
  }
}

test "plane poses compose, invert and convert, up to rounding" {
  check_laws<F64>()
  check_laws<F32>()
}

fn repeated<T: Field>(step: Rigid2<T>, count: Int) -> Affine2<T> {
  var total = Rigid2<T>.identity()
  for _ in 0..count { total = total.then(step) }
  total.to_transform()
}

test "a million small steps in the plane don't stretch an axis" {
  set_time_limit(120s)
  end = repeated(Rigid2<F32>(0.001, Point2(0.001, 0)), 1_000_000)
  for axis in [end.x_axis, end.y_axis] { expect axis.length().is_near(1, 1e-6) }
  expect end.determinant().is_near(1, 1e-6)
}

test "nor does a long chain in fixed point, which always rounds toward zero" {
  end = repeated(Rigid2<Fixed>(fixed(0.01), Point2.origin()), 20_000)
  expect (end.determinant().steps - fixed(1).steps).abs() <= 8
}
