import geometry { Point3, Pose3, Quaternion, SquareRoot, Vector3 }
import random
import ./formats { Number, Panicking }
import ./samples { point3, pose3, vector3 }
import ./scalars { Fraction, fraction }
import ./shapes { Page, Rigid3, Screen, Turn }

type Base {}
type UpperArm {}
type Forearm {}
type Camera {}

test "a chain of poses takes a fingertip to the camera, as its transform does" {
  elbow = Pose3<F64, Forearm, UpperArm>(
    Quaternion.from_axis_angle(Vector3.unit_y(), 30.0.to_radians()),
    Point3(0.4, 0, 0),
  )
  shoulder = Pose3<F64, UpperArm, Base>(
    Quaternion.from_axis_angle(Vector3.unit_z(), 90.0.to_radians()),
    Point3(0, 0, 0.5),
  )
  camera = Pose3<F64, Camera, Base>(
    Quaternion.from_axis_angle(Vector3.unit_x(), 180.0.to_radians()),
    Point3(-0.1, -0.1, 2),
  )

  chain = elbow.then(shoulder).then(camera.inverse())
  fingertip = Point3<F64, Camera>(0.1, -0.7598076211, 1.65)
  pointing = Vector3<F64, Camera>(0, -0.8660254038, 0.5)
  expect chain.apply_to_point(Point3(0.3, 0, 0)).distance_to(fingertip) < 1e-9
  expect chain.apply_to_vector(Vector3.unit_x()).minus(pointing).length() < 1e-9
  expect chain.to_transform().apply_to_point(Point3(0.3, 0, 0)).distance_to(fingertip) < 1e-9
  expect chain.to_transform().apply_to_vector(Vector3.unit_x()).minus(pointing).length() < 1e-9
}

test "a pose gives back its rotation and position, and retag keeps them" {
  turn = Turn<F64>.from_parts(1, 2, 4, 10)
  pose = Rigid3<F64>(turn, Point3(1, 2, 3))
  expect pose.rotation == turn and pose.position == Point3<F64, Page>(1, 2, 3)
  expect pose.apply_to_point(Point3.origin()) == pose.position
  expect pose.retag<Page, Screen>() == Pose3<F64, Page, Screen>(turn.retag(), Point3(1, 2, 3))
}

test "the identity pose moves nothing" (x: i32, y: i32, z: i32) {
  point = Point3<Int, Page>(x, y, z)
  expect Rigid3<Int>.identity().apply_to_point(point) == point
}

fn exact_point(x: Int, y: Int, z: Int, bottom: Int = 1) -> Point3<Fraction, Page> {
  Point3(fraction(x, bottom), fraction(y, bottom), fraction(z, bottom))
}

test "with fractions, poses are exact and need no square root" {
  pose = Rigid3<Fraction>(
    Quaternion.from_unit_parts(fraction(3, 5), fraction(0), fraction(0), fraction(4, 5)),
    exact_point(1, 2, 3),
  )
  expect pose.apply_to_point(exact_point(25, 0, 0)) == exact_point(-6, 26, 3)
  expect pose.inverse().position == exact_point(-41, 38, -75, bottom: 25)
  expect pose.inverse().apply_to_point(exact_point(-6, 26, 3)) == exact_point(25, 0, 0)
  expect pose.then(pose.inverse()) == Rigid3<Fraction>.identity()
  expect pose.inverse().then(pose) == Rigid3<Fraction>.identity()

  half = fraction(1, 2)
  cycle =
    Rigid3<Fraction>(Quaternion.from_unit_parts(half, half, half, half), exact_point(10, 0, 0))
  expect pose.then(cycle).apply_to_point(exact_point(25, 0, 0)) == exact_point(13, -6, 26)
}

fn check_laws<T: Float + Ordered + SquareRoot>() {
  var rng = random.new(1)
  allowed = 32 * T.epsilon()
  for _ in 0..500 {
    first = pose3<T>(edit rng)
    second = pose3<T>(edit rng)
    point = point3<T>(edit rng)
    moved = first.apply_to_point(point)
    at_once = first.then(second).apply_to_point(point)
    expect moved == first.to_transform().apply_to_point(point)
    expect at_once.distance_to(second.apply_to_point(moved)) <= allowed
    expect first.inverse().apply_to_point(moved).distance_to(point) <= allowed
    expect first.apply_to_point(first.inverse().apply_to_point(point)).distance_to(point) <= allowed

    vector = vector3<T>(edit rng)
    turned = first.rotation.apply_to_vector(vector)
    expect first.apply_to_vector(vector).minus(turned).length() <= allowed
  }
}

test "poses compose, invert and convert, up to rounding" {
  check_laws<F64>()
  check_laws<F32>()
}

test "a million small steps don't stretch an axis" {
  set_time_limit(120s)
  step = Rigid3<F32>(Quaternion.from_axis_angle(Vector3(1, 2, 3), 0.001), Point3(0.001, 0, 0))
  var total = Rigid3<F32>.identity()
  for _ in 0..1_000_000 { total = total.then(step) }
  end = total.to_transform()
  for axis in [end.x_axis, end.y_axis, end.z_axis] { expect axis.length().is_near(1, 1e-6) }
  expect end.determinant().is_near(1, 1e-5)
}

test "a pose reaches as far as its transform does without overflowing" {
  far = Point3<Number<Panicking>, Page>(Number(32_000), Number(0), Number(0))
  flip = Rigid3<Number<Panicking>>(
    Quaternion.from_unit_parts(Number(0), Number(1), Number(0), Number(0)),
    far,
  )
  expect flip.apply_to_vector(far.from_origin()) == far.from_origin()
  expect flip.then(flip.inverse()) == Rigid3<Number<Panicking>>.identity()

  huge = Rigid3<F64>(Quaternion.from_parts(0, 1, 0, 0), Point3(1.5e308, 0, 0))
  expect huge.inverse().position == Point3<F64, Page>(-1.5e308, 0, 0)
}
