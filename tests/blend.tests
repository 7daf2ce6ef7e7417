import geometry { Point2, Point3, Pose2, Pose3, Quaternion, Vector3 }
import math { pi }
import random
import ./samples { number, pose2, pose3 }
import ./scalars { Fixed, fixed }
import ./shapes { Page, Rigid2, Rigid3, Turn }

fn about_z(angle: F64, position: Point3<F64, Page>) -> Rigid3<F64> {
  Rigid3<F64>(Quaternion.from_axis_angle(Vector3.unit_z(), angle), position)
}

test "a blend turns and shifts by its fraction, and carries on past the end" {
  start = Rigid3<F64>.identity()
  end = about_z(pi / 2, Point3(2, 0, 4))
  halfway = start.blend(end, 0.5).apply_to_point(Point3(1, 0, 0))
  expect halfway.distance_to(Point3(1.7071067812, 0.7071067812, 2)) < 1e-9
  expect start.blend(end, 2).apply_to_point(Point3(1, 0, 0)).distance_to(Point3(3, 0, 8)) < 1e-9
}

test "a blend in the plane crosses the half turn rather than going back through zero" {
  start = Rigid2<F64>(170.0.to_radians(), Point2(0, 0))
  blended = start.blend(Rigid2<F64>(-(170.0.to_radians()), Point2(4, 8)), 0.75)
  expect blended.heading().is_near(-(175.0.to_radians()), 1e-9)
  expect blended.position.distance_to(Point2(3, 6)) < 1e-9
}

// How far one pose is from another, as an angle and a distance.
fn gaps2(start: Rigid2<F64>, end: Rigid2<F64>) -> [F64; 2] {
  [start.inverse().then(end).heading().abs(), start.position.distance_to(end.position)]
}

fn gaps3(start: Rigid3<F64>, end: Rigid3<F64>) -> [F64; 2] {
  [start.inverse().then(end).rotation.angle(), start.position.distance_to(end.position)]
}

// On the shortest path, the two legs add up to the whole, and that pins the answer down.
fn check_legs(whole: [F64; 2], first: [F64; 2], second: [F64; 2], fraction: F64) {
  for at, gap in whole {
    expect first[at].is_near(fraction * gap, 1e-14)
    expect second[at].is_near((1 - fraction) * gap, 1e-14)
  }
}

test "a blend goes at a steady speed along the shortest path" {
  var rng = random.new(1)
  fraction = each(0.0, 0.1, 0.5, 1.0)
  for _ in 0..200 {
    start = pose3<F64>(edit rng)
    end = pose3<F64>(edit rng)
    middle = start.blend(end, fraction)
    check_legs(gaps3(start, end), gaps3(start, middle), gaps3(middle, end), fraction)
  }

  for _ in 0..200 {
    start = pose2<F64>(edit rng)
    end = pose2<F64>(edit rng)
    middle = start.blend(end, fraction)
    check_legs(gaps2(start, end), gaps2(start, middle), gaps2(middle, end), fraction)
  }
}

test "a blend carries on before its start" {
  flat = Rigid2<F64>(0.5, Point2(1, 1)).blend(Rigid2<F64>(1, Point2(2, 3)), -3)
  expect gaps2(flat, Rigid2<F64>(-1, Point2(-2, -5))).all(gap => gap < 1e-14)

  solid = about_z(0.5, Point3(1, 1, 0)).blend(about_z(1, Point3(2, 3, 1)), -3)
  expect gaps3(solid, about_z(-1, Point3(-2, -5, -3))).all(gap => gap < 1e-14)
}

test "a blend copes with ends that are equal, or half a turn apart" {
  apart = each(0.0, pi)
  flat = Rigid2<F64>.identity().blend(Rigid2<F64>(apart, Point2.origin()), 0.5)
  solid = Rigid3<F64>.identity().blend(about_z(apart, Point3.origin()), 0.5)
  expect flat.heading().abs().is_near(apart / 2, 1e-15)
  expect solid.rotation.angle().is_near(apart / 2, 1e-15)
}

test "a blend refuses a fraction that isn't finite, even between equal poses" {
  bad = each(F64.nan(), F64.infinity(), -F64.infinity())
  apart = each(0.0, 1.0)
  expect Rigid2<F64>.identity().blend(Rigid2<F64>(apart, Point2(apart, 0)), bad) fails :out_of_range
  expect Rigid3<F64>.identity().blend(about_z(apart, Point3(apart, 0, 0)), bad) fails :out_of_range
}

test "a blend is refused if its position overflows" {
  expect Rigid2<F64>.identity().blend(Rigid2<F64>(0, Point2(0, 1e10)), 1e300) fails :out_of_range
  expect Rigid3<F64>.identity().blend(about_z(0, Point3(0, 0, 1e10)), 1e300) fails :out_of_range
}

// Composing a pose with itself doubles its error, so any drift would soon show.
test "no mix of composing, inverting and blending begins to stretch or mirror" {
  var rng = random.new(2)
  var flat = pose2<F32>(edit rng), solid = pose3<F32>(edit rng)
  for _ in 0..20_000 {
    fraction = 3 * number<F32>(edit rng)
    (next_flat, next_solid) = match rng.below(4) {
      0 => (flat.then(flat), solid.then(solid))
      1 => (flat.then(pose2<F32>(edit rng)), solid.then(pose3<F32>(edit rng)))
      2 => (flat.inverse(), solid.inverse())
      else => (flat.blend(pose2(edit rng), fraction), solid.blend(pose3(edit rng), fraction))
    }

    // The positions would wander off until they overflowed.
    flat = copy next_flat
    flat.position = Point2.origin()
    solid = Pose3(next_solid.rotation, Point3.origin())

    axes = solid.to_transform()
    expect [axes.x_axis, axes.y_axis, axes.z_axis].all(axis => axis.length().is_near(1, 1e-6))
    expect axes.determinant().is_near(1, 3e-6)
    expect flat.to_transform().determinant().is_near(1, 1e-6)
  }
}

// Turning this position about the origin would overflow, and a blend has no need to.
test "a fixed-point blend works in the far corner of the range" {
  far = fixed(30_000)
  corner = Point2<Fixed, Page>(far, far)
  start = Rigid2<Fixed>(fixed(0), corner)
  flat = start.blend(Pose2(fixed(1.5), corner), fixed(0.5))
  expect flat.position == corner and flat.heading().float().is_near(0.75, 1e-3)

  turn = Turn<Fixed>.from_axis_angle(Vector3.unit_z(), fixed(1.5))
  end = Pose3(turn, Point3<Fixed, Page>(far, far, far))
  solid = Pose3 { ..end, rotation: Quaternion.identity() }.blend(end, fixed(0.5))
  expect solid.position == end.position and solid.rotation.angle().float().is_near(0.75, 1e-3)
}
