// Between F32 and F64, a converted quaternion or pose is as good as the original.
import ../geometry {
  magnitude, Point2, Point3, Pose2, Pose3, Quaternion, Transform3, Vector2, Vector3,
}
import ./terms { A, B, Parts, are_near, parts2, parts3, parts4 }
import ./float_rotations { is_unit, newton_factor }
import ./poses2 { is_rigid }
import ./rigid { it_lands_on_the_circle, projected2 }

part proofs/converted_rotations

// F32's rounding isn't left in the length, so what's proved of F64's rotations holds for these too.
pub proof fn a_widened_quaternion_is_unit(turn: Quaternion<F32, A, B>) {
  claim if turn.converted(F64) returns wide { is_unit(wide) } by {
    if parts4(rough(turn)).are_within(1.5) { it_lands_on_the_sphere(rough(turn).corrected()) }
  }
}

pub proof fn a_widened_pose_is_rigid2(pose: Pose2<F32, A, B>) {
  claim if pose.converted(F64) returns wide { is_rigid(wide) } by {
    axis = pose.x_axis.converted(F64)
    if parts2(axis).are_within(1.5) { it_lands_on_the_circle(axis.corrected()) }
  }
}

pub proof fn a_widened_pose_is_rigid3(pose: Pose3<F32, A, B>) {
  claim if pose.converted(F64) returns wide { is_unit(wide.rotation) } by {
    a_widened_quaternion_is_unit(pose.rotation)
  }
}

// This holds for any conversion from F64 to F64, and for any numbers.
pub proof fn a_change_of_units_is_refused(
  turn: Quaternion<F64, A, B>,
  flat: Pose2<F64, A, B>,
  solid: Pose3<F64, A, B>,
  convert: pure fn(F64) -> F64,
) {
  require not (1.0 - 16 * F64.epsilon() <= convert(1.0) <= 1.0 + 16 * F64.epsilon())

  claim turn.converted(convert) fails _
  claim flat.converted(convert) fails _
  claim solid.converted(convert) fails _
}

// An F32 value's numbers, read without the conversions that the claims are about.
spec fn singles2<Space>(vector: Vector2<F32, Space>) -> Parts {
  Parts { a: F64(vector.x), b: F64(vector.y) }
}

spec fn singles3<Space>(vector: Vector3<F32, Space>) -> Parts {
  Parts { a: F64(vector.x), b: F64(vector.y), c: F64(vector.z) }
}

spec fn singles4(turn: Quaternion<F32, A, B>) -> Parts {
  Parts { a: F64(turn.w), b: F64(turn.x), c: F64(turn.y), d: F64(turn.z) }
}

// In F32, a squared length is allowed to be off by 3e-6, which is 25 rounding errors.
pub proof fn widening_keeps_the_rotation(turn: Quaternion<F32, A, B>) {
  require singles4(turn).is_unit(3e-6)

  claim turn.converted(F64) returns wide and are_near(parts4(wide), singles4(turn), 2e-6) by {
    a_near_unit_is_small(singles4(turn))
    restoring_barely_moves_it3(rough(turn))
  }
}

pub proof fn narrowing_keeps_the_rotation(turn: Quaternion<F64, A, B>) {
  require is_unit(turn)

  claim turn.converted(F32) returns narrow
      and are_near(parts4(turn), singles4(narrow), 1e-7)
      and singles4(narrow).is_unit(3e-6) by {
    a_near_unit_is_small(parts4(turn))
    narrowing_only_rounds(parts4(turn))
  }
}

// The rest are about coordinates that are within 1 and -1. Rounding scales with their size.
spec fn agree2(narrow: Pose2<F32, A, B>, wide: Pose2<F64, A, B>, point: Point2<F32, A>) -> Bool {
  end = wide.apply_to_point(Point2(F64(point.x), F64(point.y)))
  are_near(parts2(end.from_origin()), singles2(narrow.apply_to_point(point).from_origin()), 1e-5)
}

spec fn agree3(narrow: Pose3<F32, A, B>, wide: Pose3<F64, A, B>, point: Point3<F32, A>) -> Bool {
  end = wide.apply_to_point(Point3(F64(point.x), F64(point.y), F64(point.z)))
  are_near(parts3(end.from_origin()), singles3(narrow.apply_to_point(point).from_origin()), 1e-4)
}

pub proof fn a_widened_pose_agrees2(pose: Pose2<F32, A, B>, point: Point2<F32, A>) {
  require singles2(pose.x_axis).is_unit(3e-6), singles2(pose.position.from_origin()).are_within(1)
  require singles2(point.from_origin()).are_within(1)

  claim pose.converted(F64) returns wide and agree2(pose, wide, point) by {
    a_near_unit_is_small(singles2(pose.x_axis))
    restoring_barely_moves_it2(pose.x_axis.converted(F64))
    a_widened_pose_is_rigid2(pose)
    a_near_unit_is_small(parts2(pose.converted(F64).x_axis))
    near_poses_agree2(pose, pose.converted(F64), point)
  }
}

pub proof fn a_widened_pose_agrees3(pose: Pose3<F32, A, B>, point: Point3<F32, A>) {
  require singles4(pose.rotation).is_unit(3e-6), singles3(pose.position.from_origin()).are_within(1)
  require singles3(point.from_origin()).are_within(1)

  claim pose.converted(F64) returns wide and agree3(pose, wide, point) by {
    a_near_unit_is_small(singles4(pose.rotation))
    widening_keeps_the_rotation(pose.rotation)
    a_widened_quaternion_is_unit(pose.rotation)
    a_near_unit_is_small(parts4(pose.rotation.converted(F64)))
    near_poses_agree3(pose, pose.converted(F64), point)
  }
}

pub proof fn a_narrowed_pose_agrees2(pose: Pose2<F64, A, B>, point: Point2<F32, A>) {
  require is_rigid(pose), parts2(pose.position.from_origin()).are_within(1)
  require singles2(point.from_origin()).are_within(1)

  claim pose.converted(F32) returns narrow and agree2(narrow, pose, point) by {
    a_near_unit_is_small(parts2(pose.x_axis))
    narrowing_keeps_the_axis(pose.x_axis)
    near_poses_agree2(pose.converted(F32), pose, point)
  }
}

pub proof fn a_narrowed_pose_agrees3(pose: Pose3<F64, A, B>, point: Point3<F32, A>) {
  require is_unit(pose.rotation), parts3(pose.position.from_origin()).are_within(1)
  require singles3(point.from_origin()).are_within(1)

  claim pose.converted(F32) returns narrow and agree3(narrow, pose, point) by {
    a_near_unit_is_small(parts4(pose.rotation))
    narrowing_keeps_the_rotation(pose.rotation)
    a_near_unit_is_small(singles4(pose.rotation.converted(F32)))
    near_poses_agree3(pose.converted(F32), pose, point)
  }
}
