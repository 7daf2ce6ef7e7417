// Between F32 and F64, a converted quaternion or pose is as good as the original.
import ./geometry { magnitude, Pose2, Pose3, Quaternion, Vector3 }
import ./proved { A, B }
import ./proved_directions { Parts, parts2, parts4 }
import ./proved_float_rotations { is_unit }
import ./proved_poses2 { is_rigid }
import ./proved_rigid { it_lands_on_the_circle }

part proofs/converted_rotations

// F32's rounding isn't left in the length, so what's proved of F64's rotations holds for these too.
pub proof fn a_widened_quaternion_is_unit(turn: Quaternion<F32, A, B>) {
  claim if turn.converted(F64) returns wide { is_unit(wide) } by {
    if parts4(rough(turn)).are_within(1.5) { it_lands_on_the_sphere(rough(turn).corrected()) }
  }
}

pub proof fn a_widened_pose_is_rigid2(pose: Pose2<F32, A, B>) {
  claim if pose.converted(F64) returns wide { is_rigid(wide) } by {
    axis = pose.x_axis.converted(F64)
    if parts2(axis).are_within(1.5) { it_lands_on_the_circle(axis.corrected()) }
  }
}

pub proof fn a_widened_pose_is_rigid3(pose: Pose3<F32, A, B>) {
  claim if pose.converted(F64) returns wide { is_unit(wide.rotation) } by {
    a_widened_quaternion_is_unit(pose.rotation)
  }
}
