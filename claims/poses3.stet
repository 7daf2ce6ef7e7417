// With F64, a pose in three dimensions stays rigid, and obeys its laws up to rounding. It's rigid
// if its quaternion has a length of 1, which float_rotations.stet shows of a new one.
import ../geometry { Point3, Pose3, Quaternion, Transform3, Vector3 }
import ./terms { A, B, C, are_near3, is_small3, parts3, parts4 }
import ./directions { a_unit_is_ordinary }
import ./float_rotations {
  a_float_rotation_is_undone, a_float_rotation_never_mirrors, a_float_rotation_never_stretches,
  composing_float_rotations_only_rounds, float_rotations_never_drift,
  inverting_and_retagging_keep_it_unit, has_small_parts, is_grown, is_right_handed, is_unit,
  sines_lie_on_the_circle, slerp_keeps_it_unit, squared,
}

part proofs/poses3

// What comes out is as good as what went in, so this and the next cover a chain of any length.
pub proof fn poses_never_drift3(first: Pose3<F64, A, B>, second: Pose3<F64, B, C>) {
  require is_unit(first.rotation), is_unit(second.rotation)

  claim is_unit(Pose3<F64, A, B>.identity().rotation)
  claim is_unit(first.then(second).rotation) by {
    float_rotations_never_drift(first.rotation, second.rotation)
  }

  claim is_unit(first.inverse().rotation) and is_unit(first.retag<B, C>().rotation) by {
    inverting_and_retagging_keep_it_unit(first.rotation)
  }
}

pub proof fn blending_never_drifts3(start: Pose3<F64, A, B>, end: Pose3<F64, A, B>, fraction: F64) {
  require sines_lie_on_the_circle(), is_unit(start.rotation), is_unit(end.rotation)

  claim if start.blend(end, fraction) returns pose { is_unit(pose.rotation) } by {
    slerp_keeps_it_unit(start.rotation, end.rotation, fraction)
  }
}

pub proof fn a_pose_never_stretches_or_mirrors3(pose: Pose3<F64, A, B>, vector: Vector3<F64, A>) {
  require is_unit(pose.rotation), is_small3(vector)

  claim (squared(pose.apply_to_vector(vector)) - squared(vector)).abs() <= 1e-11 by {
    a_float_rotation_never_stretches(pose.rotation, vector)
  }

  claim is_right_handed(pose.to_transform()) by { a_float_rotation_never_mirrors(pose.rotation) }
}

pub proof fn a_pose_does_what_its_transform_does3(
  pose: Pose3<F64, A, B>,
  point: Point3<F64, A>,
  vector: Vector3<F64, A>,
) {
  claim identical(pose.apply_to_point(point), pose.to_transform().apply_to_point(point))
  claim identical(pose.apply_to_vector(vector), pose.to_transform().apply_to_vector(vector))
}

// The rest are about coordinates that are within 1 and -1. Rounding scales with their size.
pub proof fn composing_poses_only_rounds3(
  first: Pose3<F64, A, B>,
  second: Pose3<F64, B, C>,
  point: Point3<F64, A>,
) {
  require is_unit(first.rotation), is_unit(second.rotation), is_small3(point.from_origin())
  require is_small3(first.position.from_origin()), is_small3(second.position.from_origin())

  spec at_once = first.then(second).apply_to_point(point)
  spec in_turn = second.apply_to_point(first.apply_to_point(point))

  claim are_near3(at_once.from_origin(), in_turn.from_origin(), 1e-9) by {
    both = first.rotation.then(second.rotation)
    float_rotations_never_drift(first.rotation, second.rotation)
    the_axes_are_small(first.rotation)
    the_axes_are_small(second.rotation)
    the_axes_are_small(both)

    // Each axis lands where the two rotations take it in turn.
    (start, end) = (first.to_transform(), both.to_transform())
    units_give_the_axes(start)
    units_give_the_axes(end)
    an_axis_is_composed(first.rotation, second.rotation, Vector3.unit_x(), start.x_axis, end.x_axis)
    an_axis_is_composed(first.rotation, second.rotation, Vector3.unit_y(), start.y_axis, end.y_axis)
    an_axis_is_composed(first.rotation, second.rotation, Vector3.unit_z(), start.z_axis, end.z_axis)
    near_axes_give_near_points(
      first.to_transform(),
      second.to_transform(),
      both.to_transform(),
      point,
    )
  }
}

pub proof fn a_pose_is_undone3(pose: Pose3<F64, A, B>, point: Point3<F64, A>) {
  require is_unit(pose.rotation),
    is_small3(pose.position.from_origin()),
    is_small3(point.from_origin())

  spec back = pose.inverse().apply_to_point(pose.apply_to_point(point))

  claim are_near3(back.from_origin(), point.from_origin(), 1e-9) by {
    inverting_and_retagging_keep_it_unit(pose.rotation)
    the_axes_are_small(pose.rotation)
    the_axes_are_small(pose.rotation.inverse())

    // Each axis comes back to where it began.
    units_give_the_axes(pose.to_transform())
    an_axis_is_undone(pose.rotation, Vector3.unit_x(), pose.to_transform().x_axis)
    an_axis_is_undone(pose.rotation, Vector3.unit_y(), pose.to_transform().y_axis)
    an_axis_is_undone(pose.rotation, Vector3.unit_z(), pose.to_transform().z_axis)
    undoing_the_axes_undoes_a_point(
      pose.to_transform(),
      pose.rotation.inverse().to_transform(),
      point,
    )
  }
}
