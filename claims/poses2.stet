// With F64, a pose in the plane stays rigid, and obeys its laws up to rounding.
import ../geometry { Point2, Pose2, Vector2 }
import ./terms { A, B, C, are_near2, is_small2, parts2 }
import ./directions { a_unit_is_ordinary }
import ./float_rotations {
  is_on_the_circle, negating_keeps_the_square, newton_factor, newton_step_converges,
  sines_lie_on_the_circle,
}

part proofs/poses2

pub spec fn is_rigid<From, To>(pose: Pose2<F64, From, To>) -> Bool {
  parts2(pose.x_axis).is_unit(1e-13)
}

pub proof fn a_new_pose_is_rigid<From, To>(heading: F64, position: Point2<F64, To>) {
  require sines_lie_on_the_circle(), heading.is_finite()

  claim is_rigid(Pose2<F64, From, To>(heading, position)) by {
    // This is where the supposition about sin and cos is used.
    prove is_on_the_circle(heading.cos_full_range(), heading.sin_full_range())
    correcting_restores_the_axis(
      Vector2<F64, To>(heading.cos_full_range(), heading.sin_full_range())
    )
  }
}

// What comes out is as good as what went in, so this and the next two cover a chain of any length.
pub proof fn poses_never_drift2<From, To, Next>(
  first: Pose2<F64, From, To>,
  second: Pose2<F64, To, Next>,
) {
  require is_rigid(first), is_rigid(second)

  claim is_rigid(first.then(second)) by { a_turned_axis_is_restored(first, second) }
}

pub proof fn inverting_and_retagging_keep_it_rigid(pose: Pose2<F64, A, B>) {
  require is_rigid(pose)

  claim is_rigid(Pose2<F64, A, B>.identity())
  claim is_rigid(pose.retag<B, C>())
  claim is_rigid(pose.inverse()) by {
    a_unit_is_ordinary(parts2(pose.x_axis))
    negating_keeps_the_square(pose.x_axis.y)
  }
}

pub proof fn blending_never_drifts2(start: Pose2<F64, A, B>, end: Pose2<F64, A, B>, fraction: F64) {
  require sines_lie_on_the_circle(), is_rigid(start), is_rigid(end)

  claim if start.blend(end, fraction) returns pose { is_rigid(pose) } by {
    if start.x_axis.angle_to(end.x_axis) returns whole_way {
      angle = whole_way * fraction
      if angle.is_finite() {
        // The start is turned by a new pose.
        a_new_pose_is_rigid<B, B>(angle, Point2.origin())
        a_turned_axis_is_restored(start, Pose2<F64, B, B>(angle, Point2.origin()))
      }
    }
  }
}

pub proof fn a_pose_does_what_its_transform_does2(
  pose: Pose2<F64, A, B>,
  point: Point2<F64, A>,
  vector: Vector2<F64, A>,
) {
  claim identical(pose.apply_to_point(point), pose.to_transform().apply_to_point(point))
  claim identical(pose.apply_to_vector(vector), pose.to_transform().apply_to_vector(vector))
}

// The rest are about coordinates that are within 1 and -1. Rounding scales with their size.
pub proof fn a_pose_never_stretches_or_mirrors2(pose: Pose2<F64, A, B>, x: F64, y: F64) {
  require is_rigid(pose), x.abs() <= 1, y.abs() <= 1

  spec end = pose.apply_to_vector(Vector2(x, y))
  spec t = pose.to_transform()

  claim (end.x * end.x + end.y * end.y - (x * x + y * y)).abs() <= 1e-12
    and (t.x_axis.x * t.y_axis.y - t.x_axis.y * t.y_axis.x - 1.0).abs() <= 1e-12
}

pub proof fn composing_poses_only_rounds2(
  first: Pose2<F64, A, B>,
  second: Pose2<F64, B, C>,
  point: Point2<F64, A>,
) {
  require is_rigid(first), is_rigid(second)
  require is_small2(first.position), is_small2(second.position), is_small2(point)

  spec at_once = first.then(second).apply_to_point(point)
  spec in_turn = second.apply_to_point(first.apply_to_point(point))

  claim are_near2(at_once, in_turn, 1e-11) by {
    a_unit_is_ordinary(parts2(first.x_axis))
    a_unit_is_ordinary(parts2(second.x_axis))
    a_turned_axis_is_nearly_a_unit(first, second)
    turned = second.apply_to_vector(first.x_axis)
    the_correction_is_slight(turned)
    scaling_the_axis_barely_moves_it(first, second, correction_of(turned), point)
  }
}

pub proof fn a_pose_is_undone2(pose: Pose2<F64, A, B>, point: Point2<F64, A>) {
  require is_rigid(pose), is_small2(pose.position), is_small2(point)

  claim are_near2(pose.inverse().apply_to_point(pose.apply_to_point(point)), point, 1e-11) by {
    a_unit_is_ordinary(parts2(pose.x_axis))
  }
}
