// Which transforms become poses with F64, and what those poses are like. Each function only makes
// the real call, so that a claim can speak of its failure.
import ../geometry { Pose2, Pose3, Transform2, Transform3, Vector2, Vector3 }
import ./terms { A, B, Parts, parts2, parts3 }
import ./float_rotations { from_parts_is_unit, is_unit }
import ./poses2 { is_rigid }

part proofs/rigid

// Whether the tolerance is from 0 to 1/8, and each of the transform's numbers is finite.
spec fn are_inputs_valid2(t: Transform2<F64, A, B>, tolerance: F64) -> Bool {
  0 <= tolerance <= 0.125
    and parts2(t.x_axis).are_within(F64.max_value())
    and parts2(t.y_axis).are_within(F64.max_value())
    and parts2(t.origin.from_origin()).are_within(F64.max_value())
}

spec fn are_inputs_valid3(t: Transform3<F64, A, B>, tolerance: F64) -> Bool {
  0 <= tolerance <= 0.125
    and parts3(t.x_axis).are_within(F64.max_value())
    and parts3(t.y_axis).are_within(F64.max_value())
    and parts3(t.z_axis).are_within(F64.max_value())
    and parts3(t.origin.from_origin()).are_within(F64.max_value())
}

spec fn is_nearly_rigid2(t: Transform2<F64, A, B>, tolerance: F64) -> Bool {
  (t.x_axis.squared_length() - 1.0).abs() <= tolerance
    and (t.y_axis.squared_length() - 1.0).abs() <= tolerance
    and t.x_axis.dot(t.y_axis).abs() <= tolerance
    and t.determinant() > 0
}

spec fn is_nearly_rigid3(t: Transform3<F64, A, B>, tolerance: F64) -> Bool {
  (t.x_axis.squared_length() - 1.0).abs() <= tolerance
    and (t.y_axis.squared_length() - 1.0).abs() <= tolerance
    and (t.z_axis.squared_length() - 1.0).abs() <= tolerance
    and t.x_axis.dot(t.y_axis).abs() <= tolerance
    and t.y_axis.dot(t.z_axis).abs() <= tolerance
    and t.z_axis.dot(t.x_axis).abs() <= tolerance
    and t.determinant() > 0
}

pub fn make_pose2(t: Transform2<F64, A, B>, tolerance: F64) -> Pose2<F64, A, B> {
  claim never panics
  claim if not are_inputs_valid2(t, tolerance) { fails :out_of_range }
  claim if are_inputs_valid2(t, tolerance) and not is_nearly_rigid2(t, tolerance) {
    fails :not_rigid
  }

  claim if are_inputs_valid2(t, tolerance) and is_nearly_rigid2(t, tolerance) { succeeds }
  claim if succeeds { identical(result.position, t.origin) }
  claim if succeeds { is_rigid(result) }

  proof {
    an_eighth_is_judged_exactly(tolerance)
    no_entry_is_large(t.x_axis.x, t.x_axis.y, 0)
    no_entry_is_large(t.y_axis.x, t.y_axis.y, 0)
    if parts2(t.x_axis).are_within(1.5)
        and parts2(t.y_axis).are_within(1.5)
        and 0 <= tolerance <= 0.125 {
      plane_errors_are_judged_alike(t.x_axis, t.y_axis, tolerance)
      plane_errors_are_judged_alike(t.y_axis, t.x_axis, tolerance)
      the_mean_lands_on_the_circle(t.x_axis, t.y_axis)
    }
  }

  Pose2.from_transform(t, tolerance)
}

pub fn make_pose3(t: Transform3<F64, A, B>, tolerance: F64) -> Pose3<F64, A, B> {
  claim never panics
  claim if not are_inputs_valid3(t, tolerance) { fails :out_of_range }
  claim if are_inputs_valid3(t, tolerance) and not is_nearly_rigid3(t, tolerance) {
    fails :not_rigid
  }

  claim if are_inputs_valid3(t, tolerance) and is_nearly_rigid3(t, tolerance) { succeeds }
  claim if succeeds { identical(result.position, t.origin) }
  claim if succeeds { is_unit(result.rotation) }

  proof {
    an_eighth_is_judged_exactly(tolerance)
    no_entry_is_large(t.x_axis.x, t.x_axis.y, t.x_axis.z)
    no_entry_is_large(t.y_axis.x, t.y_axis.y, t.y_axis.z)
    no_entry_is_large(t.z_axis.x, t.z_axis.y, t.z_axis.z)
    if has_moderate_axes(t) and 0 <= tolerance <= 0.125 {
      errors_are_judged_alike(t.x_axis, t.y_axis, tolerance)
      errors_are_judged_alike(t.y_axis, t.z_axis, tolerance)
      errors_are_judged_alike(t.z_axis, t.x_axis, tolerance)
      the_parts_have_a_direction(t)
      parts = t.rotation_parts()
      from_parts_is_unit(parts[0], parts[1], parts[2], parts[3])
    }
  }

  Pose3.from_transform(t, tolerance)
}
