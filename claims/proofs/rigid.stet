// The steps behind the claims on making a pose from a transform.
part of rigid

proof fn an_eighth_is_judged_exactly(tolerance: F64) {
  spec twice = tolerance + tolerance
  spec four_times = twice + twice

  claim if 0 <= tolerance <= 0.125 { twice < 1.0 and four_times + four_times <= 1.0 }
  claim if 0.125 < tolerance < 1.0 { four_times + four_times > 1.0 }
}

proof fn no_entry_is_large(x: F64, y: F64, z: F64) {
  claim if (x * x + y * y + z * z - 1.0).abs() <= 0.125 {
    x.abs() <= 1.5 and y.abs() <= 1.5 and z.abs() <= 1.5
  }

  claim if (x * x + y * y - 1.0).abs() <= 0.125 { x.abs() <= 1.5 and y.abs() <= 1.5 }
}

spec fn has_moderate_axes(t: Transform3<F64, A, B>) -> Bool {
  parts3(t.x_axis).are_within(1.5)
    and parts3(t.y_axis).are_within(1.5)
    and parts3(t.z_axis).are_within(1.5)
}

proof fn the_parts_have_a_direction(t: Transform3<F64, A, B>) {
  require has_moderate_axes(t)

  spec parts = t.rotation_parts()

  claim (Parts { a: parts[0], b: parts[1], c: parts[2], d: parts[3] }).is_sized(0.125, 1.5)
}

// The code tests an error against both ends, where the claim takes its magnitude.
spec fn is_judged_alike(error: F64, tolerance: F64) -> Bool {
  (error.abs() <= tolerance) == not (error < 0.0 - tolerance or tolerance < error)
}

proof fn an_error_is_judged_alike(error: F64, tolerance: F64) {
  require error.abs() <= 10, 0 <= tolerance <= 0.125

  claim is_judged_alike(error, tolerance)
}

proof fn errors_are_judged_alike(axis: Vector3<F64, B>, next: Vector3<F64, B>, tolerance: F64) {
  require parts3(axis).are_within(1.5), parts3(next).are_within(1.5), 0 <= tolerance <= 0.125

  claim is_judged_alike(axis.squared_length() - 1.0, tolerance) by {
    an_error_is_judged_alike(axis.squared_length() - 1.0, tolerance)
  }

  claim is_judged_alike(axis.dot(next), tolerance)
}

proof fn plane_errors_are_judged_alike(
  axis: Vector2<F64, B>,
  next: Vector2<F64, B>,
  tolerance: F64,
) {
  require parts2(axis).are_within(1.5), parts2(next).are_within(1.5), 0 <= tolerance <= 0.125

  claim is_judged_alike(axis.squared_length() - 1.0, tolerance) by {
    an_error_is_judged_alike(axis.squared_length() - 1.0, tolerance)
  }

  claim is_judged_alike(axis.dot(next), tolerance)
}

pub spec fn projected2(vector: Vector2<F64, B>) -> Parts {
  unit = geometry.projected([vector.x, vector.y])
  Parts { a: unit[0], b: unit[1] }
}

pub proof fn it_lands_on_the_circle(vector: Vector2<F64, B>) {
  require parts2(vector).are_within(10)

  claim projected2(vector).is_unit(1e-13)
}

proof fn the_mean_lands_on_the_circle(x: Vector2<F64, B>, y: Vector2<F64, B>) {
  require parts2(x).are_within(1.5), parts2(y).are_within(1.5)

  spec mean =
    Vector2<F64, B>(x.x + (y.y - x.x) / (1.0 + 1.0), x.y + (0.0 - y.x - x.y) / (1.0 + 1.0))

  claim projected2(mean.corrected()).is_unit(1e-13) by { it_lands_on_the_circle(mean.corrected()) }
}
