// With F64, a transform that's well clear of singular is inverted, and its inverse undoes it.
import ../geometry { Transform2, Transform3 }
import ./terms { A, B, is_near }
import ./proofs/elimination {
  a_step_stays_on_track, column_of, holds_at, is_on_track, is_scaled, limits_at, minor, row_of,
}
import ./proofs/float_order { largest_becomes_one }
import ./proofs/row_operations { Triple, determinant2, determinant3 }

part proofs/inverses

spec fn largest(x: F64, y: F64, z: F64) -> F64 { max(max(x.abs(), y.abs()), z.abs()) }

// The determinant is judged against the largest entry in each row, so units don't matter.
spec fn is_clear_of_singular2(t: Transform2<F64, A, B>) -> Bool {
  x = largest(t.x_axis.x, t.y_axis.x, 0)
  y = largest(t.x_axis.y, t.y_axis.y, 0)
  area = determinant2(t.x_axis.x, t.y_axis.x, t.x_axis.y, t.y_axis.y)
  1e-9 <= x <= 1e9 and 1e-9 <= y <= 1e9 and area.abs() >= 1e-3 * x * y
}

spec fn is_clear_of_singular3(t: Transform3<F64, A, B>) -> Bool {
  x = largest(t.x_axis.x, t.y_axis.x, t.z_axis.x)
  y = largest(t.x_axis.y, t.y_axis.y, t.z_axis.y)
  z = largest(t.x_axis.z, t.y_axis.z, t.z_axis.z)
  volume = determinant3(
    Triple { x: t.x_axis.x, y: t.y_axis.x, z: t.z_axis.x },
    Triple { x: t.x_axis.y, y: t.y_axis.y, z: t.z_axis.y },
    Triple { x: t.x_axis.z, y: t.y_axis.z, z: t.z_axis.z },
  )

  1e-9 <= x <= 1e9 and 1e-9 <= y <= 1e9 and 1e-9 <= z <= 1e9 and volume.abs() >= 1e-3 * x * y * z
}

spec fn is_nearly_identity2(t: Transform2<F64, A, A>, gap: F64) -> Bool {
  is_near(t.x_axis.x, 1, gap)
    and is_near(t.x_axis.y, 0, gap)
    and is_near(t.y_axis.x, 0, gap)
    and is_near(t.y_axis.y, 1, gap)
    and t.origin.x == 0
    and t.origin.y == 0
}

spec fn is_nearly_identity3(t: Transform3<F64, A, A>, gap: F64) -> Bool {
  is_near(t.x_axis.x, 1, gap)
    and is_near(t.x_axis.y, 0, gap)
    and is_near(t.x_axis.z, 0, gap)
    and is_near(t.y_axis.x, 0, gap)
    and is_near(t.y_axis.y, 1, gap)
    and is_near(t.y_axis.z, 0, gap)
    and is_near(t.z_axis.x, 0, gap)
    and is_near(t.z_axis.y, 0, gap)
    and is_near(t.z_axis.z, 1, gap)
    and t.origin.x == 0
    and t.origin.y == 0
    and t.origin.z == 0
}

// These two only make the real call, so that a claim can say that it succeeds.
pub fn undo2(t: Transform2<F64, A, B>) -> Transform2<F64, B, A> {
  proved require is_clear_of_singular2(t), largest(t.origin.x, t.origin.y, 0) <= 1e30
  claim succeeds and is_nearly_identity2(t.then(result), 1e-8)

  proof the_transform_is_undone2(t)
  t.inverse()
}

pub fn undo3(t: Transform3<F64, A, B>) -> Transform3<F64, B, A> {
  proved require is_clear_of_singular3(t), largest(t.origin.x, t.origin.y, t.origin.z) <= 1e30
  claim succeeds and is_nearly_identity3(t.then(result), 1e-8)

  proof the_transform_is_undone3(t)
  t.inverse()
}
