// When F64's operations are refused, and what they give when they aren't. Each function only makes
// the real call, so that a claim can speak of its failure.
import ../geometry { Transform2, Transform3, Vector2, Vector3 }
import ./proofs/singular { flat_planes_are_refused, zero_lines_are_refused }
import ./terms { A, B, is_zero_or_ordinary }

spec fn is_finite2<Space>(vector: Vector2<F64, Space>) -> Bool {
  vector.x.is_finite() and vector.y.is_finite()
}

spec fn is_finite3<Space>(vector: Vector3<F64, Space>) -> Bool {
  vector.x.is_finite() and vector.y.is_finite() and vector.z.is_finite()
}

pub fn normalize2(vector: Vector2<F64, A>) -> Vector2<F64, A> {
  claim never panics
  claim succeeds == (is_finite2(vector) and (vector.x != 0 or vector.y != 0))
  claim if vector.x == 0 and vector.y == 0 { fails :zero_length }

  vector.normalized()
}

pub fn normalize3(vector: Vector3<F64, A>) -> Vector3<F64, A> {
  claim never panics
  claim succeeds == (is_finite3(vector) and (vector.x != 0 or vector.y != 0 or vector.z != 0))
  claim if vector.x == 0 and vector.y == 0 and vector.z == 0 { fails :zero_length }

  vector.normalized()
}

pub fn invert2(transform: Transform2<F64, A, B>) -> Transform2<F64, B, A> {
  claim never panics
  claim if succeeds {
    is_finite2(result.x_axis)
      and is_finite2(result.y_axis)
      and is_finite2(result.origin.from_origin())
  }

  transform.inverse()
}

pub fn invert3(transform: Transform3<F64, A, B>) -> Transform3<F64, B, A> {
  claim never panics
  claim if succeeds {
    is_finite3(result.x_axis)
      and is_finite3(result.y_axis)
      and is_finite3(result.z_axis)
      and is_finite3(result.origin.from_origin())
  }

  transform.inverse()
}

spec fn is_zero(x: F64, y: F64, z: F64) -> Bool { x == 0 and y == 0 and z == 0 }

// A transform is refused if its matrix has a column or a row of zeros. In two dimensions, so is one
// of ordinary numbers whose determinant comes to zero.
pub fn flatten2(t: Transform2<F64, A, B>) -> Transform2<F64, B, A> {
  claim if is_zero(t.x_axis.x, t.x_axis.y, 0) or is_zero(t.y_axis.x, t.y_axis.y, 0) { fails }
  claim if is_zero(t.x_axis.x, t.y_axis.x, 0) or is_zero(t.x_axis.y, t.y_axis.y, 0) { fails }
  claim if is_zero_or_ordinary(t.x_axis.x)
      and is_zero_or_ordinary(t.x_axis.y)
      and is_zero_or_ordinary(t.y_axis.x)
      and is_zero_or_ordinary(t.y_axis.y)
      and t.x_axis.x * t.y_axis.y == t.y_axis.x * t.x_axis.y {
    fails
  }

  spec rows: [[F64; 2]; 2] = [[t.x_axis.x, t.y_axis.x], [t.x_axis.y, t.y_axis.y]]
  proof flat_planes_are_refused(rows)
  t.inverse()
}

pub fn flatten3(t: Transform3<F64, A, B>) -> Transform3<F64, B, A> {
  claim if is_zero(t.x_axis.x, t.x_axis.y, t.x_axis.z)
      or is_zero(t.y_axis.x, t.y_axis.y, t.y_axis.z)
      or is_zero(t.z_axis.x, t.z_axis.y, t.z_axis.z) {
    fails
  }

  claim if is_zero(t.x_axis.x, t.y_axis.x, t.z_axis.x)
      or is_zero(t.x_axis.y, t.y_axis.y, t.z_axis.y)
      or is_zero(t.x_axis.z, t.y_axis.z, t.z_axis.z) {
    fails
  }

  spec rows: [[F64; 3]; 3] = [
    [t.x_axis.x, t.y_axis.x, t.z_axis.x],
    [t.x_axis.y, t.y_axis.y, t.z_axis.y],
    [t.x_axis.z, t.y_axis.z, t.z_axis.z],
  ]
  proof {
    zero_lines_are_refused(rows, 0)
    zero_lines_are_refused(rows, 1)
    zero_lines_are_refused(rows, 2)
  }

  t.inverse()
}

pub fn unscale2(x: F64, y: F64) -> Transform2<F64, B, A> {
  claim if x.is_finite() and y.is_finite() and (x == 0 or y == 0) { fails :singular }

  Transform2<F64, A, B>.scaling(x, y).inverse()
}

pub fn unscale3(x: F64, y: F64, z: F64) -> Transform3<F64, B, A> {
  claim if x.is_finite() and y.is_finite() and z.is_finite() and (x == 0 or y == 0 or z == 0) {
    fails :singular
  }

  Transform3<F64, A, B>.scaling(x, y, z).inverse()
}
