// When F64's operations are refused, and what they give when they aren't. Each function only makes
// the real call, so that a claim can speak of its failure.
import ./geometry { Transform2, Transform3, Vector2, Vector3 }
import ./proved { A, B }

spec fn is_finite2<Space>(vector: Vector2<F64, Space>) -> Bool {
  vector.x.is_finite() and vector.y.is_finite()
}

spec fn is_finite3<Space>(vector: Vector3<F64, Space>) -> Bool {
  vector.x.is_finite() and vector.y.is_finite() and vector.z.is_finite()
}

pub fn normalize2(vector: Vector2<F64, A>) -> Vector2<F64, A> {
  claim never panics
  claim succeeds == (is_finite2(vector) and (vector.x != 0 or vector.y != 0))
  claim if vector.x == 0 and vector.y == 0 { fails :zero_length }

  vector.normalized()
}

pub fn normalize3(vector: Vector3<F64, A>) -> Vector3<F64, A> {
  claim never panics
  claim succeeds == (is_finite3(vector) and (vector.x != 0 or vector.y != 0 or vector.z != 0))
  claim if vector.x == 0 and vector.y == 0 and vector.z == 0 { fails :zero_length }

  vector.normalized()
}

pub fn invert2(transform: Transform2<F64, A, B>) -> Transform2<F64, B, A> {
  claim never panics
  claim if succeeds {
    is_finite2(result.x_axis)
      and is_finite2(result.y_axis)
      and is_finite2(result.origin.from_origin())
  }

  transform.inverse()
}

pub fn invert3(transform: Transform3<F64, A, B>) -> Transform3<F64, B, A> {
  claim never panics
  claim if succeeds {
    is_finite3(result.x_axis)
      and is_finite3(result.y_axis)
      and is_finite3(result.z_axis)
      and is_finite3(result.origin.from_origin())
  }

  transform.inverse()
}
