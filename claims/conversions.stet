// Converting a point, a vector or a transform converts each of its numbers, and does no more.
import ../geometry { Point2, Point3, Transform2, Transform3, Vector2, Vector3 }
import ./terms { A, B }

// These two hold for any conversion from F64 to F32.
pub proof fn each_number_is_converted2(
  point: Point2<F64, A>,
  vector: Vector2<F64, A>,
  transform: Transform2<F64, A, B>,
  convert: pure fn(F64) -> F32,
) {
  spec end = transform.converted(convert)

  claim identical(point.converted(convert), Point2<F32, A>(convert(point.x), convert(point.y)))
  claim identical(vector.converted(convert), Vector2<F32, A>(convert(vector.x), convert(vector.y)))
  claim identical(end.x_axis, transform.x_axis.converted(convert))
    and identical(end.y_axis, transform.y_axis.converted(convert))
    and identical(end.origin, transform.origin.converted(convert))
}

pub proof fn each_number_is_converted3(
  p: Point3<F64, A>,
  v: Vector3<F64, A>,
  transform: Transform3<F64, A, B>,
  convert: pure fn(F64) -> F32,
) {
  spec end = transform.converted(convert)

  claim identical(p.converted(convert), Point3<F32, A>(convert(p.x), convert(p.y), convert(p.z)))
  claim identical(v.converted(convert), Vector3<F32, A>(convert(v.x), convert(v.y), convert(v.z)))
  claim identical(end.x_axis, transform.x_axis.converted(convert))
    and identical(end.y_axis, transform.y_axis.converted(convert))
    and identical(end.z_axis, transform.z_axis.converted(convert))
    and identical(end.origin, transform.origin.converted(convert))
}

spec fn is_finite_single2<Space>(v: Vector2<F32, Space>) -> Bool {
  v.x.abs() <= F32.max_value() and v.y.abs() <= F32.max_value()
}

spec fn is_finite_single3<Space>(v: Vector3<F32, Space>) -> Bool {
  v.x.abs() <= F32.max_value() and v.y.abs() <= F32.max_value() and v.z.abs() <= F32.max_value()
}

pub proof fn widening_is_undone2(
  point: Point2<F32, A>,
  vector: Vector2<F32, A>,
  t: Transform2<F32, A, B>,
) {
  claim if is_finite_single2(point.from_origin()) { point.converted(F64).converted(F32) == point }
  claim if is_finite_single2(vector) { vector.converted(F64).converted(F32) == vector }
  claim if is_finite_single2(t.x_axis)
      and is_finite_single2(t.y_axis)
      and is_finite_single2(t.origin.from_origin()) {
    t.converted(F64).converted(F32) == t
  }
}

pub proof fn widening_is_undone3(
  point: Point3<F32, A>,
  vector: Vector3<F32, A>,
  t: Transform3<F32, A, B>,
) {
  spec has_finite_axes =
    is_finite_single3(t.x_axis) and is_finite_single3(t.y_axis) and is_finite_single3(t.z_axis)

  claim if is_finite_single3(point.from_origin()) { point.converted(F64).converted(F32) == point }
  claim if is_finite_single3(vector) { vector.converted(F64).converted(F32) == vector }
  claim if has_finite_axes and is_finite_single3(t.origin.from_origin()) {
    t.converted(F64).converted(F32) == t
  }
}
