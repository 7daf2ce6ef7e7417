// Converting from one scalar to another. Each call takes the conversion for a single number, and
// gives the same kind of value in the same spaces.
part of geometry

// In a vector, a point or a transform, each number is exactly what `convert` gives for it.
pub fn Vector2.converted<T: Scalar, Space, New: Scalar>(
  self,
  convert: fn(T) -> New,
) -> Vector2<New, Space> {
  Vector2(convert(@x), convert(@y))
}

pub fn Vector3.converted<T: Scalar, Space, New: Scalar>(
  self,
  convert: fn(T) -> New,
) -> Vector3<New, Space> {
  Vector3(convert(@x), convert(@y), convert(@z))
}

pub fn Point2.converted<T: Scalar, Space, New: Scalar>(
  self,
  convert: fn(T) -> New,
) -> Point2<New, Space> {
  Point2(convert(@x), convert(@y))
}

pub fn Point3.converted<T: Scalar, Space, New: Scalar>(
  self,
  convert: fn(T) -> New,
) -> Point3<New, Space> {
  Point3(convert(@x), convert(@y), convert(@z))
}

pub fn Transform2.converted<T: Scalar, From, To, New: Scalar>(
  self,
  convert: fn(T) -> New,
) -> Transform2<New, From, To> {
  Transform2 {
    x_axis: @x_axis.converted(convert),
    y_axis: @y_axis.converted(convert),
    origin: @origin.converted(convert),
  }
}

pub fn Transform3.converted<T: Scalar, From, To, New: Scalar>(
  self,
  convert: fn(T) -> New,
) -> Transform3<New, From, To> {
  Transform3 {
    x_axis: @x_axis.converted(convert),
    y_axis: @y_axis.converted(convert),
    z_axis: @z_axis.converted(convert),
    origin: @origin.converted(convert),
  }
}
