// Affine transforms in three dimensions.
part of geometry

// Maps points and vectors from one space to another. It's stored as the columns of its matrix,
// which say where From's axes and origin land in To.
pub data Transform3<T: Scalar, From, To> {
  x_axis: Vector3<T, To>,
  y_axis: Vector3<T, To>,
  z_axis: Vector3<T, To>,
  origin: Point3<T, To>,
}

// Leaves every coordinate as it is. Between two different spaces, it declares that they coincide.
pub fn Transform3.identity() -> Transform3<T, From, To> { Transform3.translation(Vector3.zero()) }

// Moves each point by `offset`, and leaves vectors alone.
pub fn Transform3.translation(offset: Vector3<T, To>) -> Transform3<T, From, To> {
  Transform3 {
    x_axis: Vector3.unit_x(),
    y_axis: Vector3.unit_y(),
    z_axis: Vector3.unit_z(),
    origin: Point3(offset.x, offset.y, offset.z),
  }
}

// Stretches each axis away from the origin. A negative factor mirrors it.
pub fn Transform3.scaling(x: T, y: T, z: T) -> Transform3<T, From, To> {
  Transform3 {
    x_axis: Vector3(x, T.zero(), T.zero()),
    y_axis: Vector3(T.zero(), y, T.zero()),
    z_axis: Vector3(T.zero(), T.zero(), z),
    origin: Point3.origin(),
  }
}

pub fn Transform3.apply_to_point(self, point: Point3<T, From>) -> Point3<T, To> {
  @origin.plus(@apply_to_vector(point.from_origin()))
}

// A vector has no position, so the translation doesn't affect it.
pub fn Transform3.apply_to_vector(self, vector: Vector3<T, From>) -> Vector3<T, To> {
  @x_axis.times(vector.x).plus(@y_axis.times(vector.y)).plus(@z_axis.times(vector.z))
}

// The transform that applies this one first, and `next` after it.
pub fn Transform3.then<T: Scalar, From, To, Next>(
  self,
  next: Transform3<T, To, Next>,
) -> Transform3<T, From, Next> {
  Transform3 {
    x_axis: next.apply_to_vector(@x_axis),
    y_axis: next.apply_to_vector(@y_axis),
    z_axis: next.apply_to_vector(@z_axis),
    origin: next.apply_to_point(@origin),
  }
}

// The transform that applies this one first, and then moves each point by `offset`.
pub fn Transform3.translated(self, offset: Vector3<T, To>) -> Transform3<T, From, To> {
  Transform3 { ..self, origin: @origin.plus(offset) }
}

// The factor by which volumes grow. It's negative if the transform mirrors.
pub fn Transform3.determinant(self) -> T { @x_axis.cross(@y_axis).dot(@z_axis) }

// The transform that undoes this one, up to rounding, which grows as this one nears a singular one.
pub fn Transform3.inverse<T: Field, From, To>(self) -> Transform3<T, To, From> fails Refusal {
  rows = [
    [@x_axis.x, @y_axis.x, @z_axis.x],
    [@x_axis.y, @y_axis.y, @z_axis.y],
    [@x_axis.z, @y_axis.z, @z_axis.z],
  ]

  ([x, y, z], origin) = inverted_with_origin(rows, [@origin.x, @origin.y, @origin.z])
  Transform3 {
    x_axis: Vector3(x[0], y[0], z[0]),
    y_axis: Vector3(x[1], y[1], z[1]),
    z_axis: Vector3(x[2], y[2], z[2]),
    origin: Point3(origin[0], origin[1], origin[2]),
  }
}

// Declares that the same numbers map between two other spaces. Nothing is converted.
pub fn Transform3.retag<T: Scalar, From, To, NewFrom, NewTo>(
  self,
) -> Transform3<T, NewFrom, NewTo> {
  Transform3 {
    x_axis: @x_axis.retag(),
    y_axis: @y_axis.retag(),
    z_axis: @z_axis.retag(),
    origin: @origin.retag(),
  }
}
