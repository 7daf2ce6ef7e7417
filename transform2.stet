// Affine transforms in two dimensions.
part of geometry

// Maps points and vectors from one space to another. It's stored as the columns of its matrix,
// which say where From's axes and origin land in To.
pub data Transform2<T: Scalar, From, To> {
  x_axis: Vector2<T, To>,
  y_axis: Vector2<T, To>,
  origin: Point2<T, To>,
}

// Leaves every coordinate as it is. Between two different spaces, it declares that they coincide.
pub fn Transform2.identity() -> Transform2<T, From, To> { Transform2.translation(Vector2.zero()) }

// Moves each point by `offset`, and leaves vectors alone.
pub fn Transform2.translation(offset: Vector2<T, To>) -> Transform2<T, From, To> {
  Transform2 {
    x_axis: Vector2.unit_x(),
    y_axis: Vector2.unit_y(),
    origin: Point2(offset.x, offset.y),
  }
}

// Stretches each axis away from the origin. A negative factor mirrors it.
pub fn Transform2.scaling(x: T, y: T) -> Transform2<T, From, To> {
  Transform2 { x_axis: Vector2(x, T.zero()), y_axis: Vector2(T.zero(), y), origin: Point2.origin() }
}

// Turns about the origin. A positive angle, in radians, turns the x axis toward the y axis.
pub fn Transform2.rotation<T: Trigonometry, From, To>(angle: T) -> Transform2<T, From, To> {
  x_axis = Vector2<T, To>(angle.cos(), angle.sin())
  Transform2 { x_axis, y_axis: x_axis.perpendicular(), origin: Point2.origin() }
}

pub fn Transform2.apply_to_point(self, point: Point2<T, From>) -> Point2<T, To> {
  @origin.plus(@apply_to_vector(point.from_origin()))
}

// A vector has no position, so the translation doesn't affect it.
pub fn Transform2.apply_to_vector(self, vector: Vector2<T, From>) -> Vector2<T, To> {
  @x_axis.times(vector.x).plus(@y_axis.times(vector.y))
}

// The transform that applies this one first, and `next` after it.
pub fn Transform2.then<T: Scalar, From, To, Next>(
  self,
  next: Transform2<T, To, Next>,
) -> Transform2<T, From, Next> {
  Transform2 {
    x_axis: next.apply_to_vector(@x_axis),
    y_axis: next.apply_to_vector(@y_axis),
    origin: next.apply_to_point(@origin),
  }
}

// The transform that applies this one first, and then moves each point by `offset`.
pub fn Transform2.translated(self, offset: Vector2<T, To>) -> Transform2<T, From, To> {
  Transform2 { ..self, origin: @origin.plus(offset) }
}

// The factor by which areas grow. It's negative if the transform mirrors.
pub fn Transform2.determinant(self) -> T { @x_axis.cross(@y_axis) }

// The transform that undoes this one, up to rounding, which grows as this one nears a singular one.
pub fn Transform2.inverse<T: Field, From, To>(self) -> Transform2<T, To, From> fails Refusal {
  rows = [[@x_axis.x, @y_axis.x], [@x_axis.y, @y_axis.y]]
  ([x, y], origin) = inverted_with_origin(rows, [@origin.x, @origin.y])
  Transform2 {
    x_axis: Vector2(x[0], y[0]),
    y_axis: Vector2(x[1], y[1]),
    origin: Point2(origin[0], origin[1]),
  }
}

// Declares that the same numbers map between two other spaces. Nothing is converted.
pub fn Transform2.retag<T: Scalar, From, To, NewFrom, NewTo>(
  self,
) -> Transform2<T, NewFrom, NewTo> {
  Transform2 { x_axis: @x_axis.retag(), y_axis: @y_axis.retag(), origin: @origin.retag() }
}
