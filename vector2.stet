// Vectors and points in two dimensions.
part of geometry

// A displacement or a direction in Space.
pub data Vector2<T: Scalar, Space> { x: T, y: T }

pub fn Vector2.new(x: T, y: T) -> Vector2<T, Space> { Vector2 { x, y } }

pub fn Vector2.zero() -> Vector2<T, Space> { Vector2(T.zero(), T.zero()) }

pub fn Vector2.unit_x() -> Vector2<T, Space> { Vector2(T.one(), T.zero()) }

pub fn Vector2.unit_y() -> Vector2<T, Space> { Vector2(T.zero(), T.one()) }

pub fn Vector2.plus(self, other: Vector2<T, Space>) -> Vector2<T, Space> {
  Vector2(@x.plus(other.x), @y.plus(other.y))
}

pub fn Vector2.minus(self, other: Vector2<T, Space>) -> Vector2<T, Space> {
  Vector2(@x.minus(other.x), @y.minus(other.y))
}

pub fn Vector2.negated(self) -> Vector2<T, Space> { Vector2(negative(@x), negative(@y)) }

pub fn Vector2.times(self, factor: T) -> Vector2<T, Space> {
  Vector2(@x.times(factor), @y.times(factor))
}

pub fn Vector2.dot(self, other: Vector2<T, Space>) -> T {
  @x.times(other.x).plus(@y.times(other.y))
}

// The signed area of the parallelogram on the two vectors. The x axis crossed with the y axis is 1.
pub fn Vector2.cross(self, other: Vector2<T, Space>) -> T {
  @x.times(other.y).minus(@y.times(other.x))
}

// The vector after a quarter turn, of the kind that takes the x axis to the y axis.
pub fn Vector2.perpendicular(self) -> Vector2<T, Space> { Vector2(negative(@y), @x) }

pub fn Vector2.squared_length(self) -> T { @dot(self) }

pub fn Vector2.length<T: SquareRoot, Space>(self) -> T { length_of([@x, @y]) }

// The same direction, with a length of 1. Any finite vector has one, however short, except zero.
pub fn Vector2.normalized<T: SquareRoot, Space>(self) -> Vector2<T, Space> fails Refusal {
  [x, y] = unit_of([@x, @y])
  Vector2(x, y)
}

// The rotation that would turn this vector toward `other`, from -pi to pi.
pub fn Vector2.angle_to<T: Field + Trigonometry, Space>(self, other: Vector2<T, Space>) -> T
    fails Refusal {
  start = @moderated()
  end = other.moderated()
  start.cross(end).atan2(start.dot(end))
}

// The same direction, at a size whose products can't overflow or vanish.
fn Vector2.moderated<T: Field, Space>(self) -> Vector2<T, Space> {
  [x, y] = rescaled([@x, @y])
  Vector2(x, y)
}

// Goes in a straight line from this vector, at 0, to `end`, at 1, and on past either.
pub fn Vector2.lerp(self, end: Vector2<T, Space>, fraction: T) -> Vector2<T, Space> {
  Vector2(interpolated(@x, end.x, fraction), interpolated(@y, end.y, fraction))
}

// Declares that the same numbers are a vector in another space. Nothing is converted.
pub fn Vector2.retag<T: Scalar, Space, NewSpace>(self) -> Vector2<T, NewSpace> { Vector2(@x, @y) }

// A position in Space. Points can't be added or scaled, since the answer would depend on where the
// origin happens to be.
pub data Point2<T: Scalar, Space> { x: T, y: T }

pub fn Point2.new(x: T, y: T) -> Point2<T, Space> { Point2 { x, y } }

pub fn Point2.origin() -> Point2<T, Space> { Point2(T.zero(), T.zero()) }

pub fn Point2.plus(self, offset: Vector2<T, Space>) -> Point2<T, Space> {
  Point2(@x.plus(offset.x), @y.plus(offset.y))
}

pub fn Point2.minus(self, offset: Vector2<T, Space>) -> Point2<T, Space> {
  Point2(@x.minus(offset.x), @y.minus(offset.y))
}

// The vector that leads from this point to `end`.
pub fn Point2.vector_to(self, end: Point2<T, Space>) -> Vector2<T, Space> {
  Vector2(end.x.minus(@x), end.y.minus(@y))
}

// The vector that leads from the origin to this point.
pub fn Point2.from_origin(self) -> Vector2<T, Space> { Vector2(@x, @y) }

pub fn Point2.squared_distance_to(self, other: Point2<T, Space>) -> T {
  @vector_to(other).squared_length()
}

pub fn Point2.distance_to<T: SquareRoot, Space>(self, other: Point2<T, Space>) -> T {
  @vector_to(other).length()
}

// Goes in a straight line from this point, at 0, to `end`, at 1, and on past either.
pub fn Point2.lerp(self, end: Point2<T, Space>, fraction: T) -> Point2<T, Space> {
  Point2(interpolated(@x, end.x, fraction), interpolated(@y, end.y, fraction))
}

// Declares that the same numbers are a point in another space. Nothing is converted.
pub fn Point2.retag<T: Scalar, Space, NewSpace>(self) -> Point2<T, NewSpace> { Point2(@x, @y) }
