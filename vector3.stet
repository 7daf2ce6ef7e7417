// Vectors and points in three dimensions.
part of geometry

// A displacement or a direction in Space.
pub data Vector3<T: Scalar, Space> { x: T, y: T, z: T }

pub fn Vector3.new(x: T, y: T, z: T) -> Vector3<T, Space> { Vector3 { x, y, z } }

pub fn Vector3.zero() -> Vector3<T, Space> { Vector3(T.zero(), T.zero(), T.zero()) }

pub fn Vector3.unit_x() -> Vector3<T, Space> { Vector3(T.one(), T.zero(), T.zero()) }

pub fn Vector3.unit_y() -> Vector3<T, Space> { Vector3(T.zero(), T.one(), T.zero()) }

pub fn Vector3.unit_z() -> Vector3<T, Space> { Vector3(T.zero(), T.zero(), T.one()) }

pub fn Vector3.plus(self, other: Vector3<T, Space>) -> Vector3<T, Space> {
  Vector3(@x.plus(other.x), @y.plus(other.y), @z.plus(other.z))
}

pub fn Vector3.minus(self, other: Vector3<T, Space>) -> Vector3<T, Space> {
  Vector3(@x.minus(other.x), @y.minus(other.y), @z.minus(other.z))
}

pub fn Vector3.negated(self) -> Vector3<T, Space> {
  Vector3(negative(@x), negative(@y), negative(@z))
}

pub fn Vector3.times(self, factor: T) -> Vector3<T, Space> {
  Vector3(@x.times(factor), @y.times(factor), @z.times(factor))
}

pub fn Vector3.dot(self, other: Vector3<T, Space>) -> T {
  @x.times(other.x).plus(@y.times(other.y)).plus(@z.times(other.z))
}

// It's right-handed: the x axis crossed with the y axis is the z axis.
pub fn Vector3.cross(self, other: Vector3<T, Space>) -> Vector3<T, Space> {
  Vector3 {
    x: @y.times(other.z).minus(@z.times(other.y)),
    y: @z.times(other.x).minus(@x.times(other.z)),
    z: @x.times(other.y).minus(@y.times(other.x)),
  }
}

pub fn Vector3.squared_length(self) -> T { @dot(self) }

pub fn Vector3.length<T: SquareRoot, Space>(self) -> T { length_of([@x, @y, @z]) }

// The same direction, with a length of 1. Any finite vector has one, however short, except zero.
pub fn Vector3.normalized<T: SquareRoot, Space>(self) -> Vector3<T, Space> fails Refusal {
  [x, y, z] = unit_of([@x, @y, @z])
  Vector3(x, y, z)
}

// The angle between two vectors, from 0 to pi.
pub fn Vector3.angle_to<T: SquareRoot + Trigonometry, Space>(self, other: Vector3<T, Space>) -> T
    fails Refusal {
  start = @normalized()
  end = other.normalized()

  // The arccosine of the dot product would lose half of the digits near 0 and pi.
  start.cross(end).length().atan2(start.dot(end))
}

// Goes in a straight line from this vector, at 0, to `end`, at 1, and on past either.
pub fn Vector3.lerp(self, end: Vector3<T, Space>, fraction: T) -> Vector3<T, Space> {
  Vector3(
    interpolated(@x, end.x, fraction),
    interpolated(@y, end.y, fraction),
    interpolated(@z, end.z, fraction),
  )
}

// Declares that the same numbers are a vector in another space. Nothing is converted.
pub fn Vector3.retag<T: Scalar, Space, NewSpace>(self) -> Vector3<T, NewSpace> {
  Vector3(@x, @y, @z)
}

// A position in Space. Points can't be added or scaled, since the answer would depend on where the
// origin happens to be.
pub data Point3<T: Scalar, Space> { x: T, y: T, z: T }

pub fn Point3.new(x: T, y: T, z: T) -> Point3<T, Space> { Point3 { x, y, z } }

pub fn Point3.origin() -> Point3<T, Space> { Point3(T.zero(), T.zero(), T.zero()) }

pub fn Point3.plus(self, offset: Vector3<T, Space>) -> Point3<T, Space> {
  Point3(@x.plus(offset.x), @y.plus(offset.y), @z.plus(offset.z))
}

pub fn Point3.minus(self, offset: Vector3<T, Space>) -> Point3<T, Space> {
  Point3(@x.minus(offset.x), @y.minus(offset.y), @z.minus(offset.z))
}

// The vector that leads from this point to `end`.
pub fn Point3.vector_to(self, end: Point3<T, Space>) -> Vector3<T, Space> {
  Vector3(end.x.minus(@x), end.y.minus(@y), end.z.minus(@z))
}

// The vector that leads from the origin to this point.
pub fn Point3.from_origin(self) -> Vector3<T, Space> { Vector3(@x, @y, @z) }

pub fn Point3.squared_distance_to(self, other: Point3<T, Space>) -> T {
  @vector_to(other).squared_length()
}

pub fn Point3.distance_to<T: SquareRoot, Space>(self, other: Point3<T, Space>) -> T {
  @vector_to(other).length()
}

// Goes in a straight line from this point, at 0, to `end`, at 1, and on past either.
pub fn Point3.lerp(self, end: Point3<T, Space>, fraction: T) -> Point3<T, Space> {
  Point3(
    interpolated(@x, end.x, fraction),
    interpolated(@y, end.y, fraction),
    interpolated(@z, end.z, fraction),
  )
}

// Declares that the same numbers are a point in another space. Nothing is converted.
pub fn Point3.retag<T: Scalar, Space, NewSpace>(self) -> Point3<T, NewSpace> { Point3(@x, @y, @z) }
