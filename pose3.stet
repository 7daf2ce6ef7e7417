// Rigid poses in three dimensions.
part of geometry

// A rotation and then a translation, from one space to another. The position is where From's origin
// lands. Unlike a transform, it can't stretch or mirror, since a quaternion can't.
pub data Pose3<T: Scalar, From, To> { rotation: Quaternion<T, From, To>, position: Point3<T, To> }

pub fn Pose3.new(rotation: Quaternion<T, From, To>, position: Point3<T, To>) -> Pose3<T, From, To> {
  Pose3 { rotation, position }
}

// Leaves every coordinate as it is. Between two different spaces, it declares that they coincide.
pub fn Pose3.identity() -> Pose3<T, From, To> { Pose3(Quaternion.identity(), Point3.origin()) }

pub fn Pose3.apply_to_point(self, point: Point3<T, From>) -> Point3<T, To> {
  @to_transform().apply_to_point(point)
}

// A vector has no position, so it's only turned.
pub fn Pose3.apply_to_vector(self, vector: Vector3<T, From>) -> Vector3<T, To> {
  @rotation.apply_to_vector(vector)
}

// The pose that applies this one first, and `next` after it. However many are composed, it never
// begins to stretch.
pub fn Pose3.then<T: Field, From, To, Next>(
  self,
  next: Pose3<T, To, Next>,
) -> Pose3<T, From, Next> {
  Pose3(@rotation.then(next.rotation), next.apply_to_point(@position))
}

// The pose that undoes this one. There always is one.
pub fn Pose3.inverse(self) -> Pose3<T, To, From> {
  back = Pose3<T, To, From>(@rotation.inverse(), Point3.origin())
  Pose3 { ..back, position: back.position.minus(back.apply_to_vector(@position.from_origin())) }
}

// Goes from this pose, at 0, to `end`, at 1, and on past either. The position moves in a straight
// line and the rotation turns the shorter way round, both at a steady speed.
pub fn Pose3.blend<T: SquareRoot + Trigonometry, From, To>(
  self,
  end: Pose3<T, From, To>,
  fraction: T,
) -> Pose3<T, From, To> fails Refusal {
  position = @position.lerp(end.position, fraction)
  if not are_finite([fraction, position.x, position.y, position.z]) { fail :out_of_range }
  Pose3(@rotation.slerp(end.rotation, fraction), position)
}

// The same mapping as an affine transform, to compose with scalings. It's also quicker to apply to
// many points.
pub fn Pose3.to_transform(self) -> Transform3<T, From, To> {
  Transform3 { ..@rotation.to_transform(), origin: @position }
}

// Declares that the same numbers map between two other spaces. Nothing is converted.
pub fn Pose3.retag<T: Scalar, From, To, NewFrom, NewTo>(self) -> Pose3<T, NewFrom, NewTo> {
  Pose3(@rotation.retag(), @position.retag())
}
