// Rigid poses in two dimensions.
part of geometry

// A rotation and then a translation, from one space to another. The fields say where From's x axis
// and origin land. Keeping the axis, and not the heading, lets it be applied without trigonometry.
//
// The axis's length is always 1, up to rounding, so a pose can't stretch or mirror.
pub type Pose2<T: Scalar, From, To> {
  pub readonly x_axis: Vector2<T, To>,
  pub position: Point2<T, To>,
}

Pose2 is Equal

Pose2<T: Scalar + Shown, From, To> is Shown {
  fn text(self) -> Text { "Pose2 \{ x_axis: {@x_axis}, position: {@position} }" }
}

// A positive heading, in radians, turns the x axis toward the y axis.
pub fn Pose2.new<T: Field + Trigonometry, From, To>(
  heading: T,
  position: Point2<T, To>,
) -> Pose2<T, From, To> fails Refusal {
  if not heading.is_finite() { fail :out_of_range }
  Pose2 { x_axis: Vector2<T, To>(heading.cos(), heading.sin()).corrected(), position }
}

// Leaves every coordinate as it is. Between two different spaces, it declares that they coincide.
pub fn Pose2.identity() -> Pose2<T, From, To> {
  Pose2 { x_axis: Vector2.unit_x(), position: Point2.origin() }
}

// How far it turns, from -pi to pi.
pub fn Pose2.heading<T: Trigonometry, From, To>(self) -> T { @x_axis.y.atan2(@x_axis.x) }

pub fn Pose2.apply_to_point(self, point: Point2<T, From>) -> Point2<T, To> {
  @to_transform().apply_to_point(point)
}

// A vector has no position, so it's only turned.
pub fn Pose2.apply_to_vector(self, vector: Vector2<T, From>) -> Vector2<T, To> {
  @to_transform().apply_to_vector(vector)
}

// The pose that applies this one first, and `next` after it. However many are composed, it never
// begins to stretch.
pub fn Pose2.then<T: Field, From, To, Next>(
  self,
  next: Pose2<T, To, Next>,
) -> Pose2<T, From, Next> {
  Pose2 {
    x_axis: next.apply_to_vector(@x_axis).corrected(),
    position: next.apply_to_point(@position),
  }
}

// The pose that undoes this one. There always is one.
pub fn Pose2.inverse(self) -> Pose2<T, To, From> {
  back = Pose2<T, To, From> {
    x_axis: Vector2(@x_axis.x, negative(@x_axis.y)),
    position: Point2.origin(),
  }

  Pose2 { ..back, position: back.position.minus(back.apply_to_vector(@position.from_origin())) }
}

// Goes from this pose, at 0, to `end`, at 1, and on past either. The position moves in a straight
// line and the rotation turns the shorter way round, both at a steady speed.
pub fn Pose2.blend<T: Field + Trigonometry, From, To>(
  self,
  end: Pose2<T, From, To>,
  fraction: T,
) -> Pose2<T, From, To> fails Refusal {
  position = @position.lerp(end.position, fraction)
  if not are_finite([fraction, position.x, position.y]) { fail :out_of_range }
  turn = Pose2<T, To, To>(@x_axis.angle_to(end.x_axis).times(fraction), Point2.origin())
  Pose2 { x_axis: turn.apply_to_vector(@x_axis).corrected(), position }
}

// The same mapping as an affine transform, to compose with scalings.
pub fn Pose2.to_transform(self) -> Transform2<T, From, To> {
  Transform2 { x_axis: @x_axis, y_axis: @x_axis.perpendicular(), origin: @position }
}

// Declares that the same numbers map between two other spaces. Nothing is converted.
pub fn Pose2.retag<T: Scalar, From, To, NewFrom, NewTo>(self) -> Pose2<T, NewFrom, NewTo> {
  Pose2 { x_axis: @x_axis.retag(), position: @position.retag() }
}
