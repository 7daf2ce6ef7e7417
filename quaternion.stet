// Rotations in three dimensions.
part of geometry

// A rotation about the origin, from one space to another, as Hamilton's w + xi + yj + zk.
//
// Its length is always 1, up to rounding. Negating all four parts gives the same rotation, but ==
// compares the parts.
pub type Quaternion<T: Scalar, From, To> {
  pub readonly w: T,
  pub readonly x: T,
  pub readonly y: T,
  pub readonly z: T,
}

Quaternion is Equal

Quaternion<T: Scalar + Shown, From, To> is Shown {
  fn text(self) -> Text { "Quaternion \{ w: {@w}, x: {@x}, y: {@y}, z: {@z} }" }
}

// Turns nothing. Between two different spaces, it declares that their axes coincide.
pub fn Quaternion.identity() -> Quaternion<T, From, To> {
  Quaternion.joined(T.one(), Vector3.zero())
}

// Turns by `angle` radians, counterclockwise as seen from the tip of `axis`, which may have any
// length but zero.
pub fn Quaternion.from_axis_angle<T: SquareRoot + Trigonometry, From, To>(
  axis: Vector3<T, From>,
  angle: T,
) -> Quaternion<T, From, To> fails Refusal {
  if not angle.is_finite() { fail :out_of_range }
  Quaternion.about(axis.normalized(), angle)
}

// Takes parts of any length but zero, and scales them to 1. Note that w comes first.
pub fn Quaternion.from_parts<T: SquareRoot, From, To>(
  w: T,
  x: T,
  y: T,
  z: T,
) -> Quaternion<T, From, To> fails Refusal {
  unit = unit_of([w, x, y, z])
  Quaternion { w: unit[0], x: unit[1], y: unit[2], z: unit[3] }
}

// For a scalar with no square root. The parts must already have a length of 1, up to rounding.
pub fn Quaternion.from_unit_parts<T: Field, From, To>(
  w: T,
  x: T,
  y: T,
  z: T,
) -> Quaternion<T, From, To> fails Refusal {
  if not are_finite([w, x, y, z]) { fail :out_of_range }

  // As in from_parts, a two's complement type's least number overflows when its size is taken.
  sizes = [magnitude(w), magnitude(x), magnitude(y), magnitude(z)]
  allowed = unit_tolerance<T>()
  if not can_square(sizes, allowed) { fail :not_unit }
  excess = excess_of([w, x, y, z])
  if not is_within(excess, allowed) { fail :not_unit }
  unit = multiplied([w, x, y, z], correction_for(excess))
  Quaternion { w: unit[0], x: unit[1], y: unit[2], z: unit[3] }
}

pub fn Quaternion.apply_to_vector(self, vector: Vector3<T, From>) -> Vector3<T, To> {
  // Each row of the matrix has a length of 1, so no partial sum exceeds the vector's length. The
  // usual shortcuts double the vector along the way, and overflow in the top half of T's range.
  @to_transform().apply_to_vector(vector)
}

pub fn Quaternion.apply_to_point(self, point: Point3<T, From>) -> Point3<T, To> {
  Point3<T, To>.origin().plus(@apply_to_vector(point.from_origin()))
}

// The rotation that applies this one first, and `next` after it. However many are composed, the
// length stays at 1, so there's never a need to normalize.
pub fn Quaternion.then<T: Field, From, To, Next>(
  self,
  next: Quaternion<T, To, Next>,
) -> Quaternion<T, From, Next> {
  @raw_then(next).corrected()
}

// The rotation that undoes this one. There always is one.
pub fn Quaternion.inverse(self) -> Quaternion<T, To, From> {
  Quaternion.joined(@w, @vector_part().negated().retag())
}

// The same rotation as an affine transform, to compose with translations and scalings. It's also
// quicker to apply to many points.
pub fn Quaternion.to_transform(self) -> Transform3<T, From, To> {
  (ww, xx, yy, zz) = (@w.times(@w), @x.times(@x), @y.times(@y), @z.times(@z))
  (wx, wy, wz) = (@w.times(@x), @w.times(@y), @w.times(@z))
  (xy, xz, yz) = (@x.times(@y), @x.times(@z), @y.times(@z))
  Transform3 {
    x_axis: Vector3(ww.plus(xx).minus(yy.plus(zz)), doubled(xy.plus(wz)), doubled(xz.minus(wy))),
    y_axis: Vector3(doubled(xy.minus(wz)), ww.plus(yy).minus(xx.plus(zz)), doubled(yz.plus(wx))),
    z_axis: Vector3(doubled(xz.plus(wy)), doubled(yz.minus(wx)), ww.plus(zz).minus(xx.plus(yy))),
    origin: Point3.origin(),
  }
}

// How far it turns about `axis()`, from 0 to pi.
pub fn Quaternion.angle<T: SquareRoot + Trigonometry, From, To>(self) -> T {
  doubled(@vector_part().length().atan2(magnitude(@w)))
}

// The line that it turns about, with a length of 1. A rotation that turns nothing has none.
pub fn Quaternion.axis<T: SquareRoot, From, To>(self) -> Vector3<T, From> fails Refusal {
  axis = @vector_part().normalized()
  if @w.is_less(T.zero()) { axis.negated() } else { axis }
}

// Turns at a steady speed, the shorter way round, from this rotation, at 0, to `end`, at 1, and on
// past either. It's refused only if the angle isn't finite, as when `fraction` is a NaN.
pub fn Quaternion.slerp<T: SquareRoot + Trigonometry, From, To>(
  self,
  end: Quaternion<T, From, To>,
  fraction: T,
) -> Quaternion<T, From, To> fails Refusal {
  whole_way = @inverse().then(end)

  // When the two ends are the same, the angle is zero, and any axis will do.
  axis = whole_way.axis() catch :zero_length { Vector3<T, To>.unit_x() }
  @then(Quaternion<T, To, To>.from_axis_angle(axis, whole_way.angle().times(fraction)))
}

// Declares that the same numbers map between two other spaces. Nothing is converted.
pub fn Quaternion.retag<T: Scalar, From, To, NewFrom, NewTo>(
  self,
) -> Quaternion<T, NewFrom, NewTo> {
  Quaternion { w: @w, x: @x, y: @y, z: @z }
}

internal fn Quaternion.joined(w: T, vector_part: Vector3<T, From>) -> Quaternion<T, From, To> {
  Quaternion { w, x: vector_part.x, y: vector_part.y, z: vector_part.z }
}

// Turns by a finite angle, about an axis that already has a length of 1.
internal fn Quaternion.about<T: Field + Trigonometry, From, To>(
  axis: Vector3<T, From>,
  angle: T,
) -> Quaternion<T, From, To> {
  half = halved(angle)
  Quaternion<T, From, To>.joined(half.cos(), axis.times(half.sin())).corrected()
}

fn Quaternion.vector_part(self) -> Vector3<T, From> { Vector3(@x, @y, @z) }

// Hamilton's product of next and self, with its length left as rounding made it.
internal fn Quaternion.raw_then<T: Scalar, From, To, Next>(
  self,
  next: Quaternion<T, To, Next>,
) -> Quaternion<T, From, Next> {
  first = @vector_part()
  second = next.vector_part().retag<From>()
  w = @w.times(next.w).minus(first.dot(second))
  Quaternion.joined(w, first.times(next.w).plus(second.times(@w)).plus(second.cross(first)))
}
