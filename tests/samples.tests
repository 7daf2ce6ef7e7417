// Random values for the tests of rounding, in F32 or F64.
import geometry {
  Field, Point2, Point3, Pose2, Pose3, Quaternion, Scalar, SquareRoot, Transform2, Transform3,
  Trigonometry, Vector2, Vector3,
}
import random { Rng }
import ./shapes { Affine2, Affine3, Page, Rigid2, Rigid3, Turn }

// A number from -1 to 1.
pub fn number<T: Float>(edit rng: Rng) -> T { T(2 * rng.float() - 1) }

pub fn vector2<T: Float + Scalar>(edit rng: Rng) -> Vector2<T, Page> {
  Vector2(number(edit rng), number(edit rng))
}

pub fn vector3<T: Float + Scalar>(edit rng: Rng) -> Vector3<T, Page> {
  Vector3(number(edit rng), number(edit rng), number(edit rng))
}

pub fn point2<T: Float + Scalar>(edit rng: Rng) -> Point2<T, Page> {
  Point2(number(edit rng), number(edit rng))
}

pub fn point3<T: Float + Scalar>(edit rng: Rng) -> Point3<T, Page> {
  Point3(number(edit rng), number(edit rng), number(edit rng))
}

pub fn random_turn<T: Float + SquareRoot>(edit rng: Rng) -> Turn<T> {
  Quaternion.from_parts(number(edit rng), number(edit rng), number(edit rng), number(edit rng))
}

// Half of these have parts of 0, 1 and -1 before they're scaled, as quarter and half turns do.
// Those take sums of the parts to the ends of their ranges, where a random turn seldom goes.
pub fn turn_or_corner(edit rng: Rng) -> Turn<F64> {
  if rng.below(2) == 0 { return random_turn<F64>(edit rng) }
  parts = List.filled_by(4, _ => F64(rng.below(3) - 1))
  Quaternion.from_parts(parts[0], parts[1], parts[2], parts[3]) catch :zero_length {
    Quaternion.identity()
  }
}

pub fn pose2<T: Float + Field + Trigonometry>(edit rng: Rng) -> Rigid2<T> {
  Pose2(4 * number<T>(edit rng), point2(edit rng))
}

pub fn pose3<T: Float + SquareRoot>(edit rng: Rng) -> Rigid3<T> {
  Pose3(random_turn(edit rng), point3(edit rng))
}

// A reflection keeps lengths, so it can hide a scaling's axes without changing how singular it is.
pub fn mirror2<T: Float + Scalar>(edit rng: Rng) -> Affine2<T> {
  normal = vector2<T>(edit rng)
  push = normal.times(2 / normal.squared_length())
  Transform2 {
    x_axis: Vector2<T, Page>.unit_x().minus(push.times(normal.x)),
    y_axis: Vector2<T, Page>.unit_y().minus(push.times(normal.y)),
    origin: Point2.origin(),
  }
}

pub fn mirror3<T: Float + Scalar>(edit rng: Rng) -> Affine3<T> {
  normal = vector3<T>(edit rng)
  push = normal.times(2 / normal.squared_length())
  Transform3 {
    x_axis: Vector3<T, Page>.unit_x().minus(push.times(normal.x)),
    y_axis: Vector3<T, Page>.unit_y().minus(push.times(normal.y)),
    z_axis: Vector3<T, Page>.unit_z().minus(push.times(normal.z)),
    origin: Point3.origin(),
  }
}

// A scaling along random axes, between two random translations.
pub fn squeeze2<T: Float + Scalar>(edit rng: Rng, x: F64, y: F64) -> Affine2<T> {
  Affine2<T>.translation(vector2(edit rng))
    .then(mirror2<T>(edit rng))
    .then(Affine2<T>.scaling(T(x), T(y)))
    .then(mirror2<T>(edit rng))
    .then(Affine2<T>.translation(vector2<T>(edit rng).times(T(x))))
}

pub fn squeeze3<T: Float + Scalar>(edit rng: Rng, x: F64, y: F64, z: F64) -> Affine3<T> {
  Affine3<T>.translation(vector3(edit rng))
    .then(mirror3<T>(edit rng))
    .then(Affine3<T>.scaling(T(x), T(y), T(z)))
    .then(mirror3<T>(edit rng))
    .then(Affine3<T>.translation(vector3<T>(edit rng).times(T(x))))
}
