// The formulas of quaternions. With Int, they hold for every call that doesn't overflow.
import ../geometry { Point3, Quaternion, Vector3 }
import ./terms { A, B, C }

// The only whole quaternions of length 1 are trivial, so the laws for Int are about any length.
// They show that the formulas are right: where the squared length is 1, each is a law of rotations.
spec fn squared_length<From, To>(turn: Quaternion<Int, From, To>) -> Int {
  turn.w * turn.w + turn.x * turn.x + turn.y * turn.y + turn.z * turn.z
}

// The first row of the textbook's rotation matrix, times (a, b, c). Cycling the axes gives the
// rest.
spec fn turned(w: Int, x: Int, y: Int, z: Int, a: Int, b: Int, c: Int) -> Int {
  (w * w + x * x - y * y - z * z) * a + 2 * (x * y - w * z) * b + 2 * (x * z + w * y) * c
}

spec fn is_turned<From, To>(
  q: Quaternion<Int, From, To>,
  start: Vector3<Int, From>,
  end: Vector3<Int, To>,
) -> Bool {
  end.x == turned(q.w, q.x, q.y, q.z, start.x, start.y, start.z)
    and end.y == turned(q.w, q.y, q.z, q.x, start.y, start.z, start.x)
    and end.z == turned(q.w, q.z, q.x, q.y, start.z, start.x, start.y)
}

pub proof fn applying_is_the_textbook_matrix(
  turn: Quaternion<Int, A, B>,
  vector: Vector3<Int, A>,
  point: Point3<Int, A>,
) {
  claim is_turned(turn, vector, turn.apply_to_vector(vector))
  claim is_turned(turn, vector, turn.to_transform().apply_to_vector(vector))
  claim is_turned(turn, point.from_origin(), turn.apply_to_point(point).from_origin())
  claim is_turned(
    turn,
    point.from_origin(),
    turn.to_transform().apply_to_point(point).from_origin(),
  )
}

pub proof fn the_product_is_applying_in_turn(
  first: Quaternion<Int, A, B>,
  second: Quaternion<Int, B, C>,
  vector: Vector3<Int, A>,
) {
  spec both = first.raw_then(second)
  spec middle = first.apply_to_vector(vector)

  claim both.apply_to_vector(vector) == second.apply_to_vector(middle) by {
    prove is_turned(both, vector, second.apply_to_vector(middle))
  }
}

spec fn is_scaled(start: Vector3<Int, A>, factor: Int, end: Vector3<Int, A>) -> Bool {
  end.x == start.x * factor and end.y == start.y * factor and end.z == start.z * factor
}

pub proof fn the_inverse_undoes_it(turn: Quaternion<Int, A, B>, vector: Vector3<Int, A>) {
  spec there = turn.apply_to_vector(vector)
  spec back = turn.inverse().apply_to_vector(there)

  claim is_scaled(vector, squared_length(turn) * squared_length(turn), back)
}

pub proof fn it_never_stretches_or_mirrors(turn: Quaternion<Int, A, B>, vector: Vector3<Int, A>) {
  spec growth = squared_length(turn)

  claim turn.apply_to_vector(vector).squared_length() == vector.squared_length() * growth * growth
  claim turn.to_transform().determinant() == growth * growth * growth
}
