// What normalizing gives with F64. refusals.stet says when it's refused.
import ../geometry { Quaternion, Vector2, Vector3 }
import ./terms { A, B, Parts, parts2, parts3, parts4 }
import ./proofs/float_order { largest_becomes_one }

part proofs/directions, proofs/rescaling

// Whether multiplying by the input's length gives the input back, to within 1e-15 of that length.
spec fn points_along(unit: Parts, input: Parts) -> Bool {
  length = input.squared_length().sqrt()
  (unit.a * length - input.a).abs() <= 1e-15 * length
    and (unit.b * length - input.b).abs() <= 1e-15 * length
    and (unit.c * length - input.c).abs() <= 1e-15 * length
    and (unit.d * length - input.d).abs() <= 1e-15 * length
}

// A direction has a length of 1, and points the way that the input does. An input whose own length
// might overflow or vanish is only compared after it's been divided by its largest part.
spec fn is_direction_of(unit: Parts, input: Parts) -> Bool {
  unit.is_ordinary()
    and unit.is_unit(1e-14)
    and points_along(unit, input.over(input.largest()))
    and (if input.is_ordinary() { points_along(unit, input) } else { true })
}

pub proof fn normalizing_gives_the_direction2(vector: Vector2<F64, A>) {
  claim if vector.normalized() returns unit { is_direction_of(parts2(unit), parts2(vector)) } by {
    follows_the_model([vector.x, vector.y])
    the_model_gives_the_direction(parts2(vector))
  }
}

pub proof fn normalizing_gives_the_direction3<Space>(vector: Vector3<F64, Space>) {
  claim if parts3(vector).has_direction() { vector.normalized() succeeds } by {
    if parts3(vector).has_direction() { a_direction_is_found([vector.x, vector.y, vector.z]) }
  }

  claim if vector.normalized() returns unit { is_direction_of(parts3(unit), parts3(vector)) } by {
    follows_the_model([vector.x, vector.y, vector.z])
    the_model_gives_the_direction(parts3(vector))
  }
}

pub proof fn from_parts_gives_the_direction(w: F64, x: F64, y: F64, z: F64) {
  spec input = Parts { a: w, b: x, c: y, d: z }

  claim if Quaternion<F64, A, B>.from_parts(w, x, y, z) returns turn {
    is_direction_of(parts4(turn), input)
  } by {
    follows_the_model([w, x, y, z])
    the_model_gives_the_direction(input)
  }
}
