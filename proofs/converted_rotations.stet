// The steps behind the claims on converting quaternions and poses.
part of proved_converted_rotations

// The same parts in F64, with their length left as it was.
spec fn rough(turn: Quaternion<F32, A, B>) -> Quaternion<F64, A, B> {
  Quaternion.joined(F64(turn.w), Vector3(F64(turn.x), F64(turn.y), F64(turn.z)))
}

proof fn it_lands_on_the_sphere(turn: Quaternion<F64, A, B>) {
  require parts4(turn).are_within(10)

  claim is_unit(turn.put_on_sphere()) by {
    run = 1.0 + magnitude(turn.w)
    a_slope_is_bounded(turn.x, turn.w)
    a_slope_is_bounded(turn.y, turn.w)
    a_slope_is_bounded(turn.z, turn.w)
    any_slopes_give_a_unit(turn.x / run, turn.y / run, turn.z / run)
  }
}

proof fn a_slope_is_bounded(part: F64, w: F64) {
  require part.abs() <= 10, w.abs() <= 10

  claim (part / (1.0 + magnitude(w))).abs() <= 11
}

proof fn any_slopes_give_a_unit(x: F64, y: F64, z: F64) {
  require x.abs() <= 11, y.abs() <= 11, z.abs() <= 11

  spec squared = 0.0 + x * x + y * y + z * z
  spec size = 1.0 + squared
  spec end = Parts {
    a: (1.0 - squared) / size,
    b: (x + x) / size,
    c: (y + y) / size,
    d: (z + z) / size,
  }

  claim end.is_unit(1e-13)
  claim (Parts { ..end, a: 0.0 - end.a }).is_unit(1e-13)
}
