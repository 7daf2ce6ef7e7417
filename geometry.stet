// Points, vectors, quaternions, rigid poses and affine transforms in two and three dimensions.
//
// Each type takes a scalar T and one or two spaces. A space is any type of your own, such as
// `type Page {}`. No value of it is ever made or stored: it's only there so that mixing two spaces
// doesn't compile.

pub module

import big { Integer, Nat }

part scalar, vector2, vector3, transform2, transform3, quaternion, roll_pitch_yaw, pose2, pose3
part rigid, conversion
part arithmetic, length, unit_length, inverse, elimination
part fixed_point, fixed_length, fixed_inverse
part claims/proofs/elimination_terms

// Why an operation has no answer.
// - singular: the transform flattens its space, or comes so close that rounding hides the
//   difference.
// - zero_length: a direction was needed, and the vector is zero.
// - not_unit: a rotation's numbers should have had a length of 1 and didn't, or a conversion would
//   have changed their units.
// - out_of_range: an input is infinite or NaN, or the scalar can't hold the answer.
//   A tolerance that isn't from 0 to 1/8 is out of range too.
// - not_rigid: a pose was wanted, and the transform stretches, shears or mirrors.
pub type Refusal = singular | zero_length | not_unit | out_of_range | not_rigid

Refusal is Shown {
  fn text(self) -> Text {
    match self {
      :singular => "the transform is singular, so it has no inverse"
      :zero_length => "the length is zero, so there's no direction"
      :not_unit => "the rotation's numbers don't have a length of 1"
      :out_of_range => "a number isn't finite, or the answer is out of the scalar's range"
      :not_rigid => "the transform isn't rigid: it stretches, shears or mirrors"
    }
  }
}
