// Points, vectors, quaternions and affine transforms in two and three dimensions.
//
// Each type takes a scalar T and one or two spaces. A space is any type of your own, such as
// `type Page {}`. No value of it is ever made or stored: it's only there so that mixing two spaces
// doesn't compile.

pub module

part scalar, vector2, vector3, transform2, transform3, matrix

import arrays

// Why an operation has no answer.
// - singular: the transform flattens its space, or comes so close that rounding hides the
//   difference.
// - out_of_range: an input is infinite or NaN, or the scalar can't hold the answer.
pub type Refusal = singular | out_of_range

Refusal is Shown {
  fn text(self) -> Text {
    match self {
      :singular => "the transform is singular, so it has no inverse"
      :out_of_range => "a number isn't finite, or the answer is out of the scalar's range"
    }
  }
}
