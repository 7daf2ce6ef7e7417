import geometry { Point2, Vector2 }
import ./formats { Number, Wide }
import ./scalars { Fraction, fraction }
import ./shapes { Affine2, Affine3, affine3 }

fn check_exact_inverse(whole: Affine3<Int>) {
  solid = whole.converted(number => fraction(number))
  if solid.determinant() == fraction(0) {
    expect solid.inverse() fails :singular
  } else {
    inverse = solid.inverse()
    expect solid.then(inverse) == Affine3<Fraction>.identity()
    expect inverse.then(solid) == Affine3<Fraction>.identity()
  }
}

test "with fractions, an inverse is exact, and only a determinant of zero is refused" (
  numbers: [i32; 12],
) {
  check_exact_inverse(affine3(numbers[..9], numbers[9..]).converted(Int))
}

test "the same holds in two dimensions, for every matrix of small numbers" {
  flat = Affine2<Fraction> {
    x_axis: Vector2(fraction(each(-2..=2)), fraction(each(-2..=2))),
    y_axis: Vector2(fraction(each(-2..=2)), fraction(each(-2..=2))),
    origin: Point2(fraction(1, 3), fraction(-5)),
  }

  if flat.determinant() == fraction(0) {
    expect flat.inverse() fails :singular
  } else {
    expect flat.then(flat.inverse()) == Affine2<Fraction>.identity()
    expect flat.inverse().then(flat) == Affine2<Fraction>.identity()
  }
}

// The digits of `code` pick the nine entries, so counting through the codes reaches every pattern
// of zeros, and many ties between pivots.
fn small_matrix(code: Int, choices: [Int]) -> Affine3<Int> {
  axes = List.filled_by(9, place => choices[code / choices.size.pow(place) % choices.size])
  affine3(axes, [1, -2, 3])
}

test "with fractions, every pattern of zeros is inverted exactly" {
  for code in 0..512 { check_exact_inverse(small_matrix(code, [0, 3])) }
}

test "rounded scalars refuse just the small matrices whose exact determinant is zero" {
  for code in 0..4.pow(9) by 5 {
    whole = small_matrix(code, [0, 1, -3, 7])
    doubles = whole.converted(F64)
    singles = whole.converted(F32)
    fixeds = whole.converted(number => Number<Wide>(F64(number)))
    if whole.determinant() == 0 {
      expect doubles.inverse() fails :singular
      expect singles.inverse() fails :singular
      expect fixeds.inverse() fails :singular
    } else {
      expect doubles.inverse() succeeds
      expect singles.inverse() succeeds
      expect fixeds.inverse() succeeds
    }
  }
}
