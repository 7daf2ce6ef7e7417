// A flattening that's followed by more steps can be rounded into a transform that's only very
// thin, and is then inverted. These tests say how far that goes.
import geometry { Point2, Vector2, Vector3 }
import math { pi }
import random { Rng }
import ./samples { vector3 }
import ./scalars { Fraction, exactly, fraction }
import ./shapes { Affine2, Affine3, Page, Turn, coordinates }

fn turn2(degrees: Int) -> Affine2<F64> { Affine2<F64>.rotation(F64(degrees) * pi / 180) }

// Turns about one axis often add up to a quarter turn, which is when a flattening is most easily
// lost.
fn turn3(edit rng: Rng) -> Affine3<F64> {
  axis = if rng.below(2) == 0 { Vector3<F64, Page>.unit_x() } else { vector3<F64>(edit rng) }
  Turn<F64>.from_axis_angle(axis, F64(rng.below(36)) * pi / 18).to_transform()
}

fn axes2(flat: Affine2<F64>) -> List<Vector3<F64, Page>> {
  [
    Vector3(flat.x_axis.x, flat.x_axis.y, 0),
    Vector3(flat.y_axis.x, flat.y_axis.y, 0),
    Vector3.unit_z(),
  ]
}

fn axes3(solid: Affine3<F64>) -> List<Vector3<F64, Page>> {
  [solid.x_axis, solid.y_axis, solid.z_axis]
}

// The numbers as they're stored have to have an inverse, which Cramer's rule gives exactly. The
// answer has to be near that, and so large that it can't be taken for an ordinary transform.
fn check_thin(axes: [Vector3<F64, Page>], inverse: [Vector3<F64, Page>]) {
  exact =
    axes.map(axis => Vector3<Fraction, Page>(exactly(axis.x), exactly(axis.y), exactly(axis.z)))
  volume = exact[0].cross(exact[1]).dot(exact[2])
  expect volume != fraction(0)

  largest = inverse.map(axis => axis.length()).max() else panic("there are three axes")
  expect largest >= 1e14
  for row in 0..3 {
    normal = exact[(row + 1) % 3].cross(exact[(row + 2) % 3])
    for column, part in [normal.x, normal.y, normal.z] {
      expect coordinates(inverse[column])[row].is_near(part.over(volume).rounded(), largest / 8)
    }
  }
}

test "a flattening is refused after one more turn, whatever the angles" {
  for before in 0..360 by 5 {
    for after in 0..360 by 5 {
      expect turn2(before)
        .then(Affine2<F64>.scaling(1, 0))
        .then(turn2(after))
        .inverse() fails :singular
    }
  }
}

test "the same holds in three dimensions" {
  var rng = random.new(2)
  for _ in 0..2000 {
    flattened = turn3(edit rng).then(Affine3<F64>.scaling(1, 1, 0))
    expect flattened.then(turn3(edit rng)).inverse() fails :singular
  }
}

test "two turns can leave the same numbers as a very thin scale, which is inverted" {
  blurred = turn2(30).then(Affine2<F64>.scaling(1, 0)).then(turn2(10)).then(turn2(80))
  expect blurred.x_axis.x.abs() < 1e-15 and blurred.y_axis.x.abs() < 1e-15
  check_thin(axes2(blurred), axes2(blurred.inverse()))
}

test "one turn is enough for that, if the flattening is onto an oblique line" {
  oblique = Affine2<F64> { x_axis: Vector2(1, 1), y_axis: Vector2(3, 3), origin: Point2.origin() }
  expect oblique.inverse() fails :singular

  blurred = oblique.then(turn2(45))
  check_thin(axes2(blurred), axes2(blurred.inverse()))
}

test "after more turns, a flattening is refused or has a huge inverse that fits its numbers" {
  var rng = random.new(1), inverted2 = 0, inverted3 = 0
  steps = each(2, 3, 10, 100)
  for _ in 0..3000 {
    var flat = turn2(10 * rng.below(36)).then(Affine2<F64>.scaling(1, 0))
    var solid = turn3(edit rng).then(Affine3<F64>.scaling(1, 1, 0))
    for _ in 0..steps {
      flat = flat.then(turn2(10 * rng.below(36)))
      solid = solid.then(turn3(edit rng))
    }

    if inverse2(flat) is some(inverse) {
      check_thin(axes2(flat), axes2(inverse))
      inverted2 += 1
    }

    if inverse3(solid) is some(inverse) {
      check_thin(axes3(solid), axes3(inverse))
      inverted3 += 1
    }
  }

  // Both kinds of case were reached, and most were refused.
  expect 0 < inverted2 < 600 and 0 < inverted3 < 600
}

fn inverse2(flat: Affine2<F64>) -> Affine2<F64>? {
  flat.inverse() catch :singular { return none }
}

fn inverse3(solid: Affine3<F64>) -> Affine3<F64>? {
  solid.inverse() catch :singular { return none }
}
