// Fixed point rounds by a whole step at any size, so a small entry has few good digits.
import geometry { Point2, Point3, Vector2, Vector3 }
import random
import ./samples { Flat, Solid, mirror2, mirror3, squeeze2, squeeze3 }
import ./scalars { Fixed32, fixed32 }
import ./spaces { Page }

fn turn(degrees: F64) -> Flat<Fixed32> { Flat<Fixed32>.rotation(fixed32(degrees.to_radians())) }

test "a flattening that also shrinks is refused after one more turn" {
  flatten = Flat<Fixed32>.scaling(fixed32(each(1.0, 0.1, 0.01)), fixed32(0))
  expect turn(30).then(flatten).then(turn(each(1.0, 40.0, 90.0))).inverse() fails :singular
}

// Each row is shrunk or grown by its own power of two, and rounded to a step.
fn rounded2(flat: Flat<F64>, powers: [Int; 3]) -> Flat<Fixed32> {
  axes = [flat.x_axis, flat.y_axis].map(axis => {
    Vector2<Fixed32, Page>(fixed32(axis.x.ldexp(powers[0])), fixed32(axis.y.ldexp(powers[1])))
  })

  Flat<Fixed32> { x_axis: axes[0], y_axis: axes[1], origin: Point2.origin() }
}

fn rounded3(solid: Solid<F64>, powers: [Int; 3]) -> Solid<Fixed32> {
  axes = [solid.x_axis, solid.y_axis, solid.z_axis].map(axis => {
    Vector3<Fixed32, Page> {
      x: fixed32(axis.x.ldexp(powers[0])),
      y: fixed32(axis.y.ldexp(powers[1])),
      z: fixed32(axis.z.ldexp(powers[2])),
    }
  })

  Solid<Fixed32> { x_axis: axes[0], y_axis: axes[1], z_axis: axes[2], origin: Point3.origin() }
}

// The least of these scales is half a step.
type Power = Int where -17 <= it <= 12

test "a singular transform is still refused once it's been rounded, whatever its rows' sizes" (
  seed: u64,
  powers: [Power; 3],
) {
  var rng = random.new(seed)
  sizes = [Int(powers[0]), powers[1], powers[2]]
  for _ in 0..20 {
    expect rounded2(squeeze2<F64>(edit rng, 1, 0), sizes).inverse() fails :singular
    for middle in [1.0, 0.01, 0.0] {
      expect rounded3(squeeze3<F64>(edit rng, 1, middle, 0), sizes).inverse() fails :singular
    }
  }
}

// The least of these scales is 128 steps.
type ClearPower = Int where -9 <= it <= 12

test "one that's clear of singular is inverted, whatever its rows' sizes" (
  seed: u64,
  powers: [ClearPower; 3],
) {
  var rng = random.new(seed)
  sizes = [Int(powers[0]), powers[1], powers[2]]

  // Either the smallest row or the inverse of the largest has the fewest digits.
  allowed = 8.0.ldexp(max(powers[0].abs(), max(powers[1].abs(), powers[2].abs())) - 16)
  for _ in 0..20 {
    flat = rounded2(mirror2<F64>(edit rng), sizes)
    back2 = flat.inverse().apply_to_vector(flat.x_axis)
    expect back2.x.float().is_near(1, allowed) and back2.y.float().is_near(0, allowed)

    solid = rounded3(mirror3<F64>(edit rng), sizes)
    back3 = solid.inverse().apply_to_vector(solid.z_axis)
    expect back3.x.float().is_near(0, allowed) and back3.y.float().is_near(0, allowed)
    expect back3.z.float().is_near(1, allowed)
  }
}
