// Turning a vector that takes up most of the scalar's range.
import geometry { Point3, Quaternion, Vector3 }
import ./formats { Format, Number, Panicking, Saturating, Wrapping }
import ./spaces { Page }

type Vector = Vector3<F64, Page>

fn check_example<F: Format>(parts: [F64; 4], start: Vector, end: Vector) {
  turn = Quaternion<Number<F>, Page, Page>.from_parts(
    Number(parts[0]),
    Number(parts[1]),
    Number(parts[2]),
    Number(parts[3]),
  )
  vector = start.converted(Number<F>.new)
  point = turn.apply_to_point(Point3(vector.x, vector.y, vector.z))
  for turned in [turn.apply_to_vector(vector), point.from_origin()] {
    expect turned.converted(Number<F>.float).minus(end).length() <= 4
  }
}

fn check_examples<F: Format>() {
  check_example<F>([1, 0, 0, 1], Vector(100, 0, 25000), Vector(0, 100, 25000))
  check_example<F>([0.5, 0.5, 0.5, 0.5], Vector(18000, 17000, 19000), Vector(19000, 18000, 17000))
  check_example<F>([0, 1, 0, 0], Vector(32000, 0, 0), Vector(32000, 0, 0))
}

test "a quaternion turns a long vector in 16.16 that panics" { check_examples<Panicking>() }

test "a quaternion turns a long vector in 16.16 that saturates" { check_examples<Saturating>() }

test "a quaternion turns a long vector in 16.16 that wraps" { check_examples<Wrapping>() }

test "a half turn leaves a huge F32 vector on its axis alone" {
  huge = Vector3<F32, Page>(2e38, 0, 0)
  turned = Quaternion<F32, Page, Page>.from_parts(0, 1, 0, 0).apply_to_vector(huge)
  expect turned.minus(huge).length() <= 1e32
}
