// Lengths in a scalar that has no infinity, and can't hold the square of most of its numbers.
import geometry { Point2, Point3, Vector2, Vector3 }
import ./formats { Format, Number, Panicking, Saturating, Wide, Wrapping }
import ./spaces { Page }

fn flat<F: Format>(x: F64, y: F64) -> Point2<Number<F>, Page> { Point2(Number(x), Number(y)) }

fn solid<F: Format>(x: F64, y: F64, z: F64) -> Point3<Number<F>, Page> {
  Point3(Number(x), Number(y), Number(z))
}

fn check_near<F: Format>(length: Number<F>, expected: F64) {
  expect F64(length.steps).is_near(expected * F64(F.steps_in_one), 8)
}

fn check_examples<F: Format>() {
  check_near(flat<F>(300, 400).from_origin().length(), 500)
  check_near(flat<F>(100, 50).distance_to(flat(740, 530)), 800)
  check_near(flat<F>(740, 530).distance_to(flat(100, 50)), 800)
  check_near(solid<F>(200, 300, 600).from_origin().length(), 700)
  check_near(solid<F>(100, 100, 100).distance_to(solid(-100, -200, -500)), 700)

  check_near(flat<F>(128, 128).from_origin().length(), 181.019336)
  check_near(flat<F>(-182, 0).from_origin().length(), 182)
  check_near(flat<F>(20000, 20000).from_origin().length(), 28284.271247)
  check_near(flat<F>(30000, 100).from_origin().length(), 30000.166666)
  check_near(flat<F>(-19200, 25600).from_origin().length(), 32000)

  expect Vector2<Number<F>, Page>(Number { steps: 3 }, Number { steps: 4 }).length().steps == 5
  expect Vector3<Number<F>, Page>.zero().length().steps == 0
}

test "a screen is measured with a scalar that panics" { check_examples<Panicking>() }

test "a screen is measured with a scalar that saturates" { check_examples<Saturating>() }

test "a screen is measured with a scalar that wraps" { check_examples<Wrapping>() }

test "a screen is measured with 64 bits" { check_examples<Wide>() }
