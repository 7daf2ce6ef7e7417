// Fixed-point inverses that fit their scalar, though the products on the way to them don't.
import geometry { Point2, Point3, Vector2, Vector3 }
import ./formats { Format, Number, Panicking, Saturating, Split, Wrapping }
import ./samples { Flat, Solid }

// These take the numbers of the axes and then of the origin.
fn flat<F: Format>(e: [F64]) -> Flat<Number<F>> {
  exact = Flat<F64> {
    x_axis: Vector2(e[0], e[1]),
    y_axis: Vector2(e[2], e[3]),
    origin: Point2(e[4], e[5]),
  }

  exact.converted(Number<F>.new)
}

fn solid<F: Format>(e: [F64]) -> Solid<Number<F>> {
  exact = Solid<F64> {
    x_axis: Vector3(e[0], e[1], e[2]),
    y_axis: Vector3(e[3], e[4], e[5]),
    z_axis: Vector3(e[6], e[7], e[8]),
    origin: Point3(e[9], e[10], e[11]),
  }

  exact.converted(Number<F>.new)
}

fn check_distant_origins<F: Format>() {
  expect flat<F>([0.125, 0, 0.25, 0.25, 6000, 5000]).inverse()
    == flat<F>([8, 0, -8, 4, -8000, -20000])
  expect solid<F>([0.125, 0, 0, 0.25, 0.25, 0, 0, 0, 1, 6000, 5000, 7]).inverse()
    == solid<F>([8, 0, 0, -8, 4, 0, 0, 0, 1, -8000, -20000, -7])
}

test "an inverse's origin is right in 16.16, though its products don't fit" {
  check_distant_origins<Saturating>()
  check_distant_origins<Wrapping>()
  check_distant_origins<Panicking>()
}

fn check_close_axes<F: Format>() {
  expect flat<F>([16, 16, 16, 15.9375, 0, 0]).inverse() == flat<F>([-15.9375, 16, 16, -16, 0, 0])
  expect solid<F>([16, 16, 0, 16, 15.9375, 0, 0, 0, 1, 0, 0, 0]).inverse()
    == solid<F>([-15.9375, 16, 0, 16, -16, 0, 0, 0, 1, 0, 0, 0])
  expect flat<F>([16, 16, 8, 8, 0, 0]).inverse() fails :singular
}

test "long axes that are nearly parallel are inverted in 8.24" {
  check_close_axes<Split<Saturating, 8, 24>>()
  check_close_axes<Split<Wrapping, 8, 24>>()
  check_close_axes<Split<Panicking, 8, 24>>()
}
