// Rotations in the formats that motion sensors use. 2.14 and 2.30 can't hold 2, and 3.29 can't
// hold 4.
import geometry { Pose3, Quaternion, Transform3, Vector3 }
import ./formats { Format, Number, Panicking, Saturating, Split, Wrapping }
import ./spaces { Page }

type Turn<F: Format> = Quaternion<Number<F>, Page, Page>

fn vector<F: Format>(x: F64, y: F64, z: F64) -> Vector3<Number<F>, Page> {
  Vector3(Number(x), Number(y), Number(z))
}

fn parts<F: Format>(turn: Turn<F>) -> [Number<F>; 4] { [turn.w, turn.x, turn.y, turn.z] }

fn coordinates<F: Format>(v: Vector3<Number<F>, Page>) -> [Number<F>; 3] { [v.x, v.y, v.z] }

fn check_near<F: Format>(numbers: [Number<F>], expected: [F64], allowed: F64) {
  for at, number in numbers { expect number.float().is_near(expected[at], allowed) }
}

fn check_examples<F: Format>(allowed: F64) {
  half = Number<F>(0.5)
  cycle = Turn<F>.from_parts(half, half, half, half)
  check_near(parts(cycle), [0.5; 4], allowed)
  check_near(coordinates(cycle.apply_to_vector(vector(0.25, 0, 0))), [0, 0.25, 0], allowed)
  check_near(coordinates(vector<F>(0.5, 0.5, 0.5).normalized()), [1 / 3.0.sqrt(); 3], allowed)
  check_near([vector<F>(0.1, 0.1, 0.1).length()], [0.03.sqrt()], allowed)

  identity = Turn<F>.identity()
  expect identity.then(identity) == identity
  expect Quaternion<F64, Page, Page>.identity().converted(Number<F>.new) == identity
  expect Pose3<Number<F>, Page, Page>.from_transform(Transform3.identity(), Number(0.01))
    == Pose3<Number<F>, Page, Page>.identity()
}

fn check_chain<F: Format>(allowed: F64, drift: F64) {
  step = Turn<F>.from_parts(Number(0.9), Number(0.1), Number(0.2), Number(0.3))
  var chain = step
  for _ in 1..31 { chain = chain.then(step) }
  sign = F64(chain.w.steps.sign())
  check_near(
    parts(chain),
    [0.938568, -0.092230, -0.184460, -0.276691].map(part => sign * part),
    drift,
  )
  check_near([chain.apply_to_vector(vector(0.5, 0, 0)).length()], [0.5], allowed)
}

fn check_formats<F: Format>() {
  check_examples<Split<F, 2, 14>>(0.002)
  check_examples<Split<F, 2, 30>>(1e-7)
  check_examples<Split<F, 3, 29>>(1e-7)
  check_chain<Split<F, 2, 14>>(0.002, drift: 0.02)
  check_chain<Split<F, 2, 30>>(1e-7, drift: 1e-5)
  check_chain<Split<F, 3, 29>>(1e-7, drift: 1e-5)
}

test "rotations are right in a sensor's formats that panic" { check_formats<Panicking>() }

test "rotations are right in a sensor's formats that saturate" { check_formats<Saturating>() }

test "rotations are right in a sensor's formats that wrap" { check_formats<Wrapping>() }
