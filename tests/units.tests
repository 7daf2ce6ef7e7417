// A conversion that changes units would bend a rotation, so quaternions and poses refuse it.
import geometry { Field, Point2, Refusal, Vector3 }
import math { pi }
import random
import ./formats { Number, Panicking, Saturating, Wrapping }
import ./samples { pose2, pose3 }
import ./scalars { exactly }
import ./shapes { Page, Rigid2, Rigid3, Turn }

test "a slight change of units is refused" {
  scale = each(0.9144, 1.001, 1.2)
  flat = Rigid2<F64>(pi / 2, Point2(10, 20))
  expect flat.converted(number => number * scale) fails :not_unit
  expect Turn<F64>.from_parts(0.6, 0, 0, 0.8).converted(number => number * scale) fails :not_unit
  expect Rigid3<F64>.identity().converted(number => number * scale) fails :not_unit
}

test "the refusal's text suits a plane pose" {
  expect "{Refusal.not_unit}" == "the rotation's numbers don't have a length of 1"
}

fn to_meters(yards: F64) -> F64 { yards * 0.9144 }

test "a point still changes its units" {
  expect Point2<F64, Page>(10, 0).converted(to_meters) == Point2<F64, Page>(10 * 0.9144, 0)
}

test "a number that isn't finite is judged before the units" {
  far = Rigid2<F64>(pi / 2, Point2(F64.infinity(), 0))
  expect far.converted(to_meters) fails :out_of_range
}

fn to_thousandths(number: F64) -> F64 { (number * 1000).round() / 1000 }

test "a conversion that only rounds is accepted" {
  flat = Rigid2<F64>(pi / 2, Point2(10, 20)).converted(to_thousandths)
  expect flat.heading() == pi / 2 and flat.position == Point2<F64, Page>(10, 20)

  turn = Turn<F64>.from_parts(0.6, 0, 0, 0.8).converted(to_thousandths)
  expect [turn.w, turn.x, turn.y, turn.z] == [0.6, 0, 0, 0.8]

  identity = Rigid3<F64>.identity()
  expect identity.converted(to_thousandths) == identity
}

// The scales close in on 1 from both sides. Each has to be refused, or leave the rotation as it
// was.
fn check_scales<T: Field>(seed: u64, narrow: fn(F64) -> T, widen: fn(T) -> F64) {
  var rng = random.new(seed)
  error = widen(T.one().rounding_error())
  for halvings in 0..=52 {
    scale = 1 + F64(2 * rng.below(2) - 1).ldexp(-halvings)
    flat = pose2<F64>(edit rng)
    solid = pose3<F64>(edit rng)
    if (widen(narrow(scale)) - 1).abs() > 16 * error {
      expect flat.converted(number => narrow(number * scale)) fails :not_unit
      expect solid.converted(number => narrow(number * scale)) fails :not_unit
      expect solid.rotation.converted(number => narrow(number * scale)) fails :not_unit
    } else {
      axis = flat.converted(number => narrow(number * scale)).x_axis
      expect axis.converted(widen).minus(flat.x_axis).length() <= 16 * error

      turn = solid.converted(number => narrow(number * scale)).rotation
      turned = turn.apply_to_vector(Vector3.unit_x()).converted(widen)
      expect turned.minus(solid.apply_to_vector(Vector3.unit_x())).length() <= 32 * error
    }
  }
}

test "a scaled rotation is refused, or turns as the original does" (seed: u64) {
  check_scales<F64>(seed, F64, F64)
  check_scales<F32>(seed, F32, F64)
  check_scales(seed, Number<Panicking>.new, Number<Panicking>.float)
  check_scales(seed, Number<Saturating>.new, Number<Saturating>.float)
  check_scales(seed, Number<Wrapping>.new, Number<Wrapping>.float)
}

test "1 may move by 16 of the new scalar's rounding errors, and no more" {
  turn = Turn<F64>.from_parts(1, 2, 4, 10)
  sign = each(1.0, -1.0)
  expect turn.converted(part => part * (1 + sign * 16 * F64.epsilon())) succeeds
  expect turn.converted(part => part * (1 + sign * 17 * F64.epsilon())) fails :not_unit
  expect turn.converted(part => Number<Panicking>(part * (1 + sign * 16 / 65536))) succeeds
  expect turn.converted(part => Number<Panicking>(part * (1 + sign * 17 / 65536))) fails :not_unit
  expect turn.converted(part => exactly(part * (1 + sign * F64.epsilon()))) fails :not_unit
}

test "it's refused whatever else becomes of 1" {
  turn = Turn<F64>.from_parts(1, 2, 4, 10)
  one = each(-1.0, F64.nan(), F64.infinity())
  expect turn.converted(part => if part == 1 { one } else { part }) fails :not_unit
  expect turn.converted(
    part => Number<Panicking>(if part == 1 { -32768 } else { part })
  ) fails :not_unit
}
