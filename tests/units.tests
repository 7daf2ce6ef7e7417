// A conversion that changes units would bend a rotation, so quaternions and poses refuse it.
import geometry { Point2, Pose2, Pose3, Quaternion, Refusal }
import math { pi }
import ./spaces { Page }

type Turn = Quaternion<F64, Page, Page>

test "a slight change of units is refused" {
  scale = each(0.9144, 1.001, 1.2)
  flat = Pose2<F64, Page, Page>(pi / 2, Point2(10, 20))
  expect flat.converted(number => number * scale) fails :not_unit
  expect Turn.from_parts(0.6, 0, 0, 0.8).converted(number => number * scale) fails :not_unit
  expect Pose3<F64, Page, Page>.identity().converted(number => number * scale) fails :not_unit
}

test "the refusal's text suits a plane pose" {
  expect "{Refusal.not_unit}" == "the rotation's numbers don't have a length of 1"
}

fn to_meters(yards: F64) -> F64 { yards * 0.9144 }

test "a point still changes its units" {
  expect Point2<F64, Page>(10, 0).converted(to_meters) == Point2<F64, Page>(10 * 0.9144, 0)
}

test "a number that isn't finite is judged before the units" {
  far = Pose2<F64, Page, Page>(pi / 2, Point2(F64.infinity(), 0))
  expect far.converted(to_meters) fails :out_of_range
}

fn to_thousandths(number: F64) -> F64 { (number * 1000).round() / 1000 }

test "a conversion that only rounds is accepted" {
  flat = Pose2<F64, Page, Page>(pi / 2, Point2(10, 20)).converted(to_thousandths)
  expect flat.heading() == pi / 2 and flat.position == Point2<F64, Page>(10, 20)

  turn = Turn.from_parts(0.6, 0, 0, 0.8).converted(to_thousandths)
  expect [turn.w, turn.x, turn.y, turn.z] == [0.6, 0, 0, 0.8]

  identity = Pose3<F64, Page, Page>.identity()
  expect identity.converted(to_thousandths) == identity
}
