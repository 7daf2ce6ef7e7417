// Directions in a scalar that has no infinity, and can't hold the square of most of its numbers.
import geometry { Quaternion, Vector2 }
import ./scalars { Fixed32, fixed32 }
import ./spaces { Page }

type Flat = Vector2<Fixed32, Page>
type Turn = Quaternion<Fixed32, Page, Page>

test "a vector is normalized though its squares don't fit the scalar" {
  expect Flat(fixed32(300), fixed32(400)).normalized() == Flat(fixed32(0.6), fixed32(0.8))
}

test "parts whose squares don't fit the scalar aren't unit parts" {
  expect Turn.from_unit_parts(fixed32(256), fixed32(1), fixed32(0), fixed32(0)) fails :not_unit
}
