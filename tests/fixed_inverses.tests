// Fixed point rounds by a whole step at any size, so a small entry has few good digits.
import ./samples { Flat }
import ./scalars { Fixed32, fixed32 }

fn turn(degrees: F64) -> Flat<Fixed32> { Flat<Fixed32>.rotation(fixed32(degrees.to_radians())) }

test "a flattening that also shrinks is refused after one more turn" {
  flatten = Flat<Fixed32>.scaling(fixed32(each(1.0, 0.1, 0.01)), fixed32(0))
  expect turn(30).then(flatten).then(turn(each(1.0, 40.0, 90.0))).inverse() fails :singular
}
