import geometry { Refusal }

test "a refusal says why there's no answer" {
  expect "{Refusal.singular}" == "the transform is singular, so it has no inverse"
  expect "{Refusal.zero_length}" == "the length is zero, so there's no direction"
  expect "{Refusal.out_of_range}"
    == "a number isn't finite, or the answer is out of the scalar's range"
}
