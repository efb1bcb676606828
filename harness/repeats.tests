test "a repeat is only real if it's in order, and has the size that its copies agree for" {
  expect check_real(Repeat { first: 1, second: 3, size: 3 }, "banana") succeeds
  (first, second, size) = each((1, 3, 2), (1, 3, 4), (3, 1, 3), (3, 3, 3))
  expect check_real(Repeat { first, second, size }, "banana") fails FalseRepeat { .. }
}

test "a repeat outside the buffer isn't real either" {
  expect check_real(Repeat { first: 1, second: 3, size: 3 }, "") fails FalseRepeat { .. }
}
