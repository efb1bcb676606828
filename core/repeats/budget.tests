import /tests/samples { noise }

const buffer_size = 10_000

// Whether the later rounds are held to the room, after a first one that left this many in doubt.
fn Budget.holds(self, bytes: [u8], was_thinned: Bool, doubt_count: Size) -> Bool {
  room = @later_room(bytes, was_thinned, doubt_count, gap: 8)
  expect room is none or room == @room
  room is not none
}

test "the later rounds are only held to the room if they may crowd it" {
  (budget, blank) = (Budget.usual(buffer_size, each(32, 256)), List.filled(buffer_size, u8(0)))
  expect budget.holds(blank, was_thinned: true, doubt_count: budget.room / 8 + 1)
  expect not budget.holds(blank, was_thinned: true, doubt_count: budget.room / 8)
}

test "without thinning, they're only held to it for long repeats in a blank buffer" {
  (min_size, is_blank) = (each(255, 256), each(true, false))
  bytes = if is_blank { List.filled(buffer_size, u8(0)) } else { noise(1, buffer_size) }
  budget = Budget.usual(buffer_size, min_size)
  expect budget.holds(bytes, was_thinned: false, doubt_count: budget.room)
    == (is_blank and min_size == 256)
}

test "nearly long repeats get the gap and the room of long ones, in every round" {
  (budget, long) = (Budget.nearly_long(buffer_size), Budget.usual(buffer_size, 256))
  expect budget.first_gap == long.first_gap and budget.room == long.room
  expect budget.holds(noise(1, buffer_size), was_thinned: false, doubt_count: 1)
}
