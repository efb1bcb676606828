// Words for claims about the passages of a buffer.

// Whether the buffer has the same `size` bytes at both positions.
pub spec fn agree(bytes: [u8], first: Int, second: Int, size: Int) -> Bool {
  0 <= first
    and 0 <= second
    and 0 <= size
    and first + size <= bytes.size
    and second + size <= bytes.size
    and bytes[first..first + size] == bytes[second..second + size]
}

// Two agreements, of which one starts where the other ends, make a longer one.
pub proof fn agreements_join(bytes: [u8], first: Int, second: Int, front: Int, back: Int) {
  require agree(bytes, first, second, front), agree(bytes, first + front, second + front, back)

  claim agree(bytes, first, second, front + back)
}

pub proof fn same_byte(bytes: [u8], first: Int, second: Int, size: Int, offset: Int) {
  require agree(bytes, first, second, size), 0 <= offset < size

  claim bytes[first + offset] == bytes[second + offset]

  prove bytes[first..first + size][offset] == bytes[second..second + size][offset]
}

// Two passages that agree do so in each of their parts.
pub proof fn part_agrees(bytes: [u8], first: Int, second: Int, size: Int, skipped: Int, part: Int) {
  require agree(bytes, first, second, size), skipped >= 0, part >= 0, skipped + part <= size

  claim agree(bytes, first + skipped, second + skipped, part)

  prove bytes[first + skipped..first + skipped + part]
    == bytes[first..first + size][skipped..skipped + part]
  prove bytes[second + skipped..second + skipped + part]
    == bytes[second..second + size][skipped..skipped + part]
}

// Where the `size` bytes at this position first occur. That's the position itself if they're new.
pub spec fn first_copy(bytes: [u8], size: Int, at: Int) -> Int {
  opaque

  claim min(0, at) <= result <= at and (result == at or agree(bytes, result, at, size))
  claim every earlier in 0..result { not agree(bytes, earlier, at, size) }

  first_copy_below(bytes, size, at, at)
}

spec fn first_copy_below(bytes: [u8], size: Int, at: Int, end: Int) -> Int {
  decreases end

  claim min(0, end) <= result <= end and (result == end or agree(bytes, result, at, size))
  claim every earlier in 0..result { not agree(bytes, earlier, at, size) }

  if end <= 0 { return end }
  earlier = first_copy_below(bytes, size, at, end - 1)
  if earlier < end - 1 or agree(bytes, end - 1, at, size) { earlier } else { end }
}

pub proof fn first_copy_is_new(bytes: [u8], size: Int, at: Int) {
  spec first = first_copy(bytes, size, at)
  claim first_copy(bytes, size, first) == first

  if first < at and first_copy(bytes, size, first) < first {
    prove agree(bytes, first_copy(bytes, size, first), at, size)
  }
}
