// Words for claims about equal ranges of bytes. None of it is compiled.

// Whether the buffer has the same `size` bytes at both positions.
pub spec fn agree(bytes: [u8], first: Int, second: Int, size: Int) -> Bool {
  0 <= first
    and 0 <= second
    and 0 <= size
    and first + size <= bytes.size
    and second + size <= bytes.size
    and bytes[first..first + size] == bytes[second..second + size]
}

// Whether the `size` bytes at `first` in one buffer are also at `second` in the other.
pub spec fn agree_across(bytes: [u8], other: [u8], first: Int, second: Int, size: Int) -> Bool {
  0 <= first
    and 0 <= second
    and 0 <= size
    and first + size <= bytes.size
    and second + size <= other.size
    and bytes[first..first + size] == other[second..second + size]
}

// Two ranges that agree do so in each of their parts.
pub proof fn part_agrees(bytes: [u8], first: Int, second: Int, size: Int, skipped: Int, part: Int) {
  require agree(bytes, first, second, size), skipped >= 0, part >= 0, skipped + part <= size

  claim agree(bytes, first + skipped, second + skipped, part)
}

// Where the `size` bytes at this position first occur. That's the position itself if they're new.
pub spec fn first_copy(bytes: [u8], size: Int, at: Int) -> Int {
  opaque

  claim min(0, at) <= result <= at and (result == at or agree(bytes, result, at, size))
  claim every earlier in 0..result { not agree(bytes, earlier, at, size) }

  first_copy_below(bytes, size, at, at)
}

spec fn first_copy_below(bytes: [u8], size: Int, at: Int, end: Int) -> Int {
  decreases end

  claim min(0, end) <= result <= end and (result == end or agree(bytes, result, at, size))
  claim every earlier in 0..result { not agree(bytes, earlier, at, size) }

  if end <= 0 { return end }
  earlier = first_copy_below(bytes, size, at, end - 1)
  if earlier < end - 1 or agree(bytes, end - 1, at, size) { earlier } else { end }
}
