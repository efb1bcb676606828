// Finds the windows in the middle of a blank stretch, which `find_shared` doesn't have to look up.

import ../ranges { agree }

// The offsets from `low` up to `high`.
pub data Span { low: Size, high: Size }

// Whether each of its windows equals both one before the span and one after it.
pub spec fn Span.is_inner(self, bytes: [u8], size: Int) -> Bool {
  every at in @low..@high {
    (any earlier in 0..@low { agree(bytes, earlier, at, size) })
      and any later in @high..bytes.size { agree(bytes, later, at, size) }
  }
}

// Takes the bytes of some windows in a row, and returns the offsets of inner ones, which needn't be
// looked up. A blank stretch has a few windows over and over. They would all crowd into a few
// shards, and only the first and last of each can be a block's end or another window's first twin.
pub fn find(bytes: [u8], size: Size) -> Span? {
  require size <= bytes.size <= 2 * size - 1

  claim if result is some(span) {
    span.low < span.high <= bytes.size - size and span.is_inner(bytes, size)
  }

  // Every window has these bytes, so if any of them is blank then these are too.
  middle = bytes.size - size
  common = bytes[middle..size]
  period = 1 + try common[1..].find_bytes(common[..(common.size + 1) / 2])

  start = middle - bytes[..middle].common_suffix(bytes[..middle + period]).size
  end = middle + period + bytes[middle..].common_prefix(bytes[middle + period..]).size
  (low, high) = (start + period, end - size + 1 - period)
  if low >= high { return none }

  prove every at in low..high {
    any earlier in 0..low { agree(bytes, earlier, at, size) }
  } by {
    step_back(bytes, start, end, period, size, at)
  }

  prove every at in low..high {
    any later in high..bytes.size { agree(bytes, later, at, size) }
  } by {
    step_forward(bytes, start, end, period, size, at)
  }

  Span { low, high }
}

spec fn is_periodic(bytes: [u8], start: Int, end: Int, period: Int) -> Bool {
  period >= 1 and agree(bytes, start, start + period, end - start - period)
}

proof fn step_back(bytes: [u8], start: Int, end: Int, period: Int, size: Int, at: Int) {
  require is_periodic(bytes, start, end, period), size >= 1, start <= at <= end - size
  decreases at

  claim any earlier in 0..start + period { agree(bytes, earlier, at, size) }

  if at >= start + period { step_back(bytes, start, end, period, size, at - period) }
}

proof fn step_forward(bytes: [u8], start: Int, end: Int, period: Int, size: Int, at: Int) {
  require is_periodic(bytes, start, end, period), size >= 1, start <= at <= end - size
  decreases end - at

  claim any later in end - size + 1 - period..bytes.size { agree(bytes, later, at, size) }

  if at + period <= end - size { step_forward(bytes, start, end, period, size, at + period) }
}
