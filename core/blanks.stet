// Finds the windows of a block that needn't be looked up, since they're inside a blank stretch.
//
// A blank stretch has a few windows over and over. They would all crowd into a few shards, and only
// the first and last of each can be a block's end or another window's first twin.

// The offsets from `low` up to `high`.
pub data Span { low: Size, high: Size }

// Takes the bytes of some windows in a row. Returns the offsets of windows that each equal both one
// before the span and one after it.
pub fn inner_windows(bytes: [u8], size: Size) -> Span? {
  require size <= bytes.size <= 2 * size - 1

  // Every window has these bytes, so if any of them is blank then these are too.
  middle = bytes.size - size
  common = bytes[middle..size]
  period = 1 + try common[1..].find_bytes(common[..(common.size + 1) / 2])

  start = middle - bytes[..middle].common_suffix(bytes[..middle + period]).size
  end = middle + period + bytes[middle..].common_prefix(bytes[middle + period..]).size
  (low, high) = (start + period, end - size + 1 - period)
  if low < high { Span { low, high } } else { none }
}
