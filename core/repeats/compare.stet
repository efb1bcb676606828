// Counts the bytes that are the same around two positions of a buffer, by reading them.

import masks
import ../ranges { agree }

pub const vector_size = 32

// Counts the bytes that are the same from two positions on, up to a limit. Most counts are small,
// and one vector gives those with no call or mispredicted branch.
pub inline fn agreement_ahead(bytes: [u8], first: Size, second: Size, limit: Size) -> Size {
  claim result <= limit and agree(bytes, first, second, result)
  claim if result < limit and first < second {
    second + result < bytes.size and bytes[first + result] != bytes[second + result]
  }

  if limit >= vector_size {
    differences = differences_at(bytes, first, second)
    if differences != 0 { return differences.trailing_zeros() }
  }

  bytes[first..].common_prefix(bytes[second..second + limit]).size
}

// Like `agreement_ahead`, for the bytes before the positions.
pub inline fn agreement_behind(bytes: [u8], first: Size, second: Size, limit: Size) -> Size {
  claim result <= limit and agree(bytes, first - result, second - result, result)
  claim result == limit
    or result >= first
    or bytes[first - result - 1] != bytes[second - result - 1]

  var size: Size = 0
  while size + vector_size <= limit {
    invariant size == 0 or agree(bytes, first - size, second - size, size)

    differences = differences_at(bytes, first - size - vector_size, second - size - vector_size)
    if differences != 0 { return size + differences.leading_zeros() }
    size += vector_size
  }

  size + bytes[..first - size].common_suffix(bytes[second - limit..second - size]).size
}

inline fn differences_at(bytes: [u8], first: Size, second: Size) -> u32 {
  claim first + vector_size <= bytes.size and second + vector_size <= bytes.size
  claim every k in 0..vector_size {
    has_bit(result, k) == (bytes[first + k] != bytes[second + k])
  }

  (these, those) = (bytes[first..first + vector_size], bytes[second..second + vector_size])
  masks.bitmask_x32(k => these[k] != those[k])
}
