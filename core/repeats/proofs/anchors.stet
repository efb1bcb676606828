// Why anchors are never far apart, and why equal passages have them in the same places.

part of anchors

// The differences in a rank that has been doubled this many times.
spec fn span(level: Int) -> Int {
  claim result >= 1

  if level <= 0 { 1 } else { 2 * span(level - 1) }
}

spec fn rank_at(bytes: [u8], level: Int, at: Int) -> u16 {
  decreases level

  if level <= 0 or level > 4 {
    return u16(bytes.get(at) else 0) -% u16(bytes.get(at + 1) else 0)
  }

  rank_at(bytes, level - 1, at) *% multipliers[level - 1][0]
    +% rank_at(bytes, level - 1, at + span(level - 1)) *% multipliers[level - 1][1]
}

spec fn are_ranks(ranks: [u16], bytes: [u8], level: Int) -> Bool {
  every at in 0..bytes.size - span(level) {
    at < ranks.size and ranks[at] == rank_at(bytes, level, at)
  }
}

spec fn is_highest(peak: u16, ranks: [u16], low: Int, high: Int) -> Bool {
  0 <= low
    and high <= ranks.size
    and (every i in low..high { ranks[i] <= peak })
    and any i in low..high { ranks[i] == peak }
}

spec fn is_peak(ranks: [u16], gap: Size, at: Int) -> Bool {
  0 <= at
    and at + gap < ranks.size
    and every i in at..at + gap + 1 { ranks[i] <= max(ranks[at], ranks[at + gap]) }
}

proof fn peaks_are_anchors(ranks: [u16], bytes: [u8], gap: Size, at: Int) {
  require gap < 1 << 55,
    are_ranks(ranks, bytes, doublings(gap)),
    0 <= at <= bytes.size - bytes_needed(gap)

  claim is_peak(ranks, gap, at) == is_anchor(bytes, gap, at)
}

proof fn same_bytes_same_rank(first: [u8], i: Int, second: [u8], j: Int, level: Int) {
  require 0 <= level <= 4
  require every at in i..i + span(level) + 1 { first.get(at) == second.get(at - i + j) }
  decreases level

  claim rank_at(first, level, i) == rank_at(second, level, j)

  if level > 0 {
    same_bytes_same_rank(first, i, second, j, level - 1)
    same_bytes_same_rank(first, i + span(level - 1), second, j + span(level - 1), level - 1)
  }
}

pub proof fn same_bytes_same_anchor(first: [u8], i: Int, second: [u8], j: Int, gap: Size) {
  require gap < 1 << 55,
    0 <= i <= first.size - bytes_needed(gap),
    0 <= j <= second.size - bytes_needed(gap)
  require first[i..i + bytes_needed(gap)] == second[j..j + bytes_needed(gap)]

  claim is_anchor(first, gap, i) == is_anchor(second, gap, j)

  level = doublings(gap)

  prove every at in i..i + gap + 1 {
    rank_at(first, level, at) == rank_at(second, level, at - i + j)
  } by {
    same_bytes_same_rank(first, at, second, at - i + j, level)
  }

  prove every at in j..j + gap + 1 {
    rank_at(second, level, at) == rank_at(first, level, at - j + i)
  }
}

// Where the highest of `count` ranks is.
spec fn summit(bytes: [u8], level: Int, start: Int, count: Int) -> Int {
  require count >= 1
  decreases count

  claim start <= result < start + count
  claim every at in start..start + count {
    rank_at(bytes, level, at) <= rank_at(bytes, level, result)
  }

  if count == 1 { return start }
  (earlier, last) = (summit(bytes, level, start, count - 1), start + count - 1)
  if rank_at(bytes, level, last) > rank_at(bytes, level, earlier) { last } else { earlier }
}

// An anchor among the `gap` positions from `start` on. The highest of twice as many ranks is at one
// end of its stretch or the other.
pub spec fn anchor_near(bytes: [u8], gap: Size, start: Int) -> Int {
  opaque

  require gap >= 1

  claim start <= result < start + gap and is_anchor(bytes, gap, result)

  top = summit(bytes, doublings(gap), start, 2 * gap)
  if top < start + gap { top } else { top - gap }
}
