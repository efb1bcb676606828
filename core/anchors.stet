// Picks a few positions of a buffer, such that equal passages have theirs in the same places.
//
// A small window is rolled along the buffer, and its hash is each position's rank. A position is an
// anchor if the highest rank from there to `gap` bytes later is at either end. (These are known as
// closed syncmers.) About 2 positions in gap + 1 are anchors, and any `gap` in a row include one.

import masks
import ./bits { Bits }

// The ranks are 16-bit polynomials, so that a vector holds many of them.
const lanes = 32

// Odd numbers for each doubling of the small window. They needn't be secret, since bytes that are
// chosen to defeat them only make more anchors.
const multipliers: [[u16; 2]; 4] = [
  [0x9e37, 0x79b9],
  [0x85eb, 0xca6b],
  [0xc2b3, 0xae35],
  [0x27d5, 0xeb2f],
]

// A wider gap needs more bytes in each rank, or too many ranks would tie.
fn doublings(gap: Size) -> Int {
  if gap < 32 { 2 } else if gap < 128 { 3 } else { 4 }
}

// Whether a position is an anchor depends on just this many bytes from there on.
pub fn bytes_needed(gap: Size) -> Size { gap + (1 << doublings(gap)) + 1 }

// Returns the anchors among the first `count` positions. It skips a block of them, from `start` up
// to `end`, if is_wanted(start, end) is false.
pub fn find(bytes: [u8], count: Size, gap: Size, is_wanted: fn(Size, Size) -> Bool) -> Bits {
  require gap >= 1, count - 1 + bytes_needed(gap) <= bytes.size

  block_size = max(2048, 4 * gap).round_up(64)
  room = min(count, block_size) + 2 * bytes_needed(gap) + 4 * lanes
  var anchors = Bits.empty(count), ranks = List.filled(room, u16(0)), peaks = copy ranks
  for start in 0..count by block_size {
    end = min(start + block_size, count)
    if not is_wanted(start, end) { continue }
    rank(bytes[start..end - 1 + bytes_needed(gap)], doublings(gap), edit ranks)
    mark_peaks(ranks, edit peaks, gap, start, end - start, edit anchors)
  }

  anchors
}

// The coefficients are the differences between neighbors, so a run of one byte has the lowest rank,
// and indentation isn't full of anchors.
simd fn rank(bytes: [u8], doubling_count: Int, edit ranks: [u16]) {
  count = bytes.size - 1
  (these, nexts) = (bytes[..count], bytes[1..])
  edit differences = ranks[..count]
  for i in 0..count { differences[i] = u16(these[i]) -% u16(nexts[i]) }
  for level, factors in multipliers[..doubling_count] {
    combine(edit ranks, count, 1 << level, (a, b) => a *% factors[0] +% b *% factors[1])
  }
}

// Adds start + i to the anchors, for each i below the count whose rank or whose last one is
// highest.
simd fn mark_peaks(
  ranks: [u16],
  edit peaks: [u16],
  gap: Size,
  start: Size,
  count: Size,
  edit anchors: Bits,
) {
  require start % 64 == 0

  // Each of the peaks is the highest of `width` ranks.
  peaks.copy_from(ranks)
  var width = 1
  while 2 * width <= gap {
    combine(edit peaks, count + gap, width, (a, b) => max(a, b))
    width *= 2
  }

  for at in 0..count by 64 {
    (firsts, lasts) = (ranks[at..][..64], ranks[at + gap..][..64])
    (fronts, backs) = (peaks[at..][..64], peaks[at + gap + 1 - width..][..64])
    word = masks.bitmask_x64(k => max(firsts[k], lasts[k]) == max(fronts[k], backs[k]))
    anchors.add_word((start + at) / 64, word)
  }
}

// Combines each of the first `count` items with a later one. It may change a few more.
inline fn combine(edit items: [u16], count: Size, distance: Size, f: fn(u16, u16) -> u16) {
  for at in 0..count by lanes {
    var near = [u16(0); lanes], far = [u16(0); lanes]
    for k in 0..lanes { near[k] = items[at..][..lanes][k] }
    for k in 0..lanes { far[k] = items[at + distance..][..lanes][k] }
    edit row = items[at..][..lanes]
    for k in 0..lanes { row[k] = f(near[k], far[k]) }
  }
}
