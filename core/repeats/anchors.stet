// Picks a few positions of a buffer, such that equal passages have theirs in the same places.
//
// A small window is rolled along the buffer, and its hash is each position's rank. A position is an
// anchor if the highest rank from there to `gap` bytes later is at either end. (These are known as
// closed syncmers.) About 2 positions in gap + 1 are anchors, and any `gap` in a row include one.

part proofs/anchors

import masks
import ../bits { Bits }

// The ranks are 16-bit polynomials, so that a vector holds many of them.
const lanes = 32

// Odd numbers for each doubling of the small window. They needn't be secret, since bytes that are
// chosen to defeat them only make more anchors.
const multipliers: [[u16; 2]; 4] = [
  [0x9e37, 0x79b9],
  [0x85eb, 0xca6b],
  [0xc2b3, 0xae35],
  [0x27d5, 0xeb2f],
]

// A wider gap needs more bytes in each rank, or too many ranks would tie.
fn doublings(gap: Size) -> Int {
  if gap < 32 { 2 } else if gap < 128 { 3 } else { 4 }
}

// Whether a position is an anchor depends on just this many bytes from there on.
pub fn bytes_needed(gap: Size) -> Size { gap + (1 << doublings(gap)) + 1 }

// Whether a window of this size has all the bytes that decide which of its first `gap` positions
// are anchors. With a gap of 1, every position is one.
pub spec fn suits(gap: Size, size: Size) -> Bool {
  1 <= gap <= size and (gap == 1 or 2 * gap + (1 << doublings(gap)) <= size)
}

pub spec fn is_anchor(bytes: [u8], gap: Size, at: Int) -> Bool {
  opaque
  level = doublings(gap)
  every other in at..at + gap + 1 {
    rank_at(bytes, level, other) <= max(rank_at(bytes, level, at), rank_at(bytes, level, at + gap))
  }
}

// Whether one of the windows has this position among its first `gap`.
pub spec fn is_wanted(windows: Bits, gap: Int, at: Int) -> Bool {
  any start in at - gap + 1..at + 1 { windows.holds(start) }
}

// Returns the anchors among the first `gap` positions of each of the windows, which start at the
// set's members. It may return other anchors too.
pub fn find(bytes: [u8], windows: Bits, gap: Size) -> Bits {
  require gap >= 1, windows.size + gap - 2 + bytes_needed(gap) <= bytes.size

  claim result.size == windows.size + gap - 1
  claim every at in 0..result.size {
    if result.holds(at) { is_anchor(bytes, gap, at) }
  }

  claim every at in 0..result.size {
    if is_anchor(bytes, gap, at) and is_wanted(windows, gap, at) { result.holds(at) }
  }

  count = windows.size + gap - 1
  block_size = max(2048, 4 * gap).round_up(64)
  room = min(count, block_size) + 2 * bytes_needed(gap) + 4 * lanes
  var anchors = Bits.empty(count), ranks = List.filled(room, u16(0)), peaks = copy ranks
  var start: Size = 0
  while start < count {
    invariant anchors.size == count and ranks.size == room and (start % 64 == 0 or start == count)
    invariant every at in 0..count {
      if anchors.holds(at) { is_anchor(bytes, gap, at) }
    }

    invariant every at in 0..min(start, count) {
      if is_anchor(bytes, gap, at) and is_wanted(windows, gap, at) { anchors.holds(at) }
    }

    decreases count - start

    end = min(start + block_size, count)
    last = min(end, windows.size)
    if windows.next(max(start - gap + 1, 0), last) < last {
      block = bytes[start..end - 1 + bytes_needed(gap)]
      rank(block, doublings(gap), edit ranks)
      mark_peaks(ranks, edit peaks, gap, start, end - start, edit anchors)
      prove every at in start..end {
        is_peak(ranks, gap, at - start) == is_anchor(bytes, gap, at)
      } by {
        peaks_are_anchors(ranks, block, gap, at - start)
        same_bytes_same_anchor(block, at - start, bytes, at, gap)
      }
    }

    start = end
  }

  anchors
}

// The coefficients are the differences between neighbors, so a run of one byte has the lowest rank,
// and indentation isn't full of anchors.
simd fn rank(bytes: [u8], doubling_count: Int, edit ranks: [u16]) {
  require 0 <= doubling_count <= 4

  claim ranks.size >= bytes.size - 1 and are_ranks(ranks, bytes, doubling_count)

  count = bytes.size - 1
  (these, nexts) = (bytes[..count], bytes[1..])
  edit differences = ranks[..count]
  for i in 0..count { differences[i] = u16(these[i]) -% u16(nexts[i]) }
  for level, factors in multipliers[..doubling_count] {
    invariant are_ranks(ranks, bytes, level)

    combine(edit ranks, count, 1 << level, (a, b) => a *% factors[0] +% b *% factors[1])
  }
}

// Adds start + i to the anchors, for each i below the count whose rank or whose last one is
// highest.
simd fn mark_peaks(
  ranks: [u16],
  edit peaks: [u16],
  gap: Size,
  start: Size,
  count: Size,
  edit anchors: Bits,
) {
  require start % 64 == 0, gap >= 1
  proved require count % 64 == 0 or start + count == anchors.size
  proved require count + gap <= ranks.size

  claim anchors.size == old anchors.size
  claim every at in 0..anchors.size {
    anchors.holds(at)
      == ((old anchors).holds(at)
        or start <= at < start + count and is_peak(ranks, gap, at - start))
  }

  // Each of the peaks is the highest of `width` ranks.
  peaks.copy_from(ranks)
  var width = 1
  while 2 * width <= gap {
    invariant 1 <= width <= gap and peaks.size == ranks.size
    invariant every i in 0..count + gap - width + 1 { is_highest(peaks[i], ranks, i, i + width) }

    combine(edit peaks, count + gap, width, (a, b) => max(a, b))
    prove every i in 0..count + gap - 2 * width + 1 {
      is_highest(peaks[i], ranks, i, i + 2 * width)
    }

    width *= 2
  }

  for at in 0..count by 64 {
    invariant every n in 0..anchors.size {
      anchors.holds(n)
        == ((old anchors).holds(n)
          or start <= n < start + min(at, count) and is_peak(ranks, gap, n - start))
    }

    (firsts, lasts) = (ranks[at..][..64], ranks[at + gap..][..64])
    (fronts, backs) = (peaks[at..][..64], peaks[at + gap + 1 - width..][..64])
    word = masks.bitmask_x64(k => max(firsts[k], lasts[k]) == max(fronts[k], backs[k]))
    prove every k in 0..min(64, count - at) { has_bit(word, k) == is_peak(ranks, gap, at + k) }

    anchors.add_word((start + at) / 64, word)
  }
}

// Combines each of the first `count` items with a later one. It may change a few more.
inline fn combine(edit items: [u16], count: Size, distance: Size, f: fn(u16, u16) -> u16) {
  claim count == 0 or count + distance <= items.size
  claim every i in 0..count { items[i] == f((old items)[i], (old items)[i + distance]) }

  for at in 0..count by lanes {
    invariant every i in 0..at { items[i] == f((old items)[i], (old items)[i + distance]) }
    invariant every i in at..items.size { items[i] == (old items)[i] }

    var near = [u16(0); lanes], far = [u16(0); lanes]
    for k in 0..lanes { near[k] = items[at..][..lanes][k] }
    for k in 0..lanes { far[k] = items[at + distance..][..lanes][k] }
    prove every k in 0..lanes {
      near[k] == (old items)[at + k] and far[k] == (old items)[at + k + distance]
    }

    spec before = items
    edit row = items[at..][..lanes]
    for k in 0..lanes {
      invariant every done in 0..k { row[done] == f(near[done], far[done]) }

      row[k] = f(near[k], far[k])
    }

    prove every i in 0..at { items[i] == before[i] }
  }
}
