// Why a window that's moved has the hash of the bytes that it's moved to.

part of window

spec fn Track.has_first(self, starts: Bits, hashes: [Residue], count: Int) -> Bool {
  count <= hashes.size and every start in 0..starts.size {
    if starts.holds(start) and starts.rank(start) < count {
      @has(start, hashes[starts.rank(start)])
    }
  }
}

proof fn ranks_differ(starts: Bits, start: Int) {
  require starts.holds(start)

  claim every other in 0..starts.size {
    if starts.holds(other) and other != start { starts.rank(other) != starts.rank(start) }
  } by {
    rank_grows(starts, min(start, other), max(start, other))
  }
}

proof fn rank_in_run(starts: Bits, low: Int, high: Int) {
  require 0 <= low <= high, every n in low..high { starts.holds(n) }
  decreases high

  claim starts.rank(high) == starts.rank(low) + high - low

  if low < high { rank_in_run(starts, low, high - 1) }
}

// A run of starts has its hashes side by side.
proof fn add_run(
  track: Track,
  starts: Bits,
  low: Int,
  high: Int,
  before: [Residue],
  after: [Residue],
) {
  spec count = starts.rank(low)

  require 0 <= low <= high, every n in low..high { starts.holds(n) }
  require track.has_first(starts, before, count), count + high - low <= after.size
  require after[..count] == before[..count]
  require every i in 0..high - low { track.has(low + i, after[count..count + high - low][i]) }

  claim starts.rank(high) == count + high - low
    and track.has_first(starts, after, starts.rank(high))

  rank_in_run(starts, low, high)
  prove every start in 0..starts.size {
    if starts.holds(start) and starts.rank(start) < starts.rank(high) {
      track.has(start, after[starts.rank(start)])
    }
  } by {
    if low <= start < high { rank_in_run(starts, low, start) }
  }
}

// Adding the bytes that enter, and taking away those that leave, moves a window.
proof fn slide(
  track: Track,
  from: Int,
  to: Int,
  hash: Int,
  longer: Int,
  leaving_weight: Int,
  moved: Residue,
) {
  spec base = track.base
  spec bytes = track.bytes
  spec size = track.size

  require 0 <= from <= to,
    0 <= size,
    to + size <= bytes.size,
    congruent(hash, polynomial(base, bytes[from..from + size]))
  require polynomials.extends(base, hash, bytes[from + size..to + size], longer)
  require congruent(leaving_weight, -raised(base, size))
  require congruent(moved, hash_of(base, bytes[from..to]) * leaving_weight + longer)

  claim track.has(to, moved)

  rest = bytes[from..]
  polynomials.prefixes_extend(base, rest, size, to + size - from, hash, longer)
  polynomials.polynomial_of_both(base, bytes[from..to], bytes[to..to + size])
  polynomials.multiply_both(
    hash_of(base, bytes[from..to]),
    polynomial(base, bytes[from..to]),
    leaving_weight,
    -raised(base, size),
  )
}

// Whether these are the bytes that leave and enter, as the track's window moves on from `start`.
spec fn Step.moves_along(self, track: Track, start: Int, leaving: [u8], entering: [u8]) -> Bool {
  @base == track.base
    and congruent(@leaving_weight, -raised(@base, track.size))
    and 0 <= start
    and 0 <= track.size
    and start + track.size + leaving.size <= track.bytes.size
    and leaving == track.bytes[start..start + leaving.size]
    and entering == track.bytes[start + track.size..start + track.size + leaving.size]
}

proof fn slide_by_one(
  step: Step,
  track: Track,
  start: Int,
  leaving: [u8],
  entering: [u8],
  i: Int,
  hash: Loose,
  moved: Loose,
) {
  require step.moves_along(track, start, leaving, entering), 0 <= i < leaving.size
  require track.has(start + i, hash % field.prime)
  require congruent(moved, hash * step.base + leaving[i] * step.leaving_weight + entering[i])

  claim track.has(start + i + 1, moved % field.prime)

  at = start + i
  slide(
    track,
    at,
    at + 1,
    hash,
    hash * step.base + entering[i],
    step.leaving_weight,
    moved % field.prime,
  )
}

// A window of the bytes from `start` on is one of the whole buffer.
pub proof fn window_of_rest(track: Track, start: Int, offset: Int, hash: Int) {
  require 0 <= start <= track.bytes.size
  require Track { ..track, bytes: track.bytes[start..] }.has(offset, hash)

  claim hash == track.hash_at(start + offset)
}
