// Measures how much of a pattern a text has at a position, by reading them.
//
// In a blank stretch, a long pattern may agree for a long way at every position. But two such
// agreements that overlap show that the pattern repeats itself at their distance. So at the same
// distance again, only the last few bytes are new.

import ./screen { lane_width }

// Up to this many bytes are read afresh each time, which takes about as long as remembering that
// they agreed.
pub const longest_reread = 512

pub type Reader {
  pub readonly text: [u8],
  pub readonly patterns: [List<u8>],
  trails: Map<TrailKey, Trail>,
}
  claim every key, trail in @trails {
    key.pattern < @patterns.size and trail.is_true(@text, @patterns[key.pattern])
  }

// A pattern is only sure to be tried in order at starts that have the same place in a word, so it
// has trails for each of those lanes.
//
// It may also repeat itself at several distances, as a row of empty pages does. So it's read in
// stages that grow longer, and each has a trail that agreements which end sooner can't disturb.
data TrailKey { pattern: Size, lane_and_stage: Int }

// Each stage is this many times as long as the one before.
const growth = 256

// The text has the pattern's first `size` bytes at `start`.
data Sighting { start: Size = 0, size: Size = 0 }

// A pattern's last two long agreements.
data Trail { earlier: Sighting = Sighting {}, last: Sighting = Sighting {} }

// Whether the text has the pattern's first `size` bytes at `start`.
pub spec fn begins(text: [u8], start: Int, pattern: [u8], size: Int) -> Bool {
  0 <= start
    and 0 <= size <= pattern.size
    and start + size <= text.size
    and text[start..start + size] == pattern[..size]
}

spec fn Trail.is_true(self, text: [u8], pattern: [u8]) -> Bool {
  begins(text, @earlier.start, pattern, @earlier.size)
    and begins(text, @last.start, pattern, @last.size)
}

pub fn Reader.new(text: [u8], patterns: [List<u8>]) -> Reader {
  from text, patterns

  claim result.text == text and result.patterns == patterns

  Reader { text, patterns, trails: Map() }
}

// Returns how many of the pattern's first bytes the text has at `start`, given that it has `known`.
pub inline fn Reader.agreement(edit self, number: Size, start: Size, known: Size) -> Size {
  proved require number < @patterns.size and begins(@text, start, @patterns[number], known)

  claim @text == old @text and @patterns == old @patterns
  claim is_agreement(@text, start, @patterns[number], result)

  size = known
    + @patterns[number][known..].first_items(longest_reread)
      .common_prefix(@text[start + known..]).size
  if size < known + longest_reread { size } else { @long_agreement(number, start, size) }
}

// Whether the text has just this many of the pattern's first bytes at `start`, and no more.
pub spec fn is_agreement(text: [u8], start: Int, pattern: [u8], size: Int) -> Bool {
  begins(text, start, pattern, size)
    and (size == pattern.size or start + size == text.size or text[start + size] != pattern[size])
}

fn Reader.long_agreement(edit self, number: Size, start: Size, known: Size) -> Size {
  proved require number < @patterns.size and begins(@text, start, @patterns[number], known)

  claim @text == old @text and @patterns == old @patterns
  claim is_agreement(@text, start, @patterns[number], result)

  (text, pattern) = (@text, @patterns[number][..])
  var size = known, stage = longest_reread
  loop {
    invariant @text == text and @patterns == old @patterns
    invariant stage >= 1 and begins(text, start, pattern, size)
    decreases pattern.size - size

    stage *= growth
    end = min(size + stage, pattern.size)
    key = TrailKey { pattern: number, lane_and_stage: stage + start % lane_width }
    edit trail = @trails.get_or_insert(key, Trail {})
    shown = trail.shows(start, proof_only(text), proof_only(pattern)).clamp(size, end)
    size = shown + pattern[shown..end].common_prefix(text[start + shown..]).size
    trail = Trail { earlier: trail.last, last: Sighting { start, size } }
    if size < end or size == pattern.size { return size }
  }
}

// Returns how many of the pattern's first bytes have to be at `start`.
fn Trail.shows(self, start: Size, text: ProofOnly<[u8]>, pattern: ProofOnly<[u8]>) -> Size {
  proved require @is_true(text, pattern)

  claim result == 0 or begins(text, start, pattern, result)

  period = start - @last.start
  if period <= 0 or @last.start - @earlier.start != period { return 0 }
  max(min(@earlier.size, @last.size) - period, 0)
}
