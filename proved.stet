// This file is only here for its proofs. The package's users can't import it.

import ./core/hasher { Fingerprint, Hasher }
import ./core/index { Index, Spacing }
import ./core/polynomials { extend_by_weight, prefixes_extend, weights_multiply }
import ./core/search/search { Match, Searcher }

// Joining the fingerprints of two runs of bytes gives exactly the fingerprint of the whole.
pub proof fn join_gives_the_whole(left: Fingerprint, right: Fingerprint, front: [u8], back: [u8]) {
  require left.base == right.base, left.stands_for(front), right.stands_for(back)

  claim left.join(right).base == left.base
  claim left.join(right).stands_for(front + back)

  (both, hash) = (front + back, left.join(right).hash)
  prove both[..front.size] == front
    and both[front.size..both.size] == back
    and both[..both.size] == both
  extend_by_weight(left.base, left.hash, back, hash)
  prefixes_extend(left.base, both, front.size, both.size, left.hash, hash)
  weights_multiply(left.base, front.size, back.size)
}

// A range's fingerprint is its bytes' own, wherever it is and whatever the spacing.
pub fn spacing_changes_nothing(
  hasher: Hasher,
  bytes: [u8],
  spacing: Spacing,
  start: Size,
  end: Size,
) -> Bool {
  require start <= end <= bytes.size

  claim result

  Index.new(hasher, bytes, spacing).fingerprint(start, end) == hasher.fingerprint(bytes[start..end])
}

// The spec's first promise, made of the calls that a user makes. Each range may come from an index
// with a spacing of its own.
pub fn adjacent_ranges_join(
  hasher: Hasher,
  bytes: [u8],
  spacings: [Spacing; 3],
  start: Size,
  middle: Size,
  end: Size,
) -> Bool {
  require start <= middle <= end <= bytes.size

  claim result

  left = Index.new(hasher, bytes, spacings[0]).fingerprint(start, middle)
  right = Index.new(hasher, bytes, spacings[1]).fingerprint(middle, end)
  whole = Index.new(hasher, bytes, spacings[2]).fingerprint(start, end)
  joined = left.join(right)
  proof join_gives_the_whole(left, right, bytes[start..middle], bytes[middle..end])
  joined == whole
}

pub data Enough {}

// The claims on `each_match` are about the helper that calls its visitor. This one is about what a
// visitor is really given, and has them all proved for a visitor that can fail.
pub fn first_matches(searcher: Searcher, text: [u8], count: Size) -> List<Match> {
  claim every found in result { searcher.is_real(text, found) }

  var visited = List<Match>()
  searcher.each_match(text, found => {
    if visited.size == count { fail Enough {} }
    visited.push(found)
  }) catch _ {}

  visited
}
