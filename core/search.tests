// A real piece is larger than any test's text, so these use small ones.

import random
import /tests/plain
import /tests/samples { each_hasher, patchwork }

fn matches_in(
  pieces: Pieces,
  hasher: Hasher,
  text: [u8],
  patterns: [[u8]],
) -> List<(Int, Int, Int)> {
  var all = List<Match>()
  Searcher.new(hasher, patterns).each_batch(text, pieces, batch => all.extend(batch))
  all.map(found => (found.start, found.end, found.pattern))
}

test "small and crowded pieces agree with the plain search" (seed: u64, size: u8, limit: u8) {
  var rng = random.new(seed)
  text = patchwork(seed, 700)
  patterns = List.filled_by(20, _ => {
    length = rng.between(1, 1 << rng.below(8))
    text[rng.below(text.size - length + 1)..][..length]
  })

  pieces = Pieces { size: 1 + Int(size), count: 3, most_matches: limit }
  expect matches_in(pieces, each_hasher(), text, patterns) == plain.matches(text, patterns)
}
