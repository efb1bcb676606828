// A real piece is larger than any test's text, so these use small ones.

import random
import /tests/plain
import /tests/samples { each_hasher, patchwork }

fn matches_in(
  pieces: Pieces,
  hasher: Hasher,
  text: [u8],
  patterns: [[u8]],
) -> List<(Int, Int, Int)> {
  searcher = Searcher.new(hasher, patterns)
  var all = List<Match>(), sweep = searcher.sweep(text, pieces)
  while sweep.at < text.size {
    all.append(searcher.next_batches(text, edit sweep).flatten())
  }

  all.map(found => (found.start, found.end, found.pattern))
}

test "small and crowded pieces agree with the plain search" (seed: u64, size: u8, limit: u8) {
  var rng = random.new(seed)
  text = patchwork(seed, 700)
  patterns = List.filled_by(20, _ => {
    length = rng.between(1, 1 << rng.below(8))
    text[rng.below(text.size - length + 1)..][..length]
  })

  pieces = Pieces { size: 1 + Int(size), count: 3, most_matches: limit }
  expect matches_in(pieces, each_hasher(), text, patterns) == plain.matches(text, patterns)
}

test "a text that matches everywhere is handed over in limited batches" {
  text = List.filled(40_000, u8('a'))
  searcher = Searcher.new(Hasher.new(1), ["a", "aa", "aaa"])
  var count = 0, sweep = searcher.sweep(text, searcher.pieces())
  while sweep.at < text.size {
    batches = searcher.next_batches(text, edit sweep)
    expect batches.size <= 64 and batches.all(batch => batch.size <= 32_768)
    count += batches.sum(batch => batch.size)
  }

  expect count == 3 * text.size - 3
}
