import random
import /tests/plain
import /tests/samples { letters }

fn trie_of(patterns: [List<u8>]) -> Trie {
  Trie.new(patterns, List<Size>.filled_by(patterns.size, number => number))
}

fn Trie.height(self) -> Int { 1 + (@branches.map(branch => branch.height()).max() else 0) }

// With mostly one letter, many patterns are the same, or begin with each other.
test "a trie finds what the plain search does, and is shallow" (seed: u64) {
  var rng = random.new(seed)
  rarity = each(2, 10)
  text = letters(List.filled_by(100, _ => rng.below(rarity) == 0))
  patterns = List.filled_by(rng.between(1, 63), _ => {
    copy text[rng.below(text.size)..].first_items(rng.between(1, 30))
  })

  trie = trie_of(patterns)
  var reader = Reader.new(text, patterns), matches = List<Match>()
  for start in 0..=text.size { trie.find(edit reader, start, edit matches) }
  expect matches
    == plain.matches(text, patterns.map(pattern => pattern[..]))
      .map(((start, end, pattern)) => Match { start, end, pattern })
  expect trie.height() <= u64(patterns.size).bit_width()
}

test "patterns that leave a run one by one all hang from one stem" {
  (fill, slope) = (each(u8(0), 'y'), each(0, 2))
  patterns = List.filled_by(100, k => List.filled(k, fill) + List.filled(200 - slope * k, u8('x')))
  expect trie_of(patterns).height() == 2
}
