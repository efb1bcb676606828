import fingerprints { EmptyPattern, Hasher, Match, Searcher }
import random
import ./plain
import ./samples { each_hasher, letters, noise }

fn matches(hasher: Hasher, text: [u8], patterns: [[u8]]) -> List<(Int, Int, Int)> {
  Searcher.new(hasher, patterns)
    .find_all(text)
    .map(found => (found.start, found.end, found.pattern))
}

test "matches come in order of start, end and pattern" {
  expect matches(each_hasher(), "ushers", ["hers", "he", "she", "his", "he"])
    == [(1, 4, 2), (2, 4, 1), (2, 4, 4), (2, 6, 0)]
}

test "overlapping occurrences are all found" {
  expect matches(each_hasher(), "aaaa", ["aa"]) == [(0, 2, 0), (1, 3, 0), (2, 4, 0)]
}

test "there may be nothing to search, or to search for" {
  hasher = Hasher.new(1)
  expect matches(hasher, "", ["a"]) == []
  expect matches(hasher, "abc", []) == []
  expect matches(hasher, "abc", ["abcd"]) == []
}

test "a searcher keeps its own patterns, and can search one text after another" {
  var patterns: List<List<u8>> = [copy "na".bytes]
  searcher = Searcher.new(Hasher.new(7), patterns.map(pattern => pattern[..]))
  patterns[0][0] = 'b'
  expect patterns[0] == "ba".bytes
  expect searcher.find_all("banana").map(found => found.start) == [2, 4]
  expect searcher.find_all("nab").map(found => found.start) == [0]
  expect searcher.find_all("").is_empty()
  expect searcher.find_all("banana").map(found => found.start) == [2, 4]
}

test "positions count bytes, and a pattern may be part of a character" {
  text = "naïve café"
  expect text.size == 12
  expect matches(Hasher.new(7), text, ["é", [0xc3]]) == [(2, 3, 1), (10, 11, 1), (10, 12, 0)]
}

test "an empty pattern is refused" {
  expect Searcher.new(Hasher.new(1), ["a", ""]) fails EmptyPattern { pattern: 1 }
  expect "{EmptyPattern { pattern: 1 }}" == "pattern 1 is empty"
}

test "a pattern with the right hash and the wrong bytes isn't reported" {
  expect matches(Hasher.with_base(1), "listen silent", ["enlist", "silent"]) == [(7, 13, 1)]
}

test "short texts agree with the plain search" (bits: List<Bool>, words: List<List<Bool>>) {
  text = letters(bits)
  owned = words.filter(word => not word.is_empty()).map(word => letters(word))
  patterns = owned.map(word => word[..])
  expect matches(each_hasher(), text, patterns) == plain.matches(text, patterns)
}

// A text that's mostly one letter makes long patterns overlap and share their beginnings.
test "long texts and mixed sizes agree with the plain search" (seed: u64, extra: u8) {
  var rng = random.new(seed)
  text = letters(List.filled_by(2000 + Int(extra), _ => rng.below(20) == 0))
  var patterns = List<[u8]>()
  for _ in 0..12 {
    size = rng.between(1, 1 << rng.below(11))
    patterns.push(text[rng.below(text.size - size + 1)..][..size])
  }

  expect matches(each_hasher(), text, patterns) == plain.matches(text, patterns)
}

test "a match is found at every offset, across batches and at both ends" {
  text = noise(1, each(2047, 2048, 2049) + 19)
  patterns = List.filled_by(text.size - 19, start => text[start..start + 20])
  expect matches(Hasher.new(1), text, patterns)
    == List.filled_by(patterns.size, start => (start, start + 20, start))
}

data Enough { found: Match }

test "a visitor can stop the search" {
  searcher = Searcher.new(Hasher.new(1), ["na"])
  expect searcher.each_match("banana", found => fail Enough { found }) fails Enough {
    found: Match { start: 2, end: 4, pattern: 0 },
  }
}

// With a long enough beginning in common, no window tells the patterns apart.
test "patterns that begin alike agree with the plain search" (seed: u64) {
  var rng = random.new(seed)
  shared = noise(seed, each(3, 20, 90, 600))
  owned =
    List.filled_by(30, _ => shared + letters(List.filled_by(rng.below(4), _ => rng.below(2) == 0)))
  text = owned[..6].flatten()
  patterns = owned.map(pattern => pattern[..])
  expect matches(each_hasher(), text, patterns) == plain.matches(text, patterns)
}

// Most of a long pattern isn't read again along a run, and a swap has to be seen all the same.
test "long patterns in a damaged run agree with the plain search" (seed: u64, swaps: [u16; 2]) {
  var rng = random.new(seed)
  var text = noise(seed, rng.between(1, 9)).repeat(1800)
  text.truncate(1800)
  owned = List.filled_by(2, _ => copy text[rng.below(9)..][..rng.between(513, 700)])
  for swap in swaps { text.swap(Int(swap) % 1799, Int(swap) % 1799 + 1) }
  patterns = owned.map(pattern => pattern[..])
  expect matches(each_hasher(), text, patterns) == plain.matches(text, patterns)
}

test "each_match visits what find_all returns" {
  searcher = Searcher.new(Hasher.new(1), ["na", "banana", "a", "na"])
  var visited = List<Match>()
  searcher.each_match("bananas and a banana", found => visited.push(found))
  expect visited == searcher.find_all("bananas and a banana") and visited.size == 18
}

test "each_match visits every match in order, when there are too many for one batch" {
  text = List.filled(40_000, u8('a'))
  var count = 0
  Searcher.new(Hasher.new(1), ["a", "aa"]).each_match(text, found => {
    (start, pattern) = (count / 2, count % 2)
    expect found == Match { start, end: start + pattern + 1, pattern }
    count += 1
  })

  expect count == 2 * text.size - 1
}

test "patterns that are prefixes of each other and of a blank stretch are all found" {
  text = List.filled(102, u8(0)) + ['x']
  expect matches(each_hasher(), text, [text[..100], text[..101], text[..102], text[2..]])
    == [(0, 100, 0), (0, 101, 1), (0, 102, 2), (1, 101, 0), (1, 102, 1), (2, 102, 0), (2, 103, 3)]
}

// Some of the patterns are all blank, some begin or end so, and some are changed and may not occur.
test "fragments of blank pages agree with the plain search" (seed: u64) {
  var rng = random.new(seed), text = List<u8>()
  fill = rng.bytes(rng.between(1, 5))
  while text.size < 1500 {
    text.extend(fill.repeat(rng.below(900) / fill.size) + rng.bytes(rng.between(1, 3)))
  }

  shortest = rng.between(1, 100)
  owned = List.filled_by(24, _ => {
    var pattern = copy text[rng.below(text.size - 800)..][..rng.between(shortest, 800)]
    if rng.below(4) == 0 { pattern[rng.below(pattern.size)] ^= 1 }
    pattern
  })

  patterns = owned.map(pattern => pattern[..])
  expect matches(Hasher.new(seed), text, patterns) == plain.matches(text, patterns)
}
