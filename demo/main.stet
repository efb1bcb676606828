// A tour of the package, on the opening of a novel.

import fingerprints { Hasher, Index, Searcher, find_repeats, longest_repeat }

const tale = "it was the best of times, it was the worst of times, it was the age of wisdom"

fn main() {
  // With a random seed, nobody can prepare bytes whose hashes collide.
  hasher = Hasher.new(u64(Random.below(Int.max_value())))

  // This keeps a hash for every 16th prefix, which takes half a byte for each byte of the text.
  index = Index.new(hasher, tale, spacing: 16)
  joined = index.fingerprint(0, 11).join(index.fingerprint(11, 24))
  Console.print("two pieces join to the whole: {joined == hasher.fingerprint(tale[..24])}")
  Console.print("positions 0 and 26 agree for {index.agreement(0, 26)} bytes")

  for repeat in find_repeats(hasher, tale, min_size: 10) {
    passage = tale.bytes[repeat.second..][..repeat.size].utf8_lossy()
    Console.print("'{passage}' is at {repeat.first} and again at {repeat.second}")
  }

  if longest_repeat(hasher, tale) is some(longest) {
    Console.print("the longest repeat has {longest.size} bytes")
  }

  words = ["times", "wisdom", "is", "folly"]
  searcher = Searcher.new(hasher, words.map(word => word.bytes))
  for found in searcher.find_all(tale) {
    Console.print("found '{words[found.pattern]}' at {found.start}")
  }
}
