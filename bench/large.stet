// Times each job on a large buffer, and checks the answers that it can know beforehand. Its one
// argument is the buffer's size in MB.

import fingerprints { Hasher, Index, Searcher, find_repeats, longest_repeat }
import random
import /harness/measuring { measure_right, print_row }

const query_count = 1_000_000

// Runs a job, which says whether its answer was right, and prints its time for each unit of work.
fn print_rate(job: Str, count: Size, unit: Str, run: fn() -> Bool) {
  spent = measure_right(job, run).elapsed
  nanoseconds = spent.float_seconds() * 1e9 / F64(count)
  print_row(job, spent, "{nanoseconds.to_fixed(2).pad_start(9)} ns a {unit}")
}

// Makes text from 50,000 random words, of which a few are common and most are rare.
fn prose(edit rng: random.Rng, size: Size) -> List<u8> {
  words = List.filled_by(50_000, _ => rng.bytes(rng.between(2, 10)).map(byte => 'a' + byte % 26))
  var text = List<u8>()
  while text.size < size {
    text.extend(words[rng.below(1 + rng.below(1 + rng.below(words.size)))])
    text.push(' ')
  }

  text.truncate(size)
  text
}

// The text's second half is a copy of its first.
fn time_index(hasher: Hasher, text: [u8], spacing: fingerprints.Spacing) {
  whole = hasher.fingerprint(text)
  print_rate("index, spacing {spacing}", text.size, "byte", () => {
    Index.new(hasher, text, spacing).fingerprint(0, text.size) == whole
  })

  index = Index.new(hasher, text, spacing)
  half = text.size / 2
  var rng = random.new(2)
  print_rate("  compare two random ranges", query_count, "call", () => {
    var all_equal = true
    for _ in 0..query_count {
      start = rng.below(half)
      if not index.likely_equal(start, half + start, rng.below(half - start)) { all_equal = false }
    }

    all_equal
  })

  starts = List.filled_by(query_count / 10, _ => rng.below(half))
  print_rate("  measure a long agreement", starts.size, "call", () => {
    starts.all(start => index.likely_agreement(start, half + start) == half - start)
  })
}

// Searches for pieces of the text, and expects to find each one where it was taken from.
fn time_search(hasher: Hasher, text: [u8], count: Size, shortest: Size, longest: Size) {
  var rng = random.new(3)
  starts = List.filled_by(count, _ => rng.below(text.size - longest))
  patterns = starts.map(start => text[start..][..rng.between(shortest, longest)])
  print_rate("search, {count} patterns of {shortest} to {longest} bytes", text.size, "byte", () => {
    searcher = Searcher.new(hasher, patterns) catch _ { return false }
    var found_count = 0
    searcher.each_match(text, found => found_count += Int(found.start == starts[found.pattern]))
    found_count == count
  })
}

fn time_repeats(hasher: Hasher, name: Str, text: [u8], min_size: Size, longest: Size) {
  print_rate("repeats of {min_size} bytes in {name}", text.size, "byte", () => {
    (find_repeats(hasher, text, min_size).map(repeat => repeat.size).max() else 0) == longest
  })
}

fn main() -> u8 {
  megabytes = Env.args().first()?.to_int() else 0
  if megabytes < 1 {
    Log.line("usage: large MEGABYTES")
    return 2
  }

  size = megabytes * 1_000_000
  hasher = Hasher.new(1)
  var rng = random.new(1)
  half = prose(edit rng, size / 2)
  text = half + half
  noise = rng.bytes(size)
  zeros = List.filled(size, u8(0))

  print_rate("fingerprint", size, "byte", () => hasher.fingerprint(zeros).hash == 0)
  for spacing in [1, 16, 256] { time_index(hasher, text, spacing) }

  time_search(hasher, text, 10_000, 32, 32)
  time_search(hasher, text, 10_000, 16, 200)
  time_search(hasher, text, 10_000, 6, 40)
  time_search(hasher, noise, 10_000, 2, 40)

  for min_size in [1000, 64, 16, 12] { time_repeats(hasher, "text", text, min_size, half.size) }
  time_repeats(hasher, "noise", noise, 64, 0)
  time_repeats(hasher, "zeros", zeros, 64, size - 1)
  print_rate(
    "longest repeat in text",
    size,
    "byte",
    () => longest_repeat(hasher, text)?.size == half.size,
  )
  print_rate(
    "longest repeat in noise",
    size,
    "byte",
    () => longest_repeat(hasher, noise) is not none,
  )
  0
}
