// Finds the longest repeat in one buffer that has a long one, with no minimum, and fails if that
// takes too much memory. A process only has one peak, so each job needs a run of its own, and its
// buffer is written in place.

import fingerprints { Hasher, Repeat, longest_repeat }
import random { Rng }
import /harness/command { run_job }
import /harness/measuring { check_answer, check_memory, megabytes, peak_memory }
import /harness/pages { blank, scribble }
import /harness/repeats { allowed_megabytes, checked_repeats }

const total_size = 100_000_000

fn longest(bytes: [u8], min_size: Size) -> Repeat {
  found = checked_repeats(bytes, () => {
    [longest_repeat(Hasher.new(7), bytes, min_size) else panic("a repeat was planted")]
  })

  found[0]
}

// The answer has to be as long as the one that a minimum of 256 gives, and take about as much
// memory.
fn checked_longest(bytes: [u8]) -> Repeat {
  before = peak_memory()
  expected = longest(bytes, 256)
  allowed = min(megabytes(peak_memory() - before) * 4 / 3 + 10, allowed_megabytes(bytes))
  found = longest(bytes, 1)
  check_memory(megabytes(peak_memory() - before), allowed, "MB")
  check_answer(found.size == expected.size, "{found} is as long as {expected}")
  found
}

fn scattered_sectors(count: Size, size: Size, distance: Size) -> Text {
  var rng = random.new(1), bytes = blank([0], total_size)
  scribble(edit rng, edit bytes)
  for k in 0..count { bytes[10_000_000 + k * distance..][..size].fill(0) }
  "{checked_longest(bytes).size} bytes"
}

fn two_copies() -> Text {
  var rng = random.new(1), bytes = blank([0], total_size)
  scribble(edit rng, edit bytes[..total_size / 2])
  for at in total_size / 2..total_size { bytes[at] = bytes[at - total_size / 2] }
  "{checked_longest(bytes)}"
}

// Draws the letters of the buffer's front and of the rest, and plants one long copy. The front,
// which is searched first, may have a copy that's nearly long.
fn drawn(seed: u64) -> Text {
  var rng = random.new(seed), bytes = blank([0], total_size / 2)
  (front, letter_counts) = (bytes.size >> rng.between(4, 9), [2, 4, 16, 256])
  (early, late) = (letter_counts[rng.below(4)], letter_counts[rng.below(4)])
  for at, edit byte in bytes {
    byte = u8(rng.below(if at < front { early } else { late }))
  }

  if rng.below(2) == 0 { plant(edit rng, edit bytes[..front], rng.between(100, 255)) }
  plant(edit rng, edit bytes, 256 << rng.below(1 + rng.below(17)))
  "{early} letters and then {late}, {checked_longest(bytes).size} bytes"
}

fn plant(edit rng: Rng, edit bytes: [u8], size: Size) {
  first = rng.below(bytes.size - size)
  second = rng.between(first + 1, bytes.size - size)
  for i in 0..size { bytes[second + i] = bytes[first + i] }
}

fn run(words: [Str]) -> Text? {
  match (words, words.filter_map(word => word.to_int())) {
    (["sectors", ..], [count, size, distance]) => scattered_sectors(count, size, distance)
    (["copies"], _) => two_copies()
    (["drawn", _], [seed]) => drawn(u64(seed))
    else => none
  }
}

fn main() -> u8 {
  run_job("longest sectors COUNT SIZE DISTANCE | copies | drawn SEED", run)
}
