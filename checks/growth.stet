// Checks that a job's time doesn't grow with a size that it shouldn't depend on.
//
// Each job is timed on an easy input, and on a hard one that's as large and has as many answers.
// Only their ratio is judged, so a slow machine passes too.

import fingerprints { EmptyPattern, Hasher, Index, Searcher, find_repeats, longest_repeat }
import random { Rng }
import /harness/measuring { TooSlow, measure_right, print_row }

// A job says whether its answer was right. Other programs may hold up one try, but hardly all
// three.
fn compare(job: Str, easy: fn() -> Bool fails EmptyPattern, hard: fn() -> Bool fails EmptyPattern) {
  for tries_left in reverse 0..3 {
    (easy_time, hard_time) = (measure_right(job, easy).elapsed, measure_right(job, hard).elapsed)
    allowed = easy_time * 10 + 50ms
    if hard_time <= allowed {
      return print_row(job, hard_time, "where its easy version took {easy_time.ms()} ms")
    }

    if tries_left == 0 { fail TooSlow { job, spent: hard_time, allowed } }
  }
}

// The buffer's halves are the same, so a comparison can't stop early.
fn query_ranges(hasher: Hasher, edit rng: Rng) {
  bytes = rng.bytes(4_000_000).repeat(2)
  for spacing in [1, 2, 16, 17, 256, 257, 1000] {
    index = Index.new(hasher, bytes, spacing)
    compare(
      "long ranges at a spacing of {spacing}",
      () => halves_agree(index, 10_000),
      () => halves_agree(index, 3_900_000),
    )
  }
}

// Compares ranges of about this size at the ends of the buffer's two halves.
fn halves_agree(index: Index, size: Size) -> Bool {
  half = index.bytes.size / 2
  for first in half - size - 3000..half - size {
    (second, end) = (half + first, half - first % 500)
    is_right = index.fingerprint(first, end) == index.fingerprint(second, half + end)
      and index.likely_equal(first, second, end - first)
      and index.likely_agreement(first, second) == half - first
    if not is_right { return false }
  }

  true
}

fn count_matches(hasher: Hasher, text: [u8], patterns: [[u8]]) -> Int {
  var count = 0
  Searcher.new(hasher, patterns).each_match(text, _ => count += 1)
  count
}

fn search_for_zeros(hasher: Hasher) {
  text = List.filled(2_000_000, u8(0))
  compare(
    "a long pattern of zeros",
    () => count_matches(hasher, text, [text[..1000]]) == text.size - 999,
    () => count_matches(hasher, text, [text[..200_000]]) == text.size - 199_999,
  )
}

// Returns a run that repeats itself at multiples of the period, and at no other distance.
fn periodic(edit rng: Rng, period: Size, size: Size) -> List<u8> {
  unit = [0] + rng.bytes(period - 1).map(byte => byte | 1)
  List.filled_by(size, at => unit[at % period])
}

// A few patterns are cut from anywhere in a run, and so their matches overlap and take turns.
fn search_in_runs(hasher: Hasher, edit rng: Rng) {
  for period in [1, 2, 3, 4, 5, 7, 12, 17, 30] {
    text = periodic(edit rng, period, 2_000_000)
    cuts = List.filled_by(rng.between(1, 3), _ => (rng.below(period), rng.below(100)))
    compare(
      "{cuts.size.with_noun("long pattern", "long patterns")} of period {period}",
      () => finds_cuts(hasher, text, period, cuts, 1000),
      () => finds_cuts(hasher, text, period, cuts, 200_000),
    )
  }
}

// Each cut says where a pattern starts in the run, and by how much it's longer than `size`.
fn finds_cuts(hasher: Hasher, run: [u8], period: Size, cuts: [(Int, Int)], size: Size) -> Bool {
  patterns = cuts.map(((start, extra)) => run[start..start + size + extra])
  count_matches(hasher, run, patterns)
    == cuts.sum(((start, extra)) => (run.size - start - size - extra) / period + 1)
}

fn repeats_in_zeros(hasher: Hasher, edit rng: Rng) {
  run = List.filled(16_000_000, u8(0))
  bytes = run + rng.bytes(3000).map(byte => byte | 1)
  compare(
    "zeros that are just too short to repeat",
    () => find_repeats(hasher, bytes, 1000).size == 1,
    () => find_repeats(hasher, bytes, run.size).is_empty(),
  )
}

// The run is between two stretches of noise, and its one repeat is a little short of min_size.
fn repeats_in_runs(hasher: Hasher, edit rng: Rng) {
  for period in [1, 1, 2, 3, 4, 7, 30] {
    run = periodic(edit rng, period, 16_000_000)
    (before, after) = (rng.bytes(rng.below(2) * 5000), rng.bytes(rng.between(2000, 20_000)))

    // No run has a 2 in it, so the noise can't make the repeat any longer.
    bytes = before + [2] + run + [2] + after
    size = run.size - period
    min_size = size + rng.between(1, 300)
    compare(
      "a run of period {period} that's too short to repeat",
      () => find_repeats(hasher, bytes, 1000).size == 1,
      () => find_repeats(hasher, bytes, min_size).is_empty(),
    )
    compare(
      "the longest repeat in a run of period {period}",
      () => find_repeats(hasher, bytes, 1000).size == 1,
      () => longest_repeat(hasher, bytes, 1000)?.size == size,
    )
  }
}

// A passage that begins with a run has many anchors, around the end of the windows that repeat.
fn repeats_after_runs(hasher: Hasher, edit rng: Rng) {
  for period in [1, 1, 2, 3, 4, 7, 30] {
    passage = periodic(edit rng, period, rng.between(2000, 5000)) + rng.bytes(8_000_000)
    bytes = passage + [2] + passage + [4] + rng.bytes(5000)
    min_size = passage.size - rng.below(1000)
    compare(
      "a copy that begins with a run of period {period}",
      () => find_repeats(hasher, bytes, 1000).any(repeat => repeat.size == passage.size),
      () => find_repeats(hasher, bytes, min_size).map(repeat => repeat.size) == [passage.size],
    )
  }
}

// Millions of windows differ only in how far along they have the 1. The zeros take no memory.
fn repeats_in_blank_image(hasher: Hasher) {
  var bytes = List.filled(604_000_000, u8(0))
  bytes[600_000_000] = 1
  compare(
    "a blank image with one byte set",
    () => find_repeats(hasher, bytes, 1000).size >= 1,
    () => find_repeats(hasher, bytes, 600_000_000).is_empty(),
  )
}

// One long stretch of zeros is the longest repeat, and there are marks anywhere around it.
fn longest_in_blank_images(hasher: Hasher, edit rng: Rng) {
  for mark_count in 1..=3 {
    (start, end) = (rng.below(2_000_000), 600_000_000)
    var bytes = List.filled(end + rng.between(2_000_000, 3_000_000), u8(0))
    for at in [start, end] { bytes[at] = u8(rng.between(1, 255)) }
    for _ in 1..mark_count {
      bytes[rng.between(end, bytes.size - 1)] = u8(rng.between(1, 255))
    }

    compare(
      "the longest repeat in blank image {mark_count}",
      () => find_repeats(hasher, bytes, 1000).size >= 1,
      () => longest_repeat(hasher, bytes)?.size == end - start - 2,
    )
  }
}

fn main() {
  var rng = random.new(1)
  hasher = Hasher.new(1)
  search_in_runs(hasher, edit rng)
  search_for_zeros(hasher)
  repeats_in_runs(hasher, edit rng)
  repeats_after_runs(hasher, edit rng)
  repeats_in_zeros(hasher, edit rng)
  longest_in_blank_images(hasher, edit rng)
  repeats_in_blank_image(hasher)
  query_ranges(hasher, edit rng)
}
