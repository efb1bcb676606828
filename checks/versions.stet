// Compares two copies of 100 MB through their own indexes, and fails if an answer is wrong, or if
// the queries take too much time or any memory to speak of.

import fingerprints { Hasher, Index }
import random
import /harness/measuring { check_memory, check_time, measure_right, peak_memory, print_row }

const size = 100_000_000
const query_count = 100_000

const most_work = 2s

// The smaller index has 3 MB, so one more like it would be noticed.
const most_growth = 1_000_000

// A job says whether its answers were right.
fn check(job: Str, run: fn() -> Bool) {
  work = measure_right(job, run).work
  print_row(job, work)
  check_time(job, work, most_work)
}

fn compare(index: Index, other: Index, starts: [Int]) {
  spacings = "at spacings {index.spacing} and {other.spacing}"
  check("likely agreements {spacings}", () => {
    starts.all(at => index.likely_agreement_across(other, at, at) == size - at)
  })

  check("likely comparisons {spacings}", () => {
    starts.all(at => index.likely_equal_across(other, at, at, size - at))
  })

  check("both exact calls {spacings}", () => {
    index.equal_across(other, 0, 0, size) and index.agreement_across(other, 0, 0) == size
  })
}

// Unlike `rng.bytes`, this leaves no peak of memory for a later one to hide under.
fn noise() -> List<u8> {
  var rng = random.new(1)
  List.filled_by(size, _ => u8(rng.below(256)))
}

fn main() {
  // The compiler would turn a `copy` that's only read into a borrow, so each buffer is drawn
  // afresh.
  (bytes, twin) = (noise(), noise())
  var rng = random.new(2)
  starts = List.filled_by(query_count, _ => Int(rng.below(size + 1)))

  // It's the base that has to match, so each index can have a hasher of its own.
  (index, other) = (Index.new(Hasher.new(7), bytes, 16), Index.new(Hasher.new(7), twin, 256))
  peak = peak_memory()
  compare(index, other, starts)
  compare(other, index, starts)
  check_memory(peak_memory() - peak, most_growth, "bytes")
}
