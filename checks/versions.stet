// Compares two copies of 100 MB through their own indexes, and fails if an answer is wrong, or if
// the queries take too much time or any memory to speak of.

import fingerprints { Hasher, Index }
import random
import unix { Process }

data WrongAnswer { job: Text }

data TooSlow { job: Text, spent: Duration }

data TooMuchMemory { bytes: Int }

const size = 100_000_000
const query_count = 100_000

// Other scripts run beside this one, so this is judged by the processor's time.
const most_work = 2s

// The smaller index has 3 MB, so one more like it would be noticed.
const most_growth = 1_000_000

// Returns the processor's time and the peak memory so far.
fn usage_so_far() -> (Duration, Int) {
  :ok(user, system, peak) = Process.resource_usage() else panic("no usage is reported")
  (Duration.from_ms((user + system) / 1000), peak)
}

// A job says whether its answers were right.
fn time(job: Str, run: fn() -> Bool) {
  before = usage_so_far().0
  if not run() { fail WrongAnswer { job } }
  spent = usage_so_far().0 - before
  Console.print("{job.pad_end(50)} {spent.ms()} ms")
  if spent >= most_work { fail TooSlow { job, spent } }
}

fn compare(index: Index, other: Index, starts: [Int]) {
  spacings = "at spacings {index.spacing} and {other.spacing}"
  time("likely agreements {spacings}", () => {
    starts.all(at => index.likely_agreement_across(other, at, at) == size - at)
  })

  time("likely comparisons {spacings}", () => {
    starts.all(at => index.likely_equal_across(other, at, at, size - at))
  })

  time("both exact calls {spacings}", () => {
    index.equal_across(other, 0, 0, size) and index.agreement_across(other, 0, 0) == size
  })
}

// Unlike `rng.bytes`, this leaves no peak of memory for a later one to hide under.
fn noise() -> List<u8> {
  var rng = random.new(1)
  List.filled_by(size, _ => u8(rng.below(256)))
}

fn main() {
  // The compiler would turn a `copy` that's only read into a borrow, so each buffer is drawn
  // afresh.
  (bytes, twin) = (noise(), noise())
  var rng = random.new(2)
  starts = List.filled_by(query_count, _ => Int(rng.below(size + 1)))

  // It's the base that has to match, so each index can have a hasher of its own.
  (index, other) = (Index.new(Hasher.new(7), bytes, 16), Index.new(Hasher.new(7), twin, 256))
  peak = usage_so_far().1
  compare(index, other, starts)
  compare(other, index, starts)
  growth = usage_so_far().1 - peak
  if growth > most_growth { fail TooMuchMemory { bytes: growth } }
}
