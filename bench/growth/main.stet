// Checks that a job's time doesn't grow with a size that it shouldn't depend on.
//
// Each job is timed on an easy input, and on a hard one that's as large and has as many answers.
// Only their ratio is judged, so a slow machine passes too.

import fingerprints { EmptyPattern, Hasher, Searcher }

data TooSlow { job: Text, easy: Duration, hard: Duration }

TooSlow is Shown {
  fn text(self) -> Text { "{@job} took {@hard}, where its easy version took {@easy}" }
}

data WrongAnswer { job: Text }

// A job says whether its answer was right.
fn time(job: Str, run: fn() -> Bool fails EmptyPattern) -> Duration {
  start = Clock.monotonic()
  if not run() { fail WrongAnswer { job } }
  Clock.monotonic() - start
}

// Other programs may hold up one try, but hardly all three.
fn compare(job: Str, easy: fn() -> Bool fails EmptyPattern, hard: fn() -> Bool fails EmptyPattern) {
  for tries_left in reverse 0..3 {
    (easy_time, hard_time) = (time(job, easy), time(job, hard))
    if hard_time <= easy_time * 10 + 50ms {
      Console.print("{job.pad_end(50)} {easy_time.ms()} ms, {hard_time.ms()} ms")
      return
    }

    if tries_left == 0 { fail TooSlow { job, easy: easy_time, hard: hard_time } }
  }
}

fn count_matches(hasher: Hasher, text: [u8], patterns: [[u8]]) -> Int {
  var count = 0
  Searcher.new(hasher, patterns).each_match(text, _ => count += 1)
  count
}

fn search_for_zeros(hasher: Hasher) {
  text = List.filled(2_000_000, u8(0))
  compare(
    "a long pattern of zeros",
    () => count_matches(hasher, text, [text[..1000]]) == text.size - 999,
    () => count_matches(hasher, text, [text[..200_000]]) == text.size - 199_999,
  )
}

fn main() {
  hasher = Hasher.new(1)
  search_for_zeros(hasher)
}
