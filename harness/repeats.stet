// Checks the repeats that a job finds, and the time and memory that it takes.

import fingerprints { Repeat }
import ./measuring { check_memory, check_time, measure, megabytes }

pub data FalseRepeat { repeat: Repeat }

// This is 10 seconds on four cores.
const most_work = 40s

const repeat_bytes = 24

// Returns how many megabytes README.md allows for repeat finding in a buffer with many blank
// stretches.
pub fn allowed_megabytes(bytes: [u8]) -> Int { megabytes(2 * bytes.size) + 20 }

// Returns the repeats that a job finds, if they're real and it kept to its limits, and logs its
// costs.
pub fn checked_repeats(bytes: [u8], find: fn() -> List<Repeat>) -> List<Repeat> {
  (repeats, cost) = measure(find)
  used = megabytes(cost.growth - repeat_bytes * repeats.size)
  Log.line("{cost.elapsed.ms()} ms, {used} MB, {repeats.size} repeats")
  check_memory(used, allowed_megabytes(bytes), "MB")
  if bytes.size <= 200_000_000 { check_time("repeat finding", cost.work, most_work) }
  for repeat in repeats { check_real(repeat, bytes) }
  repeats
}

// Fails unless the first copy is the earlier one, and the two agree for just the repeat's size.
pub fn check_real(repeat: Repeat, bytes: [u8]) {
  is_real = repeat.first < repeat.second <= bytes.size
    and repeat.size == bytes[repeat.first..].common_prefix(bytes[repeat.second..]).size
  if not is_real { fail FalseRepeat { repeat } }
}

// Counts the windows that the later copies hold.
pub fn windows_covered(repeats: [Repeat], min_size: Size) -> Int {
  var count = 0, reached = 0
  for repeat in repeats {
    end = repeat.second + repeat.size - min_size + 1
    count += end - max(reached, repeat.second)
    reached = end
  }

  count
}
