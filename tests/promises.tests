import fingerprints { Repeat }
import ./plain

// Checks all that find_repeats promises. `longest` is what plain.longest_earlier gives.
pub fn check_all_promises(repeats: [Repeat], bytes: [u8], longest: [Int], min_size: Size) {
  for i, repeat in repeats {
    expect repeat.first < repeat.second and repeat.size >= min_size
    expect repeat.size == plain.agreement(bytes, repeat.first, repeat.second)
    if repeats.get(i + 1) is some(next) {
      expect repeat.second < next.second and repeat.second + repeat.size < next.second + next.size
    }
  }

  for start, size in longest {
    is_covered = repeats.any(r => r.second <= start and start + min_size <= r.second + r.size)
    expect is_covered == (size >= min_size)
  }
}
