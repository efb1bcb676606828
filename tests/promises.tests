import fingerprints { Repeat }
import /core/sharing/corpus { Shared }
import ./plain

// Checks all that find_repeats promises. `longest` is what plain.longest_earlier gives.
pub fn check_repeats(repeats: [Repeat], bytes: [u8], longest: [Int], min_size: Size) {
  for i, repeat in repeats {
    expect repeat.first < repeat.second and repeat.size >= min_size
    expect repeat.size == plain.agreement(bytes, repeat.first, repeat.second)
    if repeats.get(i + 1) is some(next) {
      expect repeat.second < next.second and repeat.second + repeat.size < next.second + next.size
    }
  }

  for start, size in longest {
    is_covered = repeats.any(r => r.second <= start and start + min_size <= r.second + r.size)
    expect is_covered == (size >= min_size)
  }
}

// Checks all that's promised of what one document shares.
pub fn check_shared(
  found: Shared,
  documents: [[u8]],
  groups: [Int],
  min_size: Size,
  document: Size,
) {
  bytes = documents[document]
  var is_shared = List.filled(bytes.size, false), depths = List.filled(bytes.size, 0)
  for (start, _, _) in plain.shared_windows(documents, groups, min_size, document) {
    is_shared[start..][..min_size].fill(true)
  }

  for passage in found.passages {
    (start, size, other_start) = (passage.start, passage.size, passage.other_start)
    other = documents[passage.other]
    expect size >= min_size and groups[passage.other] != groups[document]
    expect bytes[start..][..size] == other[other_start..][..size]
    for step in [-1, Int(size)] {
      byte = bytes.get(start + step)
      expect byte is none or byte != other.get(other_start + step)
    }

    for edit depth in depths[start..][..size] { depth += 1 }
  }

  expect depths.map(depth => depth > 0) == is_shared
  expect found.byte_count == is_shared.count(is_it => is_it)
  expect found.passages.all(passage => depths[passage.start..][..passage.size].has(1))
  expect found.passages.map(passage => passage.start).is_sorted()
}
