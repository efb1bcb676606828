// Finds a longest repeat, by looking for all the repeats of one size after another.
//
// A search for short repeats is slow, and takes many times the memory of one for long ones. So the
// sizes are tried in this order:
//
// 1. Samples from the buffer's start are searched for a repeat that's long or nearly so, as
//    budget.stet defines those. Each sample is 16 times the one before, the last is a 16th of the
//    buffer, and each is only searched for something longer than the best so far.
// 2. If they have one, or if min_size rules out anything shorter, the whole buffer is searched for
//    a longer one, and that's the answer.
// 3. Otherwise the whole buffer is searched for long repeats, and any that it has give the answer.
// 4. Only then are short ones sought, in the samples again and then in the whole.
//
// `try_sizes` makes each of those searches. It tries one byte more than the best so far, and at
// every third try the middle of the sizes that are left.

part proofs/longest

import ../hasher { Hasher }
import ../ranges { agree }
import ./budget { Budget, long_size, nearly_long_size }
import ./repeats { Repeat, are_in_order, find_repeats, lengthen, overlook_nothing }

// Whether no passage of this size occurs twice, and so nor does any longer one.
pub spec fn has_no_repeat(bytes: [u8], size: Int) -> Bool {
  every second in 0..bytes.size {
    every first in 0..second { not agree(bytes, first, second, size) }
  }
}

// Each sample is a 16th of the next.
const sample_shift = 4

const smallest_sample = 32

// The package's function of this name says what it returns.
pub fn longest_repeat(hasher: Hasher, bytes: [u8], min_size: Size) -> Repeat? {
  require min_size >= 1

  claim if result is some(repeat) { repeat.is_real(bytes, min_size) }
  claim has_no_repeat(bytes, if result is some(repeat) { repeat.size + 1 } else { min_size })

  known = longest_in_samples(hasher, bytes, max(min_size, nearly_long_size))
  if known is not none or min_size >= nearly_long_size {
    return try_sizes(hasher, bytes, min_size, bytes.size, known)
  }

  if try_sizes(hasher, bytes, long_size, bytes.size, none) is some(long) { return long }
  try_sizes(hasher, bytes, min_size, long_size, longest_in_samples(hasher, bytes, min_size))
}

// Returns a longest repeat in the largest sample. Its copies may agree past that sample's end.
fn longest_in_samples(hasher: Hasher, bytes: [u8], min_size: Size) -> Repeat? {
  proved require min_size >= 1

  claim if result is some(repeat) { repeat.is_copy(bytes, min_size) }

  var best: Repeat? = none
  for shift in reverse sample_shift..56 by sample_shift {
    size = bytes.size >> shift
    if size >= smallest_sample {
      best = try_sizes(hasher, bytes[..size], min_size, size, best)
    }
  }

  best
}

// Returns a longest repeat, given a size that none has, and one that was found in fewer of the
// bytes.
fn try_sizes(
  hasher: Hasher,
  bytes: [u8],
  min_size: Size,
  too_long: Size,
  known: Repeat?,
) -> Repeat? {
  proved require has_no_repeat(bytes, too_long)
  proved require if known is some(repeat) { repeat.is_copy(bytes, min_size) }

  claim if result is some(repeat) { repeat.is_real(bytes, min_size) }
  claim has_no_repeat(bytes, if result is some(repeat) { repeat.size + 1 } else { min_size })

  var best = known.map(repeat => lengthen(bytes, repeat))

  // Only the sizes from low to high could still improve on the best.
  var low = if best is some(repeat) { repeat.size + 1 } else { min_size }
  var high = min(too_long, bytes.size) - 1
  var tries = 0
  while low <= high {
    invariant low == if best is some(repeat) { repeat.size + 1 } else { min_size }
    invariant high >= -1 and has_no_repeat(bytes, high + 1)

    // What was found is often the longest already, and trying one byte more shows that. Every third
    // try bisects instead, so that their number stays logarithmic.
    spec sizes_left = high - low
    tries += 1
    size = if tries % 3 == 0 { (low + high) / 2 } else { low }

    // While a long repeat is still possible, a search mustn't take more memory than one for those.
    budget = if nearly_long_size <= size < long_size <= high {
      Budget.nearly_long(bytes.size)
    } else {
      Budget.usual(bytes.size, size)
    }

    repeats = find_repeats(hasher, bytes, size, budget)
    longest = max(longest_covered(repeats, size), size - 1)
    proof nothing_is_longer(bytes, size, repeats, longest)
    high = min(high, longest)
    if repeats.max_by(repeat => repeat.size) is some(repeat) {
      best = repeat
      low = repeat.size + 1
    }

    // So this loop ends. `terminates` can't say that, as it doesn't cover a parallel loop that has
    // guards.
    prove low > size or high < size
    prove high - low < sizes_left
  }

  best
}

// Returns the size of the longest passage whose windows are all in these repeats' later copies. No
// repeat can be longer.
fn longest_covered(repeats: [Repeat], min_size: Size) -> Size {
  proved require are_in_order(repeats) and min_size >= 1

  claim every repeat in repeats { limits_stretches(repeats, min_size, repeat, result) }
  claim if repeats.is_empty() { result == 0 }

  var longest = 0, start = 0, end = 0
  for done, repeat in repeats {
    // The current stretch can't reach back past `start`, as the window before it isn't a repeat.
    invariant not is_in_copies(repeats, min_size, start - 1)

    // No stretch that has ended so far is longer than `longest`.
    invariant every i in 0..done {
      limits_stretches(repeats, min_size, repeats[i], longest) and repeats[i].end() <= end
    }

    if repeat.second + min_size - 1 > end { start = repeat.second }
    end = repeat.second + repeat.size
    longest = max(longest, end - start)
    prove start <= repeat.second and not is_in_copies(repeats, min_size, start - 1)
  }

  longest
}
