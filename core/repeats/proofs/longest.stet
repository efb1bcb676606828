// Why no repeat is longer than the longest stretch of windows that are all repeats.

part of longest

spec fn is_in_copies(repeats: [Repeat], size: Int, window: Int) -> Bool {
  any repeat in repeats { repeat.has_window(window, size) }
}

// Whether the later copies have every window from `low` to `high`.
spec fn is_stretch(repeats: [Repeat], size: Int, low: Int, high: Int) -> Bool {
  every window in low..high + 1 { is_in_copies(repeats, size, window) }
}

// Whether no stretch that ends in this repeat has more than `longest` bytes.
spec fn limits_stretches(repeats: [Repeat], size: Int, repeat: Repeat, longest: Int) -> Bool {
  every high in repeat.second..repeat.end() - size + 1 {
    every low in 0..high + 1 {
      if is_stretch(repeats, size, low, high) { high - low + size <= longest }
    }
  }
}

proof fn nothing_is_longer(bytes: [u8], size: Size, repeats: [Repeat], longest: Int) {
  require size >= 1, longest >= size - 1, overlook_nothing(repeats, bytes, size)
  require every repeat in repeats { limits_stretches(repeats, size, repeat, longest) }

  claim has_no_repeat(bytes, longest + 1)

  prove every second in 0..bytes.size {
    every first in 0..second { not agree(bytes, first, second, longest + 1) }
  } by {
    high = second + longest + 1 - size
    prove every window in second..high + 1 { is_in_copies(repeats, size, window) } by {
      ranges.part_agrees(bytes, first, second, longest + 1, window - second, size)
    }

    prove is_stretch(repeats, size, second, high) and is_in_copies(repeats, size, high)
  }
}
