// Why a scan keeps every window whose key was added.

part of screen

// A mask for this many of a word's bytes.
spec fn low_bytes(count: Int) -> u32 {
  if count <= 0 {
    0
  } else if count == 1 {
    0xff
  } else if count == 2 {
    0xffff
  } else if count == 3 {
    0xff_ffff
  } else {
    0xffff_ffff
  }
}

// Word k of a window that's padded with zeros.
spec fn word_of(window: [u8], k: Int) -> u32 {
  at = lane_width * k
  u32(
    Int(window.get(at) else 0)
      + 0x100 * (window.get(at + 1) else 0)
      + 0x1_0000 * (window.get(at + 2) else 0)
      + 0x100_0000 * (window.get(at + 3) else 0)
  )
}

// What the first `count` words of a window add to its key.
spec fn Keys.part_of(self, window: [u8], count: Int) -> u32 {
  if count <= 0 or count > 4 { return 0 }
  @part_of(window, count - 1) +% word_of(window, count - 1) *% @factors[count - 1]
}

// Equal windows have equal keys.
pub proof fn same_key(keys: Keys, first: [u8], i: Int, second: [u8], j: Int) {
  require 0 <= i <= first.size - keys.size, 0 <= j <= second.size - keys.size
  require first[i..i + keys.size] == second[j..j + keys.size]

  claim keys.at(first, i) == keys.at(second, j)
}

// Masking a word that was loaded leaves the window's bytes.
proof fn mask_word(bytes: [u8], size: Int, k: Int, word: u32) {
  require 0 <= size <= bytes.size, 0 <= k < 4
  require every j in 0..4 {
    u8.wrap(word >> (8 * j)) == (bytes.get(lane_width * k + j) else 0)
  }

  claim word & low_bytes(size - lane_width * k) == word_of(bytes[..size], k)

  (a, b, c, d) = (u8.wrap(word), u8.wrap(word >> 8), u8.wrap(word >> 16), u8.wrap(word >> 24))
  prove word & 0xff == a and word & 0xffff == a + 0x100 * b by bits
  prove word & 0xff_ffff == a + 0x100 * b + 0x1_0000 * c by bits
  prove word & 0xffff_ffff == a + 0x100 * b + 0x1_0000 * c + 0x100_0000 * d by bits
}

proof fn padding_adds_nothing(keys: Keys, window: [u8], count: Int) {
  require 0 <= count <= 4, window.size <= lane_width * count
  decreases 4 - count

  claim keys.part_of(window, count) == keys.part_of(window, 4)

  if count < 4 { padding_adds_nothing(keys, window, count + 1) }
}

// Whether a mask has a bit for each of `count` positions from `at` on that gets through.
spec fn Screen.is_mask(self, text: [u8], at: Int, count: Int, mask: u64) -> Bool {
  every lane in 0..count {
    if @passes(@keys.at(text, at + lane_width * lane)) { has_bit(mask, lane) }
  }
}
