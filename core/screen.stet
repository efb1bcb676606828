// Rolls a short window along a text, 16 positions at a time, and picks out the places where it may
// see one of a set of keys. A key is the window's hash: a polynomial of its 32-bit words, modulo
// 2^32 so that vectors can compute it.

import masks
import cpu/simd
import ./hasher { Hasher }

pub const longest_window = 16

// The bytes in a word, and so the distance from each lane of a vector to the next.
pub const word_size = 4

const lanes = 16

// The bytes whose positions' results fit in a u64.
const block_size = 64 * word_size

// Hashes windows of one size.
pub type Keys {
  pub readonly size: Int where 1 <= it <= longest_window,
  factors: [u32; 4],
  kept: [u32; 4],  // The bits of each word that are in the window
}

pub fn Keys.new(hasher: Hasher, size: Size) -> Keys {
  var factors = [u32(0); 4], kept = [u32(0); 4]
  for k in 0..4 {
    factors[k] = u32.wrap(hasher.power(4 - k)) | 1
    kept[k] = u32((1 << (8 * (size - word_size * k).clamp(0, word_size))) - 1)
  }

  Keys { size, factors, kept }
}

// Returns the key of the window at the start of these bytes.
pub inline fn Keys.of(self, bytes: [u8]) -> u32 {
  require bytes.size >= @size

  (low, high) = if bytes.size >= longest_window {
    (bytes.load_le64(0), bytes.load_le64(8))
  } else {
    (bytes.first_items(8).load_le64_padded(), bytes[min(8, bytes.size)..].load_le64_padded())
  }

  var key: u32 = 0
  for k, word in [u32.wrap(low), u32(low >> 32), u32.wrap(high), u32(high >> 32)] {
    key = key +% (word & @kept[k]) *% @factors[k]
  }

  key
}

// A set of keys that may also claim a few others. It has a bit for each value of a key's top bits.
pub type Screen { pub readonly keys: Keys, shift: Int where 5 <= it < 32, words: List<u32> }

// A screen for this many keys lets through at most one in 32 of the others, unless it would be
// huge. It's made finer than that as long as it fits in a core's first cache.
pub fn Screen.new(keys: Keys, count: Size) -> Screen {
  bits = max(u64(32 * count).bit_width(), min(u64(256 * count).bit_width(), 18)).clamp(6, 30)
  Screen { keys, shift: 32 - bits, words: List.filled(1 << (bits - 5), u32(0)) }
}

pub fn Screen.add(edit self, key: u32) {
  place = key >> @shift
  @words[place >> 5] |= u32(1) << Int(place & 31)
}

// Tries positions 0, 4, 8 and so on, below `end`. Writes those that get through, and returns how
// many.
pub simd fn Screen.scan(self, text: [u8], end: Size, edit hits: [u32]) -> Size {
  require end - 1 + @keys.size <= text.size, hits.size >= end.ceil_div(word_size)

  simd.enable_gathers()
  var at: Size = 0, count: Size = 0, passed = [u64(0); 32]
  loop {
    // A branch on each vector's result would often be mispredicted, and only after its slow gather.
    blocks = min(min(end, text.size - longest_window) - at, passed.size * block_size) / block_size
    if blocks <= 0 { break }
    for block in 0..blocks {
      var mask: u64 = 0
      for k in 0..4 {
        mask |= u64(@try_lanes(text[at + block * block_size + k * lanes * word_size..]))
          << (lanes * k)
      }

      passed[block] = mask
    }

    for mask in passed[..blocks] {
      var rest = mask
      while rest != 0 {
        hits[count] = u32(at + word_size * rest.trailing_zeros())
        count += 1
        rest &= rest - 1
      }

      at += block_size
    }
  }

  for rest in at..end by word_size {
    place = @keys.of(text[rest..]) >> @shift
    hits[count] = u32(rest)
    count += Int((@words[place >> 5] >> Int(place & 31)) & 1)
  }

  count
}

// Returns a bit for each of the first 16 words of the text, which is set if the window there
// passes.
inline fn Screen.try_lanes(self, text: [u8]) -> u16 {
  var places = [u32(0); lanes], found = [u32(0); lanes]
  bytes = text[..lanes * word_size + longest_window]
  for k in 0..4 {
    if k > 0 and word_size * k >= @keys.size { break }
    (kept, factor) = (@keys.kept[k], @keys.factors[k])
    for lane in 0..lanes {
      places[lane] = places[lane] +% (bytes.load_le32(word_size * (k + lane)) & kept) *% factor
    }
  }

  words = @words[..]
  for lane in 0..lanes { places[lane] = places[lane] >> @shift }
  for lane in 0..lanes { found[lane] = words[Int(places[lane] >> 5)] }
  masks.bitmask_x16(lane => ((found[lane] >> Int(places[lane] & 31)) & 1) == 1)
}
