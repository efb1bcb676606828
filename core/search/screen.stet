// Rolls a short window along a text, 16 positions at a time, and picks out the places where it may
// see one of a set of keys. A key is the window's hash: a polynomial of its 32-bit words, modulo
// 2^32 so that vectors can compute it.

part proofs/screen

import masks
import cpu/simd
import ../hasher { Hasher }

pub const longest_window = 16

// A lane of a vector holds a 32-bit word, so this is the distance in bytes from each lane to the
// next.
pub const lane_width = 4

const lanes = 16

// The bytes whose positions' results fit in a u64.
const block_size = 64 * lane_width

// Hashes windows of one size.
pub type Keys {
  pub readonly size: Int where 1 <= it <= longest_window,
  factors: [u32; 4],
  kept: [u32; 4],  // The bits of each word that are in the window
}
  claim every k in 0..4 { @kept[k] == low_bytes(@size - lane_width * k) }

// The key of the window at a position. It depends on no byte outside the window.
pub spec fn Keys.at(self, bytes: [u8], at: Int) -> u32 {
  opaque
  if 0 <= at <= bytes.size - @size { @part_of(bytes[at..at + @size], 4) } else { 0 }
}

pub fn Keys.new(hasher: Hasher, size: Size) -> Keys {
  var factors = [u32(0); 4], kept = [u32(0); 4]
  for k in 0..4 {
    factors[k] = u32.wrap(hasher.power(4 - k)) | 1
    kept[k] = u32((1 << (8 * (size - lane_width * k).clamp(0, lane_width))) - 1)
  }

  Keys { size, factors, kept }
}

// Returns the key of the window at the start of these bytes.
pub inline fn Keys.of(self, bytes: [u8]) -> u32 {
  require bytes.size >= @size

  claim result == @at(bytes, 0)

  (low, high) = if bytes.size >= longest_window {
    (bytes.load_le64(0), bytes.load_le64(8))
  } else {
    (bytes.first_items(8).load_le64_padded(), bytes[min(8, bytes.size)..].load_le64_padded())
  }

  prove every j in 0..8 { u8.wrap(low >> (8 * j)) == (bytes.get(j) else 0) }
  prove every j in 0..8 { u8.wrap(high >> (8 * j)) == (bytes.get(8 + j) else 0) }

  var key: u32 = 0
  for k, word in [u32.wrap(low), u32(low >> 32), u32.wrap(high), u32(high >> 32)] {
    proof mask_word(bytes, @size, k, word)
    key = key +% (word & @kept[k]) *% @factors[k]
  }

  key
}

// A set of keys that may also claim a few others. It has a bit for each value of a key's top bits.
pub type Screen { pub readonly keys: Keys, shift: Int where 5 <= it < 32, words: List<u32> }

pub spec fn Screen.passes(self, key: u32) -> Bool { @has_place(key >> @shift) }

spec fn Screen.has_place(self, place: u32) -> Bool {
  place >> 5 < @words.size and has_bit(@words[place >> 5], place & 31)
}

// Whether the hits have every position that gets through, of those that a scan tries below `end`.
pub spec fn Screen.has_hits(self, text: [u8], end: Int, hits: [u32]) -> Bool {
  every at in 0..end {
    if at % lane_width == 0 and @passes(@keys.at(text, at)) {
      any hit in hits { hit == at }
    }
  }
}

// Whether the hits are positions that a scan tries below `end`, in order and once each.
pub spec fn are_rising(hits: [u32], end: Int) -> Bool {
  every j in 0..hits.size {
    hits[j] % lane_width == 0 and hits[j] < end and every i in 0..j { hits[i] < hits[j] }
  }
}

// A screen for this many keys lets through at most one in 32 of the others, unless it would be
// huge. It's made finer than that as long as it fits in a core's first cache.
pub fn Screen.new(keys: Keys, count: Size) -> Screen {
  claim identical(result.keys, keys)

  bits = max(u64(32 * count).bit_width(), min(u64(256 * count).bit_width(), 18)).clamp(6, 30)
  Screen { keys, shift: 32 - bits, words: List.filled(1 << (bits - 5), u32(0)) }
}

pub fn Screen.add(edit self, key: u32) {
  claim @passes(key) and identical(@keys, old @keys)
  claim every other: u32 {
    if (old self).passes(other) { @passes(other) }
  }

  place = key >> @shift
  @words[place >> 5] |= u32(1) << Int(place & 31)
}

// Tries positions 0, 4, 8 and so on, below `end`. Writes those that get through, and returns how
// many.
pub simd fn Screen.scan(self, text: [u8], end: Size, edit hits: [u32]) -> Size {
  require end - 1 + @keys.size <= text.size, hits.size >= end.ceil_div(lane_width)

  claim result <= hits.size and @has_hits(text, end, hits[..result])
  claim are_rising(hits[..result], text.size + lane_width)

  simd.enable_gathers()
  var at: Size = 0, count: Size = 0, passed = [u64(0); 32]
  loop {
    invariant at % lane_width == 0 and count <= hits.size and @has_hits(text, at, hits[..count])
    invariant at <= text.size and are_rising(hits[..count], at)
    decreases text.size - at

    // A branch on each vector's result would often be mispredicted, and only after its slow gather.
    blocks = min(min(end, text.size - longest_window) - at, passed.size * block_size) / block_size
    if blocks <= 0 { break }
    for block in 0..blocks {
      invariant every done in 0..block { @is_mask(text, at + done * block_size, 64, passed[done]) }

      passed[block] = @try_block(text, at + block * block_size)
    }

    spec first = at
    for block, mask in passed[..blocks] {
      invariant at == first + block * block_size
        and count <= hits.size
        and are_rising(hits[..count], at)
      invariant count <= hits.size and @has_hits(text, at, hits[..count])

      write_hits(mask, at, edit hits, edit count)

      at += block_size
    }
  }

  for rest in at..end by lane_width {
    invariant count <= hits.size and @has_hits(text, rest, hits[..count])
    invariant are_rising(hits[..count], min(rest, text.size + lane_width))

    place = @keys.of(text[rest..]) >> @shift
    hits[count] = u32(rest)
    count += Int((@words[place >> 5] >> Int(place & 31)) & 1)
    prove place == @keys.at(text, rest) >> @shift and rest % lane_width == 0
  }

  count
}

// Returns a bit for each of the 64 words from `at` on.
inline fn Screen.try_block(self, text: [u8], at: Size) -> u64 {
  claim @is_mask(text, at, 64, result)

  var mask: u64 = 0
  for k in 0..4 {
    invariant @is_mask(text, at, lanes * k, mask)

    start = at + k * lanes * lane_width
    more = @try_lanes(text[start..])
    prove every lane in 0..lanes {
      @keys.at(text[start..], lane_width * lane) == @keys.at(text, start + lane_width * lane)
    }

    mask |= u64(more) << (lanes * k)
  }

  mask
}

// Writes the position of each word whose bit is set.
inline fn write_hits(mask: u64, at: Size, edit hits: [u32], edit count: Size) {
  proved require count <= hits.size and at % lane_width == 0 and are_rising(hits[..count], at)

  spec before = (old hits)[..old count]
  claim count <= hits.size and before.is_prefix_of(hits[..count])
  claim are_rising(hits[..count], at + block_size)
  claim every bit in 0..64 {
    if has_bit(mask, bit) {
      any hit in hits[..count] { hit == at + lane_width * bit }
    }
  }

  var rest = mask
  while rest != 0 {
    invariant are_rising(hits[..count], at + lane_width * masks.first_set_bit(rest))
    invariant every bit in 0..64 {
      if has_bit(mask, bit) and not has_bit(rest, bit) {
        any hit in hits[..count] { hit == at + lane_width * bit }
      }
    }

    decreases rest

    hits[count] = u32(at + lane_width * masks.first_set_bit(rest))
    count += 1
    rest = masks.clear_first_set_bit(rest)
  }
}

// Returns a bit for each of the first 16 words of the text, which is set if the window there
// passes.
inline fn Screen.try_lanes(self, text: [u8]) -> u16 {
  claim text.size >= lanes * lane_width + longest_window and @is_mask(text, 0, lanes, result)

  var places = [u32(0); lanes], found = [u32(0); lanes]
  bytes = text[..lanes * lane_width + longest_window]
  spec var added = 0
  for k in 0..4 {
    if k > 0 and lane_width * k >= @keys.size { break }
    (kept, factor) = (@keys.kept[k], @keys.factors[k])
    spec added += 1
    for lane in 0..lanes {
      invariant every i in 0..lanes {
        places[i]
          == @keys.part_of(text[lane_width * i..][..@keys.size], if i < lane { k + 1 } else { k })
      }

      spec word = bytes.load_le32(lane_width * (k + lane))

      proof mask_word(text[lane_width * lane..], @keys.size, k, word)
      places[lane] = places[lane] +% (bytes.load_le32(lane_width * (k + lane)) & kept) *% factor
    }
  }

  prove every lane in 0..lanes { places[lane] == @keys.at(text, lane_width * lane) } by {
    padding_adds_nothing(@keys, text[lane_width * lane..][..@keys.size], added)
  }

  words = @words[..]
  for lane in 0..lanes { places[lane] = places[lane] >> @shift }
  for lane in 0..lanes { found[lane] = words[Int(places[lane] >> 5)] }
  masks.bitmask_x16(lane => ((found[lane] >> Int(places[lane] & 31)) & 1) == 1)
}
