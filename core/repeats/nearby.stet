// A small cache of a region's anchors, which suggests an earlier copy of one without a lookup in
// the shards. It only glances at the bytes, so a suggestion has to be checked.

import ../bits { Bits }

// A slot is 0 if it's empty. Otherwise its high half is from a glance at an anchor's bytes, and the
// other is the anchor's offset plus 1.
pub type Nearby { slots: List<u64> }

// It takes at most this many bits to choose a slot.
const slot_bits = 12

// An anchor that looks like an earlier one, and the entry that would replace that one's.
pub type Familiar { pub readonly offset: Size, pub readonly earlier: Size, slot: Size, entry: u64 }

// Whether each anchor that's remembered comes before this offset.
pub spec fn Nearby.are_before(self, offset: Int) -> Bool {
  every entry in @slots { u32.wrap(entry) <= offset }
}

// Whether its entry is of an anchor that comes before this offset.
pub spec fn Familiar.is_before(self, offset: Int) -> Bool { u32.wrap(@entry) <= offset }

// Makes an empty cache for the anchors among this many positions.
pub inline fn Nearby.new(position_count: Size) -> Nearby {
  claim result.are_before(0)

  Nearby { slots: List.filled(min(8 * position_count, 1 << slot_bits), u64(0)) }
}

// Remembers each anchor from `from` on, up to the first that looks like one that's remembered.
pub inline fn Nearby.next_familiar(
  edit self,
  bytes: [u8],
  key_size: Size,
  candidates: Bits,
  from: Size,
) -> Familiar? {
  proved require @are_before(from)

  claim if result is some(found) {
    from <= found.offset <= bytes.size
      and found.earlier < found.offset
      and @are_before(found.offset)
      and found.is_before(found.offset + 1)
  }

  candidates.find_map(from, offset => {
    invariant @are_before(offset)

    look = glance(bytes[offset..offset + key_size])
    slot = Int(look.mul_high(u64(@slots.size)))

    // The top bits chose the slot, so they'd hardly tell its anchors apart. It keeps the next 32.
    entry = ((look <<% slot_bits) & ~0xffff_ffff) | u64(offset + 1)
    prove u32.wrap(entry) <= offset + 1 by bits
    if (@slots[slot] ^ entry) >> 32 == 0 and u32.wrap(@slots[slot]) != 0 {
      return Familiar { offset, earlier: Int(u32.wrap(@slots[slot])) - 1, slot, entry }
    }

    @slots[slot] = entry
    none
  })
}

// Remembers an anchor in place of the earlier one that it looked like.
pub inline fn Nearby.replace(edit self, found: Familiar) { @slots[found.slot] = found.entry }

// This is quicker than a hash, and makes the copies that are reported the same under every seed.
inline fn glance(bytes: [u8]) -> u64 {
  if bytes.size < 8 { return bytes.load_le64_padded() *% 0x9e37_79b9_7f4a_7c15 }
  (bytes.load_le64(0) *% 0x9e37_79b9_7f4a_7c15)
    +% (bytes.load_le64((bytes.size - 8) >> 1) *% 0x94d0_49bb_1331_11eb)
    +% (bytes.load_le64(bytes.size - 8) *% 0xbf58_476d_1ce4_e5b9)
}
