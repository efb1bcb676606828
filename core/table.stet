// A map from hashes to numbers, for looking up every window of a buffer. Nearly all of those
// lookups miss, so a Bloom filter that's small enough to stay in the cache turns them away first.

import ./field { Residue }
import ./window { batch_size }

// No hash is this large.
const vacant: u64 = field.prime

type Slot { hash: u64, value: Size }

// The slots are probed linearly, and a table never grows.
pub type Table { slots: List<Slot>, filter: List<u64>, room: Size }

// Makes a table for up to this many different hashes.
pub fn Table.new(room: Size) -> Table {
  Table {
    slots: List.filled(room + room / 2 + 1, Slot { hash: vacant, value: 0 }),
    filter: List.filled(room / 2 + 64, u64(0)),
    room,
  }
}

// Returns the hash's value, after giving it this one if it had none.
pub fn Table.get_or_insert(edit self, hash: Residue, value: Size) -> Size {
  edit slot = @slots[@slot_of(hash)]
  if slot.hash == vacant {
    if @room == 0 { panic("a table was given more hashes than it was made for") }
    @room -= 1
    slot = Slot { hash, value }
    @filter[place(hash, @filter.size)] |= filter_bits(hash)
  }

  slot.value
}

// Returns the value itself, so that the caller can change it.
pub fn Table.get(self, hash: Residue) -> edit Size? {
  edit slot = @slots[@slot_of(hash)]
  if slot.hash == vacant { none } else { slot.value }
}

// Starts to load what a later call with this hash will need.
pub inline fn Table.prefetch(self, hash: Residue) {
  @slots.prefetch(place(hash, @slots.size))
  @filter.prefetch(place(hash, @filter.size))
}

// Lists the positions of the hashes that may be in the table, in order, and returns how many there
// are. It includes all that are in it, and about one in 150 of the others.
pub fn Table.screen(self, hashes: [Residue], edit positions: [u16]) -> Size {
  require hashes.size <= positions.size <= batch_size

  // With no branch to mispredict, many of the filter's cache misses can be waited for at once.
  filter = @filter[..]
  var count: Size = 0
  for i, hash in hashes {
    bits = filter_bits(hash)
    positions[count] = u16(i)
    count += Int((filter[place(hash, filter.size)] & bits) == bits)
  }

  for i in positions[..count] { @slots.prefetch(place(hashes[i], @slots.size)) }
  count
}

// Returns the slot that has the hash, or else the vacant one where it belongs.
inline fn Table.slot_of(self, hash: Residue) -> Size {
  var at = place(hash, @slots.size)
  while @slots[at].hash != hash and @slots[at].hash != vacant {
    at = if at + 1 == @slots.size { 0 } else { at + 1 }
  }

  at
}

// Windows that differ only in their last byte have nearly the same hash, so it's scrambled first.
inline fn scramble(hash: Residue) -> u64 { hash *% 0x9e37_79b9_7f4a_7c15 }

inline fn place(hash: Residue, count: Size) -> Size { Int(scramble(hash).mul_high(u64(count))) }

inline fn filter_bits(hash: Residue) -> u64 {
  (u64(1) << Int(hash & 63)) | (u64(1) << Int((hash >> 6) & 63))
}
