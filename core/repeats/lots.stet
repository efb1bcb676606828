// Thins out a set of anchors, such that equal passages keep the same ones.
//
// The bytes at an anchor draw one of 256 lots, by their hash. That has a base of its own, so that
// the copies that are reported are the same under every seed.

import ../bits { Bits }
import ../field { Residue }
import ../hasher { Hasher }
import ../ranges { agree }
import ../window { Track, Window, batch_size }

const lot_count = 256

// Any number that looks random would do.
const base: Residue = 0x0545_f491_4f6c_dd1d

// How many anchors drew each lot.
pub type Tally = [Size; lot_count]

// The lots whose anchors are kept.
pub data Lots { is_kept: [Bool; lot_count] }

// Draws the lot of the `size` bytes at any position.
pub type Drawer { hasher: Hasher, pub readonly size: Size }
  claim @hasher.base == base

// The lot that the `size` bytes at this position draw.
pub spec fn lot_at(bytes: [u8], size: Int, at: Int) -> u8 {
  opaque
  lot_of(Track { base, bytes, size }.hash_at(at))
}

// These bits don't choose a shard or a slot, so even a caller with the same base crowds neither.
inline fn lot_of(hash: Residue) -> u8 { u8.wrap(hash >> 32) }

pub proof fn same_bytes_same_lot(bytes: [u8], size: Int, first: Int, second: Int) {
  require agree(bytes, first, second, size)

  claim lot_at(bytes, size, first) == lot_at(bytes, size, second)
}

// Whether one of the anchors, which are offsets from `origin`, draws this lot.
pub spec fn is_drawn(bytes: [u8], size: Int, origin: Int, anchors: Bits, lot: Int) -> Bool {
  any at in 0..anchors.size {
    anchors.holds(at) and lot_at(bytes, size, origin + at) == lot
  }
}

pub fn Drawer.new(size: Size) -> Drawer {
  claim result.size == size

  Drawer { hasher: Hasher.with_base(base), size }
}

// Counts the anchors that draw each lot.
pub simd fn Drawer.tally(self, bytes: [u8], origin: Size, anchors: Bits) -> Tally {
  claim every lot in 0..lot_count {
    (result[lot] > 0) == is_drawn(bytes, @size, origin, anchors, lot)
  }

  claim terminates

  var tally: Tally = [0; lot_count]
  @each_lot(bytes, origin, anchors, (at, lot) => {
    invariant every each_lot in 0..lot_count {
      (tally[each_lot] > 0) == any n in 0..at {
        anchors.holds(n) and lot_at(bytes, @size, origin + n) == each_lot
      }
    }

    tally[lot] += 1
  })

  tally
}

// Returns the anchors that draw one of these lots.
pub simd fn Drawer.thin(self, bytes: [u8], origin: Size, anchors: Bits, lots: Lots) -> Bits {
  claim result.size == anchors.size and every at in 0..anchors.size {
    result.holds(at) == (anchors.holds(at) and lots.is_kept[lot_at(bytes, @size, origin + at)])
  }

  claim terminates

  var kept = Bits.empty(anchors.size)
  @each_lot(bytes, origin, anchors, (at, lot) => {
    invariant kept.size == anchors.size and every n in 0..anchors.size {
      kept.holds(n)
        == (n < at and anchors.holds(n) and lots.is_kept[lot_at(bytes, @size, origin + n)])
    }

    if lots.is_kept[lot] { kept.add(at) }
  })

  kept
}

// Visits each anchor with its lot. Anchors are only thinned if they're dense, so the window is
// rolled over a whole batch of positions, and only that batch's hashes are stored.
inline fn Drawer.each_lot(self, bytes: [u8], origin: Size, anchors: Bits, visit: fn(Int, u8)) {
  spec track = Track { base, bytes, size: @size }
  var rolling = Window.new(@hasher, bytes, @size), hashes = List<Residue>.filled(batch_size, 0)
  var first: Size = 0, end: Size = 0, at = anchors.next(0, anchors.size)
  while at < anchors.size {
    invariant at <= anchors.size and (at == anchors.size or anchors.holds(at))
    invariant rolling.track() == track and hashes.size == batch_size
    invariant first <= at and end - first <= batch_size
    invariant every n in first..end { track.has(origin + n, hashes[n - first]) }
    decreases anchors.size - at

    if at >= end {
      (first, end) = (at, min(at + batch_size, anchors.size))
      rolling.fill(origin + first, edit hashes[..end - first])
    }

    lot = lot_of(hashes[at - first])
    prove lot == lot_at(bytes, @size, origin + at)
    visit(at, lot)
    at = anchors.next(at + 1, anchors.size)
  }
}

// Whether a lot that was drawn is kept, if any was.
pub spec fn Lots.has_some_of(self, tallies: [Tally]) -> Bool {
  (any lot in 0..lot_count {
    @is_kept[lot] and any tally in tallies { tally[lot] > 0 }
  })
    or every tally in tallies {
      every lot in 0..lot_count { tally[lot] == 0 }
    }
}

// Keeps as many lots as there's room for, and at least one that was drawn. Those with the most
// anchors come last, since they're mostly the same blank bytes, and looking them up settles little.
pub fn Lots.choose(tallies: [Tally], room: Size) -> Lots {
  claim result.has_some_of(tallies)

  var counts: Tally = [0; lot_count]
  for done, tally in tallies {
    invariant every lot in 0..lot_count {
      (counts[lot] > 0) == any k in 0..done { tallies[k][lot] > 0 }
    }

    for lot in 0..lot_count { counts[lot] += tally[lot] }
  }

  var order = List<Size>.filled_by(lot_count, lot => lot)
  order.sort_by_int(lot => counts[lot])
  var is_kept = [false; lot_count], total = 0
  for done, lot in order {
    invariant if total > 0 {
      any kept in 0..lot_count { is_kept[kept] and counts[kept] > 0 }
    } else {
      total == 0 and every i in 0..done { counts[order[i]] == 0 }
    }

    if total > 0 and total + counts[lot] > room { break }
    is_kept[lot] = true
    total += counts[lot]
  }

  Lots { is_kept }
}
