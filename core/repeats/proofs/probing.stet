// Why a shard's table has one entry for each hash, which linear probing finds.

part of shards

// The bits of an entry that stand for its hash.
spec fn Layout.tag_of(self, entry: u64) -> u64 { entry & ~(@mark() - 1) }

// Whether probing for a tag gets as far as slot `end`.
spec fn Layout.is_path(self, slots: [u64], tag: u64, end: Int) -> Bool {
  home = tag * slots.size / (1 << 64)
  every at in 0..slots.size {
    if (if home <= end { home <= at < end } else { at >= home or at < end }) {
      slots[at] != 0 and @tag_of(slots[at]) != tag
    }
  }
}

spec fn Layout.is_probed(self, slots: [u64]) -> Bool {
  every at in 0..slots.size { slots[at] == 0 or @is_path(slots, @tag_of(slots[at]), at) }
}

spec fn Layout.has_tag(self, slots: [u64], tag: u64) -> Bool {
  any slot in slots { slot != 0 and @tag_of(slot) == tag }
}

// Whether `first` is the entry that the table had for this one's hash, or else is this one, and is
// all that the table has gained.
spec fn Layout.has_inserted(self, entry: u64, first: u64, before: [u64], after: [u64]) -> Bool {
  first != 0
    and @tag_of(first) == @tag_of(entry)
    and after.size == before.size
    and after.has(first)
    and (every at in 0..after.size {
      after[at] == before[at] or before[at] == 0 and after[at] == first
    })
    and (before.has(first) or first == entry and not @has_tag(before, @tag_of(entry)))
}

proof fn path_ends(layout: Layout, entry: u64, at: Int, before: [u64], after: [u64]) {
  spec tag = layout.tag_of(entry)

  require 0 <= at < before.size, layout.is_probed(before), layout.is_path(before, tag, at), tag != 0
  require before[at] == 0 or layout.tag_of(before[at]) == tag
  require after == before.with_item_at(at, if before[at] == 0 { entry } else { before[at] })

  claim layout.is_probed(after) and layout.has_inserted(entry, after[at], before, after)
}

proof fn tags_differ(layout: Layout, a: u64, b: u64) {
  claim ((a ^ b) > layout.mark() - 1) == (layout.tag_of(a) != layout.tag_of(b)) by bits
}

proof fn order_of_entries(layout: Layout, a: u64, b: u64) {
  require layout.tag_of(a) == layout.tag_of(b)

  claim (a < b) == (layout.position_of(a) < layout.position_of(b)) by bits
}

proof fn make_entry(layout: Layout, hash: Residue, offset: u64) {
  require offset < layout.mark()

  claim layout.tag_of(layout.tag_for(hash) | offset) == layout.tag_for(hash) by bits
  claim layout.position_of(layout.tag_for(hash) | offset) == offset by bits
  claim layout.tag_for(hash) != 0 by bits
}

proof fn move_entry(layout: Layout, entry: u64, distance: Size) {
  require layout.position_of(entry) + distance < layout.mark()

  claim layout.tag_of(entry +% u64(distance)) == layout.tag_of(entry) by bits
  claim layout.position_of(entry +% u64(distance)) == layout.position_of(entry) + distance by bits
}

proof fn unpack_link(layout: Layout, offset: u64, source: u64) {
  require offset < 1 << (64 - layout.position_bits), source < layout.mark()

  claim layout.link(offset, source) >> layout.position_bits == offset by bits
  claim layout.position_of(layout.link(offset, source)) == source by bits
}

// Probing ends because the table is never full.
spec fn count_empty(slots: [u64]) -> Int { slots.count(slot => slot == 0) }
