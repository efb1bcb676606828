// Why dealing puts each entry in its shard's pile. It's a counting sort.

part of shards

spec fn Layout.mark(self) -> u64 { u64(1) << @position_bits }

// What an entry keeps of a hash.
spec fn Layout.tag_for(self, hash: Residue) -> u64 {
  (field.scramble(hash) & ~(@mark() - 1)) | @mark()
}

spec fn Layout.entry_for(self, ask: Ask, offset: Int) -> u64 {
  require 0 <= offset < 1 << 56

  @tag_for(ask.track.hash_at(ask.start + offset)) | u64(offset)
}

spec fn Piles.items_of(self, number: Int) -> [u64] {
  if number < 0 or number + 1 >= @cuts.size { return [] }
  if @cuts[number] <= @cuts[number + 1] <= @items.size {
    @items[@cuts[number]..@cuts[number + 1]]
  } else {
    []
  }
}

// Whether these are the hashes at the offsets, in order.
pub spec fn Ask.has_hashes(self, hashes: [Residue]) -> Bool {
  hashes.size == @offsets.rank(@offsets.size) and every offset in 0..@offsets.size {
    if @offsets.holds(offset) {
      @offsets.rank(offset) < hashes.size
        and hashes[@offsets.rank(offset)] == @track.hash_at(@start + offset)
    }
  }
}

spec fn Layout.belongs(self, ask: Ask, shard: Int, offset: Int) -> Bool {
  ask.offsets.holds(offset) and @shard_of(ask.track.hash_at(ask.start + offset)) == shard
}

// A shard's entries, of those whose offsets are below `end`.
spec fn Layout.share(self, ask: Ask, shard: Int, end: Int) -> [u64] {
  decreases end

  if end <= 0 { return [] }
  earlier = @share(ask, shard, end - 1)
  if @belongs(ask, shard, end - 1) { earlier + [@entry_for(ask, end - 1)] } else { earlier }
}

// How many of the first hashes are for this shard.
spec fn Layout.count_in(self, hashes: [Residue], shard: Int, end: Int) -> Int {
  decreases end

  claim result >= 0

  if end <= 0 or end > hashes.size { return 0 }
  @count_in(hashes, shard, end - 1) + if @shard_of(hashes[end - 1]) == shard { 1 } else { 0 }
}

spec fn Layout.count_before(self, hashes: [Residue], shard: Int) -> Int {
  decreases shard

  claim result >= 0

  if shard <= 0 {
    0
  } else {
    @count_before(hashes, shard - 1) + @count_in(hashes, shard - 1, hashes.size)
  }
}

proof fn piles_are_apart(layout: Layout, hashes: [Residue], low: Int, high: Int, done: Int) {
  require 0 <= low < high, 0 <= done <= hashes.size
  decreases high

  claim layout.count_before(hashes, low) + layout.count_in(hashes, low, done)
    <= layout.count_before(hashes, high)

  if low + 1 < high { piles_are_apart(layout, hashes, low, high - 1, done) }
}

// The first offset that comes after this many members.
spec fn Ask.end_of(self, count: Int) -> Int {
  if 0 < count <= @offsets.rank(@offsets.size) {
    bits.member_at(@offsets, count - 1, @offsets.size) + 1
  } else {
    0
  }
}

// Whether the first `done` hashes have been dealt to a shard.
spec fn Layout.is_filling(
  self,
  ask: Ask,
  hashes: [Residue],
  done: Int,
  shard: Int,
  next: Int,
  items: [u64],
) -> Bool {
  first = @count_before(hashes, shard)
  next == first + @count_in(hashes, shard, done)
    and (next == first or next <= items.size)
    and (if next == first { [] } else { items[first..next] })
      == @share(ask, shard, ask.end_of(done))
}

spec fn Layout.is_dealing(
  self,
  ask: Ask,
  hashes: [Residue],
  done: Int,
  cuts: [Size],
  items: [u64],
) -> Bool {
  cuts.size == @shard_count + 2 and cuts[0] == 0 and every shard in 0..@shard_count {
    @is_filling(ask, hashes, done, shard, cuts[shard + 1], items)
  }
}

// Offsets that aren't asked about add nothing to a share.
proof fn share_is_flat(layout: Layout, ask: Ask, shard: Int, low: Int, high: Int) {
  require 0 <= low <= high, ask.offsets.rank(low) == ask.offsets.rank(high)
  decreases high

  claim layout.share(ask, shard, low) == layout.share(ask, shard, high)

  if low < high { share_is_flat(layout, ask, shard, low, high - 1) }
}

proof fn share_by_rank(layout: Layout, ask: Ask, shard: Int, end: Int) {
  require 0 <= end <= ask.offsets.size

  claim layout.share(ask, shard, ask.end_of(ask.offsets.rank(end))) == layout.share(ask, shard, end)

  other = ask.end_of(ask.offsets.rank(end))
  share_is_flat(layout, ask, shard, min(other, end), max(other, end))
}

proof fn deal_one(
  layout: Layout,
  ask: Ask,
  hashes: [Residue],
  offset: Int,
  cuts: [Size],
  items: [u64],
  new_cuts: [Size],
  new_items: [u64],
) {
  spec done = ask.offsets.rank(offset)
  spec own = layout.shard_of(ask.track.hash_at(ask.start + offset))

  require ask.has_hashes(hashes),
    ask.offsets.holds(offset),
    layout.is_dealing(ask, hashes, done, cuts, items)
  require cuts[own + 1] < items.size,
    new_items == items.with_item_at(cuts[own + 1], layout.entry_for(ask, offset))
  require new_cuts.size == cuts.size,
    every i in 0..cuts.size {
      new_cuts[i] == cuts[i] + if i == own + 1 { 1 } else { 0 }
    }

  claim layout.is_dealing(ask, hashes, done + 1, new_cuts, new_items)

  prove every shard in 0..layout.shard_count {
    layout.is_filling(ask, hashes, done + 1, shard, new_cuts[shard + 1], new_items)
  } by {
    share_by_rank(layout, ask, shard, offset + 1)
    if shard != own {
      piles_are_apart(layout, hashes, min(shard, own), max(shard, own), done + 1)
    }
  }
}

proof fn all_are_dealt(layout: Layout, ask: Ask, hashes: [Residue], piles: Piles) {
  require ask.has_hashes(hashes),
    layout.is_dealing(ask, hashes, hashes.size, piles.cuts, piles.items)

  claim layout.has_dealt(ask, piles)

  prove every shard in 0..layout.shard_count {
    piles.items_of(shard) == layout.share(ask, shard, ask.offsets.size)
  } by {
    share_by_rank(layout, ask, shard, ask.offsets.size)
  }
}
