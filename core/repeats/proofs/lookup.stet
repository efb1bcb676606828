// Why each position that's asked about is linked to its leader.

part of shards

spec fn Lookup.tag_at(self, at: Int) -> u64 {
  opaque
  @layout.tag_for(@track.hash_at(at))
}

spec fn Lookup.shard_at(self, at: Int) -> Int {
  opaque

  claim 0 <= result < @layout.shard_count

  @layout.shard_of(@track.hash_at(at))
}

spec fn Lookup.are_alike(self, first: Int, second: Int) -> Bool {
  @tag_at(first) == @tag_at(second) and @shard_at(first) == @shard_at(second)
}

// The first position below `end` that's asked about and is like this one, or else `end`.
spec fn Lookup.first_alike(self, at: Int, end: Int) -> Int {
  opaque

  decreases end

  claim min(0, end) <= result <= end
  claim result == end or @is_asked(result) and @are_alike(result, at)
  claim every other in 0..result { not (@is_asked(other) and @are_alike(other, at)) }

  if end <= 0 { return end }
  earlier = @first_alike(at, end - 1)
  if earlier < end - 1 or @is_asked(end - 1) and @are_alike(end - 1, at) { earlier } else { end }
}

proof fn alike_share_leader(lookup: Lookup, first: Int, second: Int) {
  require first >= 0,
    second >= 0,
    lookup.is_asked(first),
    lookup.is_asked(second),
    lookup.are_alike(first, second)

  claim lookup.leader(first) == lookup.leader(second)
}

// Positions with the same hash have the same leader, which is no later than either.
pub proof fn same_hash_same_leader(lookup: Lookup, first: Int, second: Int) {
  require first >= 0, second >= 0, lookup.is_asked(first), lookup.is_asked(second)
  require lookup.track.hash_at(first) == lookup.track.hash_at(second)

  claim lookup.leader(first) == lookup.leader(second) and lookup.leader(first) <= first
}

pub spec fn Lookup.ask_of(self, region: Int) -> Ask {
  require 0 <= region < @asked.size

  Ask { track: @track, start: @start_of(region), offsets: @asked[region] }
}

spec fn Lookup.share_of(self, region: Int, shard: Int) -> [u64] {
  if 0 <= region < @asked.size {
    @layout.share(@ask_of(region), shard, @asked[region].size)
  } else {
    []
  }
}

pub spec fn Lookup.is_for(self, layout: Layout, dealt: [Piles?]) -> Bool {
  identical(@layout, layout)
    and @is_valid()
    and dealt.size == @asked.size
    and every region, piles in dealt { @is_dealt(region, piles) }
}

// Whether a region has an entry for this offset in the shard.
spec fn Lookup.has_entry(self, region: Int, shard: Int, offset: Int) -> Bool {
  @asks(region, @start_of(region) + offset) and @shard_at(@start_of(region) + offset) == shard
}

spec fn Lookup.is_entry(self, region: Int, shard: Int, entry: u64) -> Bool {
  offset = @layout.position_of(entry)
  @has_entry(region, shard, offset)
    and @start_of(region) + offset < @layout.mark()
    and @layout.tag_of(entry) == @tag_at(@start_of(region) + offset)
    and @layout.tag_of(entry) != 0
}

proof fn share_is_in_order(lookup: Lookup, region: Int, shard: Int, end: Int) {
  spec layout = lookup.layout
  spec share = layout.share(lookup.ask_of(region), shard, end)

  require lookup.is_valid(), 0 <= region < lookup.asked.size, 0 <= end <= lookup.asked[region].size
  decreases end

  claim every entry in share {
    lookup.is_entry(region, shard, entry) and layout.position_of(entry) < end
  }

  claim every j in 0..share.size {
    every i in 0..j { layout.position_of(share[i]) < layout.position_of(share[j]) }
  }

  claim every offset in 0..end {
    if lookup.has_entry(region, shard, offset) {
      any entry in share { layout.position_of(entry) == offset }
    }
  }

  if end > 0 {
    at = lookup.start_of(region) + end - 1
    share_is_in_order(lookup, region, shard, end - 1)
    unfold lookup.shard_at(at)
    if lookup.has_entry(region, shard, end - 1) {
      make_entry(layout, lookup.track.hash_at(at), u64(end - 1))
    }
  }
}

// Whether a slot has the entry of a position that's its own leader.
spec fn Lookup.is_leading(self, shard: Int, slot: u64) -> Bool {
  at = @layout.position_of(slot)
  @is_asked(at)
    and @shard_at(at) == shard
    and @tag_at(at) == @layout.tag_of(slot)
    and @leader(at) == at
}

spec fn Lookup.is_table(self, shard: Int, slots: [u64]) -> Bool {
  @layout.is_probed(slots) and every slot in slots { slot == 0 or @is_leading(shard, slot) }
}

// Whether the table has the hash of each of a region's offsets below `end`.
spec fn Lookup.has_offsets(self, shard: Int, slots: [u64], region: Int, end: Int) -> Bool {
  every offset in 0..end {
    if @has_entry(region, shard, offset) {
      @layout.has_tag(slots, @tag_at(@start_of(region) + offset))
    }
  }
}

spec fn Lookup.has_regions(self, shard: Int, slots: [u64], count: Int) -> Bool {
  every region in 0..min(count, @asked.size) {
    @has_offsets(shard, slots, region, @asked[region].size)
  }
}

// A position that comes before the one in hand has been read already, whichever region asks about
// it.
proof fn earlier_is_in_table(
  lookup: Lookup,
  region: Int,
  shard: Int,
  offset: Int,
  slots: [u64],
  earlier: Int,
) {
  require lookup.is_valid(), lookup.has_entry(region, shard, offset)
  require lookup.has_regions(shard, slots, region), lookup.has_offsets(shard, slots, region, offset)
  require 0 <= earlier < lookup.start_of(region) + offset,
    lookup.is_asked(earlier),
    lookup.shard_at(earlier) == shard

  claim lookup.layout.has_tag(slots, lookup.tag_at(earlier))
}

proof fn first_is_leader(
  lookup: Lookup,
  region: Int,
  shard: Int,
  end: Int,
  offset: Int,
  entry: u64,
  first: u64,
  before: [u64],
  after: [u64],
) {
  spec layout = lookup.layout
  spec at = lookup.start_of(region) + offset

  require lookup.is_valid(), lookup.has_entry(region, shard, offset)
  require layout.position_of(entry) == at, layout.tag_of(entry) == lookup.tag_at(at)
  require lookup.is_table(shard, before), lookup.has_regions(shard, before, region)
  require lookup.has_offsets(shard, before, region, end),
    every skipped in end..offset { not lookup.has_entry(region, shard, skipped) }
  require layout.is_probed(after), layout.has_inserted(entry, first, before, after)

  claim layout.position_of(first) == lookup.leader(at)
  claim lookup.is_table(shard, after) and lookup.has_regions(shard, after, region)
  claim lookup.has_offsets(shard, after, region, offset + 1)

  if before.has(first) {
    prove lookup.is_leading(shard, first)
    alike_share_leader(lookup, layout.position_of(first), at)
  } else {
    if lookup.leader(at) < at {
      earlier_is_in_table(lookup, region, shard, offset, before, lookup.leader(at))
    }
  }

  prove every tag: u64 {
    if layout.has_tag(before, tag) { layout.has_tag(after, tag) }
  }
}

spec fn Lookup.offset_of(self, link: u64) -> Int { link >> @layout.position_bits }

// Whether a link is right, and is from a position in one of the shards from `low` up to `high`.
spec fn Lookup.is_link(self, region: Int, low: Int, high: Int, link: u64) -> Bool {
  at = @start_of(region) + @offset_of(link)
  @asks(region, at)
    and low <= @shard_at(at) < high
    and @layout.position_of(link) == @leader(at)
    and @leader(at) < at
}

spec fn Lookup.needs_link(self, region: Int, low: Int, high: Int, offset: Int) -> Bool {
  at = @start_of(region) + offset
  @asks(region, at) and low <= @shard_at(at) < high and @leader(at) < at
}

spec fn Lookup.are_distinct(self, links: [u64]) -> Bool {
  every j in 0..links.size {
    every i in 0..j { @offset_of(links[i]) != @offset_of(links[j]) }
  }
}

spec fn Lookup.has_links(self, region: Int, low: Int, high: Int, end: Int, links: [u64]) -> Bool {
  (every link in links { @is_link(region, low, high, link) and @offset_of(link) < end })
    and @are_distinct(links)
    and every offset in 0..end {
      if @needs_link(region, low, high, offset) {
        any link in links { @offset_of(link) == offset }
      }
    }
}

spec fn Lookup.are_links_below(self, region: Int, shard: Int, end: Int, links: [u64]) -> Bool {
  @has_links(region, shard, shard + 1, end, links)
}

// Whether these are all of a region's links from some shards, once each.
spec fn Lookup.are_links(self, region: Int, low: Int, high: Int, links: [u64]) -> Bool {
  0 <= region < @asked.size and @has_links(region, low, high, @asked[region].size, links)
}

spec fn Lookup.are_found(self, shard: Int, piles: Piles) -> Bool {
  every region in 0..@asked.size { @are_links(region, shard, shard + 1, piles.items_of(region)) }
}

proof fn one_more_link(
  lookup: Lookup,
  region: Int,
  shard: Int,
  end: Int,
  offset: Int,
  link: u64,
  before: [u64],
  after: [u64],
) {
  spec at = lookup.start_of(region) + offset

  require lookup.is_valid(),
    lookup.has_entry(region, shard, offset),
    0 <= end <= offset,
    0 <= lookup.leader(at) < lookup.layout.mark()
  require lookup.are_links_below(region, shard, end, before),
    every skipped in end..offset { not lookup.has_entry(region, shard, skipped) }
  require link == lookup.layout.link(u64(offset), u64(lookup.leader(at)))
  require after == if lookup.leader(at) < at { before + [link] } else { before }

  claim lookup.are_links_below(region, shard, offset + 1, after)

  unpack_link(lookup.layout, u64(offset), u64(lookup.leader(at)))
}

proof fn region_is_done(
  lookup: Lookup,
  region: Int,
  shard: Int,
  end: Int,
  slots: [u64],
  links: [u64],
) {
  require 0 <= region < lookup.asked.size,
    every skipped in end..lookup.asked[region].size { not lookup.has_entry(region, shard, skipped) }
  require lookup.has_regions(shard, slots, region), lookup.has_offsets(shard, slots, region, end)
  require lookup.are_links_below(region, shard, end, links)

  claim lookup.has_regions(shard, slots, region + 1)
    and lookup.are_links(region, shard, shard + 1, links)
}

proof fn join_shards(lookup: Lookup, region: Int, shard: Int, front: [u64], back: [u64]) {
  require shard >= 0,
    lookup.are_links(region, 0, shard, front),
    lookup.are_links(region, shard, shard + 1, back)

  claim lookup.are_links(region, 0, shard + 1, front + back)
}

proof fn sorted_links_answer(lookup: Lookup, region: Int, unsorted: [u64], links: Links) {
  require lookup.are_links(region, 0, lookup.layout.shard_count, unsorted),
    links.position_bits == lookup.layout.position_bits
  require every link in unsorted { links.packed.has(link) }
  require every link in links.packed { unsorted.has(link) }
  require every j in 0..links.packed.size {
    every i in 0..j {
      lookup.offset_of(links.packed[i]) < lookup.offset_of(links.packed[j])
    }
  }

  claim links.answer(lookup, region)

  prove every at in 0..lookup.track.bytes.size {
    if lookup.asks(region, at) and lookup.leader(at) < at {
      any i in 0..links.count() { lookup.start_of(region) + links.offset(i) == at }
    }
  } by {
    prove any link in links.packed { lookup.offset_of(link) == at - lookup.start_of(region) }
  }
}
