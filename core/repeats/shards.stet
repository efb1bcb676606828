// Finds where each of millions of hashes first occurred, on all cores.
//
// One table of them all would miss the cache at every lookup. So each region of the buffer deals
// its hashes out to shards, and each shard then reads its share from every region, in order, into a
// table that fits in a core's cache.

part proofs/dealing, proofs/lookup, proofs/probing

import parallel
import ../bits { Bits }
import ../field { Residue }
import ../window { Track }

// A shard's table has two slots of 8 bytes for each of about this many hashes.
const shard_size = 40_000

// With more, dealing would be what misses the cache.
const most_shards = 1024

// How a search's entries are laid out.
pub type Layout {
  // The low bits of an entry are a position, and the others stand for its hash. Different hashes
  // that agree in those bits and in their shard are taken to be equal.
  position_bits: Int where 1 <= it <= 57,
  shard_count: Int where 1 <= it <= most_shards,
  pub readonly region_size: Size,
}

pub fn Layout.new(buffer_size: Size, region_size: Size, hash_count: Size) -> Layout {
  require region_size <= largest_region(buffer_size)

  claim result.region_size == region_size and result.fits(buffer_size)

  wanted = min(hash_count / shard_size, most_shards - 1)
  Layout {
    position_bits: position_bits(buffer_size),
    shard_count: 1 << u64(wanted).bit_width(),
    region_size,
  }
}

// Whether an entry has room for any position in such a buffer, and a link for any offset beside it.
pub spec fn Layout.fits(self, buffer_size: Int) -> Bool {
  buffer_size <= @mark() and 2 * @region_size <= 1 << (64 - @position_bits)
}

fn position_bits(buffer_size: Size) -> Int { max(u64(buffer_size).bit_width(), 1) }

// An offset of up to twice this has to fit in a u32, and in a u64 beside a position.
pub fn largest_region(buffer_size: Size) -> Size { 1 << min(63 - position_bits(buffer_size), 31) }

// Items in numbered piles.
pub type Piles { items: List<u64> = [], cuts: List<Size> = [0] }

inline fn Piles.pile(self, number: Size) -> [u64] { @items[@cuts[number]..@cuts[number + 1]] }

// The positions whose hashes a region looks up: these offsets from its start.
pub spec data Ask { track: Track, start: Int, offsets: Bits }

// Whether each shard's pile has the entries that belong there, in order of offset.
pub spec fn Layout.has_dealt(self, ask: Ask, piles: Piles) -> Bool {
  every shard in 0..@shard_count {
    piles.items_of(shard) == @share(ask, shard, ask.offsets.size)
  }
}

// Puts a region's hashes in a pile for each shard. There's one for each of the offsets.
pub fn Layout.deal(self, hashes: [Residue], offsets: Bits, ask: ProofOnly<Ask>) -> Piles {
  proved require identical(ask.offsets, offsets) and ask.has_hashes(hashes)

  claim @has_dealt(ask, result)

  var cuts = @starts_of_piles(hashes)

  // One bit is always set, so that no entry is 0.
  mark = u64(1) << @position_bits
  var items = List.filled(hashes.size, u64(0))
  offsets.each((i, offset) => {
    invariant @is_dealing(ask, hashes, i, cuts, items)

    hash = hashes[i]
    spec (cuts_before, items_before) = (cuts, items)
    edit next = cuts[@shard_of(hash) + 1]
    items[next] = (field.scramble(hash) & ~(mark - 1)) | mark | u64(offset)
    next += 1
    proof deal_one(self, ask, hashes, offset, cuts_before, items_before, cuts, items)
  })

  piles = Piles { items, cuts }
  proof all_are_dealt(self, ask, hashes, piles)
  piles
}

inline fn Layout.shard_of(self, hash: Residue) -> Size {
  claim result < @shard_count

  Int(hash & u64(@shard_count - 1))
}

// Item shard + 1 is where that shard's pile starts. Dealing moves it on to where the pile ends.
fn Layout.starts_of_piles(self, hashes: [Residue]) -> List<Size> {
  claim result.size == @shard_count + 2 and result[0] == 0
  claim every shard in 0..@shard_count { result[shard + 1] == @count_before(hashes, shard) }

  var cuts = List<Size>.filled(@shard_count + 2, 0)
  for done, hash in hashes {
    invariant cuts[0] == 0 and cuts[1] == 0
    invariant every shard in 0..@shard_count { cuts[shard + 2] == @count_in(hashes, shard, done) }

    cuts[@shard_of(hash) + 2] += 1
  }

  for at in 2..cuts.size {
    invariant cuts[0] == 0 and every i in 1..at { cuts[i] == @count_before(hashes, i - 1) }

    cuts[at] += cuts[at - 1]
  }

  cuts
}

// All that the regions look up in one round. Region k asks about asked[k], from k * region_size on.
pub spec data Lookup { layout: Layout, track: Track, asked: [Bits] }

pub spec fn Lookup.start_of(self, region: Int) -> Int { region * @layout.region_size }

pub spec fn Lookup.asks(self, region: Int, at: Int) -> Bool {
  0 <= region < @asked.size and @asked[region].holds(at - @start_of(region))
}

pub spec fn Lookup.is_asked(self, at: Int) -> Bool {
  any region in 0..@asked.size { @asks(region, at) }
}

// The first position that's asked about, of those whose hashes are taken to be equal to this one's.
pub spec fn Lookup.leader(self, at: Int) -> Int { @first_alike(at, at) }

// Whether the positions fit in entries, and reading the regions in order meets each position before
// any later one. Regions overlap, so that takes an earlier region to ask about all of the overlap
// that comes before its own last position.
pub spec fn Lookup.is_valid(self) -> Bool {
  @layout.fits(@track.bytes.size)
    and (every region in 0..@asked.size {
      @asked[region].size <= 2 * @layout.region_size
        and @start_of(region) + @asked[region].size <= @track.bytes.size
    })
    and every later in 0..@asked.size {
      every region in 0..later { @overlap_well(region, later) }
    }
}

pub spec fn Lookup.overlap_well(self, region: Int, later: Int) -> Bool {
  every high in 0..@track.bytes.size {
    every low in 0..high {
      if @asks(region, high) and @asks(later, low) { @asks(region, low) }
    }
  }
}

// Whether this is what `deal` returned for a region, or none if it asks about nothing.
pub spec fn Lookup.is_dealt(self, region: Int, piles: Piles?) -> Bool {
  0 <= region < @asked.size
    and if piles is some(all) {
      @layout.has_dealt(@ask_of(region), all)
    } else {
      @asked[region].size == 0
    }
}

// For the hashes that occurred earlier, where they first did.
pub type Sources { layout: Layout, shards: List<Piles> }

pub spec fn Sources.answer(self, lookup: Lookup) -> Bool {
  identical(@layout, lookup.layout)
    and @shards.size == @layout.shard_count
    and every shard, piles in @shards { lookup.are_found(shard, piles) }
}

// Takes what `deal` returned for each region, or none for a region without hashes.
pub fn Layout.find_sources(self, take dealt: List<Piles?>, lookup: ProofOnly<Lookup>) -> Sources {
  proved require lookup.is_for(self, dealt)

  claim result.answer(lookup)

  Sources {
    layout: self,
    shards: parallel.filled_by(@shard_count, shard => @search(dealt, shard, lookup)),
  }
}

// Returns a shard's links, in a pile for each region.
fn Layout.search(self, dealt: [Piles?], shard: Size, lookup: ProofOnly<Lookup>) -> Piles {
  proved require lookup.is_for(self, dealt) and shard < @shard_count

  claim lookup.are_found(shard, result)
  claim terminates

  shares = dealt.map(piles => if piles is some(all) { all.pile(shard) } else { [] })
  count = shares.sum(share => share.size)
  var slots = List.filled(2 * count + 1, u64(0))
  var links = List.filled(count + 1, u64(0)), cuts: List<Size> = [0], link_count: Size = 0
  for region, share in shares {
    invariant lookup.is_table(shard, slots) and lookup.has_regions(shard, slots, region)
    invariant count_empty(slots) > count - shares[..region].sum(share => share.size)
    invariant cuts.size == region + 1 and cuts[region] == link_count and link_count <= links.size
    invariant every k in 0..region {
      cuts[k] <= cuts[k + 1] <= link_count
        and lookup.are_links(k, shard, shard + 1, links[cuts[k]..cuts[k + 1]])
    }

    if shares.get(region + 2) is some(later) {
      for at in 0..min(later.size, 256) by 8 { later.prefetch(at) }
    }

    spec (before, first) = (links, link_count)
    prove shares[..region + 1].sum(each => each.size) <= count
    prove lookup.is_dealt(region, dealt[region]) and share == lookup.share_of(region, shard)
    link_count += @look_up(
      share,
      region,
      edit slots,
      edit links[link_count..],
      lookup,
      proof_only(shard),
    )
    prove every k in 0..region { links[cuts[k]..cuts[k + 1]] == before[cuts[k]..cuts[k + 1]] }
    prove links[first..][..link_count - first] == links[first..link_count]
    cuts.push(link_count)
  }

  piles = Piles { items: copy links[..link_count], cuts }
  prove every k in 0..shares.size { piles.items_of(k) == links[piles.cuts[k]..piles.cuts[k + 1]] }

  piles
}

// Adds a region's entries to a table. Writes a link for each whose hash was already there, and
// returns how many it wrote.
fn Layout.look_up(
  self,
  entries: [u64],
  region: Size,
  edit slots: [u64],
  edit links: [u64],
  lookup: ProofOnly<Lookup>,
  shard: ProofOnly<Size>,
) -> Size {
  proved require identical(lookup.layout, self) and lookup.is_valid() and region < lookup.asked.size
  proved require entries == lookup.share_of(region, shard) and count_empty(slots) > entries.size
  proved require lookup.is_table(shard, slots) and lookup.has_regions(shard, slots, region)

  claim lookup.is_table(shard, slots) and lookup.has_regions(shard, slots, region + 1)
  claim count_empty(slots) >= count_empty(old slots) - entries.size
  claim result <= links.size and lookup.are_links(region, shard, shard + 1, links[..result])

  start: Size = region * @region_size
  prove start == lookup.start_of(region)
  var count: Size = 0
  spec var end = 0
  proof share_is_in_order(lookup, region, shard, lookup.asked[region].size)
  for done, relative in entries {
    invariant lookup.is_table(shard, slots) and lookup.has_regions(shard, slots, region)
    invariant end == if done == 0 { 0 } else { @position_of(entries[done - 1]) + 1 }
    invariant lookup.has_offsets(shard, slots, region, end)
    invariant count_empty(slots) >= count_empty(old slots) - done
    invariant count <= links.size and lookup.are_links_below(region, shard, end, links[..count])

    spec (offset, slots_before, written) = (Int(@position_of(relative)), slots, links[..count])
    prove lookup.is_entry(region, shard, relative) and end <= offset
    prove every skipped in end..offset { not lookup.has_entry(region, shard, skipped) }
    entry = relative + u64(start)
    prove @position_of(relative) + start < @mark()
    proof move_entry(self, relative, start)
    first = @insert(entry, edit slots)
    proof first_is_leader(lookup, region, shard, end, offset, entry, first, slots_before, slots)

    // Regions overlap a little, so an entry may meet itself.
    links[count] = @link(@position_of(relative), @position_of(first))
    proof order_of_entries(self, first, entry)
    spec link = links[count]
    count += Int(first < entry)
    prove links[..count] == if first < entry { written + [link] } else { written }
    proof one_more_link(lookup, region, shard, end, offset, link, written, links[..count])
    spec end = offset + 1
  }

  prove every skipped in end..lookup.asked[region].size {
    not lookup.has_entry(region, shard, skipped)
  }

  proof region_is_done(lookup, region, shard, end, slots, links[..count])
  count
}

// Returns the table's entry for the same hash, after adding this one if it had none.
inline fn Layout.insert(self, entry: u64, edit slots: [u64]) -> u64 {
  proved require @is_probed(slots) and @tag_of(entry) != 0 and count_empty(slots) > 0

  claim count_empty(slots) >= count_empty(old slots) - 1
  claim terminates
  claim @is_probed(slots) and @has_inserted(entry, result, old slots, slots)

  position_mask = (u64(1) << @position_bits) - 1
  var at = Int((entry & ~position_mask).mul_high(u64(slots.size)))
  spec empty = slots.find(0) else 0
  while (slots[at] != 0) & ((slots[at] ^ entry) > position_mask) {
    decreases if at <= empty { empty - at } else { empty + slots.size - at }

    proof tags_differ(self, slots[at], entry)
    at = if at + 1 == slots.size { 0 } else { at + 1 }
  }

  first = if slots[at] == 0 { entry } else { slots[at] }
  slots[at] = first
  proof path_ends(self, entry, at, old slots, slots)
  first
}

inline fn Layout.position_of(self, entry: u64) -> u64 { entry & ((u64(1) << @position_bits) - 1) }

// Packs an offset in a region with the position of its source.
inline fn Layout.link(self, offset: u64, source: u64) -> u64 {
  (offset <<% @position_bits) | source
}

// The hash at this offset in a region first occurred at `source` in the buffer.
pub data Link { offset: Size, source: Size }

// A region's links, in order of offset.
pub type Links { position_bits: Int where 1 <= it <= 57, packed: List<u64> }

pub spec fn Links.count(self) -> Int { @packed.size }

pub spec fn Links.offset(self, number: Int) -> Int {
  if 0 <= number < @packed.size { @packed[number] >> @position_bits } else { 0 }
}

pub spec fn Links.source(self, number: Int) -> Int {
  if 0 <= number < @packed.size { @packed[number] & ((u64(1) << @position_bits) - 1) } else { 0 }
}

// Whether there's a link to its leader from each position that the region asks about, unless it's
// its own leader.
pub spec fn Links.answer(self, lookup: Lookup, region: Int) -> Bool {
  start = lookup.start_of(region)
  (every i in 0..@count() {
    lookup.asks(region, start + @offset(i))
      and @source(i) == lookup.leader(start + @offset(i))
      and @source(i) < start + @offset(i)
  })
    and (every j in 0..@count() {
      every i in 0..j { @offset(i) < @offset(j) }
    })
    and every at in 0..lookup.track.bytes.size {
      if lookup.asks(region, at) and lookup.leader(at) < at {
        any i in 0..@count() { start + @offset(i) == at }
      }
    }
}

// The region's offsets are below `size`.
pub fn Sources.links(self, region: Size, size: Size, lookup: ProofOnly<Lookup>) -> Links {
  proved require @answer(lookup) and region < lookup.asked.size

  claim result.answer(lookup, region)

  var packed = List<u64>()
  packed.reserve(@shards.sum(shard => shard.pile(region).size))
  for number, shard in @shards {
    if @shards.get(number + 4) is some(later) { later.pile(region).prefetch(0) }
    spec before = packed
    packed.extend(shard.pile(region))
    proof join_shards(lookup, region, number, before, shard.items_of(region))
  }

  shift = @layout.position_bits
  links = Links {
    position_bits: shift,
    packed: bits.sorted_by_distinct(packed, size, link => Int(link >> shift)),
  }

  proof sorted_links_answer(lookup, region, packed, links)
  links
}

pub inline fn Links.get(self, number: Size) -> Link? {
  claim (result is none) == (number >= @count())
  claim if result is some(link) {
    link.offset == @offset(number) and link.source == @source(number)
  }

  link = try @packed.get(number)
  Link { offset: Int(link >> @position_bits), source: Int(link & ((u64(1) << @position_bits) - 1)) }
}
