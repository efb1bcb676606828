// Finds where each of millions of hashes first occurred, on all cores.
//
// One table of them all would miss the cache at every lookup. So each region of the buffer deals
// its hashes out to shards, and each shard then reads its share from every region, in order, into a
// table that fits in a core's cache.

part proofs/dealing

import parallel
import ./bits { Bits }
import ./field { Residue }
import ./window { Track }

// A shard's table has two slots of 8 bytes for each of about this many hashes.
const shard_size = 40_000

// With more, dealing would be what misses the cache.
const most_shards = 1024

// How a search's entries are laid out.
pub type Layout {
  // The low bits of an entry are a position, and the others stand for its hash. Different hashes
  // that agree in those bits and in their shard are taken to be equal.
  position_bits: Int where 1 <= it <= 57,
  shard_count: Int where 1 <= it <= most_shards,
  pub readonly region_size: Size,
}

pub fn Layout.new(buffer_size: Size, region_size: Size, hash_count: Size) -> Layout {
  require region_size <= largest_region(buffer_size)

  claim result.region_size == region_size and result.fits(buffer_size)

  proof positions_fit(u64(buffer_size))
  wanted = min(hash_count / shard_size, most_shards - 1)
  Layout {
    position_bits: position_bits(buffer_size),
    shard_count: 1 << u64(wanted).bit_width(),
    region_size,
  }
}

// Whether an entry has room for any position in such a buffer, and a link for any offset beside it.
pub spec fn Layout.fits(self, buffer_size: Int) -> Bool {
  buffer_size <= @mark() and 2 * @region_size <= 1 << (64 - @position_bits)
}

fn position_bits(buffer_size: Size) -> Int { max(u64(buffer_size).bit_width(), 1) }

// An offset of up to twice this has to fit in a u32, and in a u64 beside a position.
pub fn largest_region(buffer_size: Size) -> Size { 1 << min(63 - position_bits(buffer_size), 31) }

// Items in numbered groups.
pub type Groups { items: List<u64> = [], cuts: List<Size> = [0] }

inline fn Groups.group(self, number: Size) -> [u64] { @items[@cuts[number]..@cuts[number + 1]] }

// The positions whose hashes a region looks up: these offsets from its start.
pub spec data Ask { track: Track, start: Int, offsets: Bits }

// Whether each shard's group has the entries that belong there, in order of offset.
pub spec fn Layout.has_dealt(self, ask: Ask, groups: Groups) -> Bool {
  every shard in 0..@shard_count {
    groups.items_of(shard) == @share(ask, shard, ask.offsets.size)
  }
}

// Groups a region's hashes by shard. There's one for each of the offsets.
pub fn Layout.deal(self, hashes: [Residue], offsets: Bits, ask: ProofOnly<Ask>) -> Groups {
  proved require identical(ask.offsets, offsets) and ask.has_hashes(hashes)

  claim @has_dealt(ask, result)

  var cuts = @starts_of_groups(hashes)

  // One bit is always set, so that no entry is 0.
  mark = u64(1) << @position_bits
  var items = List.filled(hashes.size, u64(0))
  offsets.each((i, offset) => {
    invariant @is_dealing(ask, hashes, i, cuts, items)

    hash = hashes[i]
    spec (cuts_before, items_before) = (cuts, items)
    edit next = cuts[@shard_of(hash) + 1]
    items[next] = (field.scramble(hash) & ~(mark - 1)) | mark | u64(offset)
    next += 1
    proof deal_one(self, ask, hashes, offset, cuts_before, items_before, cuts, items)
  })

  groups = Groups { items, cuts }
  proof all_are_dealt(self, ask, hashes, groups)
  groups
}

inline fn Layout.shard_of(self, hash: Residue) -> Size {
  claim result < @shard_count

  Int(hash & u64(@shard_count - 1))
}

// Item shard + 1 is where that shard's group starts. Dealing moves it on to where the group ends.
fn Layout.starts_of_groups(self, hashes: [Residue]) -> List<Size> {
  claim result.size == @shard_count + 2 and result[0] == 0
  claim every shard in 0..@shard_count { result[shard + 1] == @count_before(hashes, shard) }

  var cuts = List<Size>.filled(@shard_count + 2, 0)
  for done, hash in hashes {
    invariant cuts[0] == 0 and cuts[1] == 0
    invariant every shard in 0..@shard_count { cuts[shard + 2] == @count_in(hashes, shard, done) }

    cuts[@shard_of(hash) + 2] += 1
  }

  for at in 2..cuts.size {
    invariant cuts[0] == 0 and every i in 1..at { cuts[i] == @count_before(hashes, i - 1) }
    invariant every i in at..cuts.size { cuts[i] == @count_in(hashes, i - 2, hashes.size) }

    cuts[at] += cuts[at - 1]
  }

  cuts
}

// For the hashes that occurred earlier, where they first did.
pub type Sources { layout: Layout, shards: List<Groups> }

// Takes what `deal` returned for each region, or none for a region without hashes.
pub fn Layout.find_sources(self, take dealt: List<Groups?>) -> Sources {
  Sources { layout: self, shards: parallel.filled_by(@shard_count, shard => @search(dealt, shard)) }
}

// Returns a shard's links, grouped by region.
fn Layout.search(self, dealt: [Groups?], shard: Size) -> Groups {
  shares = dealt.map(groups => if groups is some(all) { all.group(shard) } else { [] })
  count = shares.sum(share => share.size)
  var slots = List.filled(2 * count + 1, u64(0))
  var links = Groups { items: List.filled(count + 1, u64(0)) }, link_count: Size = 0
  for region, share in shares {
    if shares.get(region + 2) is some(later) {
      for at in 0..min(later.size, 256) by 8 { later.prefetch(at) }
    }

    link_count += @look_up(share, region * @region_size, edit slots, edit links.items[link_count..])
    links.cuts.push(link_count)
  }

  Groups { items: copy links.items[..link_count], cuts: take links.cuts }
}

// Adds a region's entries to a table. Writes a link for each whose hash was already there, and
// returns how many it wrote.
fn Layout.look_up(self, entries: [u64], start: Size, edit slots: [u64], edit links: [u64]) -> Size {
  position_mask = (u64(1) << @position_bits) - 1
  var count: Size = 0
  for relative in entries {
    entry = relative + u64(start)
    var at = Int((entry & ~position_mask).mul_high(u64(slots.size)))
    while (slots[at] != 0) & ((slots[at] ^ entry) > position_mask) {
      at = if at + 1 == slots.size { 0 } else { at + 1 }
    }

    // Regions overlap a little, so an entry may meet itself.
    first = if slots[at] == 0 { entry } else { slots[at] }
    slots[at] = first
    links[count] = ((relative & position_mask) <<% @position_bits) | (first & position_mask)
    count += Int(first < entry)
  }

  count
}

// The hash at this offset in a region first occurred at `source` in the buffer.
pub data Link { offset: Size, source: Size }

// A region's links, in order of offset.
pub type Links { position_bits: Int where 1 <= it <= 57, packed: List<u64> }

// The region's offsets are below `size`.
pub fn Sources.links(self, region: Size, size: Size) -> Links {
  var packed = List<u64>()
  packed.reserve(@shards.sum(shard => shard.group(region).size))
  for number, shard in @shards {
    if @shards.get(number + 4) is some(later) { later.group(region).prefetch(0) }
    packed.extend(shard.group(region))
  }

  shift = @layout.position_bits
  Links {
    position_bits: shift,
    packed: bits.sorted_by_distinct(packed, size, link => Int(link >> shift)),
  }
}

pub inline fn Links.get(self, number: Size) -> Link? {
  link = try @packed.get(number)
  Link { offset: Int(link >> @position_bits), source: Int(link & ((u64(1) << @position_bits) - 1)) }
}
