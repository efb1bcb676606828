// Finds where each of millions of hashes first occurred, on all cores.
//
// One table of them all would miss the cache at every lookup. So each region of the buffer deals
// its hashes out to shards, and each shard then reads its share from every region, in order, into a
// table that fits in a core's cache.

import parallel
import ./bits { Bits }
import ./field { Residue }

// A shard's table has two slots of 8 bytes for each of about this many hashes.
const shard_size = 40_000

// With more, dealing would be what misses the cache.
const most_shards = 1024

// How a search's entries are laid out.
pub type Layout {
  // The low bits of an entry are a position, and the others stand for its hash. Different hashes
  // that agree in those bits and in their shard are taken to be equal.
  position_bits: Int where 1 <= it <= 57,
  shard_count: Int where 1 <= it <= most_shards,
  region_size: Size,
}

pub fn Layout.new(buffer_size: Size, region_size: Size, hash_count: Size) -> Layout {
  require region_size <= largest_region(buffer_size)

  wanted = min(hash_count / shard_size, most_shards - 1)
  Layout {
    position_bits: position_bits(buffer_size),
    shard_count: 1 << u64(wanted).bit_width(),
    region_size,
  }
}

fn position_bits(buffer_size: Size) -> Int { max(u64(buffer_size).bit_width(), 1) }

// An offset of up to twice this has to fit in a u32, and in a u64 beside a position.
pub fn largest_region(buffer_size: Size) -> Size { 1 << min(63 - position_bits(buffer_size), 31) }

// Items in numbered groups.
pub type Groups { items: List<u64> = [], cuts: List<Size> = [0] }

inline fn Groups.group(self, number: Size) -> [u64] { @items[@cuts[number]..@cuts[number + 1]] }

// Groups a region's hashes by shard. There's one for each of the offsets.
pub fn Layout.deal(self, hashes: [Residue], offsets: Bits) -> Groups {
  shard_mask = u64(@shard_count - 1)
  var cuts = List<Size>.filled(@shard_count + 2, 0)
  for hash in hashes { cuts[Int(hash & shard_mask) + 2] += 1 }
  for shard in 2..cuts.size { cuts[shard] += cuts[shard - 1] }

  // One bit is always set, so that no entry is 0.
  mark = u64(1) << @position_bits
  var items = List.filled(hashes.size, u64(0))
  offsets.each((i, offset) => {
    hash = hashes[i]
    edit next = cuts[Int(hash & shard_mask) + 1]
    items[next] = (field.scramble(hash) & ~(mark - 1)) | mark | u64(offset)
    next += 1
  })

  Groups { items, cuts }
}

// For the hashes that occurred earlier, where they first did.
pub type Sources { layout: Layout, shards: List<Groups> }

// Takes what `deal` returned for each region, or none for a region without hashes.
pub fn Layout.find_sources(self, take dealt: List<Groups?>) -> Sources {
  Sources { layout: self, shards: parallel.filled_by(@shard_count, shard => @search(dealt, shard)) }
}

// Returns a shard's links, grouped by region.
fn Layout.search(self, dealt: [Groups?], shard: Size) -> Groups {
  shares = dealt.map(groups => if groups is some(all) { all.group(shard) } else { [] })
  count = shares.sum(share => share.size)
  var slots = List.filled(2 * count + 1, u64(0))
  var links = Groups { items: List.filled(count + 1, u64(0)) }, link_count: Size = 0
  for region, share in shares {
    if shares.get(region + 2) is some(later) {
      for at in 0..min(later.size, 256) by 8 { later.prefetch(at) }
    }

    link_count += @look_up(share, region * @region_size, edit slots, edit links.items[link_count..])
    links.cuts.push(link_count)
  }

  Groups { items: copy links.items[..link_count], cuts: take links.cuts }
}

// Adds a region's entries to a table. Writes a link for each whose hash was already there, and
// returns how many it wrote.
fn Layout.look_up(self, entries: [u64], start: Size, edit slots: [u64], edit links: [u64]) -> Size {
  position_mask = (u64(1) << @position_bits) - 1
  var count: Size = 0
  for relative in entries {
    entry = relative + u64(start)
    var at = Int((entry & ~position_mask).mul_high(u64(slots.size)))
    while (slots[at] != 0) & ((slots[at] ^ entry) > position_mask) {
      at = if at + 1 == slots.size { 0 } else { at + 1 }
    }

    // Regions overlap a little, so an entry may meet itself.
    first = if slots[at] == 0 { entry } else { slots[at] }
    slots[at] = first
    links[count] = ((relative & position_mask) <<% @position_bits) | (first & position_mask)
    count += Int(first < entry)
  }

  count
}

// The hash at this offset in a region first occurred at `source` in the buffer.
pub data Link { offset: Size, source: Size }

// A region's links, in order of offset.
pub type Links { position_bits: Int where 1 <= it <= 57, packed: List<u64> }

// The region's offsets are below `size`.
pub fn Sources.links(self, region: Size, size: Size) -> Links {
  var packed = List<u64>()
  packed.reserve(@shards.sum(shard => shard.group(region).size))
  for number, shard in @shards {
    if @shards.get(number + 4) is some(later) { later.group(region).prefetch(0) }
    packed.extend(shard.group(region))
  }

  shift = @layout.position_bits
  Links {
    position_bits: shift,
    packed: bits.sorted_by_distinct(packed, size, link => Int(link >> shift)),
  }
}

pub inline fn Links.get(self, number: Size) -> Link? {
  link = try @packed.get(number)
  Link { offset: Int(link >> @position_bits), source: Int(link & ((u64(1) << @position_bits) - 1)) }
}
