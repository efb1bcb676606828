// Hashes the documents' windows, and deals them out to shards, so that equal ones meet.
//
// The positions are split into sectors of whole blocks, and a core deals one sector at a time.

import parallel
import ./bits { Bits }
import ./blocks { Blocks }
import ./field { Residue }
import ./hasher { Hasher }
import ./window { Window, batch_size }

// A window's offset in its sector, and part of its hash. The rest of the hash chose its shard.
pub data Entry { tag: u32, offset: u32 }

// A sector's entries for each of some shards, in order of offset.
pub type Hands = List<List<Entry>>

pub type Dealer {
  hasher: read Hasher,
  pub readonly blocks: read Blocks,
  sector_blocks: Size,
  dealt: List<Bits>,  // For each sector, the offsets of the windows that it deals
  pub readonly shard_count: Size,
}

// There are about this many sectors, since each has a list for each shard.
const most_sectors = 64

// A sector has about `sector_size` positions, or more if there would be too many sectors. A shard
// has about `shard_size` entries.
pub fn Dealer.new(hasher: Hasher, blocks: Blocks, sector_size: Size, shard_size: Size) -> Dealer {
  from hasher, blocks

  wanted = max(sector_size / blocks.width, blocks.count() / most_sectors)
  sector_blocks = wanted.clamp(1, Int(u32.max_value()) / blocks.width)
  dealt = parallel.filled_by(blocks.count().ceil_div(sector_blocks), sector => {
    first = sector * sector_blocks
    blocks.needed_in(first, min(first + sector_blocks, blocks.count()))
  })

  shard_count = dealt.sum(offsets => offsets.count()) / shard_size + 1
  Dealer { hasher, blocks, sector_blocks, dealt, shard_count }
}

pub fn Dealer.sector_count(self) -> Size { @dealt.size }

// Returns a sector's first position.
pub inline fn Dealer.start_of(self, sector: Size) -> Size {
  sector * @sector_blocks * @blocks.width
}

// Returns a sector's first block, or the number of blocks if it's past the last sector.
pub fn Dealer.first_block(self, sector: Size) -> Size {
  min(sector * @sector_blocks, @blocks.count())
}

// Counts a sector's entries for each shard.
pub simd fn Dealer.tally(self, sector: Size) -> List<Size> {
  var counts = List<Size>.filled(@shard_count, 0)
  @each_hash(sector, 0, @shard_count, (_, hash) => { counts[@shard_of(hash)] += 1 })
  counts
}

// Returns a sector's entries for the shards from `low` up to `high`. With its tally, the lists take
// no more memory than they need.
pub simd fn Dealer.deal(self, sector: Size, low: Size, high: Size, tally: [Size]) -> Hands {
  var hands: Hands = List.filled_by(high - low, _ => [])
  for k, edit hand in hands { hand.reserve(tally[low + k]) }
  @each_hash(sector, low, high, (offset, hash) => {
    hands[@shard_of(hash) - low].push(Entry { tag: u32.wrap(hash), offset: u32(offset) })
  })

  hands
}

inline fn Dealer.shard_of(self, hash: Residue) -> Size {
  Int(field.scramble(hash).mul_high(u64(@shard_count)))
}

// Visits each window that a sector deals to these shards, with its offset and its hash.
inline fn Dealer.each_hash(self, sector: Size, low: Size, high: Size, visit: fn(Int, Residue)) {
  (start, dealt, corpus) = (@start_of(sector), @dealt[sector], @blocks.corpus)
  var hashes = List<Residue>.filled(min(batch_size, dealt.size), 0)
  var picks = List<Size>.filled(hashes.size, 0)
  var offset = dealt.next(0, dealt.size)
  while offset < dealt.size {
    bytes = corpus.documents[@blocks.document_at(start + offset)]
    end = min(offset + @blocks.windows_from(start + offset), dealt.size)
    var rolling = Window.new(@hasher, bytes, corpus.min_size)
    while offset < end {
      count = min(batch_size, end - offset)
      rolling.fill(@blocks.offset_at(start + offset), edit hashes[..count])
      for i in picks[..@pick(hashes[..count], low, high, edit picks)] {
        if dealt.has(offset + i) { visit(offset + i, hashes[i]) }
      }

      offset = dealt.next(offset + count, dealt.size)
    }
  }
}

// Lists the places of the hashes that go to these shards, and returns how many there are. A branch
// for each hash would often be mispredicted.
inline fn Dealer.pick(self, hashes: [Residue], low: Size, high: Size, edit picks: [Size]) -> Size {
  span = u64(high - low)
  var count: Size = 0
  for i, hash in hashes {
    picks[count] = i
    count += Int(u64(@shard_of(hash)) -% u64(low) < span)
  }

  count
}
