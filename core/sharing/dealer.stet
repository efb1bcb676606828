// Hashes the documents' windows, and deals them out to shards, so that equal ones meet.
//
// The positions are split into sectors of whole blocks, and a core deals one sector at a time.

part proofs/dealer

import parallel
import ../bits { Bits }
import ../field { Residue }
import ../hasher { Hasher }
import ../polynomials { hash_of }
import ../window { Track, Window, batch_size }
import ./blocks { Blocks }

// A window's offset in its sector, and 32 bits of its hash.
pub data Entry { tag: u32, offset: u32 }

// A sector's entries for each of some shards, in order of offset.
pub type Hands = List<List<Entry>>

pub type Dealer {
  hasher: read Hasher,
  pub readonly blocks: read Blocks,
  sector_blocks: Size,
  dealt: List<Bits>,  // For each sector, the offsets of the windows that it deals
  pub readonly shard_count: Size where it >= 1,
}
  claim @sector_blocks >= 1 and @dealt.size == @blocks.count().ceil_div(@sector_blocks)
  claim every sector, offsets in @dealt { is_sector(@blocks, @sector_blocks, sector, offsets) }

// Whether a sector deals the window at this position.
pub spec fn Dealer.deals(self, sector: Int, at: Int) -> Bool {
  0 <= sector < @dealt.size and @dealt[sector].holds(at - @start(sector))
}

pub spec fn Dealer.start(self, sector: Int) -> Int {
  opaque
  sector * @sector_blocks * @blocks.width
}

pub spec fn Dealer.hash_at(self, at: Int) -> Residue {
  opaque
  u64(hash_of(@hasher.base, @blocks.window(at)))
}

pub spec fn Dealer.shard_at(self, at: Int) -> Int { @shard_of(@hash_at(at)) }

// Whether this is a sector's entry for a position.
pub spec fn Dealer.is_entry(self, sector: Int, at: Int, entry: Entry) -> Bool {
  entry.tag == u32.wrap(@hash_at(at)) and @start(sector) + entry.offset == at
}

// Whether the hands have each window before `end` that a sector deals to the shards from `low` on.
pub spec fn Dealer.has_dealt(self, sector: Int, low: Int, hands: Hands, end: Int) -> Bool {
  every at in 0..end {
    if @deals(sector, at) and low <= @shard_at(at) < low + hands.size {
      @has_entry(sector, low, hands, at)
    }
  }
}

pub spec fn Dealer.has_entry(self, sector: Int, low: Int, hands: Hands, at: Int) -> Bool {
  0 <= @shard_at(at) - low < hands.size
    and any entry in hands[@shard_at(at) - low] { @is_entry(sector, at, entry) }
}

// The position after the last block's.
pub spec fn Dealer.end(self) -> Int {
  opaque
  @blocks.count() * @blocks.width
}

// There are about this many sectors, since each has a list for each shard.
const most_sectors = 64

// A sector has about `sector_size` positions, or more if there would be too many sectors. A shard
// has about `shard_size` entries.
pub fn Dealer.new(hasher: Hasher, blocks: Blocks, sector_size: Size, shard_size: Size) -> Dealer {
  from hasher, blocks

  claim identical(result.blocks, blocks)

  wanted = max(sector_size / blocks.width, blocks.count() / most_sectors)
  sector_blocks = wanted.clamp(1, Int(u32.max_value()) / blocks.width)
  dealt = parallel.filled_by(blocks.count().ceil_div(sector_blocks), sector => {
    first = sector * sector_blocks
    blocks.needed_in(first, min(first + sector_blocks, blocks.count()))
  })

  shard_count = dealt.sum(offsets => offsets.count()) / shard_size + 1
  Dealer { hasher, blocks, sector_blocks, dealt, shard_count }
}

pub fn Dealer.sector_count(self) -> Size { @dealt.size }

// Returns a sector's first position.
pub inline fn Dealer.start_of(self, sector: Size) -> Size {
  claim result == @start(sector)

  sector * @sector_blocks * @blocks.width
}

// Returns a sector's first block, or the number of blocks if it's past the last sector.
pub fn Dealer.first_block(self, sector: Size) -> Size {
  min(sector * @sector_blocks, @blocks.count())
}

// Counts a sector's entries for each shard.
pub simd fn Dealer.tally(self, sector: Size) -> List<Size> {
  var counts = List<Size>.filled(@shard_count, 0)
  dealt = @dealt[sector]
  @each_batch(sector, (offset, hashes) => {
    for i, hash in hashes { counts[@shard_of(hash)] += Int(dealt.has(offset + i)) }
  })

  counts
}

// Returns a sector's entries for the shards from `low` up to `high`. With its tally, the lists take
// no more memory than they need.
pub simd fn Dealer.deal(self, sector: Size, low: Size, high: Size, tally: [Size]) -> Hands {
  claim result.size == high - low and @has_dealt(sector, low, result, @end())

  var hands: Hands = List.filled_by(high - low, _ => [])
  for k, edit hand in hands { hand.reserve(tally[low + k]) }
  var picks = List<Size>.filled(batch_size, 0)
  @each_batch(sector, (offset, hashes) => {
    invariant hands.size == high - low and @has_dealt(sector, low, hands, @start(sector) + offset)

    @deal_batch(sector, offset, hashes, low, edit hands, edit picks)
  })

  hands
}

inline fn Dealer.deal_batch(
  self,
  sector: Size,
  offset: Size,
  hashes: [Residue],
  low: Size,
  edit hands: Hands,
  edit picks: [Size],
) {
  spec start = @start(sector) + offset

  proved require sector < @dealt.size and @has_dealt(sector, low, hands, start)
  proved require every i, hash in hashes { hash == @hash_at(start + i) }

  claim hands.size == old hands.size and @has_dealt(sector, low, hands, start + hashes.size)

  dealt = @dealt[sector]
  picked = picks[..@pick(hashes, low, hands.size, edit picks)]
  for done, i in picked {
    invariant hands.size == old hands.size and @has_dealt(sector, low, hands, start)
    invariant every earlier in picked[..done] {
      if @deals(sector, start + earlier) { @has_entry(sector, low, hands, start + earlier) }
    }

    if dealt.has(offset + i) {
      entry = Entry { tag: u32.wrap(hashes[i]), offset: u32(offset + i) }
      hands[@shard_of(hashes[i]) - low].push(entry)
    }
  }
}

// Lists the places of the hashes that go to `span` shards from `low` on, and returns how many there
// are. A branch for each hash would often be mispredicted.
inline fn Dealer.pick(self, hashes: [Residue], low: Size, span: Size, edit picks: [Size]) -> Size {
  claim result <= picks.size and every i, hash in hashes {
    if low <= @shard_of(hash) < low + span { picks[..result].has(i) }
  }

  var count: Size = 0
  for i, hash in hashes {
    picks[count] = i
    count += Int(u64(@shard_of(hash)) -% u64(low) < u64(span))
  }

  count
}

inline fn Dealer.shard_of(self, hash: Residue) -> Size {
  claim result < @shard_count

  Int(field.scramble(hash).mul_high(u64(@shard_count)))
}

// Visits the hashes of windows in a row, with the first one's offset. Between them, the batches
// have every window that the sector deals.
inline fn Dealer.each_batch(self, sector: Size, visit: fn(Int, [Residue])) {
  (start, dealt, corpus) = (@start_of(sector), @dealt[sector], @blocks.corpus)
  var hashes = List<Residue>.filled(min(batch_size, dealt.size), 0)
  var offset = dealt.next(0, dealt.size)
  while offset < dealt.size {
    spec first = start + offset
    bytes = corpus.documents[@blocks.document_at(start + offset)]
    end = min(offset + @blocks.windows_from(start + offset), dealt.size)
    var rolling = Window.new(@hasher, bytes, corpus.min_size)
    spec track = rolling.track()
    while offset < end {
      invariant rolling.track() == track and first <= start + offset and offset <= dealt.size

      count = min(batch_size, end - offset)
      rolling.fill(@blocks.offset_at(start + offset), edit hashes[..count])
      prove every i in 0..count { hashes[i] == @hash_at(start + offset + i) } by {
        hash_is_right(self, track, first, start + offset + i, hashes[i])
      }

      visit(offset, hashes[..count])
      offset = dealt.next(offset + count, dealt.size)
    }
  }
}
