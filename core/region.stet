// One core's share of a search for repeats: the windows that start in one stretch of the buffer.
// repeats.stet explains the rounds that it takes part in.

import ./anchors
import ./bits { Bits }
import ./field { Residue }
import ./hasher { Hasher }
import ./repeats { Repeat }
import ./shards { Groups, Layout, Sources }
import ./window { Window }

// Offsets are from the region's start.
pub type Region {
  bytes: [u8],
  min_size: Size,
  start: Size,
  doubts: Bits,  // The windows that aren't known to be new, or to be repeats
  asked: Bits,   // The anchors that are being looked up in this round
  found: List<Run> = [],
}

// The windows from offset `low` up to `high` are repeats, and the first is a copy of the bytes at
// `source`. If the region has a window at `high`, it isn't a copy of the next.
type Run { source: Size, low: u32, high: u32 }

pub fn Region.new(bytes: [u8], min_size: Size, start: Size, window_count: Size) -> Region {
  from bytes

  Region { bytes, min_size, start, doubts: Bits.full(window_count), asked: Bits.empty(0) }
}

// Hashes the anchors of the windows that are in doubt, and deals them out to be looked up. Repeats
// from nearby are settled on the way, while their bytes are in the cache.
pub fn Region.ask(edit self, hasher: Hasher, gap: Size, layout: Layout) -> Groups? {
  count = @doubts.size
  if @doubts.next(0, count) == count { return none }
  candidates = if gap == 1 {
    copy @doubts
  } else {
    anchors.find(@bytes[@start..], count + gap - 1, gap, (low, high) => {
      @doubts.next(max(low - gap + 1, 0), min(high, count)) < min(high, count)
    })
  }

  most = candidates.count()
  var hashes = List<Residue>.filled(most, 0), offsets = List.filled(most, u32(0))
  kept = @hash_anchors(hasher, gap, candidates, edit hashes, edit offsets)
  @asked = Bits.empty(candidates.size)
  for offset in offsets[..kept] { @asked.add(offset) }
  layout.deal(hashes[..kept], offsets[..kept])
}

// The most anchors that are remembered for finding repeats from nearby.
const most_recent = 1 << 12

// Writes the hashes and offsets of the anchors to look up, and returns how many there are.
simd fn Region.hash_anchors(
  edit self,
  hasher: Hasher,
  gap: Size,
  candidates: Bits,
  edit hashes: [Residue],
  edit offsets: [u32],
) -> Size {
  bytes = @bytes[@start..]
  var window = Window.new(hasher, bytes, @min_size - gap + 1)
  var recent = List.filled(min(8 * hashes.size + 1, most_recent), u64(0))
  var count: Size = 0, at: Size = 0
  while @wanted_from(at, gap) is some((low, high)) {
    at = candidates.next(low, high)
    while at < high {
      offset = at
      hash = window.hash_at(offset)
      at = candidates.next(offset + 1, high)
      hashes[count] = hash
      offsets[count] = u32(offset)
      count += 1

      // A slot has an anchor's offset in its low half, and stands for its hash in the other.
      entry = (field.scramble(hash) | 0xffff_ffff) - u64(offset)
      edit slot = recent[Int(glance(bytes[offset..][..window.size]).mul_high(u64(recent.size)))]
      if (slot ^ entry) >> 32 != 0 or slot == 0 {
        slot = entry
        continue
      }

      reached = @found.last()?.high else 0
      if not @follow(@start + Int(~slot & 0xffff_ffff), offset, gap) {
        slot = entry
        continue
      }

      // If one repeat comes right after another, this may be a run that's longer than the first of
      // its kind. Only a recent copy would go on to its end.
      if offset < reached + @min_size and reached > 0 { slot = entry }
      if gap == 1 { count -= 1 }
      break
    }
  }

  count
}

// Chooses a slot from the bytes themselves. If the hash chose, then which anchors are forgotten,
// and so which copies are reported, would differ from one seed to the next.
inline fn glance(bytes: [u8]) -> u64 {
  if bytes.size < 8 { return bytes.load_le64_padded() *% 0x9e37_79b9_7f4a_7c15 }
  (bytes.load_le64(0) *% 0x9e37_79b9_7f4a_7c15)
    +% (bytes.load_le64(bytes.size - 8) *% 0xbf58_476d_1ce4_e5b9)
}

// Returns the next range of offsets, from `at` on, whose anchors are in a window that's in doubt.
inline fn Region.wanted_from(self, at: Size, gap: Size) -> (Size, Size)? {
  count = @doubts.size
  low = @doubts.next(max(at - gap + 1, 0), count)
  if low == count { return none }

  // The range is kept short, as a repeat may soon make it out of date.
  high = @doubts.next_missing(low, min(low + gap + 512, count))
  (max(low, at), high + gap - 1)
}

// Takes the first occurrences of the anchors that were asked about, and settles all that they can.
// Returns how many windows are still in doubt.
pub fn Region.settle(edit self, sources: Sources, region_number: Size, gap: Size) -> Size {
  if @asked.size == 0 { return 0 }
  links = sources.links(region_number, @asked.size)
  var number: Size = 0, at: Size = 0
  while links.get(number) is some(link) {
    if links.get(number + look_ahead) is some(later) { @bytes.prefetch(later.source) }
    @pass_new_anchors(at, link.offset, gap)
    end = min(link.offset + 1, @doubts.size)
    if @doubts.next(max(link.offset - gap + 1, 0), end) < end {
      _ = @follow(link.source, link.offset, gap)
    }

    at = link.offset + 1
    number += 1
  }

  @pass_new_anchors(at, @asked.size, gap)
  @asked = Bits.empty(0)
  @doubts.count()
}

// How many links ahead the bytes at a source are asked for.
const look_ahead = 12

// The anchors from `low` up to `high` haven't occurred before, so nor has any window that holds
// one.
inline fn Region.pass_new_anchors(edit self, low: Size, high: Size, gap: Size) {
  first = @asked.next(low, high)
  if first == high { return }
  @doubts.remove_range(max(first - gap + 1, 0), min(@asked.previous(high) + 1, @doubts.size))
}

// Reading back further than an anchor's windows isn't needed, but lets one run replace several.
const extra_reach = 256

// Compares the bytes around an anchor with those around an earlier position. If they share a window
// that holds the anchor, it records all that they share and returns true.
inline fn Region.follow(edit self, source: Size, offset: Size, gap: Size) -> Bool {
  at = @start + offset
  reach = min(gap - 1 + extra_reach, min(offset, source))
  behind = @bytes[source - reach..source].common_suffix(@bytes[at - reach..at]).size
  end = @start + @doubts.size - 1 + @min_size
  ahead = @bytes[source..].common_prefix(@bytes[at..end]).size
  if ahead <= @min_size - gap or behind + ahead < @min_size { return false }

  run = Run {
    source: source - behind,
    low: u32(offset - behind),
    high: u32(offset + ahead - @min_size + 1),
  }

  @doubts.remove_range(run.low, run.high)
  while @found.last() is some(last) and run.low <= last.low and last.high <= run.high {
    @found.pop()
  }

  @found.push(run)
  true
}

// Puts the runs in order, and drops each one that has no window of its own.
pub fn Region.tidy(edit self) {
  @found.sort_by_int(run => run.low)
  var kept: Size = 0
  for number in 0..@found.size {
    run = @found[number]
    if kept >= 1 and run.high <= @found[kept - 1].high { continue }
    if kept >= 1 and run.low == @found[kept - 1].low { kept -= 1 }
    while kept >= 2 and run.low <= @found[kept - 2].high { kept -= 1 }
    @found[kept] = run
    kept += 1
  }

  @found.truncate(kept)
}

pub fn Region.repeat_count(self) -> Size { @found.size }

// Counts the repeats that go on past a position. Once the runs are tidy, those are the last ones.
pub fn Region.count_past(self, at: Size) -> Size {
  @found.size - @found.partition_point(run => @start + run.high - 1 + @min_size <= at)
}

// Returns a repeat that was found. It's cut short after the region's last window.
pub inline fn Region.repeat(self, number: Size) -> Repeat {
  run = @found[number]
  Repeat {
    first: run.source,
    second: @start + run.low,
    size: Int(run.high) - run.low - 1 + @min_size,
  }
}
