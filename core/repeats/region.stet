// One core's share of a search for repeats: the windows that start in one stretch of the buffer.
// repeats.stet explains the rounds that it takes part in.

part proofs/region

import ../bits { Bits }
import ../hasher { Hasher }
import ../index { Index }
import ../ranges { agree, first_copy }
import ../window { Track }
import ./anchors { is_anchor, is_wanted }
import ./compare { agreement_ahead, agreement_behind, vector_size }
import ./lots { Drawer, Lots, Tally, lot_at }
import ./nearby { Nearby }
import ./repeats { Repeat }
import ./shards { Ask, Layout, Links, Lookup, Piles, Sources }

// Offsets are from the region's start.
pub type Region {
  bytes: [u8],
  index: read Index?,  // The buffer's, if the windows are long
  min_size: Size,
  start: Size,
  doubts: Bits,                     // The windows that aren't known to be new, or to be repeats
  asked: Bits,                      // The anchors that are being looked up in this round
  pub readonly kept: Lots? = none,  // The lots that they were thinned to, if any
  found: List<Run> = [],
}
  claim every run in @found { run.is_real(@bytes, @min_size, @start, @doubts.size) }
  claim @min_size >= 1 and @start + @doubts.size - 1 + @min_size <= @bytes.size
  claim if @index is some(index) { index.bytes == @bytes }

// The windows from offset `low` up to `high` are repeats, and the first is a copy of the bytes at
// `source`. If the region has a window at `high`, it isn't a copy of the next.
type Run { source: Size, low: u32, high: u32 }

spec fn Run.is_real(self, bytes: [u8], min_size: Int, start: Int, window_count: Int) -> Bool {
  size = @high - @low - 1 + min_size
  @low < @high <= window_count
    and @source < start + @low
    and agree(bytes, @source, start + @low, size)
    and (@high == window_count
      or start + @low + size < bytes.size and bytes[@source + size] != bytes[start + @low + size])
}

// Whether this is a region of the search for these repeats.
pub spec fn Region.is_for(self, bytes: [u8], min_size: Size) -> Bool {
  @bytes == bytes and @min_size == min_size
}

// Whether the region has just the windows that start from `start` up to `end`.
pub spec fn Region.spans(self, start: Int, end: Int) -> Bool {
  @start == start and @start + @doubts.size == end
}

// Whether the window at this position of the buffer is one of the region's, and is in doubt.
pub spec fn Region.doubts_at(self, at: Int) -> Bool { @doubts.holds(at - @start) }

// Whether it's in one of the region's runs.
pub spec fn Region.covers(self, at: Int) -> Bool { is_in_runs(@found, at - @start) }

// Whether the region is between rounds.
pub spec fn Region.is_resting(self) -> Bool { @asked.size == 0 }

// Whether this is a later state of a region. No doubt comes back, and no repeat is forgotten.
pub spec fn Region.narrows(self, earlier: Region) -> Bool {
  @bytes == earlier.bytes
    and @min_size == earlier.min_size
    and @start == earlier.start
    and @doubts.size == earlier.doubts.size
    and (every at in @start..@start + @doubts.size {
      if @doubts_at(at) { earlier.doubts_at(at) }
    })
    and every at in @start..@start + @doubts.size {
      if earlier.covers(at) { @covers(at) }
    }
}

// Whether, besides, every window that has been settled since is a repeat that was recorded.
pub spec fn Region.only_adds_to(self, earlier: Region) -> Bool {
  @narrows(earlier) and every at in @start..@start + @doubts.size {
    if earlier.doubts_at(at) { @doubts_at(at) or @covers(at) }
  }
}

// What the region is looking up, given the windows that the round hashes.
pub spec fn Region.asking(self, track: Track) -> Ask {
  Ask { track, start: @start, offsets: @asked }
}

// Whether it's looking up just the anchors of its windows that are in doubt, and that it keeps.
pub spec fn Region.has_asked(self, gap: Size) -> Bool {
  (@asked.size == @doubts.size + gap - 1 or @asked.size == 0 and @is_settled())
    and @asked.size <= @doubts.size + gap - 1
    and every offset in 0..@doubts.size + gap - 1 {
      @asked.holds(offset)
        == (is_anchor(@bytes, gap, @start + offset)
          and is_wanted(@doubts, gap, offset)
          and @keeps(gap, @start + offset))
    }
}

// Whether thinning would leave an anchor at this position of the buffer.
pub spec fn Region.keeps(self, gap: Size, at: Int) -> Bool {
  if @kept is some(some_lots) {
    some_lots.is_kept[lot_at(@bytes, @min_size - gap + 1, at)]
  } else {
    true
  }
}

// Whether none of its windows is in doubt.
pub spec fn Region.is_settled(self) -> Bool {
  every offset in 0..@doubts.size { not @doubts.holds(offset) }
}

// Whether it's looking up any anchor.
pub spec fn Region.is_asking(self) -> Bool {
  any offset in 0..@asked.size { @asked.holds(offset) }
}

// Whether one of those anchors draws this lot, by its first `size` bytes.
pub spec fn Region.draws(self, size: Int, lot: Int) -> Bool {
  lots.is_drawn(@bytes, size, @start, @asked, lot)
}

pub spec fn Region.has_tally(self, size: Int, tally: Tally) -> Bool {
  every lot in 0..tally.size { (tally[lot] > 0) == @draws(size, lot) }
}

// Whether it has all of its anchors still, and hashes this many bytes at each.
pub spec fn Region.can_thin(self, gap: Size, size: Int) -> Bool {
  opaque
  @has_asked(gap) and @kept is none and size == @min_size - gap + 1
}

// Whether it's looking up those of an earlier state's anchors that draw these lots.
pub spec fn Region.has_thinned(self, whole: Region, gap: Size, kept: Lots) -> Bool {
  @only_adds_to(whole)
    and @has_asked(gap)
    and identical(@kept, kept)
    and every lot in 0..kept.is_kept.size {
      if kept.is_kept[lot] and whole.draws(@min_size - gap + 1, lot) { @is_asking() }
    }
}

pub spec fn Region.doubt_count(self) -> Int { @doubts.rank(@doubts.size) }

// Whether this is the region with that number, in a round's lookup.
pub spec fn Region.is_part_of(self, lookup: Lookup, number: Int, gap: Size) -> Bool {
  1 <= gap <= @min_size
    and @has_asked(gap)
    and 0 <= number < lookup.asked.size
    and identical(lookup.asked[number], @asked)
    and lookup.start_of(number) == @start
    and lookup.track.bytes == @bytes
}

// Whether a region that was asking has made all that it can of the answers.
pub spec fn Region.has_settled(
  self,
  asking: Region,
  lookup: Lookup,
  number: Int,
  gap: Size,
) -> Bool {
  @is_settling(asking, Turn { lookup, number, gap }, @bytes.size)
}

// Whether each run starts and ends after the one before.
pub spec fn Region.is_tidy(self) -> Bool { are_rising(@found) }

pub fn Region.new(
  bytes: [u8],
  index: Index?,
  min_size: Size,
  start: Size,
  window_count: Size,
) -> Region {
  from bytes, index
  require min_size >= 1, start + window_count - 1 + min_size <= bytes.size
  proved require if index is some(whole) { whole.bytes == bytes }

  claim result.is_for(bytes, min_size)
    and result.spans(start, start + window_count)
    and result.is_resting()
  claim every at in start..start + window_count { result.doubts_at(at) }

  Region { bytes, index, min_size, start, doubts: Bits.full(window_count), asked: Bits.empty(0) }
}

// Picks the anchors of the windows that are in doubt, and returns how many there are.
pub fn Region.ask(edit self, gap: Size, is_first: Bool) -> Size {
  proved require @is_resting() and anchors.suits(gap, @min_size)

  claim terminates
  claim @only_adds_to(old self) and @has_asked(gap) and @kept is none
  claim @is_asking() or @is_settled()

  @kept = none
  count = @doubts.size
  if @doubts.next(0, count) == count { return 0 }
  var asked = @candidates(gap)
  if is_first { @settle_nearby(asked, gap) }

  keep_wanted(edit asked, @doubts, gap)
  @asked = asked
  proof doubts_are_asked(self, gap)
  @asked.count()
}

// Counts the anchors that draw each lot.
pub fn Region.tally(self, drawer: Drawer) -> Tally {
  claim @has_tally(drawer.size, result)
  claim terminates

  drawer.tally(@bytes, @start, @asked)
}

// Leaves out the anchors that draw other lots than these.
pub fn Region.thin(edit self, drawer: Drawer, kept: Lots, gap: Size) {
  proved require @can_thin(gap, drawer.size)

  claim @has_thinned(old self, gap, kept)
  claim terminates

  @asked = drawer.thin(@bytes, @start, @asked, kept)
  @kept = kept
}

// Hashes the anchors, and deals them out to be looked up.
pub fn Region.deal(self, hasher: Hasher, gap: Size, layout: Layout) -> Piles? {
  proved require 1 <= gap <= @min_size

  spec track = Track { base: hasher.base, bytes: @bytes, size: @min_size - gap + 1 }
  claim terminates
  claim if result is some(piles) { layout.has_dealt(@asking(track), piles) } else { @is_resting() }

  if @asked.size == 0 { return none }
  hashes = window.hashes_at(
    hasher,
    @bytes[@start..],
    @min_size - gap + 1,
    @asked,
    are_runs: @kept is none and (gap == 1 or 2 * @asked.count() > @asked.size),
  )
  prove every offset in 0..@asked.size {
    if @asked.holds(offset) {
      @asked.rank(offset) < hashes.size
        and hashes[@asked.rank(offset)] == track.hash_at(@start + offset)
    }
  } by {
    bits.rank_grows(@asked, offset, @asked.size)
    window.window_of_rest(track, @start, offset, hashes[@asked.rank(offset)])
  }

  layout.deal(hashes, @asked, proof_only(@asking(track)))
}

// Returns the anchors of the windows that are in doubt, and perhaps other anchors.
fn Region.candidates(self, gap: Size) -> Bits {
  proved require anchors.suits(gap, @min_size)

  claim result.size == @doubts.size + gap - 1
  claim every offset in 0..result.size {
    if result.holds(offset) { is_anchor(@bytes, gap, @start + offset) }
  }

  claim every offset in 0..result.size {
    if is_anchor(@bytes, gap, @start + offset) and is_wanted(@doubts, gap, offset) {
      result.holds(offset)
    }
  }

  if gap == 1 { return copy @doubts }

  prove every offset in 0..@doubts.size + gap - 1 {
    is_anchor(@bytes[@start..], gap, offset) == is_anchor(@bytes, gap, @start + offset)
  } by {
    anchors.same_bytes_same_anchor(@bytes[@start..], offset, @bytes, @start + offset, gap)
  }

  anchors.find(@bytes[@start..], @doubts, gap)
}

// Leaves out the anchors whose windows are all settled.
fn keep_wanted(edit asked: Bits, doubts: Bits, gap: Size) {
  proved require gap >= 1 and asked.size == doubts.size + gap - 1

  claim asked.size == old asked.size
  claim every offset in 0..asked.size {
    asked.holds(offset) == ((old asked).holds(offset) and is_wanted(doubts, gap, offset))
  }

  var wanted_end: Size = 0, low = doubts.next(0, doubts.size)
  while low < doubts.size {
    invariant low == doubts.size or doubts.holds(low)
    invariant wanted_end == 0 or wanted_end - gap < low
    invariant every start in 0..low {
      if doubts.holds(start) { start + gap <= wanted_end }
    }

    invariant every offset in 0..asked.size {
      asked.holds(offset)
        == ((old asked).holds(offset) and (offset >= wanted_end or is_wanted(doubts, gap, offset)))
    }

    decreases doubts.size - low

    high = doubts.next_missing(low, doubts.size)
    prove every offset in low..high + gap - 1 { is_wanted(doubts, gap, offset) } by {
      prove doubts.holds(min(offset, high - 1))
    }

    asked.remove_range(wanted_end, low)
    wanted_end = high + gap - 1
    low = doubts.next(high, doubts.size)
  }

  asked.remove_range(wanted_end, asked.size)
}

// Finds many of the repeats that come from nearby, while their bytes are in the cache. Their
// anchors then don't have to be looked up, which matters most in a long run of one byte.
simd fn Region.settle_nearby(edit self, candidates: Bits, gap: Size) {
  proved require gap <= @min_size

  claim @only_adds_to(old self) and identical(@asked, old @asked)

  bytes = @bytes[@start..]
  key_size = @min_size - gap + 1
  var recent = Nearby.new(candidates.size), at: Size = 0
  while recent.next_familiar(bytes, key_size, candidates, at) is some(found) {
    decreases bytes.size + 64 - at

    reached = @found.last()?.high else 0
    Followed { is_repeat, ahead } = @follow(@start + found.earlier, found.offset, gap)

    // The cache keeps the first copy, unless one repeat comes right after another. Then the bytes
    // may be repetitive for a long way, and a recent copy is likelier to last.
    if not is_repeat or (reached > 0 and found.offset < reached + @min_size) {
      recent.replace(found)
    }

    // Skipping some of what was read in vain keeps the reading linear.
    at = found.offset + 1 + if is_repeat { ahead - key_size } else { ahead / 2 }
  }
}

// Takes the first occurrences of the anchors that were asked about, and settles all that they can.
// Returns how many windows are still in doubt.
pub simd fn Region.settle(
  edit self,
  sources: Sources,
  region_number: Size,
  gap: Size,
  lookup: ProofOnly<Lookup>,
) -> Size {
  proved require sources.answer(lookup) and @is_part_of(lookup, region_number, gap)

  spec turn = Turn { lookup, number: region_number, gap }
  claim @has_settled(old self, lookup, region_number, gap) and @is_resting()
  claim result == @doubt_count()
  claim terminates

  proof doubts_are_asked(self, gap)
  proof if @asked.size == 0 { bits.rank_is_flat(@doubts, 0, @doubts.size) }
  if @asked.size == 0 { return 0 }
  links = sources.links(region_number, @asked.size, lookup)
  var number: Size = 0, at: Size = 0
  while links.get(number) is some(link) {
    invariant @is_settling(old self, turn, @start + at) and identical(@asked, old @asked)
    invariant at <= @asked.size and number <= links.count()
    invariant every i in 0..links.count() { (i < number) == (links.offset(i) < at) }
    decreases links.count() - number

    if links.get(number + look_ahead) is some(later) {
      @bytes.prefetch(later.source - vector_size)
      @bytes.prefetch(later.source + vector_size - 1)
    }

    spec before = self
    @pass_new_anchors(at, link.offset, gap)
    proof pass_new(old self, before, self, turn, links, at, link.offset)
    spec passed = self
    if @may_settle(link.source, link.offset, gap) { _ = @follow(link.source, link.offset, gap) }

    proof pass_link(old self, passed, self, turn, @start + link.offset)
    at = link.offset + 1
    number += 1
  }

  spec before = self
  @pass_new_anchors(at, @asked.size, gap)
  proof pass_new(old self, before, self, turn, links, at, @asked.size)
  @asked = Bits.empty(0)
  @doubts.count()
}

// How many links ahead the bytes at a source are asked for.
const look_ahead = 12

// The anchors from `low` up to `high` haven't occurred before, so nor has any window that holds
// one.
inline fn Region.pass_new_anchors(edit self, low: Size, high: Size, gap: Size) {
  proved require @kept is not none or @are_all_asked(gap)

  claim @has_passed(old self, low, high, gap)

  first = @asked.next(low, high)
  if first == high { return }
  if @kept is not none { return @pass_each_anchor(low, high, gap) }

  // Each window that's in doubt holds an anchor, so they can all go at once.
  @doubts.remove_range(max(first - gap + 1, 0), min(@asked.previous(high) + 1, @doubts.size))
}

inline fn Region.pass_each_anchor(edit self, low: Size, high: Size, gap: Size) {
  claim @has_passed(old self, low, high, gap)

  var at = @asked.next(low, high)
  while at < high {
    invariant at <= high <= @asked.size and (at == high or low <= at and @asked.holds(at))
    invariant @has_passed(old self, low, at, gap)
    decreases high - at

    @doubts.remove_range(max(at - gap + 1, 0), min(at + 1, @doubts.size))
    at = @asked.next(at + 1, high)
  }
}

// Whether a doubtful window that holds the anchor may be a copy of the one around the source.
//
// Reading a long window to find out is too slow. In a run, nearly all of it agrees with the wrong
// source too, and many anchors have one: those next to each other have the same hash, and others
// seem to, since a shard keeps only part of each.
inline fn Region.may_settle(self, source: Size, offset: Size, gap: Size) -> Bool {
  proved require source < @start + offset and gap <= @min_size

  claim every back in 0..gap {
    if agree(@bytes, source - back, @start + offset - back, @min_size) {
      result or not @doubts_at(@start + offset - back)
    }
  }

  (low, end) = (max(offset - gap + 1, 0), min(offset + 1, @doubts.size))
  if @doubts.next(low, end) >= end { return false }
  index = @index else return true

  // Of the windows that agree up to the anchor, the first needs the fewest bytes after it.
  behind = agreement_behind(@bytes, source, @start + offset, min(offset - low, source))
  first = @doubts.next(offset - behind, end)
  first < end and index.likely_equal(source - (offset - first), @start + first, @min_size)
}

// Reading back further than an anchor's windows isn't needed, but lets one run replace several.
const extra_reach = 256

// Whether an anchor and an earlier position share a window, and how far they agree from the anchor
// on.
data Followed { is_repeat: Bool, ahead: Size }

// Compares the bytes around an anchor with those around an earlier position. If they share a window
// that holds the anchor, it records all that they share, unless none of that is in doubt.
inline fn Region.follow(edit self, source: Size, offset: Size, gap: Size) -> Followed {
  proved require source < @start + offset and gap <= @min_size

  claim @only_adds_to(old self) and identical(@asked, old @asked)

  claim if result.is_repeat { result.ahead > @min_size - gap }

  // It settles each window that holds the anchor, if that's a copy of the one around the source.
  claim every back in 0..gap {
    if agree(@bytes, source - back, @start + offset - back, @min_size) {
      not @doubts_at(@start + offset - back)
    }
  }

  at = @start + offset
  reach = min(gap - 1 + extra_reach, min(offset, source))
  behind = agreement_behind(@bytes, source, at, reach)
  end = @start + @doubts.size - 1 + @min_size
  ahead = agreement_ahead(@bytes, source, at, end - at)

  if ahead <= @min_size - gap or behind + ahead < @min_size {
    return Followed { is_repeat: false, ahead }
  }

  var run = @run_of(source - behind, offset - behind, behind + ahead)

  // If the same source is copied twice in a row, these bytes may be periodic for far longer than
  // those were. Then the previous copy is a source that lasts to their end.
  if @found.last() is some(last) and last.source == run.source and last.low < run.low <= last.high {
    size = agreement_ahead(@bytes, @start + last.low, at - behind, end - at + behind)
    if size > behind + ahead { run = @run_of(@start + last.low, run.low, size) }
  }

  // Every anchor near a window that's in doubt is followed, and in a blank stretch millions of them
  // may only show what's known.
  if @doubts.next(run.low, run.high) < run.high {
    @doubts.remove_range(run.low, run.high)
    add_run(edit @found, run)
  }

  Followed { is_repeat: true, ahead: Int(run.high) - 1 + @min_size - offset }
}

// Adds a run, in place of any at the end that lie inside it.
inline fn add_run(edit runs: List<Run>, run: Run) {
  claim every kept in runs { kept == run or (old runs).has(kept) }
  claim every offset in 0..1 << 32 {
    if is_in_runs(old runs, offset) or run.low <= offset < run.high { is_in_runs(runs, offset) }
  }

  while runs.last() is some(last) and run.low <= last.low and last.high <= run.high { runs.pop() }

  runs.push(run)
}

inline fn Region.run_of(self, source: Size, offset: Size, size: Size) -> Run {
  Run { source, low: u32(offset), high: u32(offset + size - @min_size + 1) }
}

// Puts the runs in order, and drops each one that has no window of its own.
pub fn Region.tidy(edit self) {
  claim @is_tidy() and @narrows(old self)
  claim terminates

  @found.sort_by_int(run => run.low)
  spec sorted = @found
  var kept: Size = 0
  for number in 0..@found.size {
    invariant kept <= number and are_rising(@found[..kept])
    invariant every i in 0..kept {
      every j in number..@found.size { @found[i].low <= @found[j].low }
    }

    invariant @found.size == sorted.size
      and every i in number..sorted.size { @found[i] == sorted[i] }
    invariant every i in 0..number { are_in_runs(@found[..kept], sorted[i].low, sorted[i].high) }

    run = @found[number]
    spec before = @found[..kept]
    if kept >= 1 and run.high <= @found[kept - 1].high { continue }
    if kept >= 1 and run.low == @found[kept - 1].low { kept -= 1 }
    while kept >= 2 and run.low <= @found[kept - 2].high {
      invariant kept <= before.size and (kept == 0 or before[kept - 1].low < run.low)

      kept -= 1
    }

    @found[kept] = run
    kept += 1
    proof replace_runs(before, kept - 1, run, @found[..kept])
  }

  @found.truncate(kept)
}

pub fn Region.repeat_count(self) -> Size { @found.size }

// Counts the repeats that go on past a position. Once the runs are tidy, those are the last ones.
pub fn Region.count_past(self, at: Size) -> Size {
  claim result <= @repeat_count()
  claim if @is_tidy() {
    every i in 0..@repeat_count() {
      (i >= @repeat_count() - result) == (@repeat_at(i).end() > at)
    }
  }

  @found.size - @found.partition_point(run => @start + run.high - 1 + @min_size <= at)
}

// Returns a repeat that was found. It's cut short after the region's last window.
pub inline fn Region.repeat(self, number: Size) -> Repeat {
  claim number < @repeat_count() and result == @repeat_at(number)

  run = @found[number]
  Repeat {
    first: run.source,
    second: @start + run.low,
    size: Int(run.high) - run.low - 1 + @min_size,
  }
}
