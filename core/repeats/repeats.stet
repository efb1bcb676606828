// Finds passages that occur more than once in a buffer.
//
// A repeat of at least min_size bytes begins with a window of that size which occurred earlier. At
// first every window is in doubt, and each round settles some.
//
// A round picks anchors, so that each window has one among its first `gap` positions, and equal
// windows have theirs in the same places. It hashes as many bytes from each anchor as those windows
// all hold, and finds where each hash first occurred. A window that holds a new anchor is new. For
// the others, the bytes around an anchor's first occurrence usually show the whole repeat.
//
// The next round has a smaller gap, and only looks at the windows that are still in doubt. That's
// enough, since if one of them is a repeat, its first occurrence is still in doubt too. (Had that
// been settled as new, it would have been the place that the repeat was compared with.) With a gap
// of 1, each window is its own anchor, and only a collision can leave it in doubt. Even then the
// first of those that collide is settled, so the rounds end.
//
// In a blank stretch every position is an anchor, and looking them all up would take many times the
// buffer's size in memory. So a round with too many only keeps some, which it chooses by their
// bytes. Equal windows still have theirs in the same places, and one that has none stays in doubt.
// Few do, since one new anchor settles all the windows that hold it. budget.stet says how many are
// too many.

part proofs/gathering, proofs/rounds

import parallel
import ../hasher { Hasher }
import ../index { Index }
import ../ranges { agree, first_copy }
import ../window { Track }
import ./anchors
import ./budget { Budget }
import ./lots { Drawer, Lots }
import ./region { Region }
import ./shards { Layout, Lookup, Piles }

// The `size` bytes at `second` are a copy of the earlier ones at `first`. The two may overlap, as
// they do in a run of one byte.
pub data Repeat { first: Size, second: Size, size: Size }

// Whether the bytes have both copies, and they can't be made longer at the end.
pub spec fn Repeat.is_real(self, bytes: [u8], min_size: Size) -> Bool {
  @first < @second
    and @size >= min_size
    and @second + @size <= bytes.size
    and bytes[@first..@first + @size] == bytes[@second..@second + @size]
    and (@second + @size == bytes.size or bytes[@first + @size] != bytes[@second + @size])
}

// Whether the bytes have both copies, though they may agree for longer.
internal spec fn Repeat.is_copy(self, bytes: [u8], min_size: Size) -> Bool {
  @first < @second and @size >= min_size and agree(bytes, @first, @second, @size)
}

// Where the later copy ends.
pub spec fn Repeat.end(self) -> Int { @second + @size }

// Whether the later copy has all of the `size` bytes at this position.
pub spec fn Repeat.has_window(self, at: Int, size: Int) -> Bool {
  @second <= at and at + size <= @end()
}

// Whether the later copy both starts and ends before the other's.
pub spec fn Repeat.precedes(self, other: Repeat) -> Bool {
  @second < other.second and @end() < other.end()
}

// Whether the repeats are in order, and no later copy lies inside another.
pub spec fn are_in_order(repeats: [Repeat]) -> Bool {
  every j in 0..repeats.size {
    every i in 0..j { repeats[i].precedes(repeats[j]) }
  }
}

// Whether any min_size bytes that also occur earlier are inside one of the later copies.
pub spec fn overlook_nothing(repeats: [Repeat], bytes: [u8], min_size: Size) -> Bool {
  every second in 0..bytes.size {
    every first in 0..second {
      if agree(bytes, first, second, min_size) {
        any repeat in repeats { repeat.has_window(second, min_size) }
      }
    }
  }
}

// Regions are about this large, so that a core's work on one fits in its cache.
const usual_region_size = 1 << 18

// A larger buffer gets larger regions, as each has a pile in each shard.
const most_regions = 512

// A longer window's fingerprint is checked before it's read, since a near miss would be slow.
const longest_unindexed = 4096

// The package's function of this name says what it returns.
pub fn find_repeats(hasher: Hasher, bytes: [u8], min_size: Size, budget: Budget) -> List<Repeat> {
  proved require anchors.suits(budget.first_gap, min_size)

  claim every repeat in result { repeat.is_real(bytes, min_size) }
  claim are_in_order(result) and overlook_nothing(result, bytes, min_size)

  find_in_regions(hasher, bytes, min_size, budget, region_size_for(bytes.size, min_size))
}

fn region_size_for(buffer_size: Size, min_size: Size) -> Size {
  wanted = max(max(usual_region_size, buffer_size / most_regions), min_size)
  min(wanted, shards.largest_region(buffer_size))
}

fn find_in_regions(
  hasher: Hasher,
  bytes: [u8],
  min_size: Size,
  budget: Budget,
  region_size: Size,
) -> List<Repeat> {
  require region_size >= 1
  proved require anchors.suits(budget.first_gap, min_size)

  claim every repeat in result { repeat.is_real(bytes, min_size) }
  claim are_in_order(result) and overlook_nothing(result, bytes, min_size)

  if min_size >= bytes.size { return [] }
  window_count = bytes.size - min_size + 1
  index = if min_size > longest_unindexed { Index.new(hasher, bytes, 256) } else { none }
  var regions = List.filled_by(window_count.ceil_div(region_size), number => {
    start = number * region_size
    Region.new(bytes, index, min_size, start, min(region_size, window_count - start))
  })

  spec plan = Plan { bytes, min_size, region_size }
  proof nothing_is_lost_yet(plan, regions)
  var gap = min(budget.first_gap, region_size)
  first =
    Round.new(bytes.size, min_size, region_size, gap, window_count, budget.room, is_first: true)
  var doubt_count = run_round(hasher, edit regions, first, proof_only(plan))

  gap = next_gap(gap)
  was_thinned = regions.any(region => region.kept is not none)
  room = budget.later_room(bytes, was_thinned, doubt_count, gap)
  while doubt_count > 0 {
    invariant plan.has(regions) and every region in regions { region.is_resting() }
    invariant anchors.suits(gap, min_size) and gap <= region_size
    invariant plan.loses_nothing(regions) and (doubt_count > 0 or count_doubts(regions) == 0)

    round = Round.new(bytes.size, min_size, region_size, gap, doubt_count, room, is_first: false)
    doubt_count = run_round(hasher, edit regions, round, proof_only(plan))
    gap = next_gap(gap)
  }

  proof all_are_covered(plan, regions)

  spec untidy = regions
  regions.parallel_each((k, edit region) => {
    invariant every i in 0..k { regions[i].is_tidy() and regions[i].narrows(untidy[i]) }
    invariant every i in k..regions.size { identical(regions[i], untidy[i]) }

    region.tidy()
  })

  proof keep_plan(plan, untidy, regions)
  gather(bytes, regions, proof_only(plan))
}

fn next_gap(gap: Size) -> Size {
  claim result == 1 or 1 <= result < gap

  if gap >= 64 { gap / 8 } else { 1 }
}

// A round hashes `key_size` bytes at each anchor, and thins them if there isn't room for them all.
type Round { gap: Size, key_size: Size, layout: Layout, is_first: Bool, room: Size? }

inline fn Round.new(
  buffer_size: Size,
  min_size: Size,
  region_size: Size,
  gap: Size,
  doubt_count: Size,
  room: Size?,
  is_first: Bool,
) -> Round {
  layout = Layout.new(buffer_size, region_size, 2 * doubt_count / (gap + 1))
  Round { gap, key_size: min_size - gap + 1, layout, is_first, room }
}

// Returns how many windows are still in doubt.
fn run_round(hasher: Hasher, edit regions: [Region], round: Round, plan: ProofOnly<Plan>) -> Size {
  proved require plan.suits(round) and plan.has(regions) and plan.loses_nothing(regions)
  proved require every region in regions { region.is_resting() }

  claim plan.has(regions) and every region in regions { region.is_resting() }
  claim plan.loses_nothing(regions)
  claim result == count_doubts(regions)

  // No doubt comes back, and a round with a gap of 1 settles some, so the rounds come to an end.
  claim result <= count_doubts(old regions)
  claim if round.gap == 1 { result == 0 or result < count_doubts(old regions) }

  (gap, layout) = (round.gap, round.layout)
  spec track = plan.track(hasher, round)
  dealt = ask_all(hasher, edit regions, round, plan)

  spec asking = regions
  proof keep_plan(plan, old regions, asking)
  proof asking_loses_nothing(plan, old regions, asking)
  lookup: ProofOnly<Lookup> = proof_only(lookup_of(layout, track, asking))
  proof lookup_is_valid(plan, gap, lookup, asking)
  prove every k in 0..regions.size { lookup.is_dealt(k, dealt[k]) } by {
    prove identical(lookup.ask_of(k), asking[k].asking(track))
  }

  sources = layout.find_sources(dealt, lookup)

  // This comes before the loop, since a pass can't rely on the ones that run beside it.
  prove every k in 0..regions.size { regions[k].is_part_of(lookup, k, gap) } by {
    region_is_part(plan, gap, lookup, asking, k)
  }

  var left = List<Size>.filled(regions.size, 0)
  parallel.each_index(regions.size, k => {
    invariant every i in k..regions.size { identical(regions[i], asking[i]) }
    invariant every i in 0..k {
      regions[i].has_settled(asking[i], lookup, i, gap) and regions[i].is_resting()
    }

    invariant every i in 0..k { left[i] == regions[i].doubt_count() }

    left[k] = regions[k].settle(sources, k, gap, lookup)
  })

  proof keep_plan(plan, asking, regions)
  proof settling_loses_nothing(plan, gap, lookup, asking, regions)
  proof doubts_add_up(regions, left)
  proof doubts_shrink(old regions, asking, -1, 0)
  proof doubts_shrink(asking, regions, -1, 0)
  proof if gap == 1 { first_doubt_is_settled(plan, lookup, asking, regions) }
  left.sum()
}

// Picks the round's anchors, and returns what each region dealt out.
fn ask_all(
  hasher: Hasher,
  edit regions: [Region],
  round: Round,
  plan: ProofOnly<Plan>,
) -> List<Piles?> {
  proved require plan.suits(round) and plan.has(regions)
  proved require every region in regions { region.is_resting() }

  spec track = plan.track(hasher, round)
  claim have_asked(old regions, regions, round.gap) and is_busy(regions)
  claim result.size == regions.size and every k in 0..regions.size {
    if result[k] is some(piles) {
      round.layout.has_dealt(regions[k].asking(track), piles)
    } else {
      regions[k].is_resting()
    }
  }

  // A region deals while its bytes are in the cache, unless it has more than its share of anchors.
  room = round.room else Int.max_value()
  share = room / regions.size
  var counts = List<Size>.filled(regions.size, 0)
  var dealt = List<Piles?>.filled_by(regions.size, _ => none)
  parallel.each_index(regions.size, k => {
    invariant every i in 0..k {
      if dealt[i] is some(piles) { round.layout.has_dealt(regions[i].asking(track), piles) }
    }

    counts[k] = regions[k].ask(round.gap, round.is_first)
    if counts[k] <= share { dealt[k] = regions[k].deal(hasher, round.gap, round.layout) }
  })

  if counts.sum() > room {
    dealt = List<Piles?>.filled_by(regions.size, _ => none)
    thin_all(edit regions, round, room, plan)
  }

  proof keep_plan(plan, old regions, regions)
  parallel.each_index(regions.size, k => {
    if dealt[k] is none { dealt[k] = regions[k].deal(hasher, round.gap, round.layout) }
  })

  dealt
}

// Keeps the anchors of as many lots as there's room for.
fn thin_all(edit regions: [Region], round: Round, room: Size, plan: ProofOnly<Plan>) {
  proved require plan.suits(round) and plan.has(regions) and is_busy(regions)
  proved require every region in regions { region.has_asked(round.gap) and region.kept is none }

  claim have_asked(old regions, regions, round.gap) and is_busy(regions)

  drawer = Drawer.new(round.key_size)
  tallies = parallel.filled_by(regions.size, k => regions[k].tally(drawer))
  kept = Lots.choose(tallies, room)
  prove every k in 0..regions.size { regions[k].can_thin(round.gap, drawer.size) }
  parallel.each_index(regions.size, k => {
    invariant every i in 0..k { regions[i].has_thinned((old regions)[i], round.gap, kept) }

    regions[k].thin(drawer, kept, round.gap)
  })

  proof thinning_keeps_some(plan, round, old regions, regions, tallies, kept)
}

// Joins the regions' repeats. One that was cut short at its region's end is followed to its own
// end, and replaces the later ones that lie inside it.
fn gather(bytes: [u8], regions: [Region], plan: ProofOnly<Plan>) -> List<Repeat> {
  proved require plan.bytes == bytes and plan.has(regions) and plan.is_done(regions)
  proved require every region in regions { region.is_tidy() }

  claim every repeat in result { repeat.is_real(bytes, plan.min_size) }
  claim are_in_order(result) and overlook_nothing(result, bytes, plan.min_size)

  var bounds = [0].list(), lasts = List<Repeat?>(), reached = 0
  spec var all: List<Repeat> = []
  for number, region in regions {
    invariant bounds.size == number + 1 and lasts.size == number and bounds[0] == 0
    invariant bounds[number] == all.size and plan.has_gathered(all, plan.start_of(number), reached)
    invariant every k in 0..number { is_part(all, bounds[k], bounds[k + 1], regions[k], lasts[k]) }

    count = region.count_past(reached)
    bounds.push(bounds[lasts.size] + count)
    last = if count > 0 { lengthen(bytes, region.repeat(region.repeat_count() - 1)) } else { none }
    spec before = all
    spec all = all + last_repeats(region, count, last)
    proof gather_one(plan, regions, number, before, reached, count, last, all)

    if last is some(repeat) { reached = repeat.second + repeat.size }
    lasts.push(last)
  }

  var repeats = List.filled(bounds[regions.size], Repeat { first: 0, second: 0, size: 0 })
  parallel.parts(edit repeats, bounds, (k, edit part) => {
    invariant every i in 0..bounds[k] { repeats[i] == all[i] }

    prove is_part(all, bounds[k], bounds[k + 1], regions[k], lasts[k])
    skipped = regions[k].repeat_count() - part.size
    for i, edit repeat in part { repeat = regions[k].repeat(skipped + i) }

    if lasts[k] is some(last) { part[part.size - 1] = last }
  })

  prove repeats == all
  repeats
}

internal spec fn Repeat.lengthens(self, shorter: Repeat, bytes: [u8]) -> Bool {
  @first == shorter.first
    and @second == shorter.second
    and @size >= shorter.size
    and if shorter.is_copy(bytes, 0) { @is_real(bytes, 0) }
}

// Returns the repeat with all the further bytes that its copies share.
internal fn lengthen(bytes: [u8], repeat: Repeat) -> Repeat {
  claim result.lengthens(repeat, bytes)

  more = bytes[repeat.first + repeat.size..].common_prefix(bytes[repeat.second + repeat.size..])
  Repeat { ..repeat, size: repeat.size + more.size }
}
