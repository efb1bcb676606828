// Why the rounds overlook no repeat. The top of repeats.stet gives the argument in words.

part of repeats

// What a search is for, and how its windows are shared out.
spec data Plan { bytes: [u8], min_size: Size, region_size: Size }

spec fn Plan.window_count(self) -> Int { @bytes.size - @min_size + 1 }

spec fn Plan.start_of(self, number: Int) -> Int { number * @region_size }

spec fn Plan.end_of(self, number: Int) -> Int {
  min(@start_of(number) + @region_size, @window_count())
}

// Whether these regions have all the windows between them, in order.
spec fn Plan.has(self, regions: [Region]) -> Bool {
  @region_size >= 1
    and 1 <= @min_size <= 1 << 56
    and @start_of(regions.size) >= @window_count()
    and every k, region in regions {
      region.is_for(@bytes, @min_size) and region.spans(@start_of(k), @end_of(k))
    }
}

spec fn Plan.allows(self, gap: Size, layout: Layout) -> Bool {
  anchors.suits(gap, @min_size)
    and gap <= @region_size
    and layout.region_size == @region_size
    and layout.fits(@bytes.size)
}

spec fn Plan.suits(self, round: Round) -> Bool {
  @allows(round.gap, round.layout) and round.key_size == @min_size - round.gap + 1
}

// The windows that a round hashes.
spec fn Plan.track(self, hasher: Hasher, round: Round) -> Track {
  Track { base: hasher.base, bytes: @bytes, size: round.key_size }
}

spec fn keep_the_same_lots(regions: [Region]) -> Bool {
  every j in 0..regions.size {
    every k in 0..regions.size { identical(regions[j].kept, regions[k].kept) }
  }
}

// Whether the regions have picked a round's anchors.
spec fn have_asked(before: [Region], after: [Region], gap: Size) -> Bool {
  after.size == before.size
    and keep_the_same_lots(after)
    and every k in 0..after.size { after[k].only_adds_to(before[k]) and after[k].has_asked(gap) }
}

// Whether some anchor is being looked up, unless nothing is left to do.
spec fn is_busy(regions: [Region]) -> Bool {
  (any owner in regions { owner.is_asking() }) or every owner in regions { owner.is_settled() }
}

proof fn thinning_keeps_some(
  plan: Plan,
  round: Round,
  whole: [Region],
  thinned: [Region],
  tallies: [lots.Tally],
  kept: Lots,
) {
  require plan.suits(round), plan.has(whole), is_busy(whole), kept.has_some_of(tallies)
  require thinned.size == whole.size, tallies.size == whole.size
  require every k in 0..whole.size { thinned[k].has_thinned(whole[k], round.gap, kept) }
  require every k in 0..whole.size { whole[k].has_tally(round.key_size, tallies[k]) }

  claim is_busy(thinned)

  if whole.find_where(owner => owner.is_asking()) is some(k) {
    region.asking_draws(whole[k], round.key_size, tallies[k])
    prove any j in 0..whole.size { thinned[j].is_asking() }
  }
}

proof fn keep_plan(plan: Plan, before: [Region], after: [Region]) {
  require plan.has(before),
    after.size == before.size,
    every k in 0..after.size { after[k].narrows(before[k]) }

  claim plan.has(after)
}

spec fn lookup_of(layout: Layout, track: Track, regions: [Region]) -> Lookup {
  Lookup { layout, track, asked: regions.map(region => region.asking(track).offsets) }
}

// Whether this is the lookup that the regions make, in a round with this gap.
spec fn Plan.is_round(self, gap: Size, lookup: Lookup, regions: [Region]) -> Bool {
  opaque
  @allows(gap, lookup.layout)
    and @has(regions)
    and lookup.track.bytes == @bytes
    and lookup.track.size == @min_size - gap + 1
    and lookup.asked.size == regions.size
    and keep_the_same_lots(regions)
    and every k, region in regions {
      region.has_asked(gap) and identical(lookup.asked[k], region.asking(lookup.track).offsets)
    }
}

// A region asks about a position just if it's an anchor of one of its windows that's in doubt, and
// wasn't thinned out.
proof fn what_is_asked(plan: Plan, gap: Size, lookup: Lookup, regions: [Region], k: Int, at: Int) {
  require plan.is_round(gap, lookup, regions), 0 <= k < regions.size

  claim lookup.asks(k, at)
    == (anchors.is_anchor(plan.bytes, gap, at)
      and regions[k].wants(gap, at)
      and regions[k].keeps(gap, at))

  prove lookup.start_of(k) == plan.start_of(k)

  region.asks_what_it_wants(regions[k], plan.bytes, plan.min_size, gap, lookup.track, at)
}

proof fn lookup_is_valid(plan: Plan, gap: Size, lookup: Lookup, regions: [Region]) {
  require plan.is_round(gap, lookup, regions)

  claim lookup.is_valid()

  // Without this, a table could meet a later copy of an anchor before its first.
  prove every later in 0..regions.size {
    every k in 0..later { lookup.overlap_well(k, later) }
  } by {
    overlaps_agree(plan, gap, lookup, regions, k, later)
  }
}

proof fn overlaps_agree(
  plan: Plan,
  gap: Size,
  lookup: Lookup,
  regions: [Region],
  k: Int,
  later: Int,
) {
  require plan.is_round(gap, lookup, regions), 0 <= k < later < regions.size

  claim lookup.overlap_well(k, later)

  // The window that wants the later position starts before the overlap, so it wants both.
  prove every high in 0..plan.bytes.size {
    every low in 0..high {
      if lookup.asks(k, high) and lookup.asks(later, low) { lookup.asks(k, low) }
    }
  } by {
    what_is_asked(plan, gap, lookup, regions, k, high)
    what_is_asked(plan, gap, lookup, regions, later, low)
  }
}

proof fn region_is_part(plan: Plan, gap: Size, lookup: Lookup, regions: [Region], k: Int) {
  require plan.is_round(gap, lookup, regions), 0 <= k < regions.size

  claim regions[k].is_part_of(lookup, k, gap)
}

spec fn Plan.is_repeated(self, window: Int) -> Bool {
  first_copy(@bytes, @min_size, window) < window
}

// The number of the region that has this window.
spec fn Plan.home_of(self, window: Int) -> Int {
  opaque

  require @region_size >= 1, window >= 0

  claim result >= 0 and @start_of(result) <= window < @start_of(result) + @region_size

  window / @region_size
}

proof fn home_is_a_region(plan: Plan, regions: [Region], window: Int) {
  require plan.has(regions), 0 <= window < plan.window_count()

  claim plan.home_of(window) < regions.size
}

spec fn is_in_doubt(regions: [Region], window: Int) -> Bool {
  any region in regions { region.doubts_at(window) }
}

// Whether a repeated window is either recorded, or is still in doubt along with its first copy.
spec fn Plan.keeps(self, regions: [Region], k: Int, window: Int) -> Bool {
  0 <= k < regions.size
    and (regions[k].covers(window)
      or regions[k].doubts_at(window)
        and is_in_doubt(regions, first_copy(@bytes, @min_size, window)))
}

// This holds from one round to the next.
spec fn Plan.loses_nothing(self, regions: [Region]) -> Bool {
  opaque
  every k in 0..regions.size {
    every window in @start_of(k)..@end_of(k) {
      if @is_repeated(window) { @keeps(regions, k, window) }
    }
  }
}

proof fn nothing_is_lost_yet(plan: Plan, regions: [Region]) {
  require plan.has(regions)
  require every k, region in regions {
    every window in plan.start_of(k)..plan.end_of(k) { region.doubts_at(window) }
  }

  claim plan.loses_nothing(regions)

  prove every window in 0..plan.window_count() { is_in_doubt(regions, window) } by {
    home_is_a_region(plan, regions, window)
  }
}

// A first copy is never recorded as a repeat.
proof fn first_is_not_covered(plan: Plan, owner: Region, window: Int) {
  require 1 <= plan.min_size <= 1 << 56, owner.is_for(plan.bytes, plan.min_size)

  claim not owner.covers(first_copy(plan.bytes, plan.min_size, window))

  first = first_copy(plan.bytes, plan.min_size, window)
  if owner.covers(first) {
    region.covered_is_repeated(owner, plan.bytes, plan.min_size, first)
  }
}

proof fn asking_loses_nothing(plan: Plan, before: [Region], after: [Region]) {
  require plan.has(before), plan.has(after), plan.loses_nothing(before)
  require after.size == before.size, every k in 0..after.size { after[k].only_adds_to(before[k]) }

  claim plan.loses_nothing(after)

  prove every k in 0..after.size {
    every window in plan.start_of(k)..plan.end_of(k) {
      if plan.is_repeated(window) { plan.keeps(after, k, window) }
    }
  } by {
    first = first_copy(plan.bytes, plan.min_size, window)
    if before.find_where(owner => owner.doubts_at(first)) is some(j) {
      first_is_not_covered(plan, after[j], window)
    }
  }
}

// While two equal windows are both in doubt, they ask about the same anchors, and get the same
// answers.
proof fn copies_ask_alike(
  plan: Plan,
  gap: Size,
  lookup: Lookup,
  regions: [Region],
  j: Int,
  first: Int,
  k: Int,
  second: Int,
  offset: Int,
) {
  require plan.is_round(gap, lookup, regions),
    0 <= j < regions.size,
    0 <= k < regions.size,
    0 <= offset < gap
  require regions[j].doubts_at(first),
    regions[k].doubts_at(second),
    agree(plan.bytes, first, second, plan.min_size)
  require lookup.asks(j, first + offset) or lookup.asks(k, second + offset)

  claim lookup.asks(j, first + offset) and lookup.asks(k, second + offset)
  claim lookup.leader(first + offset) == lookup.leader(second + offset)
    and lookup.leader(first + offset) <= first + offset

  (bytes, a, b) = (plan.bytes, first + offset, second + offset)

  // Both positions are anchors, or neither is.
  if gap > 1 { anchors.same_bytes_same_anchor(bytes, a, bytes, b, gap) }

  what_is_asked(plan, gap, lookup, regions, j, a)
  what_is_asked(plan, gap, lookup, regions, k, b)

  // The bytes that are hashed at them are inside the two windows.
  ranges.part_agrees(bytes, first, second, plan.min_size, offset, lookup.track.size)
  region.copies_are_kept_alike(regions[j], a, regions[k], b, bytes, plan.min_size, gap)
  shards.same_hash_same_leader(lookup, a, b)
}

spec fn Plan.are_settled(
  self,
  gap: Size,
  lookup: Lookup,
  asking: [Region],
  settled: [Region],
) -> Bool {
  @is_round(gap, lookup, asking)
    and @has(settled)
    and settled.size == asking.size
    and every k in 0..settled.size { settled[k].has_settled(asking[k], lookup, k, gap) }
}

// A repeat isn't taken to be new, since its first copy has each of its anchors earlier. And if that
// first copy is settled as new, the repeat is compared with it, and so is recorded.
proof fn settling_keeps(
  plan: Plan,
  gap: Size,
  lookup: Lookup,
  asking: [Region],
  settled: [Region],
  j: Int,
  k: Int,
  second: Int,
) {
  spec first = first_copy(plan.bytes, plan.min_size, second)

  require plan.are_settled(gap, lookup, asking, settled), 0 <= j < asking.size, 0 <= k < asking.size
  require first < second, asking[j].doubts_at(first), asking[k].doubts_at(second)

  claim settled[k].covers(second) or settled[k].doubts_at(second) and settled[j].doubts_at(first)

  prove settled[j].has_settled(asking[j], lookup, j, gap)
    and settled[k].has_settled(asking[k], lookup, k, gap)
  prove every at in second..second + gap {
    if lookup.asks(k, at) { lookup.leader(at) < at }
  } by {
    copies_ask_alike(plan, gap, lookup, asking, j, first, k, second, at - second)
  }

  if not settled[k].covers(second) {
    first_is_not_covered(plan, settled[j], second)
    prove every at in first..first + gap {
      if lookup.asks(j, at) { lookup.leader(at) != at }
    } by {
      copies_ask_alike(plan, gap, lookup, asking, j, first, k, second, at - first)
      later = second + (at - first)
      prove not agree(plan.bytes, lookup.leader(later) - (later - second), second, plan.min_size)
    }
  }
}

proof fn settling_loses_nothing(
  plan: Plan,
  gap: Size,
  lookup: Lookup,
  asking: [Region],
  settled: [Region],
) {
  require plan.are_settled(gap, lookup, asking, settled), plan.loses_nothing(asking)

  claim plan.loses_nothing(settled)

  prove every k in 0..settled.size {
    every window in plan.start_of(k)..plan.end_of(k) {
      if plan.is_repeated(window) { plan.keeps(settled, k, window) }
    }
  } by {
    first = first_copy(plan.bytes, plan.min_size, window)
    if not asking[k].covers(window)
        and asking.find_where(owner => owner.doubts_at(first)) is some(j) {
      settling_keeps(plan, gap, lookup, asking, settled, j, k, window)
    }
  }
}

spec fn count_doubts(regions: [Region]) -> Int {
  decreases regions.size

  claim result >= 0

  last = regions.last() else return 0
  count_doubts(regions[..regions.size - 1]) + last.doubt_count()
}

proof fn doubts_add_up(regions: [Region], counts: [Size]) {
  require counts.size == regions.size,
    every k in 0..counts.size { counts[k] == regions[k].doubt_count() }
  decreases counts.size

  claim counts.sum() == count_doubts(regions)

  if counts.size > 0 {
    doubts_add_up(regions[..counts.size - 1], counts[..counts.size - 1])
  }
}

proof fn doubts_shrink(before: [Region], after: [Region], k: Int, window: Int) {
  require after.size == before.size, every i in 0..after.size { after[i].narrows(before[i]) }
  decreases after.size

  claim count_doubts(after) <= count_doubts(before)
  claim if 0 <= k < after.size and before[k].doubts_at(window) and not after[k].doubts_at(window) {
    count_doubts(after) < count_doubts(before)
  }

  if after.size > 0 {
    last = after.size - 1
    doubts_shrink(before[..last], after[..last], k, window)
    region.fewer_doubts(before[last], after[last], window)
  }
}

proof fn doubt_is_counted(regions: [Region], k: Int, window: Int) {
  require 0 <= k < regions.size, regions[k].doubts_at(window)
  decreases regions.size

  claim count_doubts(regions) > 0

  if k < regions.size - 1 { doubt_is_counted(regions[..regions.size - 1], k, window) }
}

// With a gap of 1, a window that's asked about stays in doubt only if an earlier one is asked
// about, so the first doesn't.
proof fn first_doubt_is_settled(plan: Plan, lookup: Lookup, asking: [Region], settled: [Region]) {
  require plan.are_settled(1, lookup, asking, settled), is_busy(asking)

  claim count_doubts(settled) == 0 or count_doubts(settled) < count_doubts(asking)

  doubts_shrink(asking, settled, -1, 0)
  if count_doubts(settled) == count_doubts(asking) {
    none_asked_below(plan, lookup, asking, settled, plan.bytes.size)
    no_doubts_count_zero(settled, plan.bytes, plan.min_size)
  }
}

proof fn none_asked_below(
  plan: Plan,
  lookup: Lookup,
  asking: [Region],
  settled: [Region],
  end: Int,
) {
  require plan.are_settled(1, lookup, asking, settled),
    count_doubts(settled) == count_doubts(asking),
    0 <= end <= plan.bytes.size
  decreases end

  claim every k in 0..asking.size {
    every window in 0..end { not lookup.asks(k, window) }
  }

  if end > 0 {
    none_asked_below(plan, lookup, asking, settled, end - 1)
    window = end - 1
    prove every k in 0..asking.size {
      not lookup.asks(k, lookup.leader(window)) or lookup.leader(window) == window
    }

    prove every k in 0..asking.size { not lookup.asks(k, window) } by {
      doubts_shrink(asking, settled, k, window)
      what_is_asked(plan, 1, lookup, asking, k, window)
    }
  }
}

proof fn no_doubts_count_zero(regions: [Region], bytes: [u8], min_size: Size) {
  require every owner in regions {
    owner.is_for(bytes, min_size) and every window in 0..bytes.size { not owner.doubts_at(window) }
  }

  decreases regions.size

  claim count_doubts(regions) == 0

  if regions.last() is some(last) {
    no_doubts_count_zero(regions[..regions.size - 1], bytes, min_size)
  }
}

// Whether each repeated window is in one of its region's runs.
spec fn Plan.is_done(self, regions: [Region]) -> Bool {
  every k in 0..regions.size {
    every window in @start_of(k)..@end_of(k) {
      if @is_repeated(window) { regions[k].covers(window) }
    }
  }
}

proof fn all_are_covered(plan: Plan, regions: [Region]) {
  require plan.loses_nothing(regions), count_doubts(regions) == 0

  claim plan.is_done(regions)

  prove every k in 0..regions.size {
    every window in plan.start_of(k)..plan.end_of(k) {
      if plan.is_repeated(window) { regions[k].covers(window) }
    }
  } by {
    if regions[k].doubts_at(window) { doubt_is_counted(regions, k, window) }
  }
}
