// Why the rounds overlook no repeat. The top of repeats.stet gives the argument in words.

part of repeats

// What a search is for, and how its windows are shared out.
spec data Plan { bytes: [u8], min_size: Size, region_size: Size }

spec fn Plan.window_count(self) -> Int { @bytes.size - @min_size + 1 }

spec fn Plan.start_of(self, number: Int) -> Int { number * @region_size }

spec fn Plan.end_of(self, number: Int) -> Int {
  min(@start_of(number) + @region_size, @window_count())
}

// Whether these regions have all the windows between them, in order.
spec fn Plan.has(self, regions: [Region]) -> Bool {
  @region_size >= 1
    and 1 <= @min_size <= 1 << 56
    and @start_of(regions.size) >= @window_count()
    and every k, region in regions {
      region.is_for(@bytes, @min_size) and region.spans(@start_of(k), @end_of(k))
    }
}

spec fn Plan.allows(self, gap: Size, layout: Layout) -> Bool {
  anchors.suits(gap, @min_size)
    and gap <= @region_size
    and layout.region_size == @region_size
    and layout.fits(@bytes.size)
}

proof fn keep_plan(plan: Plan, before: [Region], after: [Region]) {
  require plan.has(before),
    after.size == before.size,
    every k in 0..after.size { after[k].narrows(before[k]) }

  claim plan.has(after)
}

proof fn starts_grow(plan: Plan, earlier: Int, later: Int) {
  require 0 <= earlier < later, plan.region_size >= 0

  claim 0 <= plan.start_of(earlier)
    and plan.start_of(earlier) + plan.region_size <= plan.start_of(later)
}

spec fn lookup_of(layout: Layout, track: Track, regions: [Region]) -> Lookup {
  Lookup { layout, track, asked: regions.map(region => region.asking(track).offsets) }
}

// Whether this is the lookup that the regions make, in a round with this gap.
spec fn Plan.is_round(self, gap: Size, lookup: Lookup, regions: [Region]) -> Bool {
  @allows(gap, lookup.layout)
    and @has(regions)
    and lookup.track.bytes == @bytes
    and lookup.track.size == @min_size - gap + 1
    and lookup.asked.size == regions.size
    and every k, region in regions {
      region.has_asked(gap) and identical(lookup.asked[k], region.asking(lookup.track).offsets)
    }
}

// A region asks about a position just if it's an anchor of one of its windows that's in doubt.
proof fn what_is_asked(plan: Plan, gap: Size, lookup: Lookup, regions: [Region], k: Int, at: Int) {
  require plan.is_round(gap, lookup, regions), 0 <= k < regions.size

  claim lookup.asks(k, at) == (anchors.is_anchor(plan.bytes, gap, at) and regions[k].wants(gap, at))

  prove lookup.start_of(k) == plan.start_of(k)

  region.asks_what_it_wants(regions[k], plan.bytes, plan.min_size, gap, lookup.track, at)
}

proof fn lookup_is_valid(plan: Plan, gap: Size, lookup: Lookup, regions: [Region]) {
  require plan.is_round(gap, lookup, regions)

  claim lookup.is_valid()

  prove every k in 0..regions.size { lookup.start_of(k) == plan.start_of(k) }
  prove every later in 0..regions.size {
    every k in 0..later { lookup.overlap_well(k, later) }
  } by {
    overlaps_agree(plan, gap, lookup, regions, k, later)
  }
}

proof fn overlaps_agree(
  plan: Plan,
  gap: Size,
  lookup: Lookup,
  regions: [Region],
  k: Int,
  later: Int,
) {
  require plan.is_round(gap, lookup, regions), 0 <= k < later < regions.size

  claim lookup.overlap_well(k, later)

  starts_grow(plan, k, later)
  prove every high in 0..plan.bytes.size {
    every low in 0..high {
      if lookup.asks(k, high) and lookup.asks(later, low) { lookup.asks(k, low) }
    }
  } by {
    what_is_asked(plan, gap, lookup, regions, k, high)
    what_is_asked(plan, gap, lookup, regions, later, low)
    what_is_asked(plan, gap, lookup, regions, k, low)
  }
}
