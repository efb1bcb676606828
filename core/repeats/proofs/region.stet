// What a region's runs say about the buffer.

part of region

spec fn is_in_runs(runs: [Run], offset: Int) -> Bool {
  any run in runs { run.low <= offset < run.high }
}

spec fn are_rising(runs: [Run]) -> Bool {
  every j in 0..runs.size {
    every i in 0..j { runs[i].low < runs[j].low and runs[i].high < runs[j].high }
  }
}

// Whether a window that's in doubt has this position among its first `gap`.
pub spec fn Region.wants(self, gap: Int, at: Int) -> Bool {
  any start in at - gap + 1..at + 1 { @doubts_at(start) }
}

pub proof fn asks_what_it_wants(
  region: Region,
  bytes: [u8],
  min_size: Size,
  gap: Size,
  track: Track,
  at: Int,
) {
  spec ask = region.asking(track)

  require region.is_for(bytes, min_size), region.has_asked(gap), gap >= 1

  claim ask.offsets.holds(at - ask.start)
    == (is_anchor(bytes, gap, at) and region.wants(gap, at) and region.keeps(gap, at))
}

// Regions that kept the same lots keep an anchor at both of two equal passages, or at neither.
pub proof fn copies_are_kept_alike(
  these: Region,
  first: Int,
  those: Region,
  second: Int,
  bytes: [u8],
  min_size: Size,
  gap: Size,
) {
  require these.is_for(bytes, min_size), those.is_for(bytes, min_size)
  require identical(these.kept, those.kept), agree(bytes, first, second, min_size - gap + 1)

  claim these.keeps(gap, first) == those.keeps(gap, second)

  // A lot depends only on the bytes that are hashed at the anchor.
  lots.same_bytes_same_lot(bytes, min_size - gap + 1, first, second)
}

pub proof fn asking_draws(region: Region, size: Int, tally: Tally) {
  require region.is_asking(), region.has_tally(size, tally)

  claim any lot in 0..tally.size { tally[lot] > 0 }

  prove every offset in 0..region.asked.size {
    if region.asked.holds(offset) { tally[lot_at(region.bytes, size, region.start + offset)] > 0 }
  }
}

// One region's part in a round.
spec data Turn { lookup: Lookup, number: Int, gap: Size }

// Whether the window holds an anchor that hasn't occurred before.
spec fn Turn.is_new(self, window: Int) -> Bool {
  any at in window..window + @gap { @lookup.asks(@number, at) and @lookup.leader(at) == at }
}

// Whether an anchor occurred before, but not with the rest of this window around it.
spec fn Turn.leaves_open(self, bytes: [u8], min_size: Int, window: Int, at: Int) -> Bool {
  @lookup.leader(at) < at and not agree(bytes, @lookup.leader(at) - (at - window), window, min_size)
}

// Whether every window that's been settled is a recorded repeat or is new, and the anchors before
// `end` can settle no more.
spec fn Region.is_settling(self, asking: Region, turn: Turn, end: Int) -> Bool {
  @narrows(asking)
    and (every window in @start..@start + @doubts.size {
      if asking.doubts_at(window) { @doubts_at(window) or @covers(window) or turn.is_new(window) }
    })
    and every window in @start..@start + @doubts.size {
      every at in window..min(window + turn.gap, end) {
        if @doubts_at(window) and turn.lookup.asks(turn.number, at) {
          turn.leaves_open(@bytes, @min_size, window, at)
        }
      }
    }
}

// Whether every window that's in doubt has an anchor that's asked about.
spec fn Region.are_all_asked(self, gap: Int) -> Bool {
  every window in 0..@doubts.size {
    if @doubts.holds(window) {
      any offset in window..window + gap { @asked.holds(offset) }
    }
  }
}

proof fn doubts_are_asked(region: Region, gap: Size) {
  require gap >= 1, region.has_asked(gap)

  claim region.kept is not none or region.are_all_asked(gap)

  prove every window in 0..region.doubts.size {
    if region.kept is none and region.doubts.holds(window) {
      any offset in window..window + gap { region.asked.holds(offset) }
    }
  } by {
    offset = anchors.anchor_near(region.bytes, gap, region.start + window) - region.start
    prove is_wanted(region.doubts, gap, offset)
    prove region.asked.holds(offset)
  }
}

// Whether the windows that hold an anchor from `low` up to `high` are settled, and no others.
spec fn Region.has_passed(self, earlier: Region, low: Int, high: Int, gap: Int) -> Bool {
  @narrows(earlier) and identical(@asked, earlier.asked) and every window in 0..@doubts.size {
    @doubts.holds(window)
      == (earlier.doubts.holds(window)
        and not any offset in max(low, window)..min(high, window + gap) { @asked.holds(offset) })
  }
}

proof fn pass_new(
  asking: Region,
  before: Region,
  after: Region,
  turn: Turn,
  links: Links,
  low: Int,
  high: Int,
) {
  spec start = asking.start

  require asking.is_part_of(turn.lookup, turn.number, turn.gap),
    links.answer(turn.lookup, turn.number)
  require 0 <= low <= high,
    every i in 0..links.count() { links.offset(i) < low or links.offset(i) >= high }
  require before.is_settling(asking, turn, start + low), identical(before.asked, asking.asked)
  require after.has_passed(before, low, high, turn.gap)

  claim after.is_settling(asking, turn, start + high)
}

proof fn pass_link(asking: Region, before: Region, after: Region, turn: Turn, at: Int) {
  spec source = turn.lookup.leader(at)

  require before.is_settling(asking, turn, at), after.only_adds_to(before), source < at
  require every back in 0..turn.gap {
    if agree(after.bytes, source - back, at - back, after.min_size) {
      not after.doubts_at(at - back)
    }
  }

  claim after.is_settling(asking, turn, at + 1)
}

// A window in a run is a copy of an earlier one.
pub proof fn covered_is_repeated(region: Region, bytes: [u8], min_size: Size, window: Int) {
  require region.is_for(bytes, min_size), region.covers(window)

  claim first_copy(bytes, min_size, window) < window

  if region.found.first_where(run => run.low <= window - region.start < run.high) is some(run) {
    skipped = window - region.start - run.low
    ranges.part_agrees(
      bytes,
      run.source,
      region.start + run.low,
      run.high - run.low - 1 + min_size,
      skipped,
      min_size,
    )
  }
}

// Settling a window leaves fewer in doubt.
pub proof fn fewer_doubts(before: Region, after: Region, window: Int) {
  require after.narrows(before)

  claim after.doubt_count() <= before.doubt_count()
  claim if before.doubts_at(window) and not after.doubts_at(window) {
    after.doubt_count() < before.doubt_count()
  }

  bits.subset_has_fewer(after.doubts, before.doubts, window - before.start, after.doubts.size)
}

spec fn are_in_runs(runs: [Run], low: Int, high: Int) -> Bool {
  every offset in low..high { is_in_runs(runs, offset) }
}

// A run can take the place of the last few, if it joins on to the one before them.
proof fn replace_runs(before: [Run], kept: Int, run: Run, after: [Run]) {
  require 0 <= kept <= before.size, after == before[..kept] + [run], are_rising(before)
  require every other in before { other.high < run.high }
  require every i in kept..before.size {
    run.low <= before[i].low or kept >= 1 and run.low <= before[kept - 1].high
  }

  claim every offset in 0..1 << 32 {
    if is_in_runs(before, offset) or run.low <= offset < run.high { is_in_runs(after, offset) }
  }
}

// What `repeat` returns.
pub spec fn Region.repeat_at(self, number: Int) -> Repeat {
  if number < 0 or number >= @found.size { return Repeat { first: 0, second: 0, size: 0 } }
  run = @found[number]
  size = run.high - run.low - 1 + @min_size
  if size < 0 or @start + run.low + size > 1 << 56 {
    return Repeat { first: 0, second: 0, size: 0 }
  }

  Repeat { first: run.source, second: @start + run.low, size }
}

// A tidy region's repeats are in order, start at its windows, and hold all that it covers. Only the
// last can have been cut short.
pub proof fn repeats_are_tidy(region: Region, bytes: [u8], min_size: Size, start: Int, end: Int) {
  spec count = region.repeat_count()

  require region.is_for(bytes, min_size),
    region.spans(start, end),
    region.is_tidy(),
    bytes.size <= 1 << 56

  claim every i in 0..count {
    region.repeat_at(i).is_copy(bytes, min_size) and start <= region.repeat_at(i).second < end
  }

  claim every i in 0..count - 1 { region.repeat_at(i).is_real(bytes, min_size) }
  claim every j in 0..count {
    every i in 0..j { region.repeat_at(i).precedes(region.repeat_at(j)) }
  }

  claim every window in start..end {
    if region.covers(window) {
      any i in 0..count { region.repeat_at(i).has_window(window, min_size) }
    }
  }
}
