// What a region's runs say about the buffer.

part of region

spec fn is_in_runs(runs: [Run], offset: Int) -> Bool {
  any run in runs { run.low <= offset < run.high }
}

spec fn are_rising(runs: [Run]) -> Bool {
  every j in 0..runs.size {
    every i in 0..j { runs[i].low < runs[j].low and runs[i].high < runs[j].high }
  }
}

// Whether a window that's in doubt has this position among its first `gap`.
pub spec fn Region.wants(self, gap: Int, at: Int) -> Bool {
  any start in at - gap + 1..at + 1 { @doubts_at(start) }
}

pub proof fn asks_what_it_wants(
  region: Region,
  bytes: [u8],
  min_size: Size,
  gap: Size,
  track: Track,
  at: Int,
) {
  spec ask = region.asking(track)

  require region.is_for(bytes, min_size), region.has_asked(gap), gap >= 1

  claim ask.offsets.holds(at - ask.start) == (is_anchor(bytes, gap, at) and region.wants(gap, at))

  offset = at - region.start
  prove every start in offset - gap + 1..offset + 1 {
    region.doubts.holds(start) == region.doubts_at(region.start + start)
  }

  prove region.wants(gap, at) == is_wanted(region.doubts, gap, offset)
}
