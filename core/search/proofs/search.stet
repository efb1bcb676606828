// Why a search misses nothing. Each `has_` says that a list has all of some kind of real match,
// from those of one pattern at one place up to all those of a piece of the text.

part of search

// The matches that start from `start` up to `end`.
spec data Piece { text: [u8], start: Int, end: Int }

spec fn Searcher.is_wanted(self, piece: Piece, found: Match) -> Bool {
  @is_real(piece.text, found) and piece.start <= found.start < piece.end
}

spec fn Searcher.leads_to(self, owner: Band, probe: Probe, found: Match) -> Bool {
  found.pattern < @patterns.size and owner.leads_to(probe, @patterns[found.pattern], found.pattern)
}

spec fn Searcher.has_probe(
  self,
  piece: Piece,
  owner: Band,
  probe: Probe,
  start: Int,
  matches: [Match],
) -> Bool {
  every found: Match {
    if @is_wanted(piece, found) and found.start == start and @leads_to(owner, probe, found) {
      matches.has(found)
    }
  }
}

// The matches that the band's window would see at this position.
spec fn Searcher.has_window(self, piece: Piece, owner: Band, at: Int, matches: [Match]) -> Bool {
  every found: Match {
    if @is_wanted(piece, found)
        and owner.has_window(@patterns[found.pattern], found.pattern, at - found.start) {
      matches.has(found)
    }
  }
}

// Whether one of the first `count` lanes tries this position. Each tries every fourth one.
spec fn is_tried(piece: Piece, owner: Band, count: Int, at: Int) -> Bool {
  lane = (at - piece.start) % lane_width
  lane < count and (owner.stride == 1 or lane == 0)
}

spec fn Searcher.has_lanes(
  self,
  piece: Piece,
  owner: Band,
  end: Int,
  count: Int,
  matches: [Match],
) -> Bool {
  every at in piece.start..end {
    if is_tried(piece, owner, count, at) { @has_window(piece, owner, at, matches) }
  }
}

spec fn Searcher.has_band(self, piece: Piece, owner: Band, matches: [Match]) -> Bool {
  every found: Match {
    if @is_wanted(piece, found) and owner.finds(@patterns[found.pattern], found.pattern) {
      matches.has(found)
    }
  }
}

spec fn Searcher.has_all(self, text: [u8], start: Int, end: Int, matches: [Match]) -> Bool {
  every found: Match {
    if @is_real(text, found) and start <= found.start < end { matches.has(found) }
  }
}

spec fn Searcher.are_in_batches(
  self,
  text: [u8],
  start: Int,
  end: Int,
  batches: [List<Match>],
) -> Bool {
  every found: Match {
    if @is_real(text, found) and start <= found.start < end {
      any batch in batches { batch.has(found) }
    }
  }
}

proof fn keep_matches(before: [Match], after: [Match]) {
  require before.is_prefix_of(after)

  claim every found: Match {
    if before.has(found) { after.has(found) }
  }
}

// So a probe that doesn't fit the text leads to no match there.
proof fn probe_matches_text(
  searcher: Searcher,
  piece: Piece,
  owner: Band,
  probe: Probe,
  start: Int,
  matches: [Match],
) {
  claim searcher.has_probe(piece, owner, probe, start, matches)
    or (0 <= start <= piece.text.size
      and piece.start <= start < piece.end
      and probe.key == owner.screen.keys.at(piece.text, start + probe.offset)
      and probe.has_head_of(piece.text[start..]))
}

proof fn probes_cover_window(
  searcher: Searcher,
  piece: Piece,
  owner: Band,
  probes: [Probe],
  at: Int,
  matches: [Match],
) {
  require every probe in owner.probes {
    if probe.key == owner.screen.keys.at(piece.text, at) { probes.has(probe) }
  }

  require every probe in probes {
    searcher.has_probe(piece, owner, probe, at - probe.offset, matches)
  }

  claim searcher.has_window(piece, owner, at, matches)
}

// A scan's hits are the only places in its lane where the window can see anything.
proof fn one_more_lane(
  searcher: Searcher,
  piece: Piece,
  owner: Band,
  end: Int,
  first: Int,
  hits: [u32],
  before: [Match],
  after: [Match],
) {
  spec lane = first - piece.start

  require 0 <= piece.start <= first <= piece.text.size, lane < lane_width, lane % owner.stride == 0
  require end + owner.screen.keys.size - 1 <= piece.text.size
  require searcher.has_lanes(piece, owner, end, lane, before), before.is_prefix_of(after)
  require owner.screen.has_hits(piece.text[first..], end - first, hits)
  require every hit in hits { searcher.has_window(piece, owner, first + hit, after) }

  claim searcher.has_lanes(piece, owner, end, lane + owner.stride, after)

  keep_matches(before, after)
  prove every at in piece.start..end {
    if is_tried(piece, owner, lane + owner.stride, at) {
      searcher.has_window(piece, owner, at, after)
    }
  } by {
    if not is_tried(piece, owner, lane, at) {
      screen.same_key(owner.screen.keys, piece.text[first..], at - first, piece.text, at)
    }
  }
}

// Wherever a pattern starts, one of its windows is at a position that's tried.
proof fn lanes_cover_band(
  searcher: Searcher,
  piece: Piece,
  owner: Band,
  end: Int,
  count: Int,
  matches: [Match],
) {
  require end == min(piece.end + band.most_offset - 1, piece.text.size - owner.screen.keys.size + 1)
  require count >= min(lane_width, end - piece.start),
    searcher.has_lanes(piece, owner, end, count, matches)

  claim searcher.has_band(piece, owner, matches)

  prove every found: Match {
    if searcher.is_wanted(piece, found)
        and owner.finds(searcher.patterns[found.pattern], found.pattern) {
      matches.has(found)
    }
  } by {
    pattern = searcher.patterns[found.pattern]
    remainder = if owner.stride == 1 {
      0
    } else {
      (lane_width - (found.start - piece.start) % lane_width) % lane_width
    }

    prove every offset in 0..band.most_offset {
      if offset % owner.stride == remainder and owner.has_window(pattern, found.pattern, offset) {
        matches.has(found)
      }
    } by {
      prove found.start + offset < end and is_tried(piece, owner, count, found.start + offset)
    }
  }
}

proof fn bands_cover_patterns(searcher: Searcher, piece: Piece, matches: [Match]) {
  require every owner in searcher.bands { searcher.has_band(piece, owner, matches) }

  claim searcher.has_all(piece.text, piece.start, piece.end, matches)
}
