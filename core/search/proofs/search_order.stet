// Why a search reports each match once, and in order.

part of search

spec fn share_no_pattern(bands: [Band]) -> Bool {
  every j in 0..bands.size {
    every i in 0..j {
      every number: Size {
        not (bands[i].has_pattern(number) and bands[j].has_pattern(number))
      }
    }
  }
}

// Whether the matches from this one on are all different.
spec fn are_distinct(matches: [Match], from: Int) -> Bool {
  every j in max(from, 0)..matches.size {
    every i in max(from, 0)..j {
      matches[i].start != matches[j].start or matches[i].pattern != matches[j].pattern
    }
  }
}

spec fn start_within(matches: [Match], start: Int, end: Int) -> Bool {
  every found in matches { start <= found.start < end }
}

spec fn start_earlier(front: [Match], back: [Match]) -> Bool {
  every first in front {
    every second in back { first.start < second.start }
  }
}

// Whether each batch is in order, and comes after the ones before it.
spec fn follow_on(batches: [List<Match>], start: Int, end: Int) -> Bool {
  every j in 0..batches.size {
    are_in_order(batches[j])
      and start_within(batches[j], start, end)
      and every i in 0..j { start_earlier(batches[i], batches[j]) }
  }
}

// Whether the probe would give this match, from a window at `at`.
spec fn gives(owner: Band, probe: Probe, at: Int, found: Match) -> Bool {
  found.start + probe.offset == at and owner.names(probe.target, found.pattern)
}

proof fn one_more_probe(
  owner: Band,
  probes: [Probe],
  done: Int,
  at: Int,
  from: Int,
  before: [Match],
  after: [Match],
) {
  require 0 <= done < probes.size,
    owner.are_apart(probes),
    0 <= from <= before.size,
    before.is_prefix_of(after)
  require are_distinct(before, from), are_distinct(after, before.size)
  require every i in from..before.size {
    any k in 0..done { gives(owner, probes[k], at, before[i]) }
  }

  require every i in before.size..after.size { gives(owner, probes[done], at, after[i]) }

  claim are_distinct(after, from)
}

// Whether a position is in one of the first `lane` lanes, or is before `end` in the next.
spec fn is_passed(piece: Piece, owner: Band, lane: Int, end: Int, at: Int) -> Bool {
  at >= piece.start
    and (is_tried(piece, owner, lane, at) or is_tried(piece, owner, lane + 1, at) and at < end)
}

// Whether each of the matches from this one on came from a window that has been passed.
spec fn were_seen(
  matches: [Match],
  from: Int,
  piece: Piece,
  owner: Band,
  lane: Int,
  end: Int,
) -> Bool {
  every i in max(from, 0)..matches.size {
    any offset in 0..256 {
      owner.has_offset(matches[i].pattern, offset)
        and is_passed(piece, owner, lane, end, matches[i].start + offset)
    }
  }
}

// A match has only one window that's tried, so a new window's matches are new.
proof fn one_more_window(
  piece: Piece,
  owner: Band,
  others: [Match],
  before: [Match],
  after: [Match],
  lane: Int,
  end: Int,
  at: Int,
) {
  require others.is_prefix_of(before),
    before.is_prefix_of(after),
    every found in others { not owner.has_pattern(found.pattern) }
  require are_distinct(before, 0), were_seen(before, others.size, piece, owner, lane, end)
  require at >= piece.start,
    at >= end,
    (at - piece.start) % lane_width == lane,
    lane % owner.stride == 0
  require are_distinct(after, before.size), start_within(before, piece.start, piece.end)
  require every found in after[before.size..] {
    piece.start <= found.start < piece.end and owner.has_offset(found.pattern, at - found.start)
  }

  claim are_distinct(after, 0) and start_within(after, piece.start, piece.end)
  claim were_seen(after, others.size, piece, owner, lane, at + 1)
}

// The key that a piece's matches are sorted by.
spec fn Searcher.place_of(self, start: Int, found: Match) -> Int {
  (found.start - start) * @ranks.size + (@ranks.get(found.pattern) else 0)
}

proof fn sorting_orders(searcher: Searcher, text: [u8], start: Int, matches: [Match]) {
  require searcher.are_real(text, matches), are_distinct(matches, 0)
  require every j in 0..matches.size {
    every i in 0..j {
      searcher.place_of(start, matches[i]) <= searcher.place_of(start, matches[j])
    }
  }

  claim are_in_order(matches)
}
