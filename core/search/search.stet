// Finds every occurrence of many patterns at once.
//
// Rolling a window for each size of pattern would take a pass over the text for each size. So
// patterns are put in at most five bands, each with one window. Where that sees part of a pattern,
// the pattern is compared with the text, or a trie of those that share the part. The text is cut
// into pieces, and each core takes some.

part proofs/search, proofs/search_order

import parallel
import ../hasher { Hasher }
import ./band { Band, Probe }
import ./reader { Reader }
import ./screen { lane_width }

// text[start..end] is the pattern whose position in the searcher's list is `pattern`.
pub data Match { start: Size, end: Size, pattern: Size }

// An empty pattern would match everywhere. It's most likely a blank line in a list of words.
pub data EmptyPattern { pattern: Size }

EmptyPattern is Shown {
  fn text(self) -> Text { "pattern {@pattern} is empty" }
}

// A searcher has its own copy of the patterns, and can search any number of texts.
pub type Searcher {
  pub readonly patterns: List<List<u8>>,
  ranks: List<Size>,  // Each pattern's place in order of size, and then of number
  bands: List<Band>,
  longest: Size,
}
  claim every number, pattern in @patterns {
    pattern.size >= 1 and any each_band in @bands { each_band.finds(pattern, number) }
  }
  claim share_no_pattern(@bands) and every each_band in @bands { each_band.is_for(@patterns) }
  claim @ranks.size == @patterns.size and every rank in @ranks { rank < @ranks.size }
  claim every second in 0..@patterns.size {
    every first in 0..second {
      if @patterns[first].size <= @patterns[second].size {
        @ranks[first] < @ranks[second]
      } else {
        @ranks[first] > @ranks[second]
      }
    }
  }

pub fn Searcher.new(hasher: Hasher, patterns: [[u8]]) -> Searcher fails EmptyPattern {
  claim fails == patterns.any(pattern => pattern.is_empty())
  claim terminates
  claim if succeeds {
    result.patterns.size == patterns.size
      and every i, pattern in patterns { result.patterns[i] == pattern }
  }

  if patterns.find_where(pattern => pattern.is_empty()) is some(pattern) {
    fail EmptyPattern { pattern }
  }

  var numbers = List<Size>.filled_by(patterns.size, number => number)
  spec unsorted = numbers
  numbers.sort_by_int(number => patterns[number].size)
  prove every number in 0..patterns.size {
    numbers.has(unsorted[number]) and unsorted[number] == number
  }

  var ranks = List<Size>.filled(patterns.size, 0)
  for rank, number in numbers {
    invariant every i in 0..rank { ranks[numbers[i]] == i }

    ranks[number] = rank
  }

  prove every j in 0..numbers.size {
    every i in 0..j {
      (patterns[numbers[i]].size, numbers[i]) < (patterns[numbers[j]].size, numbers[j])
    }
  }

  prove every number in 0..patterns.size {
    ranks[number] < patterns.size and numbers[ranks[number]] == number
  }

  owned = patterns.map(pattern => copy pattern)
  var bands = List<Band>(), rest = numbers[..]
  while rest.first() is some(first) {
    spec done = numbers.size - rest.size

    invariant done >= 0 and rest == numbers[done..] and share_no_pattern(bands)
    invariant every each_band in bands {
      every number: Size {
        if each_band.has_pattern(number) { number < ranks.size and ranks[number] < done }
      }
    }

    invariant every i in 0..done {
      any each_band in bands { each_band.finds(owned[numbers[i]], numbers[i]) }
    }

    invariant every each_band in bands { each_band.is_for(owned) }
    decreases rest.size

    count = rest.partition_point(
      number => band.shares_window(patterns[first].size, patterns[number].size)
    )
    bands.push(Band.new(hasher, owned, rest[..count]))
    prove every number in rest[..count] {
      number < ranks.size and done <= ranks[number] < done + count
    }

    rest = rest[count..]
  }

  longest = numbers.last().map(number => patterns[number].size) else 0
  Searcher { patterns: owned, ranks, bands, longest }
}

// Whether the text has the match's pattern where the match says.
pub spec fn Searcher.is_real(self, text: [u8], found: Match) -> Bool {
  found.pattern < @patterns.size
    and found.start <= found.end <= text.size
    and text[found.start..found.end] == @patterns[found.pattern]
}

// Whether this match comes before the other, by start, then end, then pattern.
pub spec fn Match.precedes(self, other: Match) -> Bool {
  (@start, @end, @pattern) < (other.start, other.end, other.pattern)
}

// Whether the matches are in order, and so none is there twice.
pub spec fn are_in_order(matches: [Match]) -> Bool {
  every j in 0..matches.size {
    every i in 0..j { matches[i].precedes(matches[j]) }
  }
}

spec fn Searcher.are_real(self, text: [u8], matches: [Match]) -> Bool {
  every found in matches { @is_real(text, found) }
}

// Returns every occurrence of every pattern, ordered by start, then end, then pattern.
pub fn Searcher.find_all(self, text: [u8]) -> List<Match> {
  claim every found in result { @is_real(text, found) }
  claim every found: Match {
    if @is_real(text, found) { result.has(found) }
  }

  claim are_in_order(result)

  var matches = List<Match>(), sweep = @sweep(text, @pieces())
  while sweep.at < text.size {
    spec from = sweep.at
    batches = @next_batches(text, edit sweep)
    for done, batch in batches {
      invariant @are_real(text, matches) and @has_all(text, 0, from, matches)
      invariant every k in 0..done {
        every found in batches[k] { matches.has(found) }
      }

      invariant are_in_order(matches) and start_within(matches, 0, sweep.at)
      invariant every k in done..batches.size { start_earlier(matches, batches[k]) }

      matches.extend(batch)
    }
  }

  matches
}

// Visits the matches that `find_all` would return, in the same order, and only stores a limited
// number at a time. It stops if `visit` fails.
pub fn Searcher.each_match<E>(self, text: [u8], visit: fn(Match) fails E) fails E {
  claim before report(found, _) { @is_real(text, found) }
  claim before report(found, _) {
    every report(earlier, _) returned _ { earlier.precedes(found) }
  }

  claim if succeeds {
    every found: Match {
      if @is_real(text, found) { report(found) called }
    }
  }

  claim every Searcher.next_batches returned batches {
    batches.size <= 64 and every batch in batches { batch.size <= max(32_768, @patterns.size) }
  }

  // Batches can't pile up, since the matches so far are all visited before any more are sought.
  claim before Searcher.next_batches(_, _, progress) {
    every found: Match {
      if @is_real(text, found) and found.start < progress.at { report(found) called }
    }
  }

  claim never uses Searcher.matches_from except [Searcher.next_batches]

  var sweep = @sweep(text, @pieces())
  while sweep.at < text.size {
    invariant sweep.at <= text.size
      and sweep.pieces.count == 64
      and sweep.pieces.most_matches == 1 << 15
    invariant every report(earlier, _) returned _ { earlier.start < sweep.at }
    invariant every found: Match {
      if @is_real(text, found) and found.start < sweep.at { report(found) called }
    }

    spec from = sweep.at
    batches = @next_batches(text, edit sweep)
    for done, batch in batches {
      invariant every found: Match {
        if @is_real(text, found) and found.start < from { report(found) called }
      }

      invariant every k in 0..done {
        every found in batches[k] { report(found) called }
      }

      invariant every report(earlier, _) returned _ {
        earlier.start < sweep.at
          and every k in done..batches.size { start_earlier([earlier], batches[k]) }
      }

      for number, found in batch {
        invariant every report(earlier, _) returned _ {
          earlier.start < sweep.at
            and (every k in done + 1..batches.size { start_earlier([earlier], batches[k]) })
            and every i in number..batch.size { earlier.precedes(batch[i]) }
        }

        invariant every other: Match {
          if @is_real(text, other) and other.start < from { report(other) called }
        }

        invariant every k in 0..done {
          every other in batches[k] { report(other) called }
        }

        invariant every i in 0..number { report(batch[i]) called }

        report(found, visit)
      }
    }
  }
}

// A claim can't name the calls of `visit`, so they all have to go through here.
inline fn report<E>(found: Match, visit: fn(Match) fails E) fails E { visit(found) }

// The cores search `count` pieces of `size` bytes between them, before their matches are visited.
// If a piece has more than `most_matches`, smaller ones are used until the matches thin out.
data Pieces { size: PieceSize, count: Size where it >= 1, most_matches: Size }

type PieceSize = Size where it >= 1

const usual_piece = 1 << 15

// Each piece may have to read the longest pattern a few times, so it mustn't be far smaller.
fn Searcher.pieces(self) -> Pieces {
  size = (@longest / 8).clamp(usual_piece, @largest_piece())
  Pieces { size, count: 64, most_matches: 1 << 15 }
}

// With any more, the key that sorts a piece's matches could overflow.
inline fn Searcher.largest_piece(self) -> Size {
  if @ranks.size <= 1 << 32 { 1 << 30 } else { usual_piece }
}

// A search that has handed over the matches that start before `at`.
type Sweep { pieces: Pieces, at: Size, size: PieceSize }

fn Searcher.sweep(self, text: [u8], pieces: Pieces) -> Sweep {
  claim result.at <= text.size and result.pieces == pieces and @has_all(text, 0, result.at, [])

  Sweep { pieces, at: if @bands.is_empty() { text.size } else { 0 }, size: pieces.size }
}

// Searches the next few pieces, and returns each one's matches.
fn Searcher.next_batches(self, text: [u8], edit sweep: Sweep) -> List<List<Match>> {
  require sweep.at < text.size

  claim sweep.at <= text.size and sweep.pieces == old sweep.pieces
  claim sweep.at > old sweep.at or sweep.at == old sweep.at and sweep.size < old sweep.size
  claim result.size <= sweep.pieces.count
  claim every batch in result {
    @are_real(text, batch) and batch.size <= max(sweep.pieces.most_matches, @patterns.size)
  }

  claim @are_in_batches(text, old sweep.at, sweep.at, result)
  claim follow_on(result, old sweep.at, sweep.at)

  (at, size, pieces) = (sweep.at, sweep.size, sweep.pieces)
  count = min((text.size - at).ceil_div(size), pieces.count)
  limit = if size == 1 { @patterns.size } else { pieces.most_matches }
  tried = parallel.filled_by(count, k => {
    @matches_from(text, at + k * size, min(at + (k + 1) * size, text.size), limit)
  })

  var batches = List<List<Match>>(), most = 0
  for k, batch in take tried {
    invariant follow_on(batches, at, min(at + k * size, text.size))
    invariant batches.size == k and @are_in_batches(text, at, at + k * size, batches)
    invariant every matches in batches { @are_real(text, matches) and matches.size <= limit }

    matches = take batch else break
    most = max(most, matches.size)
    spec before = batches
    prove @has_all(text, at + k * size, min(at + (k + 1) * size, text.size), matches)
    prove are_in_order(matches)
      and start_within(matches, at + k * size, min(at + (k + 1) * size, text.size))
    batches.push(matches)
    prove every i in 0..before.size { batches[i] == before[i] }
  }

  sweep.at = min(at + batches.size * size, text.size)
  if batches.size < count {
    if size == 1 { panic("a pattern was matched twice at one position") }
    sweep.size = size.ceil_div(4)
  } else if most < pieces.most_matches / 8 {
    sweep.size = min(2 * size, pieces.size)
  }

  batches
}

// Returns the matches that start from `start` up to `end`, in order, or none if there are more than
// the limit.
simd fn Searcher.matches_from(
  self,
  text: [u8],
  start: Size,
  end: Size,
  limit: Size,
) -> List<Match>? {
  require end - start <= @largest_piece()

  claim if result is some(matches) { @are_real(text, matches) and matches.size <= limit }
  claim if result is some(matches) { @has_all(text, start, end, matches) }
  claim if result is some(matches) { are_in_order(matches) and start_within(matches, start, end) }
  claim terminates

  spec piece = Piece { text, start, end }
  var matches = List<Match>(), reader = Reader.new(text, @patterns)
  var hits = List.filled((end - start + band.most_offset).ceil_div(lane_width), u32(0))
  for done, each_band in @bands {
    invariant every k in 0..done { @has_band(piece, @bands[k], matches) }
    invariant every found in matches {
      any k in 0..done { @bands[k].has_pattern(found.pattern) }
    }

    spec before = matches
    scan_end = min(end + band.most_offset - 1, text.size - each_band.screen.keys.size + 1)
    spec var lanes_done = 0
    prove every found in matches { not each_band.has_pattern(found.pattern) }
    for first in start..min(start + lane_width, scan_end) by each_band.stride {
      invariant @are_real(text, matches) and matches.size <= limit and before.is_prefix_of(matches)
      invariant lanes_done == first - start and lanes_done % each_band.stride == 0
      invariant were_seen(matches, before.size, piece, each_band, lanes_done, 0)

      spec earlier = matches
      count = each_band.screen.scan(text[first..], scan_end - first, edit hits)
      for number, hit in hits[..count] {
        invariant are_distinct(matches, 0) and start_within(matches, start, end)
        invariant were_seen(
          matches,
          before.size,
          piece,
          each_band,
          lanes_done,
          if number == 0 { 0 } else { first + hits[number - 1] + 1 },
        )

        spec so_far = matches
        @try_window(edit reader, each_band, first + hit, start, end, edit matches)
        if matches.size > limit { return none }
        proof keep_matches(so_far, matches)
        proof one_more_window(
          piece,
          each_band,
          before,
          so_far,
          matches,
          lanes_done,
          if number == 0 { 0 } else { first + hits[number - 1] + 1 },
          first + hit,
        )
      }

      proof one_more_lane(self, piece, each_band, scan_end, first, hits[..count], earlier, matches)
      spec lanes_done += each_band.stride
    }

    proof lanes_cover_band(self, piece, each_band, scan_end, lanes_done, matches)
  }

  spec unsorted = matches
  @sort(edit matches, start, proof_only(text))
  proof bands_cover_patterns(self, piece, unsorted)
  matches
}

// Puts a piece's matches in order.
inline fn Searcher.sort(self, edit matches: [Match], start: Size, text: ProofOnly<[u8]>) {
  proved require @are_real(text, matches) and are_distinct(matches, 0)
  proved require start_within(matches, start, start + @largest_piece())

  claim is_permutation(matches, old matches) and are_in_order(matches)

  matches.sort_by_int(found => @place(start, found))

  prove every found in matches { @place(start, found) == @place_of(start, found) }
  proof sorting_orders(self, text, start, matches)
}

inline fn Searcher.place(self, start: Size, found: Match) -> Int {
  require start <= found.start < start + @largest_piece(), found.pattern < @ranks.size

  claim never panics
  claim result == @place_of(start, found)

  (found.start - start) * @ranks.size + @ranks[found.pattern]
}

// Adds the matches that start from `start` up to `end`, and whose window is at `at`.
inline fn Searcher.try_window(
  self,
  edit reader: Reader,
  owner: Band,
  at: Size,
  start: Size,
  end: Size,
  edit matches: List<Match>,
) {
  proved require reader.patterns == @patterns and owner.is_for(@patterns)

  spec text = old reader.text
  spec piece = Piece { text, start, end }
  claim reader.text == text and reader.patterns == @patterns
  claim if @are_real(text, old matches) { @are_real(text, matches) }
  claim (old matches).is_prefix_of(matches) and @has_window(piece, owner, at, matches)
  claim are_distinct(matches, (old matches).size)
  claim every found in matches[(old matches).size..] {
    start <= found.start < end and owner.has_offset(found.pattern, at - found.start)
  }

  key = owner.screen.keys.of(reader.text[at..])
  proof screen.same_key(owner.screen.keys, text[at..], 0, text, at)
  probes = owner.probes_near(key)
  for done, probe in probes {
    spec before = matches
    begin = at - probe.offset
    proof probe_matches_text(self, piece, owner, probe, begin, before)
    if probe.key == key and start <= begin < end and probe.may_begin(reader.text[begin..]) {
      @try_probe(edit reader, owner, probe, begin, edit matches)
    }

    proof one_more_probe(owner, probes, done, at, (old matches).size, before, matches)
  }

  proof probes_cover_window(self, piece, owner, probes, at, matches)
}

// Adds a match for each of the probe's patterns that the text has here.
inline fn Searcher.try_probe(
  self,
  edit reader: Reader,
  owner: Band,
  probe: Probe,
  start: Size,
  edit matches: List<Match>,
) {
  require start <= reader.text.size
  proved require reader.patterns == @patterns and owner.is_for(@patterns)

  spec text = old reader.text
  claim reader.text == text and reader.patterns == @patterns
  claim if @are_real(text, old matches) { @are_real(text, matches) }
  claim (old matches).is_prefix_of(matches) and are_distinct(matches, (old matches).size)
  claim every i in (old matches).size..matches.size {
    matches[i].start == start and owner.names(probe.target, matches[i].pattern)
  }

  claim every found: Match {
    if @is_real(text, found) and found.start == start and @leads_to(owner, probe, found) {
      matches.has(found)
    }
  }

  match probe.target {
    :pattern(pattern) => {
      bytes = @patterns[pattern]
      if reader.text[start..].starts_with(bytes) {
        matches.push(Match { start, end: start + bytes.size, pattern })
      }
    }
    :trie(number) => owner.tries[number].find(edit reader, start, edit matches)
  }
}
