// Finds every occurrence of many patterns at once.
//
// Rolling a window for each size of pattern would take a pass over the text for each size. So
// patterns are put in at most five groups, each with one window. Where that sees part of a pattern,
// the pattern is compared with the text. The text is cut into pieces, and each core takes some.

import parallel
import ./group { Group, Probe }
import ./hasher { Hasher }
import ./index { Index }
import ./screen { word_size }

// text[start..end] is the pattern whose position in the searcher's list is `pattern`.
pub data Match { start: Size, end: Size, pattern: Size }

// An empty pattern would match everywhere. It's most likely a blank line in a list of words.
pub data EmptyPattern { pattern: Size }

EmptyPattern is Shown {
  fn text(self) -> Text { "pattern {@pattern} is empty" }
}

// A searcher has its own copy of the patterns, and can search any number of texts.
pub type Searcher {
  hasher: Hasher,
  pub readonly patterns: List<List<u8>>,
  ranks: List<Size>,  // Each pattern's place in order of size, and then of number
  groups: List<Group>,
  longest: Size,
}

pub fn Searcher.new(hasher: Hasher, patterns: [[u8]]) -> Searcher fails EmptyPattern {
  claim fails == patterns.any(pattern => pattern.is_empty())
  claim if succeeds {
    result.patterns.size == patterns.size
      and every i, pattern in patterns { result.patterns[i] == pattern }
  }

  if patterns.find_where(pattern => pattern.is_empty()) is some(pattern) {
    fail EmptyPattern { pattern }
  }

  var numbers = List<Size>.filled_by(patterns.size, number => number)
  numbers.sort_by_int(number => patterns[number].size)

  var ranks = List<Size>.filled(patterns.size, 0)
  for rank, number in numbers { ranks[number] = rank }

  var parts = List<[Size]>(), rest = numbers[..]
  while rest.first() is some(first) {
    count = rest.partition_point(
      number => group.shares_window(patterns[first].size, patterns[number].size)
    )
    parts.push(rest[..count])
    rest = rest[count..]
  }

  Searcher {
    hasher,
    patterns: patterns.map(pattern => copy pattern),
    ranks,
    groups: parts.map(part => Group.new(hasher, patterns, part)),
    longest: numbers.last().map(number => patterns[number].size) else 0,
  }
}

// Whether the text has the match's pattern where the match says.
pub spec fn Searcher.is_real(self, text: [u8], found: Match) -> Bool {
  found.pattern < @patterns.size
    and found.start <= found.end <= text.size
    and text[found.start..found.end] == @patterns[found.pattern]
}

spec fn Searcher.are_real(self, text: [u8], matches: [Match]) -> Bool {
  every found in matches { @is_real(text, found) }
}

// Returns every occurrence of every pattern, ordered by start, then end, then pattern.
pub fn Searcher.find_all(self, text: [u8]) -> List<Match> {
  claim every found in result { @is_real(text, found) }

  var matches = List<Match>()
  @each_batch(text, usual_pieces, batch => {
    invariant @are_real(text, matches)

    matches.extend(batch)
  })

  matches
}

// Visits the matches that `find_all` would return, in the same order, and only stores a limited
// number at a time. It stops if `visit` fails.
pub fn Searcher.each_match<E>(self, text: [u8], visit: fn(Match) fails E) fails E {
  @each_batch(text, usual_pieces, batch => {
    for found in batch { visit(found) }
  })
}

// The cores search `count` pieces of `size` bytes between them, before their matches are visited.
// If a piece has more than `most_matches`, smaller ones are used until the matches thin out.
data Pieces { size: Size, count: Size, most_matches: Size }

const usual_pieces = Pieces { size: 1 << 15, count: 64, most_matches: 1 << 15 }

fn Searcher.each_batch<E>(self, text: [u8], pieces: Pieces, visit: fn([Match]) fails E) fails E {
  require pieces.size >= 1, pieces.count >= 1

  if @groups.is_empty() { return }
  index = if @longest > group.longest_read { Index.new(@hasher, text, 256) } else { none }
  var at: Size = 0, size = pieces.size
  while at < text.size {
    count = min((text.size - at).ceil_div(size), pieces.count)
    limit = if size == 1 { @patterns.size } else { pieces.most_matches }
    batches = parallel.filled_by(count, k => {
      @matches_from(text, index, at + k * size, min(at + (k + 1) * size, text.size), limit)
    })

    var done = 0, most = 0
    for batch in batches {
      matches = batch else break
      visit(matches)
      (done, most) = (done + 1, max(most, matches.size))
    }

    at = min(at + done * size, text.size)
    if done < count {
      size = size.ceil_div(4)
    } else if most < pieces.most_matches / 8 {
      size = min(2 * size, pieces.size)
    }
  }
}

// Returns the matches that start from `start` up to `end`, in order, or none if there are more than
// the limit.
simd fn Searcher.matches_from(
  self,
  text: [u8],
  index: Index?,
  start: Size,
  end: Size,
  limit: Size,
) -> List<Match>? {
  claim if result is some(matches) { @are_real(text, matches) }

  var matches = List<Match>()
  var hits = List.filled((end - start + group.most_offset).ceil_div(word_size), u32(0))
  for each_group in @groups {
    invariant @are_real(text, matches)

    keys = each_group.screen.keys
    scan_end = min(end + group.most_offset - 1, text.size - keys.size + 1)
    for first in start..min(start + word_size, scan_end) by each_group.stride {
      count = each_group.screen.scan(text[first..], scan_end - first, edit hits)
      for hit in hits[..count] {
        at = first + hit
        key = keys.of(text[at..])
        for probe in each_group.probes_near(key) {
          begin = at - probe.offset
          if probe.key == key and start <= begin < end and probe.may_begin(text[begin..]) {
            @try_probe(text, index, each_group, probe, begin, edit matches)
          }
        }

        if matches.size > limit { return none }
      }
    }
  }

  matches.sort_by_int(found => (found.start - start) * @ranks.size + @ranks[found.pattern])
  matches
}

// Adds a match for each of the probe's patterns that the text has here.
inline fn Searcher.try_probe(
  self,
  text: [u8],
  index: Index?,
  owner: Group,
  probe: Probe,
  start: Size,
  edit matches: List<Match>,
) {
  claim if @are_real(text, old matches) { @are_real(text, matches) }

  end = start + probe.size
  if end > text.size { return }
  match probe.target {
    :pattern(pattern) => @confirm(text, start, pattern, edit matches)
    :members(low, high) => {
      hash = if index is some(whole) {
        whole.fingerprint(start, end).hash
      } else {
        @hasher.hash(text[start..end])
      }

      for member in owner.members_with(low, high, hash) {
        @confirm(text, start, member.pattern, edit matches)
      }
    }
  }
}

// Adds a match, if the text has the pattern here.
inline fn Searcher.confirm(
  self,
  text: [u8],
  start: Size,
  pattern: Size,
  edit matches: List<Match>,
) {
  claim if @are_real(text, old matches) { @are_real(text, matches) }

  end = start + @patterns[pattern].size
  if text[start..end] == @patterns[pattern] { matches.push(Match { start, end, pattern }) }
}
