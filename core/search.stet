// Finds every occurrence of many patterns at once.
//
// Rolling a window for each size of pattern would take a pass over the text for each size. So
// patterns are put in at most three groups, each with one window, as long as its shortest pattern.
// Where that window sees how some patterns begin, the text is hashed at those patterns' sizes, and
// the patterns that have those hashes are compared with it.

import ./field { Residue }
import ./hasher { Hasher }
import ./table { Table }
import ./window { Window, batch_size }

// text[start..end] is the pattern whose position in the searcher's list is `pattern`.
pub data Match { start: Size, end: Size, pattern: Size }

// An empty pattern would match everywhere. It's most likely a blank line in a list of words.
pub data EmptyPattern { pattern: Size }

EmptyPattern is Shown {
  fn text(self) -> Text { "pattern {@pattern} is empty" }
}

// A searcher has its own copy of the patterns, and can search any number of texts.
pub type Searcher {
  hasher: Hasher,
  pub readonly patterns: List<List<u8>>,
  by_size: List<Lookup>,  // From a whole pattern's hash to its number, for each size, in order
  groups: List<Lookup>,   // From the hash of a pattern's beginning to its place in by_size
}

// Lists of numbers, which are found by the hash of a window of this size.
type Lookup { size: Size, table: Table, lists: List<List<Size>> }

// Makes a lookup from hashes and numbers. Each list keeps its numbers in the order they came in.
fn Lookup.new(size: Size, entries: [(Residue, Size)]) -> Lookup {
  var table = Table.new(entries.size), lists = List<List<Size>>()
  for (hash, number) in entries {
    at = table.get_or_insert(hash, lists.size)
    if at == lists.size { lists.push([]) }
    if lists[at].last() != number { lists[at].push(number) }
  }

  Lookup { size, table, lists }
}

fn Lookup.get(self, hash: Residue) -> [Size] {
  if @table.get(hash) is some(at) { @lists[at] } else { [] }
}

pub fn Searcher.new(hasher: Hasher, patterns: [[u8]]) -> Searcher fails EmptyPattern {
  claim fails == patterns.any(pattern => pattern.is_empty())
  claim if succeeds {
    result.patterns.size == patterns.size
      and every i, pattern in patterns { result.patterns[i] == pattern }
  }

  if patterns.find_where(pattern => pattern.is_empty()) is some(pattern) {
    fail EmptyPattern { pattern }
  }

  var numbers = List<Size>.filled_by(patterns.size, number => number)
  numbers.sort_by_int(number => patterns[number].size)

  var by_size = List<Lookup>()
  var beginnings = Map<Size, List<(Residue, Size)>>()
  var window_size: Size = 0
  for alike in numbers.chunks_by(number => patterns[number].size) {
    size = patterns[alike[0]].size
    if not shares_window(window_size, size) { window_size = size }
    edit group = beginnings.get_or_insert(window_size, [])
    for number in alike {
      group.push((hasher.hash(patterns[number][..window_size]), by_size.size))
    }

    by_size.push(Lookup.new(size, alike.map(number => (hasher.hash(patterns[number]), number))))
  }

  Searcher {
    hasher,
    patterns: patterns.map(pattern => copy pattern),
    by_size,
    groups: beginnings.map((size, entries) => Lookup.new(size, entries)),
  }
}

// Says whether a pattern can be looked for by just its first few bytes. Too few would raise false
// alarms all the time, and that would cost more than rolling another window.
fn shares_window(window_size: Size, pattern_size: Size) -> Bool {
  window_size >= 16 or pattern_size < 4 * window_size
}

// Whether the text has the match's pattern where the match says.
pub spec fn Searcher.is_real(self, text: [u8], found: Match) -> Bool {
  found.pattern < @patterns.size
    and found.start <= found.end <= text.size
    and text[found.start..found.end] == @patterns[found.pattern]
}

// Returns every occurrence of every pattern, ordered by start, then end, then pattern.
pub fn Searcher.find_all(self, text: [u8]) -> List<Match> {
  claim every found in result { @is_real(text, found) }

  var matches = List<Match>()
  @each_match(text, found => {
    invariant every earlier in matches { @is_real(text, earlier) }

    matches.push(found)
  })

  matches
}

// A place where a group's window may have seen how a pattern begins.
type Hit { start: Size, hash: Residue, group: Size }

// Visits the matches that `find_all` would return, in the same order, without storing them. It
// stops if `visit` fails.
pub fn Searcher.each_match<E>(self, text: [u8], visit: fn(Match) fails E) fails E {
  var rolling = windows_that_fit(@hasher, text, @groups)
  var whole = windows_that_fit(@hasher, text, @by_size)
  var hashes = List<Residue>.filled(min(batch_size, text.size), 0)
  var positions = List.filled(hashes.size, u16(0)), hits = List<Hit>()

  for batch_start in 0..text.size by batch_size {
    hits.clear()
    for group, edit window in rolling {
      count = min(batch_size, text.size - window.size + 1 - batch_start)
      if count <= 0 { break }
      window.fill(batch_start, edit hashes[..count])
      kept = @groups[group].table.screen(hashes[..count], edit positions)
      for i in positions[..kept] {
        hits.push(Hit { start: batch_start + i, hash: hashes[i], group })
      }
    }

    if rolling.size > 1 { hits.sort_by_int(hit => hit.start) }
    for hit in hits { @visit_matches_at(text, hit, edit whole, visit) }
  }
}

fn windows_that_fit(hasher: Hasher, text: [u8], lookups: [Lookup]) -> List<Window> {
  from hasher, text

  count = lookups.partition_point(lookup => lookup.size <= text.size)
  lookups[..count].map(lookup => Window.new(hasher, text, lookup.size))
}

// Hits come in order, so each size's window only moves forward. However many hits there are, it
// never does more work than rolling it over the whole text would.
fn Searcher.visit_matches_at<E>(
  self,
  text: [u8],
  hit: Hit,
  edit whole: [Window],
  visit: fn(Match) fails E,
) fails E {
  group = @groups[hit.group]
  for place in group.get(hit.hash) {
    lookup = @by_size[place]
    end = hit.start + lookup.size
    if end > text.size { break }
    hash = if lookup.size == group.size { hit.hash } else { whole[place].hash_at(hit.start) }
    for pattern in lookup.get(hash) {
      if text[hit.start..end] == @patterns[pattern] {
        visit(Match { start: hit.start, end, pattern })
      }
    }
  }
}
