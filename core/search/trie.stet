// Finds which of many patterns a text has at one position, without trying each.
//
// A trie with a node for each place where patterns part can be as deep as they are many. So a node
// here is a whole path of that trie. The text is compared with one pattern, the *stem*, and where
// they part says which branch to take. A branch has at most half of the node's patterns.

part proofs/trie

import ./reader { Reader, begins, is_agreement }
import ./search { Match }

pub type Trie {
  stem: Size,
  ends: List<End>,  // The stem and the patterns that it begins with, in order of size
  // The other patterns, by where and how they leave the stem. A search of the forks is much of a
  // trie's work, so they're kept close together.
  forks: List<Int>,
  branches: List<Trie>,
}

data End { size: Size, pattern: Size }

// Says in one number that bytes have `depth` of a stem's, and then this other one.
fn fork_of(depth: Size, byte: u8) -> Int { 256 * depth + byte }

// Whether this is one of the trie's patterns.
pub spec fn Trie.has(self, number: Int) -> Bool {
  (any end in @ends { end.pattern == number }) or any branch in @branches { branch.has(number) }
}

// Whether each of the trie's patterns is where its bytes lead.
pub spec fn Trie.is_for(self, patterns: [List<u8>]) -> Bool {
  @is_node(patterns) and every branch in @branches { branch.is_for(patterns) }
}

// Whether this is an occurrence, at `start`, of one of the trie's patterns.
pub spec fn Trie.gives(self, text: [u8], patterns: [List<u8>], start: Int, found: Match) -> Bool {
  @has(found.pattern)
    and found.pattern < patterns.size
    and found.start == start
    and found.end == start + patterns[found.pattern].size
    and begins(text, start, patterns[found.pattern], patterns[found.pattern].size)
}

// Whether the trie has these patterns and no others.
pub spec fn Trie.has_just(self, numbers: [Size]) -> Bool {
  every number: Size { @has(number) == numbers.has(number) }
}

// Whether these are the numbers of some patterns, once each.
pub spec fn can_grow(patterns: [List<u8>], numbers: [Size]) -> Bool {
  numbers.size >= 1
    and (every number in numbers { number < patterns.size })
    and numbers.all_distinct(number => number)
}

// Takes the numbers of the trie's patterns.
pub fn Trie.new(patterns: [List<u8>], take numbers: List<Size>) -> Trie {
  proved require can_grow(patterns, numbers)

  claim result.is_for(patterns) and result.has_just(old numbers)

  numbers.sort_by(number => patterns[number][..])
  grow(patterns, numbers)
}

data Leaver { fork: Int, pattern: Size }

// The patterns' order keeps the trie shallow, but isn't needed for it to be right.
fn grow(patterns: [List<u8>], numbers: [Size]) -> Trie {
  proved require can_grow(patterns, numbers)
  decreases numbers.size

  claim result.is_for(patterns) and result.has_just(numbers)
  claim terminates

  stem = choose_stem(patterns, numbers)
  (ends, leavers) = split(patterns, numbers, stem)
  var forks = List<Int>(), branches = List<Trie>(), at: Size = 0
  while at < leavers.size {
    // The branches so far have just the leavers before `at`.
    invariant at <= leavers.size and are_grown(patterns, stem, leavers, at, forks, branches)
    decreases leavers.size - at

    fork = leavers[at].fork
    count = leavers[at..].find_where(leaver => leaver.fork != fork) else leavers.size - at
    alike = leavers[at..at + count].map(leaver => leaver.pattern)

    // allow(deep-input): a branch has at most half of the patterns
    branch = grow(patterns, alike)
    proof one_more_branch(patterns, stem, leavers, at, count, forks, branches, alike, branch)
    forks.push(fork)
    branches.push(branch)
    at += count
  }

  Trie { stem, ends, forks, branches }
}

// Returns the patterns that the stem begins with, and the others.
fn split(patterns: [List<u8>], numbers: [Size], stem: Size) -> (List<End>, List<Leaver>) {
  proved require can_grow(patterns, numbers) and numbers.has(stem)

  claim are_ends(patterns, stem, result.0) and are_leavers(patterns, stem, result.1)
  claim share_out(numbers, result.0, result.1) and result.1.size < numbers.size

  var ends = List<End>(), leavers = List<Leaver>()
  for done, number in numbers {
    invariant share_out(numbers[..done], ends, leavers) and ends.size + leavers.size == done
    invariant every leaver in leavers { leaves(patterns, leaver.pattern, stem, leaver.fork) }
    invariant leavers.all_distinct(leaver => leaver.pattern)

    pattern = patterns[number]
    depth = pattern.common_prefix(patterns[stem]).size
    if depth == pattern.size {
      ends.push(End { size: depth, pattern: number })
    } else {
      leavers.push(Leaver { fork: fork_of(depth, pattern[depth]), pattern: number })
    }
  }

  spec (unsorted_ends, unsorted_leavers) = (ends, leavers)
  ends.sort_by_int(end => end.size)
  leavers.sort_by_int(leaver => leaver.fork)
  proof permutation_distinct(ends, unsorted_ends, end => end.pattern)
  proof permutation_distinct(leavers, unsorted_leavers, leaver => leaver.pattern)
  (ends, leavers)
}

// Wherever the patterns part, this stays with the middle one, and so with any majority.
fn choose_stem(patterns: [List<u8>], numbers: [Size]) -> Size {
  require numbers.size >= 1

  claim numbers.has(result)

  var low = 0, high = numbers.size
  loop {
    invariant 0 <= low < high <= numbers.size
    decreases high - low

    middle = (low + high) / 2
    depth = patterns[numbers[low]].common_prefix(patterns[numbers[high - 1]]).size
    next = patterns[numbers[middle]].get(depth)
    before = numbers[low..middle].partition_point(number => patterns[number].get(depth) != next)
    after = numbers[middle + 1..high].partition_point(number => patterns[number].get(depth) == next)
    if before == 0 and middle + 1 + after == high { return numbers[middle] }
    (low, high) = (low + before, middle + 1 + after)
  }
}

// Adds a match for each of the trie's patterns that the text has at `start`.
pub inline fn Trie.find(self, edit reader: Reader, start: Size, edit matches: List<Match>) {
  require start <= reader.text.size
  proved require @is_for(reader.patterns)

  spec text = old reader.text
  spec patterns = old reader.patterns
  spec from = (old matches).size
  claim reader.text == text and reader.patterns == patterns
  claim (old matches).is_prefix_of(matches) and are_different(matches, from)
  claim every i in from..matches.size { @gives(text, patterns, start, matches[i]) }
  claim every found: Match {
    if @gives(text, patterns, start, found) { matches.has(found) }
  }

  var node: read Trie = self, known: Size = 0
  loop {
    // Every match has been added but for those of this node's patterns.
    invariant @has_left(node, text, patterns, start, matches, from)
    decreases text.size - known

    depth = reader.agreement(node.stem, start, known)
    spec before = matches
    node.add_ends(start, depth, edit matches)
    proof pass_node(self, node, text, patterns, start, depth, before, matches, from)
    fork = fork_of(depth, reader.text.get(start + depth) else return)
    place = node.forks.partition_point(other => other < fork)
    if node.forks.get(place) != fork { return }
    node = node.branches[place]
    known = depth + 1
  }
}

// Adds the matches of the node's ends, where the text has `depth` bytes of its stem.
inline fn Trie.add_ends(self, start: Size, depth: Size, edit matches: List<Match>) {
  proved require are_by_size(@ends)

  claim @has_added(start, depth, old matches, matches)

  for end in @ends {
    if end.size > depth { break }
    matches.push(Match { start, end: start + end.size, pattern: end.pattern })
  }
}
