// Finds which of many patterns a text has at one position, without trying each.
//
// A trie with a node for each place where patterns part can be as deep as they are many. So a node
// here is a whole path of that trie. The text is compared with one pattern, the *stem*, and where
// they part says which branch to take. A branch has at most half of the node's patterns.

import ./reader { Reader }
import ./search { Match }

pub type Trie {
  stem: Size,
  ends: List<Size>,        // The stem and the patterns that it begins with, in order of size
  branches: List<Branch>,  // The other patterns, in order of fork
}

// The patterns that leave the stem in the same way.
type Branch { fork: Int, trie: Trie }

// Says in one number that bytes have `depth` of a stem's, and then this other one.
fn fork_of(depth: Size, byte: u8) -> Int { 256 * depth + byte }

// Takes the numbers of the trie's patterns.
pub fn Trie.new(patterns: [List<u8>], take numbers: List<Size>) -> Trie {
  numbers.sort_by(number => patterns[number][..])
  grow(patterns, numbers)
}

data Leaver { fork: Int, pattern: Size }

// The patterns' order keeps the trie shallow, but isn't needed for it to be right.
fn grow(patterns: [List<u8>], numbers: [Size]) -> Trie {
  claim terminates

  stem = choose_stem(patterns, numbers)
  var ends = List<Size>(), leavers = List<Leaver>()
  for number in numbers {
    pattern = patterns[number]
    depth = pattern.common_prefix(patterns[stem]).size
    if depth == pattern.size {
      ends.push(number)
    } else {
      leavers.push(Leaver { fork: fork_of(depth, pattern[depth]), pattern: number })
    }
  }

  ends.sort_by_int(number => patterns[number].size)
  leavers.sort_by_int(leaver => leaver.fork)
  var branches = List<Branch>(), rest = leavers[..]
  while rest.first() is some(first) {
    count = rest.find_where(leaver => leaver.fork != first.fork) else rest.size

    // allow(deep-input): a branch has at most half of the patterns
    trie = grow(patterns, rest[..count].map(leaver => leaver.pattern))
    branches.push(Branch { fork: first.fork, trie })
    rest = rest[count..]
  }

  Trie { stem, ends, branches }
}

// Wherever the patterns part, this stays with the middle one, and so with any majority.
fn choose_stem(patterns: [List<u8>], numbers: [Size]) -> Size {
  var low = 0, high = numbers.size
  loop {
    middle = (low + high) / 2
    depth = patterns[numbers[low]].common_prefix(patterns[numbers[high - 1]]).size
    next = patterns[numbers[middle]].get(depth)
    before = numbers[low..middle].partition_point(number => patterns[number].get(depth) != next)
    after = numbers[middle + 1..high].partition_point(number => patterns[number].get(depth) == next)
    if before == 0 and middle + 1 + after == high { return numbers[middle] }
    (low, high) = (low + before, middle + 1 + after)
  }
}

// Adds a match for each of the trie's patterns that the text has at `start`. It's known to have the
// first `known` bytes of them all.
pub fn Trie.find(self, edit reader: Reader, start: Size, known: Size, edit matches: List<Match>) {
  depth = reader.agreement(@stem, start, known)
  for pattern in @ends {
    size = reader.patterns[pattern].size
    if size > depth { break }
    matches.push(Match { start, end: start + size, pattern })
  }

  fork = fork_of(depth, reader.text.get(start + depth) else return)
  place = @branches.partition_point(branch => branch.fork < fork)
  if @branches.get(place) is some(branch) and branch.fork == fork {
    branch.trie.find(edit reader, start, depth + 1, edit matches)
  }
}
