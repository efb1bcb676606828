// Why a walk down a trie meets each pattern that the text has, and only once.

part of trie

spec fn End.fits(self, patterns: [List<u8>], stem: Size) -> Bool {
  @pattern < patterns.size
    and stem < patterns.size
    and @size == patterns[@pattern].size
    and begins(patterns[stem], 0, patterns[@pattern], @size)
}

spec fn are_by_size(ends: [End]) -> Bool {
  every j in 0..ends.size {
    every i in 0..j { ends[i].size <= ends[j].size }
  }
}

spec fn are_ends(patterns: [List<u8>], stem: Size, ends: [End]) -> Bool {
  (every end in ends { end.fits(patterns, stem) })
    and are_by_size(ends)
    and ends.all_distinct(end => end.pattern)
}

// Whether the pattern with this number leaves the stem by this fork.
spec fn leaves(patterns: [List<u8>], number: Int, stem: Size, fork: Int) -> Bool {
  0 <= number < patterns.size
    and stem < patterns.size
    and fork >= 0
    and is_agreement(patterns[number], 0, patterns[stem], fork / 256)
    and fork / 256 < patterns[number].size
    and patterns[number][fork / 256] == fork % 256
}

spec fn are_leavers(patterns: [List<u8>], stem: Size, leavers: [Leaver]) -> Bool {
  (every leaver in leavers { leaves(patterns, leaver.pattern, stem, leaver.fork) })
    and (every j in 0..leavers.size {
      every i in 0..j { leavers[i].fork <= leavers[j].fork }
    })
    and leavers.all_distinct(leaver => leaver.pattern)
}

// Whether the ends and the leavers have just these patterns between them.
spec fn share_out(numbers: [Size], ends: [End], leavers: [Leaver]) -> Bool {
  (every end in ends { numbers.has(end.pattern) })
    and (every leaver in leavers { numbers.has(leaver.pattern) })
    and every number in numbers {
      (any end in ends { end.pattern == number })
        or any leaver in leavers { leaver.pattern == number }
    }
}

spec fn are_branches(patterns: [List<u8>], stem: Size, forks: [Int], branches: [Trie]) -> Bool {
  forks.size == branches.size
    and (every j in 0..forks.size {
      every i in 0..j { forks[i] < forks[j] }
    })
    and every i in 0..forks.size {
      every number: Size {
        if branches[i].has(number) { leaves(patterns, number, stem, forks[i]) }
      }
    }
}

spec fn Trie.is_node(self, patterns: [List<u8>]) -> Bool {
  @stem < patterns.size
    and @has(@stem)
    and are_ends(patterns, @stem, @ends)
    and are_branches(patterns, @stem, @forks, @branches)
}

// Whether the branches have just the leavers before `at`.
spec fn are_grown(
  patterns: [List<u8>],
  stem: Size,
  leavers: [Leaver],
  at: Size,
  forks: [Int],
  branches: [Trie],
) -> Bool {
  opaque
  at <= leavers.size
    and are_branches(patterns, stem, forks, branches)
    and (every branch in branches { branch.is_for(patterns) })
    and (at == leavers.size or every fork in forks { fork < leavers[at].fork })
    and (every i in 0..at {
      any branch in branches { branch.has(leavers[i].pattern) }
    })
    and every branch in branches {
      every number: Size {
        if branch.has(number) {
          any leaver in leavers { leaver.pattern == number }
        }
      }
    }
}

proof fn one_more_branch(
  patterns: [List<u8>],
  stem: Size,
  leavers: [Leaver],
  at: Size,
  count: Size,
  forks: [Int],
  branches: [Trie],
  alike: [Size],
  branch: Trie,
) {
  require are_leavers(patterns, stem, leavers), count >= 1, at + count <= min(leavers.size, 1 << 56)
  require are_grown(patterns, stem, leavers, at, forks, branches)
  require every i in at..at + count { leavers[i].fork == leavers[at].fork }
  require at + count == leavers.size or leavers[at + count].fork != leavers[at].fork
  require alike.size == count, every i in 0..count { alike[i] == leavers[at + i].pattern }
  require branch.is_for(patterns), branch.has_just(alike)

  claim are_grown(
    patterns,
    stem,
    leavers,
    at + count,
    forks + [leavers[at].fork],
    branches + [branch],
  )
}

// Whether the matches from this one on are of different patterns.
pub spec fn are_different(matches: [Match], from: Int) -> Bool {
  every j in max(from, 0)..matches.size {
    every i in max(from, 0)..j { matches[i].pattern != matches[j].pattern }
  }
}

// Whether the matches of the node's first ends were added, which all fit in `depth` bytes.
spec fn Trie.has_added_first(
  self,
  count: Int,
  start: Int,
  depth: Int,
  before: [Match],
  after: [Match],
) -> Bool {
  before.is_prefix_of(after)
    and count <= @ends.size
    and after.size == before.size + count
    and every i in before.size..after.size {
      after[i].start == start
        and after[i].end == start + @ends[i - before.size].size
        and after[i].pattern == @ends[i - before.size].pattern
        and @ends[i - before.size].size <= depth
    }
}

spec fn Trie.has_added(self, start: Int, depth: Int, before: [Match], after: [Match]) -> Bool {
  @has_added_first(after.size - before.size, start, depth, before, after)
    and every i in after.size - before.size..@ends.size { @ends[i].size > depth }
}

// Whether the matches from this one on are all that the trie gives, but for those of the node.
spec fn Trie.has_left(
  self,
  node: Trie,
  text: [u8],
  patterns: [List<u8>],
  start: Int,
  matches: [Match],
  from: Int,
) -> Bool {
  opaque
  0 <= from <= matches.size
    and are_different(matches, from)
    and (every number: Size {
      if node.has(number) { @has(number) }
    })
    and (every i in from..matches.size {
      @gives(text, patterns, start, matches[i]) and not node.has(matches[i].pattern)
    })
    and every found: Match {
      if @gives(text, patterns, start, found) { matches.has(found) or node.has(found.pattern) }
    }
}

// Whether the text goes on by this fork, after `depth` bytes.
spec fn takes(text: [u8], start: Size, depth: Size, fork: Int) -> Bool {
  start + depth < text.size and fork == 256 * depth + text[start + depth]
}

// A pattern that the text has leaves the stem as the text does.
proof fn leaves_with_text(
  text: [u8],
  patterns: [List<u8>],
  start: Size,
  depth: Size,
  number: Int,
  stem: Size,
  fork: Int,
) {
  require leaves(patterns, number, stem, fork), is_agreement(text, start, patterns[stem], depth)

  claim if begins(text, start, patterns[number], patterns[number].size) {
    takes(text, start, depth, fork)
  }

  claim if takes(text, start, depth, fork) { begins(text, start, patterns[number], depth + 1) }
}

// Once a node's ends are added, all that's left is in the branch that the text takes, if any.
proof fn pass_node(
  trie: Trie,
  node: Trie,
  text: [u8],
  patterns: [List<u8>],
  start: Size,
  depth: Size,
  before: [Match],
  after: [Match],
  from: Int,
) {
  require node.is_for(patterns), node.is_node(patterns)
  require is_agreement(text, start, patterns[node.stem], depth)
  require trie.has_left(node, text, patterns, start, before, from)
  require node.has_added(start, depth, before, after)

  claim are_different(after, from)
  claim every i in from..after.size { trie.gives(text, patterns, start, after[i]) }
  claim every found: Match {
    if trie.gives(text, patterns, start, found) {
      after.has(found) or any fork in node.forks { takes(text, start, depth, fork) }
    }
  }

  claim every place in 0..node.forks.size {
    if takes(text, start, depth, node.forks[place]) {
      trie.has_left(node.branches[place], text, patterns, start, after, from)
        and node.branches[place].is_for(patterns)
        and node.branches[place].stem < patterns.size
        and begins(text, start, patterns[node.branches[place].stem], depth + 1)
    }
  } by {
    branch = node.branches[place]
    leaves_with_text(text, patterns, start, depth, branch.stem, node.stem, node.forks[place])
  }

  prove every found: Match {
    if trie.gives(text, patterns, start, found) {
      after.has(found) or any place in 0..node.forks.size {
        node.branches[place].has(found.pattern) and takes(text, start, depth, node.forks[place])
      }
    }
  }
}
