import fingerprints { Hasher, Passage, Shared, find_shared }
import sim
import tasks
import ./promises { check_shared }
import ./samples { cut_up, each_hasher, letters, pages, patchwork }

fn counts(found: [Shared]) -> List<Int> { found.map(each_one => Int(each_one.byte_count)) }

// Returns each passage's start, size, other document and start there.
fn listed(found: Shared) -> List<(Int, Int, Int, Int)> {
  found.passages.map(p => (Int(p.start), Int(p.size), Int(p.other), Int(p.other_start)))
}

test "a passage is reported for both of its documents" {
  found = find_shared(each_hasher(), ["the cat sat", "a cat sat down", "", "cat"], 4)
  expect found.map(listed) == [[(3, 8, 1, 1)], [(1, 8, 0, 3)], [], []]
  expect counts(found) == [8, 8, 0, 0]
}

test "a single shared byte only counts if the least size is 1" {
  documents: List<[u8]> = ["abc", "cde", "xyz"]
  found = find_shared(Hasher.new(7), documents, 1)
  expect found.map(listed) == [[(2, 1, 1, 0)], [(0, 1, 0, 2)], []]
  expect counts(found) == [1, 1, 0]
  expect find_shared(Hasher.new(7), documents, each(2, 1 << 56))
    == List.filled(3, Shared { byte_count: 0, passages: [] })
}

test "no documents give an empty answer" {
  expect find_shared(Hasher.new(1), [], 4).is_empty()
  expect find_shared(Hasher.new(1), [], 4, groups: []).is_empty()
}

test "a passage doesn't run from one document into the next" {
  hasher = each_hasher()
  expect counts(find_shared(hasher, ["xxab", "cdyy", "abcd"], 4)) == [0, 0, 0]
  found = find_shared(hasher, ["xxab", "cdyy", "abcd", "abcd"], 4)
  expect found.map(listed) == [[], [], [(0, 4, 3, 0)], [(0, 4, 2, 0)]]
  expect counts(found) == [0, 0, 4, 4]
}

test "copies within a document count for nothing, and hide nothing" {
  hasher = each_hasher()
  expect counts(find_shared(hasher, ["abcd-abcd", "wxyz"], 4)) == [0, 0]
  found = find_shared(hasher, ["abcd-abcd", "abcd"], 4)
  expect listed(found[0]) == [(0, 4, 1, 0), (5, 4, 1, 0)]
  expect listed(found[1]) == [(0, 4, 0, 0)] or listed(found[1]) == [(0, 4, 0, 5)]
  expect counts(found) == [8, 4]
}

test "only the documents of other groups count" {
  hasher = each_hasher()
  documents: List<[u8]> = ["hello world", "world peace", "hello world"]
  grouped = find_shared(hasher, documents, 5, groups: [7, 2, 7])
  expect listed(grouped[0]) == [(6, 5, 1, 0)] and listed(grouped[2]) == [(6, 5, 1, 0)]
  expect listed(grouped[1]) == [(0, 5, 0, 6)] or listed(grouped[1]) == [(0, 5, 2, 6)]
  expect counts(grouped) == [5, 5, 5]

  apart = find_shared(hasher, documents, 5)
  expect listed(apart[0]) == [(0, 11, 2, 0)] and listed(apart[2]) == [(0, 11, 0, 0)]
  expect counts(apart) == [11, 5, 11]

  together = find_shared(hasher, documents, 5, groups: [3, 3, 3])
  expect together.all(found => found == Shared { byte_count: 0, passages: [] })
}

test "a group may be any number" {
  (lowest, highest) = (Int.min_value(), Int.max_value())
  found = find_shared(Hasher.new(1), ["ab", "ab", "cd", "cd"], 2, [lowest, lowest, -1, highest])
  expect counts(found) == [0, 0, 2, 2]
}

test "a passage whose neighbors cover it is left out" {
  found = find_shared(each_hasher(), ["abcdefgh", "abcde", "bcdef", "defgh"], 4)
  expect found.map(listed)
    == [[(0, 5, 1, 0), (3, 5, 3, 0)], [(0, 5, 0, 0)], [(0, 5, 0, 1)], [(0, 5, 0, 3)]]
  expect counts(found) == [8, 5, 5, 5]
}

test "a least size of 0, or a wrong number of groups, panics" {
  sim.allow_panics(1)
  (min_size, group_count) = each((0, 2), (1, 0), (1, 1), (1, 3))
  groups = List.filled(group_count, 5)
  expect tasks.isolated(
    () => find_shared(Hasher.new(1), ["ab", "ab"], min_size, groups)
  ) fails tasks.StopReport { .. }
}

fn check_all(hasher: Hasher, seed: u64, bytes: [u8], min_size: Size) {
  (documents, groups) = cut_up(seed, bytes)
  numbers = List.filled_by(documents.size, number => Int(number))
  grouped = find_shared(hasher, documents, min_size, groups)
  apart = find_shared(hasher, documents, min_size)
  expect grouped.size == documents.size and apart.size == documents.size
  for document in 0..documents.size {
    check_shared(grouped[document], documents, groups, min_size, document)
    check_shared(apart[document], documents, numbers, min_size, document)
  }

  backward = find_shared(hasher, documents.reversed(), min_size, groups.reversed())
  expect counts(backward).reversed() == counts(grouped)
}

test "documents of two letters agree with the plain version" (seed: u64, bits: List<Bool>) {
  check_all(each_hasher(), seed, letters(bits), each(1, 3, 6))
}

test "copies of copies in documents agree with the plain version" (seed: u64) {
  check_all(each_hasher(), seed, patchwork(seed, 250), sim.one_of([2, 5, 8, 13, 24, 50]))
}

test "documents of blank pages agree with the plain version" (seed: u64) {
  check_all(Hasher.new(seed), seed, pages(seed), sim.one_of([16, 40, 90]))
}

// This is docs/CALLS.md's example.
test "new files are checked against known ones" {
  known: List<[u8]> = ["def area(r): return pi * r * r", "def double(x): return x + x"]
  arrivals: List<[u8]> = ["# mine\ndef area(r): return pi * r * r", "def half(x): return x / 2"]

  // With these groups, new files are only compared with known ones, and not with each other.
  groups = List.filled(known.size, 0) + List.filled(arrivals.size, 1)
  hasher = Hasher.new(u64(Random.below(Int.max_value())))
  found = find_shared(hasher, known + arrivals, min_size: 16, groups: groups)

  reports = found[known.size..]
  expect reports.map(report => report.byte_count) == [30, 0]
  expect reports[0].passages == [Passage { start: 7, size: 30, other: 0, other_start: 0 }]
}
