// Comparing the buffers of two indexes.

import fingerprints { Hasher, Index }
import sim
import tasks
import ./plain
import ./samples { each_hasher, letters, noise }

fn index_of(bytes: [u8]) -> Index {
  from bytes

  Index.new(Hasher.new(7), bytes)
}

// Returns whether two ranges are the same, which both forms have to agree on.
fn are_same(index: Index, other: Index, first: Size, second: Size, size: Size) -> Bool {
  answer = index.equal_across(other, first, second, size)
  expect index.likely_equal_across(other, first, second, size) == answer
  answer
}

test "each position counts from the start of its own buffer" {
  (short, long) = (index_of("the cat sat"), index_of("a cat sat down"))
  expect are_same(short, long, 3, 1, 8) and not are_same(short, long, 4, 6, 3)
}

test "a position may be at the end of its buffer" {
  (once, twice) = (index_of("abc"), index_of("abcabc"))
  expect are_same(once, twice, 3, 6, 0) and are_same(index_of(""), once, 0, 0, 0)
}

test "the same position in two buffers needn't have the same bytes" {
  (hello, jello) = (index_of("hello"), index_of("jello"))
  expect not are_same(hello, jello, 0, 0, 5)
}

test "one index may be given as both" {
  index = index_of("one fish, two fish")
  expect are_same(index, index, 3, 13, 5) and not are_same(index, index, 2, 12, 5)
}

test "a range that isn't in its own buffer is the caller's bug" {
  sim.allow_panics(2)
  (bytes, other, first, second, size) = each(
    ("abc", "abcabc", 0, 0, 4),
    ("abcabc", "abc", 0, 0, 4),
    ("abc", "abcabc", 4, 0, 0),
    ("abcabc", "abc", 0, 4, 0),
  )
  expect tasks.isolated(
    () => index_of(bytes).equal_across(index_of(other), first, second, size)
  ) fails tasks.StopReport { .. }
  expect tasks.isolated(
    () => index_of(bytes).likely_equal_across(index_of(other), first, second, size)
  ) fails tasks.StopReport { .. }
}

test "every pair of positions in two buffers is compared right" (
  ours: List<Bool>,
  theirs: List<Bool>,
) {
  (bytes, other_bytes) = (letters(ours.first_items(16)), letters(theirs.first_items(16)))
  (index, other) = (index_of(bytes), Index.new(Hasher.new(7), other_bytes, 5))
  for first in 0..=bytes.size {
    for second in 0..=other_bytes.size {
      expected = plain.agreement_across(bytes, other_bytes, first, second)
      for size in 0..=min(bytes.size - first, other_bytes.size - second) {
        expect are_same(index, other, first, second, size) == (size <= expected)
      }
    }
  }
}

test "a changed byte is found in a shifted copy, at every pair of spacings" {
  bytes = noise(1, 1_000_000)
  var shifted = noise(2, 7) + bytes
  shifted[7 + 600_000] ^= 1
  spacings = [1, 16, 256, 5000]
  others = spacings.map(spacing => Index.new(Hasher.new(7), shifted, spacing))
  for spacing in spacings {
    index = Index.new(Hasher.new(7), bytes, spacing)
    for other in others {
      expect are_same(index, other, 0, 7, 600_000) and not are_same(index, other, 0, 7, 600_001)
    }
  }
}

test "a collision between two buffers fools only the calls that say 'likely'" {
  zeros = List.filled(100_000, u8(0))
  (bytes, swapped) = (concat([zeros, "ab", zeros]), concat([zeros, "ba", zeros]))
  (index, other) = (Index.new(Hasher.with_base(1), bytes), Index.new(Hasher.with_base(1), swapped))
  expect index.fingerprint(0, 200_002) == other.fingerprint(0, 200_002)
  expect not index.equal_across(other, 0, 0, 200_002)
  expect index.likely_equal_across(other, 0, 0, 200_002)
}

test "indexes with different bases are compared exactly" {
  bytes = noise(1, 5000)
  var swapped = copy bytes
  swapped.swap(4000, 4001)
  (index, other) = (Index.new(each_hasher(), bytes, each(1, 16)), index_of(swapped))
  for size in [4000, 4001, 5000] {
    expect are_same(index, other, 0, 0, size) == (size == 4000)
    expect are_same(other, index, 0, 0, size) == (size == 4000)
  }
}
