// Comparing the buffers of two indexes.

import fingerprints { Hasher, Index }
import sim
import tasks
import ./plain
import ./samples { each_hasher, letters, noise }

fn index_of(bytes: [u8]) -> Index {
  from bytes

  Index.new(Hasher.new(7), bytes)
}

// Returns whether two ranges are the same, which both forms have to agree on.
fn are_same(index: Index, other: Index, first: Size, second: Size, size: Size) -> Bool {
  answer = index.equal_across(other, first, second, size)
  expect index.likely_equal_across(other, first, second, size) == answer
  answer
}

// Returns an agreement, which both forms have to give.
fn agreement(index: Index, other: Index, first: Size, second: Size) -> Size {
  answer = index.agreement_across(other, first, second)
  expect index.likely_agreement_across(other, first, second) == answer
  answer
}

test "each position counts from the start of its own buffer" {
  (short, long) = (index_of("the cat sat"), index_of("a cat sat down"))
  expect are_same(short, long, 3, 1, 8) and not are_same(short, long, 4, 6, 3)
  expect agreement(short, long, 3, 1) == 8 and agreement(short, long, 0, 0) == 0
  expect agreement(long, short, 1, 3) == 8
}

test "a position may be at the end of its buffer" {
  (once, twice) = (index_of("abc"), index_of("abcabc"))
  expect are_same(once, twice, 3, 6, 0) and are_same(index_of(""), once, 0, 0, 0)
  expect agreement(once, twice, 3, 0) == 0 and agreement(index_of(""), once, 0, 0) == 0
}

test "an agreement stops at the end of either buffer" {
  (once, twice) = (index_of("abc"), index_of("abcabc"))
  expect agreement(once, twice, 0, 0) == 3 and agreement(once, twice, 0, 3) == 3
  expect agreement(twice, once, 0, 0) == 3
}

// The zeros go on past each buffer's end, and every run of them has the hash 0.
test "a long agreement stops there too, under any base" {
  (hasher, zeros) = (each_hasher(), List.filled(30_000, u8(0)))
  short = Index.new(hasher, zeros[..9000], each(1, 100))
  long = Index.new(hasher, zeros[..20_000], each(1, 16))
  for (first, second) in [(0, 0), (1, 11_001), (0, 11_001), (8999, 0), (0, 20_000)] {
    expected = min(9000 - first, 20_000 - second)
    expect agreement(short, long, first, second) == expected
    expect agreement(long, short, second, first) == expected
  }
}

test "the same position in two buffers needn't have the same bytes" {
  (hello, jello) = (index_of("hello"), index_of("jello"))
  expect not are_same(hello, jello, 0, 0, 5)
  expect agreement(hello, jello, 0, 0) == 0 and agreement(hello, jello, 1, 1) == 4
}

test "one index may be given as both" {
  index = index_of("one fish, two fish")
  expect are_same(index, index, 3, 13, 5) and not are_same(index, index, 2, 12, 5)
  expect agreement(index, index, 3, 13) == 5
}

test "a range that isn't in its own buffer is the caller's bug" {
  sim.allow_panics(2)
  (bytes, other, first, second, size) = each(
    ("abc", "abcabc", 0, 0, 4),
    ("abcabc", "abc", 0, 0, 4),
    ("abc", "abcabc", 4, 0, 0),
    ("abcabc", "abc", 0, 4, 0),
  )
  expect tasks.isolated(
    () => index_of(bytes).equal_across(index_of(other), first, second, size)
  ) fails tasks.StopReport { .. }
  expect tasks.isolated(
    () => index_of(bytes).likely_equal_across(index_of(other), first, second, size)
  ) fails tasks.StopReport { .. }
}

test "so is a position that isn't" {
  sim.allow_panics(2)
  (bytes, other, first, second) = each(("abc", "abcabc", 4, 0), ("abcabc", "abc", 0, 4))
  expect tasks.isolated(
    () => index_of(bytes).agreement_across(index_of(other), first, second)
  ) fails tasks.StopReport { .. }
  expect tasks.isolated(
    () => index_of(bytes).likely_agreement_across(index_of(other), first, second)
  ) fails tasks.StopReport { .. }
}

test "every pair of positions in two buffers is compared right" (
  ours: List<Bool>,
  theirs: List<Bool>,
) {
  (bytes, other_bytes) = (letters(ours.first_items(16)), letters(theirs.first_items(16)))
  (index, other) = (index_of(bytes), Index.new(Hasher.new(7), other_bytes, 5))
  for first in 0..=bytes.size {
    for second in 0..=other_bytes.size {
      expected = plain.agreement_across(bytes, other_bytes, first, second)
      expect agreement(index, other, first, second) == expected
      for size in 0..=min(bytes.size - first, other_bytes.size - second) {
        expect are_same(index, other, first, second, size) == (size <= expected)
      }
    }
  }
}

test "a changed byte is found in a shifted copy, at every pair of spacings" {
  bytes = noise(1, 1_000_000)
  var shifted = noise(2, 7) + bytes
  shifted[7 + 600_000] ^= 1
  spacings = [1, 16, 256, 5000]
  others = spacings.map(spacing => Index.new(Hasher.new(7), shifted, spacing))
  for spacing in spacings {
    index = Index.new(Hasher.new(7), bytes, spacing)
    for other in others {
      expect are_same(index, other, 0, 7, 600_000) and not are_same(index, other, 0, 7, 600_001)
      expect agreement(index, other, 0, 7) == 600_000
      expect agreement(index, other, 600_001, 600_008) == 399_999
    }
  }
}

test "a difference is found at any depth in two buffers" (seed: u64, changed: u16, shift: u8) {
  (bytes, at) = (noise(seed, 20_000), Int(changed) % 20_000)
  var shifted = noise(1, shift) + bytes
  shifted[shift + at] ^= 1
  (spacing, other_spacing) = each((1, 1), (1, 16), (17, 256), (1000, 1), (16, 1 << 56))
  hasher = Hasher.new(seed)
  (index, other) = (Index.new(hasher, bytes, spacing), Index.new(hasher, shifted, other_spacing))
  expect agreement(index, other, 0, shift) == at and agreement(other, index, shift, 0) == at
  for size in [at, at + 1, bytes.size] {
    expect are_same(index, other, 0, shift, size) == (size == at)
  }
}

test "a collision between two buffers fools only the calls that say 'likely'" {
  zeros = List.filled(100_000, u8(0))
  (bytes, swapped) = (concat([zeros, "ab", zeros]), concat([zeros, "ba", zeros]))
  (index, other) = (Index.new(Hasher.with_base(1), bytes), Index.new(Hasher.with_base(1), swapped))
  expect index.fingerprint(0, 200_002) == other.fingerprint(0, 200_002)
  expect not index.equal_across(other, 0, 0, 200_002)
  expect index.likely_equal_across(other, 0, 0, 200_002)
  expect index.agreement_across(other, 0, 0) == 100_000
  expect index.likely_agreement_across(other, 0, 0) == 200_002
}

test "indexes with different bases are compared exactly" {
  bytes = noise(1, 5000)
  var swapped = copy bytes
  swapped.swap(4000, 4001)
  (index, other) = (Index.new(each_hasher(), bytes, each(1, 16)), index_of(swapped))
  expect agreement(index, other, 0, 0) == 4000 and agreement(other, index, 0, 0) == 4000
  for size in [4000, 4001, 5000] {
    expect are_same(index, other, 0, 0, size) == (size == 4000)
    expect are_same(other, index, 0, 0, size) == (size == 4000)
  }
}

// This is docs/CALLS.md's example.
test "two versions of a file are compared" {
  hasher = Hasher.new(u64(Random.below(Int.max_value())))
  before = Index.new(hasher, "the cat sat")
  after = Index.new(hasher, "a cat sat down", spacing: 16)

  // The first position is in `before`, and the second is in `after`.
  expect before.equal_across(after, 4, 2, size: 3)
  expect not before.likely_equal_across(after, 4, 6, size: 3)

  // They agree on " cat sat", and there `before` ends.
  expect before.agreement_across(after, 3, 1) == 8
  expect after.likely_agreement_across(before, 1, 3) == 8
}
