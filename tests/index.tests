import fingerprints { Hasher, Index, Residue }
import sim
import tasks
import ./plain
import ./samples { each_hasher, noise }

test "every range of a small buffer has its bytes' fingerprint, at any spacing" {
  hasher = each_hasher()
  bytes = noise(1, each(0, 1, 2, 3, 4, 23))
  for spacing in 1..=bytes.size + 1 {
    index = Index.new(hasher, bytes, spacing)
    for start in 0..=bytes.size {
      for end in start..=bytes.size {
        expect index.fingerprint(start, end) == hasher.fingerprint(bytes[start..end])
      }
    }
  }
}

// The ends take every place between two checkpoints, and near the buffer's ends. Bytes of 255 give
// the largest sums.
test "ranges that end anywhere agree with the plain version" {
  hasher = each_hasher()
  bytes = if each(true, false) { noise(1, 1100) } else { List.filled(1100, u8(255)) }
  indexes = [1, 3, 16, 17, 100, 255, 256, 257].map(spacing => Index.new(hasher, bytes, spacing))
  for at in 0..=bytes.size {
    for (start, end) in [(at, min(at + 301, bytes.size)), (at - at % 270, at)] {
      expected = plain.hash(hasher.base, bytes[start..end])
      expect indexes.all(index => index.fingerprint(start, end).hash == expected)
    }
  }
}

test "adjacent ranges join to the whole" (base: Residue, seed: u64, cuts: [u16; 3]) {
  bytes = noise(seed, 3000)
  [start, middle, end] = cuts.map(cut => Int(cut) % 3001).sorted() else panic("there are three")
  expected = plain.hash(base, bytes[start..end])
  for spacing in [1, 2, 7, 8, 64, 255, 256, 700, 3000, 1 << 56] {
    index = Index.new(Hasher.with_base(base), bytes, spacing)
    joined = index.fingerprint(start, middle).join(index.fingerprint(middle, end))
    expect joined == index.fingerprint(start, end)
    expect joined.hash == expected and joined.size == end - start
  }
}

test "ranges of different buffers can be compared" {
  hasher = Hasher.new(1)
  first = Index.new(hasher, "the quick brown fox")
  second = Index.new(hasher, "a brown dog", spacing: 4)
  expect first.fingerprint(10, 15) == second.fingerprint(2, 7)
  expect first.fingerprint(10, 17) != second.fingerprint(2, 9)
}

test "a range that isn't in the buffer is the caller's bug" {
  sim.allow_panics(1)
  (start, end) = each((-1, 2), (2, 1), (0, 4))
  expect tasks.isolated(
    () => Index.new(Hasher.new(1), "abc").fingerprint(start, end)
  ) fails tasks.StopReport { .. }
}

test "so is a spacing that turns out to be 0" {
  sim.allow_panics(1)
  spacing = "".size  // The compiler would refuse a plain 0.
  expect tasks.isolated(
    () => Index.new(Hasher.new(7), "abc", spacing).spacing
  ) fails tasks.StopReport { .. }
}
