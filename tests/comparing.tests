import fingerprints { Hasher, Index }
import sim
import tasks
import ./plain
import ./samples { each_hasher, letters, noise }

test "every pair of positions is compared right" (bits: List<Bool>) {
  bytes = letters(bits.first_items(24))
  index = Index.new(Hasher.new(1), bytes, each(1, 5))
  for first in 0..=bytes.size {
    for second in 0..=bytes.size {
      expected = plain.agreement(bytes, first, second)
      expect index.agreement(first, second) == expected
      expect index.likely_agreement(first, second) == expected
      for size in 0..=bytes.size - max(first, second) {
        expect index.equal(first, second, size) == (size <= expected)
        expect index.likely_equal(first, second, size) == (size <= expected)
      }
    }
  }
}

test "a long agreement is measured to the byte, wherever it ends" {
  spacing = each(1, 16)
  half = noise(1, 1500)
  for changed in 0..half.size {
    var bytes = half + half
    bytes[changed] ^= 1
    index = Index.new(Hasher.new(1), bytes, spacing)
    expect index.likely_agreement(0, half.size) == changed
    expect index.equal(0, half.size, changed) and not index.equal(half.size, 0, changed + 1)
  }
}

test "a difference is found at any depth in long ranges" (seed: u64, changed: u16) {
  half = noise(seed, 20_000)
  var bytes = half + half
  at = Int(changed) % half.size
  bytes[at] ^= 1
  index = Index.new(Hasher.new(seed), bytes, each(1, 16, 256, 1000))
  expect index.likely_agreement(0, half.size) == at and index.agreement(half.size, 0) == at
  for size in [at, at + 1, half.size] {
    expect index.equal(0, half.size, size) == (size == at)
    expect index.likely_equal(0, half.size, size) == (size == at)
    expect index.equal(5, 5, size) and index.likely_equal(5, 5, size)
  }
}

test "an agreement stops at the end of the buffer" {
  bytes = List.filled(5000, u8(0))
  index = Index.new(each_hasher(), bytes, each(1, 100))
  for second in [0, 1, 4000, 4999, 5000] {
    expect index.agreement(0, second) == 5000 - second
    expect index.likely_agreement(second, 0) == 5000 - second
  }
}

test "a collision fools only the calls that say 'likely'" {
  // With base 1, swapping two bytes doesn't change a hash.
  half = noise(1, 2000)
  var bytes = half + half
  bytes.swap(700, 701)
  index = Index.new(Hasher.with_base(1), bytes)
  expect index.likely_equal(0, 2000, 2000) and not index.equal(0, 2000, 2000)
  expect index.likely_agreement(0, 2000) == 2000 and index.agreement(0, 2000) == 700
}

test "a likely agreement is never too short" (seed: u64, changed: u16) {
  half = noise(seed, 2000)
  var bytes = half + half
  bytes[changed % 4000] ^= 1
  index = Index.new(each_hasher(), bytes, 3)
  expect plain.agreement(bytes, 0, 2000) <= index.likely_agreement(0, 2000) <= 2000
}

test "comparing a range that isn't in the buffer is the caller's bug, even with itself" {
  sim.allow_panics(2)
  index = Index.new(Hasher.new(7), "abc")
  (first, second, size) = each((0, 1, 3), (4, 4, 0))
  expect tasks.isolated(() => index.equal(first, second, size)) fails tasks.StopReport { .. }
  expect tasks.isolated(() => index.likely_equal(first, second, size)) fails tasks.StopReport { .. }
}

test "so is measuring from a position that isn't" {
  sim.allow_panics(2)
  index = Index.new(Hasher.new(7), "abc")
  (first, second) = each((0, 4), (4, 4))
  expect tasks.isolated(() => index.agreement(first, second)) fails tasks.StopReport { .. }
  expect tasks.isolated(() => index.likely_agreement(first, second)) fails tasks.StopReport { .. }
}
