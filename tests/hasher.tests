import fingerprints { Fingerprint, Hasher, Residue, prime }
import sim
import tasks
import ./plain
import ./samples { each_hasher, noise }

test "a hash is the polynomial of the bytes" {
  expect Hasher.with_base(10).fingerprint([1, 2, 3]).hash == 123
  expect Hasher.with_base(10).fingerprint([]).hash == 0
}

// Users may have saved fingerprints, so this mustn't change. It's SplitMix64's first output.
test "a seed always gives the same base" {
  expect Hasher.new(0).base == 0xe220_a839_7b1d_cdaf % prime
}

// This is 2^64 less 2^64 / the golden ratio, which Linux and many others use as a hash constant.
test "a seed that the mixer turns into 0 still tells words apart" {
  hasher = Hasher.new(0x61c8_8646_80b5_83eb)
  expect hasher.fingerprint("cat") != hasher.fingerprint("hat")
}

// README.md warns of this, and such a base is still allowed.
test "a power of two can't tell which of two bytes that are 61 apart came first" {
  hasher = Hasher.with_base(u64(1) << each(0..61))
  between = noise(1, 60)
  expect hasher.fingerprint([1] + between + [2]) == hasher.fingerprint([2] + between + [1])
}

test "hashes agree with the plain version" (base: Residue, seed: u64, size: u16) {
  bytes = noise(seed, size % 2000)
  expect Hasher.with_base(base).fingerprint(bytes).hash == plain.hash(base, bytes)
}

test "every mix of blocks, words and leftover bytes is hashed right" {
  hasher = each_hasher()
  bytes = if each(true, false) { noise(1, 530) } else { List.filled(530, u8(255)) }
  for size in 0..=bytes.size {
    expect hasher.fingerprint(bytes[..size]).hash == plain.hash(hasher.base, bytes[..size])
  }
}

test "leading zeros change a fingerprint" {
  hasher = Hasher.new(1)
  expect hasher.fingerprint([0, 7]) != hasher.fingerprint([7])
  expect hasher.fingerprint([0]) != hasher.fingerprint([])
}

test "a join is the fingerprint of the whole" (base: Residue, left: List<u8>, right: List<u8>) {
  hasher = Hasher.with_base(base)
  joined = hasher.fingerprint(left).join(hasher.fingerprint(right))
  expect joined == hasher.fingerprint(left + right)
}

test "a long run can be fingerprinted in pieces" {
  hasher = Hasher.new(2)
  bytes = noise(2, 140_000)
  var joined = hasher.fingerprint([])
  for piece in bytes.chunks(each(255, 256, 65_537)) {
    joined = joined.join(hasher.fingerprint(piece))
  }

  expect joined == hasher.fingerprint(bytes)
}

test "fingerprints from two hashers with the same base can be joined" {
  first = Hasher.new(7)
  second = Hasher.with_base(first.base)
  joined = first.fingerprint("ab").join(second.fingerprint("c"))
  expect joined == first.fingerprint("abc") and joined == second.fingerprint("abc")
}

test "fingerprints from different bases can't be joined" {
  sim.allow_panics(1)
  left = Hasher.new(1).fingerprint("a")
  right = Hasher.new(2).fingerprint("b")
  expect tasks.isolated(() => left.join(right)) fails tasks.StopReport { .. }
}

test "a join can stand for up to 2^56 bytes, and no more" {
  sim.allow_panics(1)
  one = Hasher.new(1).fingerprint("a")
  var doubled = one
  for _ in 0..56 { doubled = doubled.join(doubled) }
  expect doubled.size == 1 << 56
  expect tasks.isolated(() => doubled.join(one)) fails tasks.StopReport { .. }
}

test "a fingerprint can be a key" {
  hasher = Hasher.new(1)
  var counts = Map<Fingerprint, Int>()
  for word in "to be or not to be".words() { counts.increment(hasher.fingerprint(word)) }
  expect counts.values() == [2, 2, 1, 1]
}
