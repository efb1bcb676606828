// Inputs that several files of tests share.

import fingerprints { Hasher, prime }
import random

// Tries a good hasher, and three under which hashes collide all the time. With base 0 only the last
// byte counts, with base 1 the order doesn't, and with base -1 a doubled byte cancels out.
pub fn each_hasher() -> Hasher {
  if each(true, false) { Hasher.new(1) } else { Hasher.with_base(each(u64(0), 1, prime - 1)) }
}

pub fn noise(seed: u64, size: Size) -> List<u8> {
  var rng = random.new(seed)
  rng.bytes(size)
}

// Text made of just two letters is full of overlaps and repeats.
pub fn letters(bits: [Bool]) -> List<u8> {
  bits.map(bit => if bit { u8('b') } else { 'a' })
}

// Makes bytes out of fresh noise, runs, and copies of what came before. The copies get copied in
// turn, so a passage's first occurrence often differs from the later ones around its edges.
pub fn patchwork(seed: u64, size: Size) -> List<u8> {
  var rng = random.new(seed), bytes = rng.bytes(3)
  while bytes.size < size {
    count = rng.between(1, 1 << rng.below(8))
    match rng.below(5) {
      0 => bytes.extend(rng.bytes(count / 4))
      1 => bytes.grow_by(count / 2, 0)
      else => {
        source = rng.below(bytes.size)
        for i in 0..count { bytes.push(bytes[source + i]) }
      }
    }
  }

  bytes.truncate(size)
  bytes
}

// Some blank stretches are too short to repeat, and some pages end as others do.
pub fn pages(seed: u64) -> List<u8> {
  var rng = random.new(seed), bytes = List<u8>()
  fill = rng.bytes(rng.between(1, 5))
  while bytes.size < 600 {
    bytes.extend(rng.bytes(rng.between(1, 12)).map(byte => byte % 2))
    bytes.extend(fill.repeat(rng.between(30, 150) / fill.size))
  }

  bytes
}

// Cuts bytes into documents at random places, so that some are empty or short, and puts each in one
// of a few groups.
pub fn cut_up(seed: u64, bytes: [u8]) -> (List<[u8]>, List<Int>) {
  var rng = random.new(seed), cuts: List<Int> = [0, bytes.size]
  for _ in 0..rng.between(1, 6) { cuts.push(rng.below(bytes.size + 1)) }
  cuts.sort()
  documents = List.filled_by(cuts.size - 1, k => bytes[cuts[k]..cuts[k + 1]])
  (documents, List.filled_by(documents.size, _ => rng.between(-1, 2)))
}
