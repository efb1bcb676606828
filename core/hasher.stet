// The hash of some bytes is the polynomial that has them as its coefficients, highest first,
// evaluated at a base, modulo the prime.

import ./field { Loose, Residue, prime }

// Stands for a run of bytes. Equal runs have equal fingerprints, if they come from equal bases.
pub type Fingerprint {
  pub readonly hash: Residue,
  pub readonly size: Size,
  pub readonly base: Residue,
  weight: Residue,  // base^size, which is kept so that a join takes constant time
}

Fingerprint is Equal

// The definition of a hash.
pub spec fn polynomial(base: Residue, bytes: [u8]) -> Int {
  claim result >= 0

  last = bytes.last() else return 0
  polynomial(base, bytes[..bytes.size - 1]) * base + last
}

// Whether this is the fingerprint that the definition gives for these bytes. It fixes every field
// but the base.
pub spec fn Fingerprint.stands_for(self, bytes: [u8]) -> Bool {
  @size == bytes.size
    and @hash == polynomial(@base, bytes) % prime
    and @weight == Int(@base).power(bytes.size) % prime
}

// Returns the fingerprint of this one's bytes followed by the other's.
pub fn Fingerprint.join(self, right: Fingerprint) -> Fingerprint {
  require @base == right.base

  Fingerprint {
    hash: field.multiply_add(@hash, right.weight, right.hash),
    size: @size + right.size,
    base: @base,
    weight: field.multiply(@weight, right.weight),
  }
}

// A base and about 32 KB of tables, which its copies share.
pub type Hasher { pub readonly base: Residue, tables: Frozen<Tables> }

const word_size = 8

// The largest power of two for which a block's sum of bytes times limbs fits in an i32.
const block_size = 256

type Tables {
  // powers[place][digit] is base^(digit * 256^place).
  powers: [[Residue; 256]; 8],
  // terms[k][byte] is what that byte adds to the hash of a word, if it's at offset k.
  terms: [[Residue; 256]; word_size],
  // The weight of offset k in a block is the sum of limbs[l][k] * 2^(16 * l).
  limbs: [[i16; block_size]; 4],
}

// Makes a hasher whose base is derived from a seed. If the bytes may come from an adversary, use a
// random seed, and keep both it and the fingerprints from them.
pub fn Hasher.new(seed: u64) -> Hasher {
  // This is SplitMix64, which keeps a seed such as 0 or 1 from giving a weak base.
  var mixed = seed +% 0x9e37_79b9_7f4a_7c15
  mixed = (mixed ^ (mixed >> 30)) *% 0xbf58_476d_1ce4_e5b9
  mixed = (mixed ^ (mixed >> 27)) *% 0x94d0_49bb_1331_11eb
  Hasher.with_base(field.reduce(mixed ^ (mixed >> 31)))
}

// Makes a hasher with exactly this base, to match another program's hashes. A small base collides
// often, which makes searches slow but never wrong.
pub fn Hasher.with_base(base: Residue) -> Hasher {
  var tables = Tables {
    powers: [[1; 256]; 8],
    terms: [[0; 256]; word_size],
    limbs: [[0; block_size]; 4],
  }

  var step = base
  for edit row in tables.powers {
    for digit in 1..256 { row[digit] = field.multiply(row[digit - 1], step) }
    step = field.multiply(row[255], step)
  }

  for k in 0..word_size {
    tables.terms[k] = multiples_of(tables.powers[0][word_size - 1 - k])
  }

  for k in 0..block_size {
    var rest = Int(tables.powers[0][block_size - 1 - k])
    for edit row in tables.limbs {
      row[k] = i16.wrap(rest)
      rest = (rest - row[k]) >> 16
    }
  }

  Hasher { base, tables: Frozen.of(tables) }
}

// Returns the factor's product with each value of a byte.
fn multiples_of(factor: Residue) -> [Residue; 256] {
  var multiples: [Residue; 256] = [0; 256]
  for byte in 1..256 { multiples[byte] = field.reduce(multiples[byte - 1] + factor) }
  multiples
}

pub fn Hasher.fingerprint(self, bytes: [u8]) -> Fingerprint {
  Fingerprint { hash: @hash(bytes), size: bytes.size, base: @base, weight: @power(bytes.size) }
}

// Returns the fingerprint of the bytes that take one prefix's hash to a longer one's.
internal inline fn Hasher.between(
  self,
  before: Residue,
  after: Residue,
  size: Size,
) -> Fingerprint {
  weight = @power(size)
  Fingerprint {
    hash: field.subtract(after, field.multiply(before, weight)),
    size,
    base: @base,
    weight,
  }
}

// Returns base^exponent, with one multiplication for each byte of the exponent after its first.
internal inline fn Hasher.power(self, exponent: Size) -> Residue {
  var power = @tables.powers[0][exponent % 256], rest = exponent / 256
  for place in 1..8 {
    if rest == 0 { break }
    power = field.multiply(power, @tables.powers[place][rest % 256])
    rest /= 256
  }

  power
}

internal fn Hasher.hash(self, bytes: [u8]) -> Residue { @extend(0, bytes) }

// Given the hash of some bytes, returns the hash of those bytes followed by these.
internal inline fn Hasher.extend(self, start: Residue, bytes: [u8]) -> Residue {
  var hash: Loose = start, rest = bytes
  if rest.size >= block_size {
    hash = @add_blocks(hash, rest)
    rest = rest[rest.size - rest.size % block_size..]
  }

  while rest.size >= word_size {
    hash = @add_word(hash, rest[..word_size])
    rest = rest[word_size..]
  }

  field.tighten(if rest.is_empty() { hash } else { @add_word(hash, rest) })
}

// Adds up to a word of bytes, with a lookup for each and one multiplication for them all.
inline fn Hasher.add_word(self, hash: Loose, word: [u8]) -> Loose {
  require word.size <= word_size

  var sum: u64 = 0  // Eight residues just fit.
  for k, byte in word { sum += @tables.terms[word_size - word.size + k][byte] }
  field.fold(field.product(hash, @tables.powers[0][word.size]) + field.fold(sum))
}

// Adds all the whole blocks in the bytes. A block's hash is a dot product of its bytes with their
// weights, and in 16-bit limbs that's what vector units do best.
simd fn Hasher.add_blocks(self, start: Loose, bytes: [u8]) -> Loose {
  limbs = @tables.limbs
  block_weight = @tables.powers[1][1]
  var hash = start
  for number in 0..bytes.size / block_size {
    block = bytes[number * block_size..][..block_size]

    // These can't overflow, as 256 * 255 * 2^15 < 2^31, but a guard would stop the vectorizer.
    var sum0: i32 = 0, sum1: i32 = 0, sum2: i32 = 0, sum3: i32 = 0
    for k in 0..block_size {
      byte = i32(block[k])
      sum0 = sum0 +% byte * i32(limbs[0][k])
      sum1 = sum1 +% byte * i32(limbs[1][k])
      sum2 = sum2 +% byte * i32(limbs[2][k])
      sum3 = sum3 +% byte * i32(limbs[3][k])
    }

    // A limb may be negative, and adding the prime makes up for that.
    low = u64(Int(sum0) + Int(sum1) * 65536 + Int(prime))
    high = field.fold(u64(Int(sum2) + Int(sum3) * 65536 + Int(prime)))
    block_hash = field.fold(field.product(high, 1 << 32) + low)
    hash = field.fold(field.product(hash, block_weight) + block_hash)
  }

  hash
}
