// The hash of some bytes is the polynomial that has them as its coefficients, highest first,
// evaluated at a base, modulo the prime.

import ./field { Loose, Residue, prime }
import ./polynomials { hash_of, weight_of }
import ./strides { Strides }

// Stands for a run of bytes. Equal runs have equal fingerprints, if they come from equal bases.
pub type Fingerprint {
  pub readonly hash: Residue,
  pub readonly size: Size,
  pub readonly base: Residue,
  weight: Residue,  // base^size, which is kept so that a join takes constant time
}

Fingerprint is Equal

// Whether this is the fingerprint that the definition gives for these bytes. It fixes every field
// but the base.
pub spec fn Fingerprint.stands_for(self, bytes: [u8]) -> Bool {
  @size == bytes.size and @hash == hash_of(@base, bytes) and @weight == weight_of(@base, bytes.size)
}

// Returns the fingerprint of this one's bytes followed by the other's.
pub fn Fingerprint.join(self, right: Fingerprint) -> Fingerprint {
  require @base == right.base

  Fingerprint {
    hash: field.multiply_add(@hash, right.weight, right.hash),
    size: @size + right.size,
    base: @base,
    weight: field.multiply(@weight, right.weight),
  }
}

// A base and about 100 KB of tables, which its copies share.
pub type Hasher { pub readonly base: Residue, tables: Frozen<Tables> }

const word_size = 8

// With two digits in this radix, the weight of any range under 16 MB takes one multiplication.
const radix = 4096

type Tables {
  // powers[place][digit] is base^(digit * radix^place).
  powers: [[Residue; radix]; 2],
  // large_powers[place][digit] is base^(digit * 256^place * radix^2).
  large_powers: [[Residue; 256]; 5],
  // terms[k][byte] is what that byte adds to the hash of a word, if it's at offset k.
  terms: [[Residue; 256]; word_size],
  strides: Strides,
}

// Makes a hasher whose base is derived from a seed. If the bytes may come from an adversary, use a
// random seed, and keep both it and the fingerprints from them.
pub fn Hasher.new(seed: u64) -> Hasher {
  // This is SplitMix64, which keeps a seed such as 0 or 1 from giving a weak base.
  var mixed = seed +% 0x9e37_79b9_7f4a_7c15
  mixed = (mixed ^ (mixed >> 30)) *% 0xbf58_476d_1ce4_e5b9
  mixed = (mixed ^ (mixed >> 27)) *% 0x94d0_49bb_1331_11eb
  Hasher.with_base(field.reduce(mixed ^ (mixed >> 31)))
}

// Makes a hasher with exactly this base, to match another program's hashes. A small base collides
// often, which makes searches slow but never wrong.
pub fn Hasher.with_base(base: Residue) -> Hasher {
  var tables = Tables {
    powers: [[1; radix]; 2],
    large_powers: [[1; 256]; 5],
    terms: [[0; 256]; word_size],
    strides: Strides.new(base),
  }

  var step = base
  for edit row in tables.powers { step = fill_with_powers(edit row, step) }
  for edit row in tables.large_powers { step = fill_with_powers(edit row, step) }

  for k in 0..word_size {
    tables.terms[k] = multiples_of(tables.powers[0][word_size - 1 - k])
  }

  Hasher { base, tables: Frozen.of(tables) }
}

// Sets each row[k] to factor^k, and returns the next power. Doubling the part that's filled keeps
// the multiplications from waiting for each other.
fn fill_with_powers(edit row: [Residue], factor: Residue) -> Residue {
  require row.size.is_power_of_two()

  row[0] = 1
  var filled: Size = 1, next = factor
  while filled < row.size {
    for k in 0..filled { row[filled + k] = field.multiply(row[k], next) }
    next = field.multiply(next, next)
    filled *= 2
  }

  next
}

// Returns the factor's product with each value of a byte.
fn multiples_of(factor: Residue) -> [Residue; 256] {
  var multiples: [Residue; 256] = [0; 256]
  for byte in 1..256 { multiples[byte] = field.reduce(multiples[byte - 1] + factor) }
  multiples
}

pub fn Hasher.fingerprint(self, bytes: [u8]) -> Fingerprint {
  Fingerprint { hash: @hash(bytes), size: bytes.size, base: @base, weight: @power(bytes.size) }
}

// Returns the fingerprint of some bytes, given a function that finds their hash from their weight.
internal inline fn Hasher.fingerprint_by(
  self,
  size: Size,
  hash_from: fn(Residue) -> Residue,
) -> Fingerprint {
  weight = @power(size)
  Fingerprint { hash: hash_from(weight), size, base: @base, weight }
}

// Returns base^exponent.
internal inline fn Hasher.power(self, exponent: Size) -> Residue {
  if exponent < radix { return @tables.powers[0][exponent] }
  if exponent >= radix * radix { return @large_power(exponent) }
  field.multiply(@tables.powers[0][exponent % radix], @tables.powers[1][exponent / radix])
}

fn Hasher.large_power(self, exponent: Size) -> Residue {
  var power =
    field.multiply(@tables.powers[0][exponent % radix], @tables.powers[1][exponent / radix % radix])

  var rest = exponent / (radix * radix)
  for row in @tables.large_powers {
    if rest == 0 { break }
    power = field.multiply(power, row[rest % 256])
    rest /= 256
  }

  power
}

internal inline fn Hasher.strides(self) -> read Strides { @tables.strides }

internal fn Hasher.hash(self, bytes: [u8]) -> Residue { @extend(0, bytes) }

// Given the hash of some bytes, returns the hash of those bytes followed by these.
internal inline fn Hasher.extend(self, start: Residue, bytes: [u8]) -> Residue {
  if bytes.size >= strides.piece_size { return @tables.strides.extend(start, bytes) }
  var hash: Loose = start, rest = bytes
  while rest.size >= word_size {
    hash = @add_word(hash, rest[..word_size])
    rest = rest[word_size..]
  }

  field.tighten(if rest.is_empty() { hash } else { @add_word(hash, rest) })
}

// Adds up to a word of bytes, with a lookup for each and one multiplication for them all.
inline fn Hasher.add_word(self, hash: Loose, word: [u8]) -> Loose {
  require word.size <= word_size

  var sum: u64 = 0  // Eight residues just fit.
  for k, byte in word { sum += @tables.terms[word_size - word.size + k][byte] }
  field.fold(field.product(hash, @tables.powers[0][word.size]) + field.fold(sum))
}
