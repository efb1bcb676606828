// The hash of some bytes is the polynomial that has them as its coefficients, highest first,
// evaluated at a base, modulo the prime.

import ./field { Loose, Residue, prime }
import ./polynomials {
  congruent, extend_twice, extends, hash_of, polynomial, raised, scale_both, weight_of,
  weights_multiply,
}
import ./strides { Strides }

// Stands for a run of bytes. Equal runs have equal fingerprints, if they come from equal bases.
pub type Fingerprint {
  pub readonly hash: Residue,
  pub readonly size: Size,
  pub readonly base: Residue,
  weight: Residue,  // base^size, which is kept so that a join takes constant time
}

Fingerprint is Equal

// Whether this is the fingerprint that the definition gives for these bytes. It fixes every field
// but the base.
pub spec fn Fingerprint.stands_for(self, bytes: [u8]) -> Bool {
  @size == bytes.size and @hash == hash_of(@base, bytes) and @weight == weight_of(@base, bytes.size)
}

// Returns the fingerprint of this one's bytes followed by the other's. It panics if there would be
// more than a Size can count.
pub fn Fingerprint.join(self, right: Fingerprint) -> Fingerprint {
  require @base == right.base

  Fingerprint {
    hash: field.multiply_add(@hash, right.weight, right.hash),
    size: @size + right.size,
    base: @base,
    weight: field.multiply(@weight, right.weight),
  }
}

// A base and about 100 KB of tables, which its copies share.
pub type Hasher { pub readonly base: Residue, tables: Frozen<Tables> }
  claim @tables.strides.base == @base
  claim has_powers(@tables.powers[0], @base, 1) and has_powers(@tables.powers[1], @base, radix)
  claim every place in 0..5 {
    has_powers(@tables.large_powers[place], @base, large_unit(place))
  }
  claim every k in 0..word_size {
    has_multiples(@tables.terms[k], weight_of(@base, word_size - 1 - k))
  }

const word_size = 8

// With two digits in this radix, the weight of any range under 16 MB takes one multiplication.
const radix = 4096

type Tables {
  // powers[place][digit] is base^(digit * radix^place).
  powers: [[Residue; radix]; 2],
  // large_powers[place][digit] is base^(digit * 256^place * radix^2).
  large_powers: [[Residue; 256]; 5],
  // terms[k][byte] is what that byte adds to the hash of a word, if it's at offset k.
  terms: [[Residue; 256]; word_size],
  strides: Strides,
}

// Whether row[digit] is base^(digit * unit).
spec fn has_powers(row: [Residue], base: Residue, unit: Int) -> Bool {
  every digit in 0..row.size { row[digit] == weight_of(base, digit * unit) }
}

spec fn large_unit(place: Int) -> Int {
  claim result >= 1

  if place <= 0 { radix * radix } else { 256 * large_unit(place - 1) }
}

spec fn has_multiples(row: [Residue], factor: Int) -> Bool {
  every byte in 0..row.size { congruent(row[byte], byte * factor) }
}

// Makes a hasher whose base is derived from a seed. If the bytes may come from an adversary, use a
// random seed, and keep both it and the fingerprints from them.
pub fn Hasher.new(seed: u64) -> Hasher {
  // Under a base that's no further from 0 than a byte is, even runs of two bytes collide.
  claim 256 <= result.base <= prime - 256

  // This is SplitMix64, which makes seeds such as 0 and 1 look random. It can give any number.
  var mixed = seed +% 0x9e37_79b9_7f4a_7c15
  mixed = (mixed ^ (mixed >> 30)) *% 0xbf58_476d_1ce4_e5b9
  mixed = (mixed ^ (mixed >> 27)) *% 0x94d0_49bb_1331_11eb
  base = field.reduce(mixed ^ (mixed >> 31))
  is_weak = min(base, prime - base) < 256
  Hasher.with_base(if is_weak { field.subtract(base, weak_base_shift) } else { base })
}

// Any number that looks random would do.
const weak_base_shift: Residue = 0x1e37_79b9_7f4a_7c15

// Makes a hasher with exactly this base, to match another program's hashes. A small base or a power
// of two collides often, which makes searches slow but never wrong.
pub fn Hasher.with_base(base: Residue) -> Hasher {
  claim result.base == base

  var tables = Tables {
    powers: [[1; radix]; 2],
    large_powers: [[1; 256]; 5],
    terms: [[0; 256]; word_size],
    strides: Strides.new(base),
  }

  var step = base
  step = fill_with_powers(edit tables.powers[0], step, proof_only(base), proof_only(1))
  step = fill_with_powers(edit tables.powers[1], step, proof_only(base), proof_only(radix))
  for place in 0..5 {
    step = fill_with_powers(
      edit tables.large_powers[place],
      step,
      proof_only(base),
      proof_only(large_unit(place)),
    )
  }

  for k in 0..word_size {
    invariant every done in 0..k {
      has_multiples(tables.terms[done], weight_of(base, word_size - 1 - done))
    }

    tables.terms[k] = multiples_of(tables.powers[0][word_size - 1 - k])
  }

  Hasher { base, tables: Frozen.of(tables) }
}

// Sets each row[k] to factor^k, and returns the next power. Doubling the part that's filled keeps
// the multiplications from waiting for each other.
fn fill_with_powers(
  edit row: [Residue],
  factor: Residue,
  base: ProofOnly<Residue>,
  unit: ProofOnly<Int>,
) -> Residue {
  require row.size.is_power_of_two()
  proved require unit >= 0 and factor == weight_of(base, unit)

  claim has_powers(row, base, unit) and result == weight_of(base, row.size * unit)

  row[0] = 1
  var filled: Size = 1, next = factor
  while filled < row.size {
    invariant 1 <= filled <= row.size and next == weight_of(base, filled * unit)

    for k in 0..filled {
      invariant filled + k <= row.size
      invariant every digit in 0..filled + k { row[digit] == weight_of(base, digit * unit) }

      proof weights_multiply(base, k * unit, filled * unit)
      row[filled + k] = field.multiply(row[k], next)
    }

    proof weights_multiply(base, filled * unit, filled * unit)
    next = field.multiply(next, next)
    filled *= 2
  }

  next
}

// Returns the factor's product with each value of a byte.
fn multiples_of(factor: Residue) -> [Residue; 256] {
  claim has_multiples(result, factor)

  var multiples: [Residue; 256] = [0; 256]
  for byte in 1..256 { multiples[byte] = field.reduce(multiples[byte - 1] + factor) }

  multiples
}

pub fn Hasher.fingerprint(self, bytes: [u8]) -> Fingerprint {
  claim result.base == @base and result.stands_for(bytes)

  Fingerprint { hash: @hash(bytes), size: bytes.size, base: @base, weight: @power(bytes.size) }
}

// Returns the fingerprint of some bytes, given a function that finds their hash from their weight.
internal inline fn Hasher.fingerprint_by(
  self,
  size: Size,
  hash_from: fn(Residue) -> Residue,
) -> Fingerprint {
  weight = @power(size)
  Fingerprint { hash: hash_from(weight), size, base: @base, weight }
}

// Returns base^exponent.
internal inline fn Hasher.power(self, exponent: Size) -> Residue {
  claim result == weight_of(@base, exponent)

  if exponent < radix { return @tables.powers[0][exponent] }
  if exponent >= radix * radix { return @large_power(exponent) }
  proof weights_multiply(@base, exponent % radix, exponent / radix * radix)
  field.multiply(@tables.powers[0][exponent % radix], @tables.powers[1][exponent / radix])
}

fn Hasher.large_power(self, exponent: Size) -> Residue {
  claim result == weight_of(@base, exponent)

  proof weights_multiply(@base, exponent % radix, exponent / radix % radix * radix)
  var power =
    field.multiply(@tables.powers[0][exponent % radix], @tables.powers[1][exponent / radix % radix])

  var rest = exponent / (radix * radix)
  for place, row in @tables.large_powers {
    spec unit = large_unit(place)

    invariant 0 <= rest * unit <= exponent
      and rest >= 0
      and power == weight_of(@base, exponent - rest * unit)

    if rest == 0 { break }
    proof weights_multiply(@base, exponent - rest * unit, rest % 256 * unit)
    prove rest * unit == rest % 256 * unit + rest / 256 * large_unit(place + 1)
    power = field.multiply(power, row[rest % 256])
    rest /= 256
  }

  power
}

internal inline fn Hasher.strides(self) -> read Strides {
  claim result.base == @base

  @tables.strides
}

internal fn Hasher.hash(self, bytes: [u8]) -> Residue {
  claim result == hash_of(@base, bytes)

  @extend(0, bytes)
}

// Given the hash of some bytes, returns the hash of those bytes followed by these.
internal inline fn Hasher.extend(self, start: Residue, bytes: [u8]) -> Residue {
  claim extends(@base, start, bytes, result)

  if bytes.size >= strides.piece_size { return @tables.strides.extend(start, bytes) }
  var hash: Loose = start, rest = bytes
  while rest.size >= word_size {
    spec done = bytes.size - rest.size

    spec before = hash
    hash = @add_word(hash, rest[..word_size])
    proof extend_twice(@base, bytes, done, done + word_size, start, before, hash)
    rest = rest[word_size..]
  }

  whole = if rest.is_empty() { hash } else { @add_word(hash, rest) }
  proof extend_twice(@base, bytes, bytes.size - rest.size, bytes.size, start, hash, whole)
  field.tighten(whole)
}

// Adds up to a word of bytes, with a lookup for each and one multiplication for them all.
inline fn Hasher.add_word(self, hash: Loose, word: [u8]) -> Loose {
  require word.size <= word_size

  claim extends(@base, hash, word, result)

  var sum: u64 = 0  // Eight residues just fit.
  for k, byte in word {
    invariant congruent(sum, polynomial(@base, word[..k]) * raised(@base, word.size - k))

    prove has_multiples(
      @tables.terms[word_size - word.size + k],
      weight_of(@base, word.size - 1 - k),
    )
    sum += @tables.terms[word_size - word.size + k][byte]
  }

  prove word[..word.size] == word and congruent(sum, polynomial(@base, word))
  proof scale_both(weight_of(@base, word.size), raised(@base, word.size), hash)
  field.fold(field.product(hash, @tables.powers[0][word.size]) + field.fold(sum))
}
