// The definition of a hash, and the algebra that the proofs about hashes share. None of it is
// compiled.

import ./field { Residue, prime }

// The definition of a hash, before it's reduced.
pub spec fn polynomial(base: Residue, bytes: [u8]) -> Int {
  claim result >= 0

  last = bytes.last() else return 0
  polynomial(base, bytes[..bytes.size - 1]) * base + last
}

pub spec fn hash_of(base: Residue, bytes: [u8]) -> Int { polynomial(base, bytes) % prime }

// base^exponent, before it's reduced.
pub spec fn raised(base: Residue, exponent: Int) -> Int {
  claim result >= 0

  if exponent <= 0 { 1 } else { raised(base, exponent - 1) * base }
}

pub spec fn weight_of(base: Residue, size: Int) -> Int { raised(base, size) % prime }

// Whether two numbers are the same modulo the prime.
pub spec fn congruent(a: Int, b: Int) -> Bool { (a - b) % prime == 0 }

// Whether adding these bytes to a run whose hash is `front` gives one whose hash is `whole`.
pub spec fn extends(base: Residue, front: Int, bytes: [u8], whole: Int) -> Bool {
  congruent(front * raised(base, bytes.size) + polynomial(base, bytes), whole)
}

pub proof fn scale_both(a: Int, b: Int, factor: Int) {
  require congruent(a, b)

  claim congruent(a * factor, b * factor)
}

pub proof fn multiply_both(a: Int, b: Int, c: Int, d: Int) {
  require congruent(a, b), congruent(c, d)

  claim congruent(a * c, b * d)
}

pub proof fn powers_add(base: Residue, m: Int, n: Int) {
  require m >= 0, n >= 0

  claim raised(base, m + n) == raised(base, m) * raised(base, n)

  if n > 0 { powers_add(base, m, n - 1) }
}

pub proof fn weights_multiply(base: Residue, m: Int, n: Int) {
  require m >= 0, n >= 0

  claim weight_of(base, m) * weight_of(base, n) % prime == weight_of(base, m + n)
}

pub proof fn polynomial_of_both(base: Residue, front: [u8], back: [u8]) {
  claim polynomial(base, front + back)
    == polynomial(base, front) * raised(base, back.size) + polynomial(base, back)

  if back.size > 0 { polynomial_of_both(base, front, back[..back.size - 1]) }
}

// The code works with a reduced weight and a reduced hash.
pub proof fn extend_by_weight(base: Residue, front: Int, bytes: [u8], whole: Int) {
  claim extends(base, front, bytes, whole)
    == congruent(front * weight_of(base, bytes.size) + hash_of(base, bytes), whole)
}

// Extending a hash by bytes[start..middle] and then by bytes[middle..end] extends it by both.
pub proof fn extend_twice(
  base: Residue,
  bytes: [u8],
  middle: Int,
  end: Int,
  a: Int,
  b: Int,
  c: Int,
) {
  require 0 <= middle <= end <= bytes.size
  require extends(base, a, bytes[..middle], b), extends(base, b, bytes[middle..end], c)

  claim extends(base, a, bytes[..end], c)

  polynomial_of_both(base, bytes[..middle], bytes[middle..end])
  powers_add(base, middle, end - middle)
}

// A prefix's hash, extended by the bytes that follow it, is the longer prefix's.
pub proof fn prefixes_extend(
  base: Residue,
  bytes: [u8],
  start: Int,
  end: Int,
  front: Int,
  whole: Int,
) {
  require 0 <= start <= end <= bytes.size, congruent(front, polynomial(base, bytes[..start]))

  claim extends(base, front, bytes[start..end], whole)
    == congruent(whole, polynomial(base, bytes[..end]))

  polynomial_of_both(base, bytes[..start], bytes[start..end])
}

// A range's hash is the hash of the prefix that ends with it, less the shifted hash of the prefix
// before it.
pub proof fn subtract_prefixes(
  base: Residue,
  bytes: [u8],
  start: Int,
  end: Int,
  front: Int,
  whole: Int,
  hash: Residue,
) {
  require 0 <= start <= end <= bytes.size
  require congruent(front, polynomial(base, bytes[..start])),
    congruent(whole, polynomial(base, bytes[..end]))
  require congruent(hash + front * weight_of(base, end - start), whole)

  claim hash == hash_of(base, bytes[start..end])

  prefixes_extend(base, bytes, start, end, front, whole)
}

// Two runs that have the same hash still do when the same bytes are added to both.
pub proof fn collisions_go_on(base: Residue, first: [u8], second: [u8], more: [u8]) {
  require hash_of(base, first) == hash_of(base, second)

  claim hash_of(base, first + more) == hash_of(base, second + more)

  polynomial_of_both(base, first, more)
}
