// Moves a prefix's hash a short way forward or back, in a few vector instructions.
//
// The hash of the prefix that ends at `to` is that of the one that ends at `from`, times
// base^(to - from), plus or minus a term for each byte between them. The terms are a dot product of
// the bytes with their weights, each of which is cut into four 16-bit limbs. Bytes are read a whole
// vector at a time, and those that aren't wanted meet weights of 0.
//
// A caller's next query can start while this one waits for memory only if both fit in the
// processor's window of instructions. So here the number of instructions matters more than their
// speed, and more than a mispredicted branch.

import ./field { Loose, Residue, prime }

// The bytes in a vector of 16-bit lanes.
pub const piece_size = 32

// The largest power of two for which a sum of bytes times limbs fits in an i32.
pub const block_size = 256

// The longest move from a checkpoint, in either direction.
pub const reach = 128

// How far from its goal such a move may read.
pub const margin = reach + piece_size

// A move can also be done with a single word of this many bytes, if it's no longer.
pub const word_reach = 8

pub type Strides {
  // factors[reach + d] is base^d.
  factors: [Residue; reach + block_size + 1],
  // Column block_size + k is for the byte at to + k, as a move forward weighs it. Zeros follow.
  forward: Limbs,
  // Column piece_size + k is for the byte at to + k, as a move back weighs it. Zeros come first.
  backward: Limbs,
  // words[word_reach + d] has all the limbs for a move by d, in the order that `sum_word` uses.
  words: [[i16; 4 * word_reach]; 2 * word_reach],
}

// A column's weight is the sum of limbs[l][column] * 2^(16 * l).
type Limbs = [[i16; block_size + piece_size]; 4]

fn set_weight(edit limbs: Limbs, column: Size, weight: Residue) {
  var rest = Int(weight)
  for edit row in limbs {
    row[column] = i16.wrap(rest)
    rest = (rest - row[column]) >> 16
  }
}

// A base of 0 has no inverse, so its moves back give wrong answers.
pub fn Strides.new(base: Residue) -> Strides {
  var strides = Strides {
    factors: [1; reach + block_size + 1],
    forward: [[0; block_size + piece_size]; 4],
    backward: [[0; block_size + piece_size]; 4],
    words: [[0; 4 * word_reach]; 2 * word_reach],
  }

  for d in 1..=block_size {
    set_weight(edit strides.forward, block_size - d, strides.factors[reach + d - 1])
    strides.factors[reach + d] = field.multiply(strides.factors[reach + d - 1], base)
  }

  inverse = field.inverse(base)
  for d in 1..=reach {
    factor = field.multiply(strides.factors[reach - d + 1], inverse)
    strides.factors[reach - d] = factor
    set_weight(edit strides.backward, piece_size + d - 1, field.subtract(0, factor))
  }

  for d in -word_reach..word_reach {
    for k in 0..word_reach {
      for lane, l in lane_limbs {
        strides.words[word_reach + d][k / 2 * 8 + lane * 2 + k % 2] = if d < 0 {
          strides.backward[l][piece_size - d - word_reach + k]
        } else {
          strides.forward[l][block_size - d + k]
        }
      }
    }
  }

  strides
}

// Moves a hash by d, given the word that starts where it is, or that ends there if d is negative.
pub inline fn Strides.move_by_word(self, hash: Residue, d: Int, word: [u8]) -> Loose {
  require -word_reach <= d < word_reach, word.size == word_reach

  @finish(hash, d, sum_word(word, @words[word_reach + d]))
}

// Moves a hash by d, given the `margin` bytes on each side of where it's moved to.
pub inline fn Strides.move(self, hash: Residue, d: Int, around: [u8]) -> Loose {
  require -reach <= d <= reach, around.size == 2 * margin

  var sums: Sums = [[0; 16]; 4]
  if d >= 0 {
    @add_forward(edit sums, around[margin - d..], d)
  } else {
    for done in 0..reach by piece_size {
      if done > 0 and done >= -d { break }
      column = -d - done
      add_piece(edit sums, around[reach + column..margin + column], @backward, column)
    }
  }

  @finish(hash, d, total(sums))
}

// Returns the hash of bytes[..size].
pub inline fn Strides.hash(self, bytes: [u8], size: Size) -> Residue {
  require size <= block_size, size + piece_size <= bytes.size

  var sums: Sums = [[0; 16]; 4]
  @add_forward(edit sums, bytes, size)
  field.reduce(total(sums))
}

// Given the hash of some bytes, returns the hash of those bytes followed by these.
pub simd fn Strides.extend(self, start: Residue, bytes: [u8]) -> Residue {
  require bytes.size >= piece_size

  // The odd bytes go first, where their vector can be filled out by the ones that follow.
  odd = bytes.size % piece_size
  var hash: Loose = start, rest = bytes[odd..]
  if odd > 0 { hash = @move_forward(hash, bytes, odd) }
  while rest.size >= block_size {
    hash = @move_forward(hash, rest, block_size)
    rest = rest[block_size..]
  }

  field.tighten(if rest.is_empty() { hash } else { @move_forward(hash, rest, rest.size) })
}

inline fn Strides.move_forward(self, hash: Loose, bytes: [u8], size: Size) -> Loose {
  require size <= block_size

  var sums: Sums = [[0; 16]; 4]
  @add_forward(edit sums, bytes, size)
  @finish(hash, size, total(sums))
}

inline fn Strides.add_forward(self, edit sums: Sums, bytes: [u8], size: Size) {
  require size <= block_size

  for done in 0..block_size by piece_size {
    if done > 0 and done >= size { break }
    add_piece(edit sums, bytes[done..done + piece_size], @forward, block_size - size + done)
  }
}

inline fn Strides.finish(self, hash: Loose, d: Int, terms: Terms) -> Loose {
  require -reach <= d <= block_size

  field.fold(field.product(hash, @factors[reach + d]) + terms)
}

// A sum of terms, with room to add a product to it.
type Terms = u64 where it < 1 << 63

// For each limb, 16 partial sums. They can't overflow, as 256 * 255 * 2^15 < 2^31, but a guard
// would stop the vectorizer.
type Sums = [[i32; 16]; 4]

inline fn add_piece(edit sums: Sums, piece: [u8], limbs: Limbs, column: Size) {
  require piece.size == piece_size, column <= block_size

  var wide = [i16(0); piece_size]
  for k in 0..piece_size { wide[k] = i16(piece[k]) }
  for l in 0..4 {
    var weights = [i16(0); piece_size]
    for k in 0..piece_size { weights[k] = limbs[l][column + k] }
    for k in 0..16 { sums[l][k] = sums[l][k] +% pair_product(wide, weights, k) }
  }
}

inline fn pair_product<n>(a: [i16; n], b: [i16; n], k: Size) -> i32 {
  require 2 * k + 1 < n

  i32(a[2 * k]) * i32(b[2 * k]) +% i32(a[2 * k + 1]) * i32(b[2 * k + 1])
}

inline fn sum_word(word: [u8], limbs: [i16; 4 * word_reach]) -> Terms {
  require word.size == word_reach

  var wide = [i16(0); word_reach], sums = [i32(0); 8]
  for k in 0..word_reach { wide[k] = i16(word[k]) }
  for half in 0..2 {
    var pairs = [i16(0); 16], weights = [i16(0); 16]
    for k in 0..16 { pairs[k] = wide[4 * half + k / 8 * 2 + k % 2] }
    for k in 0..16 { weights[k] = limbs[16 * half + k] }
    for k in 0..8 { sums[k] = sums[k] +% pair_product(pairs, weights, k) }
  }

  join_limbs(sums)
}

// Adds up all four rows at once, by interleaving them.
inline fn total(sums: Sums) -> Terms {
  mixed = interleave<2>(interleave<1>(sums[0], sums[2]), interleave<1>(sums[1], sums[3]))
  var halved = [i32(0); 8]
  for k in 0..8 { halved[k] = mixed[k] +% mixed[k + 8] }
  join_limbs(halved)
}

// In each group of four lanes, adds the two halves of a and of b, and takes `run` from each in
// turn.
inline fn interleave<run>(a: [i32; 16], b: [i32; 16]) -> [i32; 16] {
  var low = [i32(0); 16], high = [i32(0); 16]
  for k in 0..16 {
    at = k / 4 * 4 + k % 4 / (2 * run) + k % run
    low[k] = if k / run % 2 == 0 { a[at] } else { b[at] }
  }

  for k in 0..16 {
    at = k / 4 * 4 + k % 4 / (2 * run) + k % run + 2
    high[k] = if k / run % 2 == 0 { a[at] } else { b[at] }
  }

  for k in 0..16 { low[k] = low[k] +% high[k] }
  low
}

// Which limb each lane is for.
const lane_limbs = [0, 2, 1, 3]

// Takes two sums for each limb.
inline fn join_limbs(sums: [i32; 8]) -> Terms {
  var lanes = [i32(0); 4], halves = [0; 2]
  for k in 0..4 { lanes[k] = sums[k] +% sums[k + 4] }
  for k in 0..2 { halves[k] = Int(lanes[k]) + Int(lanes[k + 2]) * 65536 }

  // Multiplying by 2^32 rotates a number's 61 bits. Adding the prime makes up for negative limbs.
  u64(halves[0] + (halves[1] >> 29) + Int(prime)) + ((u64.wrap(halves[1]) <<% 32) & prime)
}
