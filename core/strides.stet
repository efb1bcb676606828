// Moves a prefix's hash a short way forward or back, in a few vector instructions.
//
// The hash of the prefix that ends at `to` is that of the one that ends at `from`, times
// base^(to - from), plus or minus a term for each byte between them. The terms are a dot product of
// the bytes with their weights, each of which is cut into four 16-bit limbs. Bytes are read a whole
// vector at a time, and those that aren't wanted meet weights of 0.
//
// A caller's next query can start while this one waits for memory only if both fit in the
// processor's window of instructions. So here the number of instructions matters more than their
// speed, and more than a mispredicted branch.

part proofs/strides

import ./field { Loose, Residue, prime }
import ./polynomials {
  congruent, extend_twice, extends, hash_of, polynomial, raised, scale_both, weight_of,
}

// The bytes in a vector of 16-bit lanes.
pub const piece_size = 32

// The largest power of two for which a sum of bytes times limbs fits in an i32.
pub const block_size = 256

// The longest move from a checkpoint, in either direction.
pub const reach = 128

// How far from its goal such a move may read.
pub const margin = reach + piece_size

// A move can also be done with a single word of this many bytes, if it's no longer.
pub const word_reach = 8

pub type Strides {
  pub readonly base: Residue,
  // A move back needs the base's inverse, which every base but 0 has.
  pub readonly can_move_back: Bool,
  // factors[reach + d] is base^d.
  factors: [Residue; reach + block_size + 1],
  // Column block_size + k is for the byte at to + k, as a move forward weighs it. Zeros follow.
  forward: Limbs,
  // Column piece_size + k is for the byte at to + k, as a move back weighs it. Zeros come first.
  backward: Limbs,
  // words[word_reach + d] has all the limbs for a move by d, in the order that `sum_word` uses.
  words: [WordLimbs; 2 * word_reach],
}
  claim every d in 0..block_size + 1 { @factors[reach + d] == weight_of(@base, d) }
  claim if @can_move_back {
    every d in 0..reach + 1 { undoes(@factors[reach - d], @base, d) }
  }
  claim weighs_forward(@forward, @base)
  claim if @can_move_back { weighs_backward(@backward, @base) }
  claim every d in 0..word_reach {
    has_columns(@words[word_reach + d], @forward, block_size - d)
  }
  claim every k in 0..word_reach { has_columns(@words[k], @backward, piece_size - k) }

// A column's weight is the sum of limbs[l][column] * 2^(16 * l).
type Limbs = [[i16; column_count]; 4]

const column_count = block_size + piece_size

type WordLimbs = [i16; 4 * word_reach]

fn set_weight(edit limbs: Limbs, column: Size, weight: Residue) {
  claim weight_at(limbs, column) == weight
  claim every other in 0..column_count {
    other == column or weight_at(limbs, other) == weight_at(old limbs, other)
  }

  parts = split(weight)
  for l in 0..4 { limbs[l][column] = parts[l] }
}

fn split(weight: Residue) -> [i16; 4] {
  claim from_limbs(result[0], result[1], result[2], result[3]) == weight

  var parts = [i16(0); 4], rest = Int(weight)
  for l in 0..4 {
    parts[l] = i16.wrap(rest)
    rest = (rest - parts[l]) >> 16
  }

  parts
}

pub fn Strides.new(base: Residue) -> Strides {
  claim result.base == base

  var factors: [Residue; reach + block_size + 1] = [1; reach + block_size + 1]
  var forward: Limbs = [[0; column_count]; 4], backward: Limbs = [[0; column_count]; 4]
  for d in 1..block_size + 1 {
    invariant every k in 0..d { factors[reach + k] == weight_of(base, k) }
    invariant every column in block_size - d + 1..column_count {
      weight_at(forward, column)
        == if column < block_size { weight_of(base, block_size - 1 - column) } else { 0 }
    }

    set_weight(edit forward, block_size - d, factors[reach + d - 1])
    factors[reach + d] = field.multiply(factors[reach + d - 1], base)
  }

  inverse = field.inverse(base)
  can_move_back = field.multiply(base, inverse) == 1
  for d in 1..reach + 1 {
    invariant every column in 0..piece_size { weight_at(backward, column) == 0 }
    invariant if can_move_back {
      every k in 0..d { undoes(factors[reach - k], base, k) }
    }

    invariant if can_move_back {
      every column in piece_size..piece_size + d - 1 {
        undoes(-weight_at(backward, column), base, column - piece_size + 1)
      }
    }

    proof undo_one_more(base, inverse, factors[reach - d + 1], d - 1)
    factor = field.multiply(factors[reach - d + 1], inverse)
    factors[reach - d] = factor
    weight = field.subtract(0, factor)
    proof scale_both(-weight, factor, raised(base, d))
    set_weight(edit backward, piece_size + d - 1, weight)
  }

  var words: [WordLimbs; 2 * word_reach] = [[0; 4 * word_reach]; 2 * word_reach]
  for d in 0..word_reach {
    invariant every k in 0..d { has_columns(words[word_reach + k], forward, block_size - k) }

    words[word_reach + d] = word_limbs(forward, block_size - d)
    words[d] = word_limbs(backward, piece_size - d)
  }

  Strides { base, can_move_back, factors, forward, backward, words }
}

// Gathers a word's worth of columns.
fn word_limbs(limbs: Limbs, column: Size) -> WordLimbs {
  require column <= block_size

  claim has_columns(result, limbs, column)

  var gathered: WordLimbs = [0; 4 * word_reach]
  for at in 0..4 * word_reach {
    gathered[at] = limbs[lane_limbs[at / 2 % 4]][column + at / 8 * 2 + at % 2]
  }

  gathered
}

// Moves a hash by d, given the word that starts where it is, or that ends there if d is negative.
pub inline fn Strides.move_by_word(self, hash: Residue, d: Int, word: [u8]) -> Loose {
  require -word_reach <= d < word_reach, word.size == word_reach

  claim if d >= 0 { extends(@base, hash, word[..d], result) }
  claim if d < 0 and @can_move_back { extends(@base, result, word[word_reach + d..], hash) }

  moved = @finish(hash, d, sum_word(word, @words[word_reach + d]))
  proof {
    if d >= 0 {
      word_is_weighed(word, @words[word_reach + d], @forward, block_size - d)
      forward_terms(@forward, @base, word, d, word_reach)
    } else {
      if @can_move_back {
        column = piece_size - word_reach - d
        backward_terms(@backward, @base, word, word_reach + d, word_reach)
        move_back(
          @base,
          hash,
          @factors[reach + d],
          weighed(word, @backward, column),
          word[word_reach + d..word_reach],
          moved,
        )
      }
    }
  }

  moved
}

// Moves a hash by d, given the `margin` bytes on each side of where it's moved to.
pub inline fn Strides.move(self, hash: Residue, d: Int, around: [u8]) -> Loose {
  require -reach <= d <= reach, around.size == 2 * margin

  claim if d >= 0 { extends(@base, hash, around[margin - d..margin], result) }
  claim if d < 0 and @can_move_back { extends(@base, result, around[margin..margin - d], hash) }

  sums = if d >= 0 {
    @sum_forward(around[margin - d..], d)
  } else {
    @sum_backward(around[reach..], -d)
  }

  moved = @finish(hash, d, total(sums))

  moved
}

// Returns the hash of bytes[..size].
pub inline fn Strides.hash(self, bytes: [u8], size: Size) -> Residue {
  require size <= block_size, size + piece_size <= bytes.size

  claim result == hash_of(@base, bytes[..size])

  field.reduce(total(@sum_forward(bytes, size)))
}

// Given the hash of some bytes, returns the hash of those bytes followed by these.
pub simd fn Strides.extend(self, start: Residue, bytes: [u8]) -> Residue {
  require bytes.size >= piece_size

  claim extends(@base, start, bytes, result)

  // The odd bytes go first, where their vector can be filled out by the ones that follow.
  odd = bytes.size % piece_size
  var hash: Loose = start, rest = bytes[odd..]
  if odd > 0 { hash = @move_forward(hash, bytes, odd) }
  while rest.size >= block_size {
    spec done = bytes.size - rest.size

    spec before = hash
    hash = @move_forward(hash, rest, block_size)
    proof extend_twice(@base, bytes, done, done + block_size, start, before, hash)
    rest = rest[block_size..]
  }

  whole = if rest.is_empty() { hash } else { @move_forward(hash, rest, rest.size) }
  proof extend_twice(@base, bytes, bytes.size - rest.size, bytes.size, start, hash, whole)
  field.tighten(whole)
}

inline fn Strides.move_forward(self, hash: Loose, bytes: [u8], size: Size) -> Loose {
  require size <= block_size

  claim size <= bytes.size and extends(@base, hash, bytes[..size], result)

  moved = @finish(hash, size, total(@sum_forward(bytes, size)))
  moved
}

// Adds up the terms of bytes[..size].
inline fn Strides.sum_forward(self, bytes: [u8], size: Size) -> Sums {
  require size <= block_size

  claim are_within(result, block_size / piece_size) and size <= bytes.size
  claim congruent(value_of(result), polynomial(@base, bytes[..size]))

  var sums: Sums = [[0; 16]; 4]
  spec var count = 0
  for piece in 0..block_size / piece_size {
    invariant count == piece * piece_size and count <= bytes.size and are_within(sums, piece)
    invariant value_of(sums) == weighed(bytes[0..count], @forward, block_size - size)

    done = piece * piece_size
    if done > 0 and done >= size { break }
    add_piece(
      edit sums,
      bytes[done..done + piece_size],
      @forward,
      block_size - size + done,
      proof_only(piece),
    )
    proof weigh_both(bytes, @forward, block_size - size, 0, done, done + piece_size)
    spec count += piece_size
  }

  proof forward_terms(@forward, @base, bytes, size, count)
  sums
}

// Adds up the terms that cancel the `size` bytes after the first piece.
inline fn Strides.sum_backward(self, bytes: [u8], size: Size) -> Sums {
  require 1 <= size <= reach, bytes.size >= margin

  claim are_within(result, block_size / piece_size)
  claim if @can_move_back {
    extends(@base, value_of(result), bytes[piece_size..piece_size + size], 0)
  }

  var sums: Sums = [[0; 16]; 4]
  spec end = piece_size + size
  spec var low = end
  for piece in 0..reach / piece_size {
    invariant low == end - piece * piece_size and low >= 0 and are_within(sums, piece)
    invariant value_of(sums) == weighed(bytes[low..end], @backward, low)

    done = piece * piece_size
    if done > 0 and done >= size { break }
    column = size - done
    add_piece(edit sums, bytes[column..column + piece_size], @backward, column, proof_only(piece))
    spec low = column
  }

  proof if @can_move_back {
    backward_terms(@backward, @base, bytes[low..], piece_size - low, end - low)
  }

  sums
}

inline fn Strides.finish(self, hash: Loose, d: Int, terms: Terms) -> Loose {
  require -reach <= d <= block_size

  claim congruent(result, hash * @factors[reach + d] + terms)

  field.fold(field.product(hash, @factors[reach + d]) + terms)
}

// A sum of terms, with room to add a product to it.
type Terms = u64 where it < 1 << 63

// For each limb, 16 partial sums. They can't overflow, as 256 * 255 * 2^15 < 2^31, but a guard
// would stop the vectorizer.
type Sums = [[i32; 16]; 4]

inline fn add_piece(
  edit sums: Sums,
  piece: [u8],
  limbs: Limbs,
  column: Size,
  added: ProofOnly<Int>,
) {
  require piece.size == piece_size, column <= block_size
  proved require 0 <= added < block_size / piece_size and are_within(sums, added)

  claim are_within(sums, added + 1)
  claim value_of(sums) == value_of(old sums) + weighed(piece, limbs, column)

  var wide = [i16(0); piece_size]
  for k in 0..piece_size { wide[k] = i16(piece[k]) }
  for l in 0..4 {
    var weights = [i16(0); piece_size]
    for k in 0..piece_size { weights[k] = limbs[l][column + k] }
    add_pairs(edit sums[l], wide, weights)
  }

  proof lanes_gain(sums, old sums, piece, limbs, column, 16)
}

// Adds two neighboring products to each lane.
inline fn add_pairs<n, m>(edit sums: [i32; n], bytes: [i16; m], weights: [i16; m]) {
  proved require m == 2 * n and every byte in bytes { 0 <= byte <= 255 }
  proved require every sum in sums { -(1 << 30) <= sum <= 1 << 30 }

  claim every k in 0..n {
    sums[k] == (old sums)[k] + bytes[2 * k] * weights[2 * k] + bytes[2 * k + 1] * weights[2 * k + 1]
  }

  claim every k in 0..n {
    -2 * largest_term <= sums[k] - (old sums)[k] <= 2 * largest_term
  }

  for k in 0..n { sums[k] = sums[k] +% pair_product(bytes, weights, k) }
}

inline fn pair_product<n>(a: [i16; n], b: [i16; n], k: Size) -> i32 {
  require 2 * k + 1 < n
  proved require 0 <= a[2 * k] <= 255 and 0 <= a[2 * k + 1] <= 255

  claim result == a[2 * k] * b[2 * k] + a[2 * k + 1] * b[2 * k + 1]
  claim -2 * largest_term <= result <= 2 * largest_term

  i32(a[2 * k]) * i32(b[2 * k]) +% i32(a[2 * k + 1]) * i32(b[2 * k + 1])
}

inline fn sum_word(word: [u8], limbs: WordLimbs) -> Terms {
  require word.size == word_reach

  claim congruent(result, word_terms(word, limbs))

  var wide = [i16(0); word_reach], sums = [i32(0); 8]
  for k in 0..word_reach { wide[k] = i16(word[k]) }
  for half in 0..2 {
    var pairs = [i16(0); 16], weights = [i16(0); 16]
    for k in 0..16 { pairs[k] = wide[4 * half + k / 8 * 2 + k % 2] }
    for k in 0..16 { weights[k] = limbs[16 * half + k] }
    add_pairs(edit sums, pairs, weights)
  }

  join_limbs(sums)
}

// Adds up all four rows at once, by interleaving them.
inline fn total(sums: Sums) -> Terms {
  proved require are_within(sums, block_size / piece_size)

  claim congruent(result, value_of(sums))

  mixed = interleave<2>(interleave<1>(sums[0], sums[2]), interleave<1>(sums[1], sums[3]))
  var halved = [i32(0); 8]
  for k in 0..8 { halved[k] = mixed[k] +% mixed[k + 8] }
  join_limbs(halved)
}

// In each group of four lanes, adds the two halves of a and of b, and takes `run` from each in
// turn.
inline fn interleave<run>(a: [i32; 16], b: [i32; 16]) -> [i32; 16] {
  claim every k in 0..16 {
    at = k / 4 * 4 + k % 4 / (2 * run) + k % run
    result[k] == if k / run % 2 == 0 { a[at] +% a[at + 2] } else { b[at] +% b[at + 2] }
  }

  var low = [i32(0); 16], high = [i32(0); 16]
  for k in 0..16 {
    at = k / 4 * 4 + k % 4 / (2 * run) + k % run
    low[k] = if k / run % 2 == 0 { a[at] } else { b[at] }
  }

  for k in 0..16 {
    at = k / 4 * 4 + k % 4 / (2 * run) + k % run + 2
    high[k] = if k / run % 2 == 0 { a[at] } else { b[at] }
  }

  for k in 0..16 { low[k] = low[k] +% high[k] }
  low
}

// Which limb each lane is for.
const lane_limbs = [0, 2, 1, 3]

// Takes two sums for each limb.
inline fn join_limbs(sums: [i32; 8]) -> Terms {
  proved require every sum in sums { -(1 << 30) <= sum < 1 << 30 }

  claim congruent(
    result,
    from_limbs(sums[0] + sums[4], sums[2] + sums[6], sums[1] + sums[5], sums[3] + sums[7]),
  )

  var lanes = [i32(0); 4], halves = [0; 2]
  for k in 0..4 { lanes[k] = sums[k] +% sums[k + 4] }
  for k in 0..2 { halves[k] = Int(lanes[k]) + Int(lanes[k + 2]) * 65536 }

  join_halves(halves[0], halves[1])
}

inline fn join_halves(low: Int, high: Int) -> Terms {
  claim congruent(result, low + high * (1 << 32))

  // Multiplying by 2^32 rotates a number's 61 bits. Adding the prime makes up for negative limbs.
  u64(low + (high >> 29) + Int(prime)) + ((u64.wrap(high) <<% 32) & prime)
}
