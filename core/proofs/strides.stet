// Why a dot product of bytes and limbs moves a hash.

part of strides

// The weight whose limbs are in this column.
spec fn weight_at(limbs: Limbs, column: Int) -> Int {
  if column < 0 or column >= column_count { return 0 }
  from_limbs(limbs[0][column], limbs[1][column], limbs[2][column], limbs[3][column])
}

spec fn from_limbs(a: Int, b: Int, c: Int, d: Int) -> Int {
  a + b * (1 << 16) + c * (1 << 32) + d * (1 << 48)
}

// The dot product of some bytes with the weights from a column on.
spec fn weighed(bytes: [u8], limbs: Limbs, column: Int) -> Int {
  last = bytes.last() else return 0
  weighed(bytes[..bytes.size - 1], limbs, column) + last * weight_at(limbs, column + bytes.size - 1)
}

// The number that the first `count` lanes stand for.
spec fn lanes_value(sums: Sums, count: Int) -> Int {
  if count <= 0 or count > 16 { return 0 }
  lanes_value(sums, count - 1) + lane_value(sums, count - 1)
}

spec fn lane_value(sums: Sums, k: Int) -> Int {
  require 0 <= k < 16

  from_limbs(sums[0][k], sums[1][k], sums[2][k], sums[3][k])
}

spec fn value_of(sums: Sums) -> Int { lanes_value(sums, 16) }

// The most that a byte times a limb can be, either way.
const largest_term = 255 * (1 << 15)

// Whether the sums are no larger than this many pieces could make them.
spec fn are_within(sums: Sums, pieces: Int) -> Bool {
  every l in 0..4 {
    every k in 0..16 {
      -2 * pieces * largest_term <= sums[l][k] <= 2 * pieces * largest_term
    }
  }
}

// Whether each lane has gained the products of two of the piece's bytes with a row of limbs.
spec fn has_gained(
  after: [i32; 16],
  before: [i32; 16],
  piece: [u8],
  row: [i16],
  column: Int,
) -> Bool {
  require piece.size == piece_size, 0 <= column, column + piece_size <= row.size

  every k in 0..16 {
    after[k]
      == before[k] + piece[2 * k] * row[column + 2 * k] + piece[2 * k + 1] * row[column + 2 * k + 1]
  }
}

proof fn lanes_gain(after: Sums, before: Sums, piece: [u8], limbs: Limbs, column: Int, count: Int) {
  require piece.size == piece_size, 0 <= column <= block_size, 0 <= count <= 16
  require every l in 0..4 { has_gained(after[l], before[l], piece, limbs[l], column) }

  claim lanes_value(after, count)
    == lanes_value(before, count) + weighed(piece[..2 * count], limbs, column)

  if count > 0 {
    k = count - 1
    lanes_gain(after, before, piece, limbs, column, k)
    prove has_gained(after[1], before[1], piece, limbs[1], column)
    prove has_gained(after[2], before[2], piece, limbs[2], column)
    prove has_gained(after[3], before[3], piece, limbs[3], column)
  }
}

proof fn weigh_both(bytes: [u8], limbs: Limbs, column: Int, start: Int, middle: Int, end: Int) {
  require 0 <= start <= middle <= end <= bytes.size
  decreases end

  claim weighed(bytes[start..end], limbs, column)
    == weighed(bytes[start..middle], limbs, column)
      + weighed(bytes[middle..end], limbs, column + middle - start)

  if end > middle { weigh_both(bytes, limbs, column, start, middle, end - 1) }
}

spec fn weighs_forward(limbs: Limbs, base: Residue) -> Bool {
  every column in 0..column_count {
    weight_at(limbs, column)
      == if column < block_size { weight_of(base, block_size - 1 - column) } else { 0 }
  }
}

// The first `size` bytes meet falling powers of the base, and the rest meet zeros.
proof fn forward_terms(limbs: Limbs, base: Residue, bytes: [u8], size: Int, count: Int) {
  require weighs_forward(limbs, base), 0 <= size <= block_size, 0 <= count <= bytes.size
  decreases count

  claim congruent(
    weighed(bytes[..count], limbs, block_size - size),
    polynomial(base, bytes[..min(count, size)]) * raised(base, size - count),
  )

  if count > 0 { forward_terms(limbs, base, bytes, size, count - 1) }
}

// Whether multiplying by the factor undoes multiplying by base^d.
spec fn undoes(factor: Int, base: Residue, d: Int) -> Bool {
  congruent(factor * raised(base, d), 1)
}

spec fn weighs_backward(limbs: Limbs, base: Residue) -> Bool {
  (every column in 0..piece_size { weight_at(limbs, column) == 0 })
    and every column in piece_size..margin {
      undoes(-weight_at(limbs, column), base, column - piece_size + 1)
    }
}

// After some bytes that meet zeros, the next d are weighed so as to cancel their own hash.
proof fn backward_terms(limbs: Limbs, base: Residue, bytes: [u8], zeros: Int, count: Int) {
  require weighs_backward(limbs, base), 0 <= zeros <= piece_size
  require 0 <= count <= bytes.size, count <= zeros + reach
  decreases count

  claim if count <= zeros { weighed(bytes[..count], limbs, piece_size - zeros) == 0 }
  claim if count >= zeros {
    extends(base, weighed(bytes[..count], limbs, piece_size - zeros), bytes[zeros..count], 0)
  }

  if count > 0 { backward_terms(limbs, base, bytes, zeros, count - 1) }
}

// Undoing the shift and cancelling the bytes gives a hash that they extend to the first one.
proof fn move_back(base: Residue, hash: Int, factor: Int, terms: Int, bytes: [u8], moved: Int) {
  require undoes(factor, base, bytes.size), extends(base, terms, bytes, 0)
  require congruent(moved, hash * factor + terms)

  claim extends(base, moved, bytes, hash)
}

proof fn undo_one_more(base: Residue, inverse: Residue, factor: Residue, d: Int) {
  require d >= 0

  claim if undoes(factor, base, d) and base * inverse % prime == 1 {
    undoes(factor * inverse % prime, base, d + 1)
  }
}

// Where a word's byte k has the limb for a lane.
spec fn word_place(k: Int, lane: Int) -> Int { k / 2 * 8 + lane * 2 + k % 2 }

spec fn word_weight(limbs: WordLimbs, k: Int) -> Int {
  require 0 <= k < word_reach

  from_limbs(
    limbs[word_place(k, 0)],
    limbs[word_place(k, 2)],
    limbs[word_place(k, 1)],
    limbs[word_place(k, 3)],
  )
}

spec fn word_terms(word: [u8], limbs: WordLimbs) -> Int {
  require word.size == word_reach

  word[0] * word_weight(limbs, 0)
    + word[1] * word_weight(limbs, 1)
    + word[2] * word_weight(limbs, 2)
    + word[3] * word_weight(limbs, 3)
    + word[4] * word_weight(limbs, 4)
    + word[5] * word_weight(limbs, 5)
    + word[6] * word_weight(limbs, 6)
    + word[7] * word_weight(limbs, 7)
}

// Whether a word's limbs are those of the columns from this one on.
spec fn has_columns(word: WordLimbs, limbs: Limbs, column: Int) -> Bool {
  every k in 0..word_reach { word_weight(word, k) == weight_at(limbs, column + k) }
}

proof fn word_is_weighed(word: [u8], gathered: WordLimbs, limbs: Limbs, column: Int) {
  require word.size == word_reach, has_columns(gathered, limbs, column)

  claim word_terms(word, gathered) == weighed(word, limbs, column)
}

// Only one hash is extended by bytes[start..end] to that of bytes[..end].
pub proof fn moved_back(strides: Strides, bytes: [u8], start: Int, end: Int, moved: Int) {
  require strides.can_move_back, 0 <= start <= end <= bytes.size, end - start <= reach
  require extends(strides.base, moved, bytes[start..end], hash_of(strides.base, bytes[..end]))

  claim congruent(moved, polynomial(strides.base, bytes[..start]))

  (base, d) = (strides.base, end - start)
  (front, factor) = (polynomial(base, bytes[..start]), strides.factors[reach - d])
  polynomials.prefixes_extend(base, bytes, start, end, front, hash_of(base, bytes[..end]))
}
