// How a member's rank relates to the bits that are counted.

part of bits

// Numbers that aren't members add nothing to the rank.
pub proof fn rank_is_flat(bits: Bits, low: Int, high: Int) {
  require 0 <= low <= high, every n in low..high { not bits.holds(n) }
  decreases high

  claim bits.rank(high) == bits.rank(low)

  if low < high { rank_is_flat(bits, low, high - 1) }
}

pub proof fn rank_grows(bits: Bits, low: Int, high: Int) {
  require 0 <= low <= high
  decreases high

  claim bits.rank(low) <= bits.rank(high)
  claim if low < high and bits.holds(low) { bits.rank(low) < bits.rank(high) }

  if low < high { rank_grows(bits, low, high - 1) }
}

spec fn count_below(word: u64, end: Int) -> Int {
  require 0 <= end <= 64

  if end == 64 { word.count_ones() } else { (word & ~(ones <<% end)).count_ones() }
}

proof fn count_one_more(word: u64, k: Int) {
  require 0 <= k < 64

  claim count_below(word, k + 1) == count_below(word, k) + if has_bit(word, k) { 1 } else { 0 } by {
    cases k
  }
}

proof fn rank_in_word(bits: Bits, number: Int, end: Int) {
  require 0 <= number < bits.words.size, 0 <= end <= 64

  claim bits.rank(64 * number + end)
    == bits.rank(64 * number) + count_below(bits.words[number], end)

  if end > 0 {
    rank_in_word(bits, number, end - 1)
    count_one_more(bits.words[number], end - 1)
  }
}

proof fn words_add_up(bits: Bits, count: Int) {
  require 0 <= count <= bits.words.size

  claim bits.words[..count].sum(word => word.count_ones()) == bits.rank(64 * count)

  if count > 0 {
    words_add_up(bits, count - 1)
    rank_in_word(bits, count - 1, 64)
  }
}

proof fn highest_bit(word: u64) {
  require word != 0

  claim has_bit(word, word.bit_width() - 1) by bits
  claim every k in 0..64 { k < word.bit_width() or not has_bit(word, k) } by bits
}

// The member that has this rank, of those below `end`.
pub spec fn member_at(bits: Bits, rank: Int, end: Int) -> Int {
  require 0 <= rank < bits.rank(end)
  decreases end

  claim result < end and bits.holds(result) and bits.rank(result) == rank

  if bits.rank(end - 1) > rank { member_at(bits, rank, end - 1) } else { end - 1 }
}

proof fn one_more_member(before: Bits, after: Bits, member: Int, end: Int) {
  require before.size == after.size, 0 <= member < after.size, not before.holds(member), end >= 0
  require every n in 0..after.size { after.holds(n) == (n == member or before.holds(n)) }

  claim after.rank(end) == before.rank(end) + if member < end { 1 } else { 0 }

  if end > 0 { one_more_member(before, after, member, end - 1) }
}

pub proof fn subset_has_fewer(part: Bits, whole: Bits, missing: Int, end: Int) {
  require end >= 0,
    every n in 0..part.size {
      if part.holds(n) { whole.holds(n) }
    }

  decreases end

  claim part.rank(end)
      + (if missing < end and whole.holds(missing) and not part.holds(missing) { 1 } else { 0 })
    <= whole.rank(end)

  if end > 0 { subset_has_fewer(part, whole, missing, end - 1) }
}
