// A set of the numbers below some size, with a bit for each.

part proofs/bits

import masks

pub type Bits { pub readonly size: Size, words: List<u64> } where words.size == size / 64 + 1
  claim every k in @size % 64..64 { not has_bit(@words[@size / 64], k) }

// Whether a number is a member.
pub spec fn Bits.holds(self, n: Int) -> Bool { 0 <= n < @size and has_bit(@words[n / 64], n % 64) }

// The number of members below n.
pub spec fn Bits.rank(self, n: Int) -> Int {
  claim 0 <= result <= max(n, 0)

  if n <= 0 {
    0
  } else {
    @rank(n - 1) + if @holds(n - 1) { 1 } else { 0 }
  }
}

const ones: u64 = u64.max_value()

// Returns a word whose bits are set from this one up.
inline fn bits_from(first: Int) -> u64 {
  require 0 <= first < 64

  claim every k in 0..64 { has_bit(result, k) == (k >= first) }

  ones <<% first
}

pub fn Bits.empty(size: Size) -> Bits {
  claim result.size == size and every n in 0..size { not result.holds(n) }

  Bits { size, words: List.filled(size / 64 + 1, u64(0)) }
}

pub fn Bits.full(size: Size) -> Bits {
  claim result.size == size and every n in 0..size { result.holds(n) }

  var words = List.filled(size / 64 + 1, ones)
  words[size / 64] = ~bits_from(size % 64)
  Bits { size, words }
}

pub fn Bits.count(self) -> Size {
  claim result == @rank(@size)

  proof words_add_up(self, @words.size)
  @words.sum(word => word.count_ones())
}

pub inline fn Bits.has(self, n: Size) -> Bool { ((@words[n / 64] >> (n % 64)) & 1) == 1 }

pub inline fn Bits.add(edit self, n: Size) {
  require n < @size

  claim @size == old @size
  claim every other in 0..@size { @holds(other) == (other == n or (old self).holds(other)) }

  @words[n / 64] |= u64(1) << (n % 64)
}

// Adds 64 * number + k for each bit k of the word, if it's below the size.
pub inline fn Bits.add_word(edit self, number: Size, word: u64) {
  claim @size == old @size
  claim every n in 0..@size {
    @holds(n) == ((old self).holds(n) or has_bit(word, n - 64 * number))
  }

  @words[number] |= if number == @size / 64 { word & ~bits_from(@size % 64) } else { word }
}

pub inline fn Bits.remove_range(edit self, start: Size, end: Size) {
  require end <= @size

  claim @size == old @size
  claim every n in 0..@size {
    @holds(n) == ((old self).holds(n) and not (start <= n < end))
  }

  if start >= end { return }
  var mask = bits_from(start % 64)
  for number in start / 64..end / 64 {
    invariant every k in 0..64 { has_bit(mask, k) == (64 * number + k >= start) }
    invariant every i in 0..@words.size {
      every k in 0..64 {
        has_bit(@words[i], k)
          == (has_bit((old @words)[i], k) and not (i < number and 64 * i + k >= start))
      }
    }

    @words[number] &= ~mask
    mask = ones
  }

  @words[end / 64] &= ~(mask & ~bits_from(end % 64))
}

// Returns the first member from `start` on, or else `end` if there's none before that.
pub inline fn Bits.next(self, start: Size, end: Size) -> Size {
  claim min(start, end) <= result <= end <= @size and (result == end or @holds(result))
  claim every n in start..result { not @holds(n) }

  @next_in(start, end, 0)
}

// Like `next`, for a number that isn't a member.
pub inline fn Bits.next_missing(self, start: Size, end: Size) -> Size {
  claim min(start, end) <= result <= end <= @size and (result == end or not @holds(result))
  claim every n in start..result { @holds(n) }

  @next_in(start, end, ones)
}

inline fn Bits.next_in(self, start: Size, end: Size, flip: u64) -> Size {
  require end <= @size
  proved require flip == 0 or flip == ones

  claim min(start, end) <= result <= end and (result == end or @holds(result) == (flip == 0))
  claim every n in start..result { @holds(n) != (flip == 0) }

  if start >= end { return end }
  var number = start / 64, word = (@words[number] ^ flip) & bits_from(start % 64)
  while word == 0 {
    invariant every n in start..64 * number { @holds(n) != (flip == 0) }
    invariant every k in 0..64 {
      has_bit(word, k) == (64 * number + k >= start and has_bit(@words[number], k) == (flip == 0))
    }

    number += 1
    if 64 * number >= end { return end }
    word = @words[number] ^ flip
  }

  min(64 * number + masks.first_set_bit(word), end)
}

// Visits the members in order, each with the number of those before it.
pub inline fn Bits.each(self, visit: fn(Int, Int)) {
  var count: Size = 0
  for number, word in @words {
    invariant count == @rank(64 * number)

    var rest = word
    proof rank_is_flat(self, 64 * number, 64 * number + masks.first_set_bit(rest))
    while rest != 0 {
      spec next = masks.first_set_bit(rest)

      invariant every k in 0..64 { has_bit(rest, k) == (k >= next and has_bit(word, k)) }
      invariant count == @rank(64 * number + next)
      decreases rest

      n = 64 * number + masks.first_set_bit(rest)
      prove @holds(n) and count == @rank(n)
      visit(count, n)
      count += 1
      rest = masks.clear_first_set_bit(rest)
      proof rank_is_flat(self, n + 1, 64 * number + masks.first_set_bit(rest))
    }
  }

  proof rank_is_flat(self, @size, 64 * @words.size)
}

// Returns the first thing that `f` makes of a member, from `start` on.
pub inline fn Bits.find_map<T>(self, start: Size, f: fn(Int) -> T?) -> T? {
  var mask = ones <<% (start % 64)
  for number in start / 64..@words.size {
    var rest = @words[number] & mask
    while rest != 0 {
      if take f(64 * number + rest.trailing_zeros()) is some(found) { return found }
      rest &= rest - 1
    }

    mask = ones
  }

  none
}

// Returns the last member before `end`, which there has to be.
pub inline fn Bits.previous(self, end: Size) -> Size {
  claim result < end and @holds(result) and every n in result + 1..end { not @holds(n) }

  var number = end / 64, word = @words[number] & ~bits_from(end % 64)
  while word == 0 {
    invariant every n in 64 * number + 64..end { not @holds(n) }
    invariant every k in 0..64 {
      has_bit(word, k) == (64 * number + k < end and has_bit(@words[number], k))
    }

    number -= 1
    word = @words[number]
  }

  proof highest_bit(word)
  64 * number + word.bit_width() - 1
}

// Puts items in order of a key, where the keys all differ and are below a size. A key's place is
// the number of bits that are set below its own, so nothing is compared.
pub inline fn sorted_by_distinct(items: [u64], size: Size, key: pure fn(u64) -> Size) -> List<u64> {
  proved require every j in 0..items.size {
    every i in 0..j { key(items[i]) != key(items[j]) }
  }

  claim every item in items { result.has(item) }
  claim every item in result { items.has(item) }
  claim every j in 0..result.size {
    every i in 0..j { key(result[i]) < key(result[j]) }
  }

  var keys = Bits.empty(size)
  for done, item in items {
    invariant keys.size == size and keys.rank(size) == done
    invariant every i in 0..done { keys.holds(key(items[i])) }
    invariant every n in 0..size {
      if keys.holds(n) {
        any i in 0..done { key(items[i]) == n }
      }
    }

    spec before = keys
    keys.add(key(item))
    proof one_more_member(before, keys, key(item), size)
  }

  earlier = keys.word_ranks()
  var sorted = List.filled(items.size, u64(0))
  for done, item in items {
    invariant every i in 0..done {
      keys.rank(key(items[i])) < items.size and sorted[keys.rank(key(items[i]))] == items[i]
    }

    n = key(item)
    proof rank_in_word(keys, n / 64, n % 64)
    prove every i in 0..done { keys.rank(key(items[i])) != keys.rank(n) } by {
      rank_grows(keys, min(key(items[i]), n), max(key(items[i]), n))
    }

    sorted[earlier[n / 64] + (keys.words[n / 64] & ~(ones <<% (n % 64))).count_ones()] = item
  }

  prove every place in 0..sorted.size {
    items.has(sorted[place]) and keys.rank(key(sorted[place])) == place
  } by {
    prove keys.holds(member_at(keys, place, size))
  }

  prove every j in 0..sorted.size {
    every i in 0..j { key(sorted[i]) < key(sorted[j]) }
  } by {
    if key(sorted[j]) <= key(sorted[i]) { rank_grows(keys, key(sorted[j]), key(sorted[i])) }
  }

  sorted
}

// Returns the number of members before each word.
fn Bits.word_ranks(self) -> List<Size> {
  claim result.size == @words.size
    and every number in 0..result.size { result[number] == @rank(64 * number) }

  var ranks = List<Size>.filled(@words.size, 0), count: Size = 0
  for number, word in @words {
    invariant count == @rank(64 * number) and every i in 0..number { ranks[i] == @rank(64 * i) }

    ranks[number] = count
    proof rank_in_word(self, number, 64)
    count += word.count_ones()
  }

  ranks
}
