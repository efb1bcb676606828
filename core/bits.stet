// A set of the numbers below some size, with a bit for each.

pub type Bits { pub readonly size: Size, words: List<u64> } where words.size == size / 64 + 1

const ones: u64 = u64.max_value()

pub fn Bits.empty(size: Size) -> Bits { Bits { size, words: List.filled(size / 64 + 1, u64(0)) } }

pub fn Bits.full(size: Size) -> Bits {
  var words = List.filled(size / 64 + 1, ones)
  words[size / 64] = ~(ones <<% (size % 64))
  Bits { size, words }
}

pub fn Bits.count(self) -> Size { @words.sum(word => word.count_ones()) }

pub inline fn Bits.has(self, n: Size) -> Bool { ((@words[n / 64] >> (n % 64)) & 1) == 1 }

pub inline fn Bits.add(edit self, n: Size) { @words[n / 64] |= u64(1) << (n % 64) }

// Adds 64 * number + k for each bit k of the word, if it's below the size.
pub inline fn Bits.add_word(edit self, number: Size, word: u64) {
  @words[number] |= if number == @size / 64 { word & ~(ones <<% (@size % 64)) } else { word }
}

pub inline fn Bits.remove_range(edit self, start: Size, end: Size) {
  require end <= @size

  if start >= end { return }
  var mask = ones <<% (start % 64)
  for number in start / 64..end / 64 {
    @words[number] &= ~mask
    mask = ones
  }

  @words[end / 64] &= ~(mask & ~(ones <<% (end % 64)))
}

// Returns the first member from `start` on, or else `end` if there's none before that.
pub inline fn Bits.next(self, start: Size, end: Size) -> Size { @next_in(start, end, 0) }

// Like `next`, for a number that isn't a member.
pub inline fn Bits.next_missing(self, start: Size, end: Size) -> Size { @next_in(start, end, ones) }

inline fn Bits.next_in(self, start: Size, end: Size, flip: u64) -> Size {
  require end <= @size

  if start >= end { return end }
  var number = start / 64, word = (@words[number] ^ flip) & (ones <<% (start % 64))
  while word == 0 {
    number += 1
    if 64 * number >= end { return end }
    word = @words[number] ^ flip
  }

  min(64 * number + word.trailing_zeros(), end)
}

// Visits the members in order, each with the number of those before it.
pub inline fn Bits.each(self, visit: fn(Size, Size)) {
  var count: Size = 0
  for number, word in @words {
    var rest = word
    while rest != 0 {
      visit(count, 64 * number + rest.trailing_zeros())
      count += 1
      rest &= rest - 1
    }
  }
}

// Returns the first thing that `f` makes of a member, from `start` on.
pub inline fn Bits.find_map<T>(self, start: Size, f: fn(Size) -> T?) -> T? {
  var mask = ones <<% (start % 64)
  for number in start / 64..@words.size {
    var rest = @words[number] & mask
    while rest != 0 {
      if take f(64 * number + rest.trailing_zeros()) is some(found) { return found }
      rest &= rest - 1
    }

    mask = ones
  }

  none
}

// Visits the start and end of each run of members.
pub inline fn Bits.each_range(self, visit: fn(Size, Size)) {
  var start = @next(0, @size)
  while start < @size {
    end = @next_missing(start, @size)
    visit(start, end)
    start = @next(end, @size)
  }
}

// Returns the last member before `end`, which there has to be.
pub inline fn Bits.previous(self, end: Size) -> Size {
  var number = end / 64, word = @words[number] & ~(ones <<% (end % 64))
  while word == 0 {
    number -= 1
    word = @words[number]
  }

  64 * number + word.bit_width() - 1
}

// Puts items in order of a key, where the keys all differ and are below a size. A key's place is
// the number of bits that are set below its own, so nothing is compared.
pub inline fn sorted_by_distinct(items: [u64], size: Size, key: fn(u64) -> Size) -> List<u64> {
  var keys = Bits.empty(size), count = 0
  for item in items { keys.add(key(item)) }
  earlier = keys.words.map(word => replace(edit count, count + word.count_ones()))

  var sorted = List.filled(items.size, u64(0))
  for item in items {
    n = key(item)
    sorted[earlier[n / 64] + (keys.words[n / 64] & ~(ones <<% (n % 64))).count_ones()] = item
  }

  sorted
}
