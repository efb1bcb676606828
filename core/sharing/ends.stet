// Remembers the first and last window of each block that's known to have a twin. Those two have all
// the bytes of the windows between them, so no more is needed.

import ./blocks { Twins }

// It has the blocks from number `low` on, which each have `width` positions.
pub type Ends { pub readonly low: Size, pub readonly width: Size where it >= 1, pairs: List<Pair?> }
  claim every i, slot in @pairs {
    if slot is some(pair) {
      pair.first.at <= pair.last.at
        and pair.first.at / @width == @low + i
        and pair.last.at / @width == @low + i
    }
  }

type Pair { first: Twins, last: Twins }

// The number of the block after its last.
pub spec fn Ends.high(self) -> Int { @low + @pairs.size }

// Whether this is one of the ends.
pub spec fn Ends.has(self, twins: Twins) -> Bool {
  any slot in @pairs {
    slot is some(pair) and (pair.first == twins or pair.last == twins)
  }
}

// Whether a position is at or between the ends of its block.
pub spec fn Ends.surrounds(self, at: Int) -> Bool {
  0 <= at
    and @low <= at / @width < @high()
    and @pairs[at / @width - @low] is some(pair)
    and pair.first.at <= at <= pair.last.at
}

// Whether these are a later state of some ends.
pub spec fn Ends.widens(self, earlier: Ends) -> Bool {
  @low == earlier.low and @width == earlier.width and @high() == earlier.high() and every at: Size {
    if earlier.surrounds(at) { @surrounds(at) }
  }
}

// Whether a position is at or between two of these that are in its block.
pub spec fn is_between(all: [Twins], width: Int, at: Int) -> Bool {
  width >= 1
    and (any first in all { first.at <= at and first.at / width == at / width })
    and any last in all { at <= last.at and last.at / width == at / width }
}

pub spec fn are_in_order(all: [Twins]) -> Bool {
  every j in 0..all.size {
    every i in 0..j { all[i].at <= all[j].at }
  }
}

pub fn Ends.new(low: Size, high: Size, width: Size) -> Ends {
  claim result.low == low and result.high() == high and result.width == width
  claim every twins: Twins { not result.has(twins) }

  Ends { low, width, pairs: List<Pair?>.filled(high - low, none) }
}

// Works out `surrounds`, which only claims can use, as the program runs.
pub inline fn Ends.check_surrounds(self, at: Size) -> Bool {
  claim result == @surrounds(at)

  @pairs[at / @width - @low] is some(pair) and pair.first.at <= at <= pair.last.at
}

// Whether a position's block has no end at or before it.
pub inline fn Ends.start_after(self, at: Size) -> Bool {
  not (@pairs[at / @width - @low] is some(pair) and pair.first.at <= at)
}

pub inline fn Ends.widen(edit self, twins: Twins) {
  claim @widens(old self) and @surrounds(twins.at)
  claim every end: Twins {
    if @has(end) { end == twins or (old self).has(end) }
  }

  edit slot = @pairs[twins.at / @width - @low]
  if edit slot is some(pair) {
    if twins.at < pair.first.at { pair.first = twins }
    if twins.at > pair.last.at { pair.last = twins }
  } else {
    slot = Pair { first: twins, last: twins }
  }
}

// Returns the ends in order.
pub fn Ends.list(self) -> List<Twins> {
  claim are_in_order(result)
  claim every end in result { @has(end) and @low <= end.at / @width < @high() }
  claim every at: Size {
    if @surrounds(at) { is_between(result, @width, at) }
  }

  var all = List<Twins>()
  for done, slot in @pairs {
    invariant every end in all { @has(end) and @low <= end.at / @width < @low + done }

    pair = slot else continue
    all.push(pair.first)
    if pair.last.at > pair.first.at { all.push(pair.last) }
  }

  all
}
