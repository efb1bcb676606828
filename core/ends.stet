// Remembers the first and last window of each block that's known to have a twin. Those two have all
// the bytes of the windows between them, so no more is needed.

import ./blocks { Twins }

// The blocks have `width` positions each, from `start` on.
pub type Ends { start: Size, width: Size where it >= 1, pairs: List<Pair?> }

type Pair { first: Twins, last: Twins }

pub fn Ends.new(start: Size, width: Size, block_count: Size) -> Ends {
  Ends { start, width, pairs: List<Pair?>.filled(block_count, none) }
}

// Whether a position is at or between the ends of its block.
pub inline fn Ends.surround(self, at: Size) -> Bool {
  @pairs[(at - @start) / @width] is some(pair) and pair.first.at <= at <= pair.last.at
}

pub inline fn Ends.widen(edit self, twins: Twins) {
  edit slot = @pairs[(twins.at - @start) / @width]
  if edit slot is some(pair) {
    if twins.at < pair.first.at { pair.first = twins }
    if twins.at > pair.last.at { pair.last = twins }
  } else {
    slot = Pair { first: twins, last: twins }
  }
}

// Returns the ends in order.
pub fn Ends.list(self) -> List<Twins> {
  var all = List<Twins>()
  for slot in @pairs {
    pair = slot else continue
    all.push(pair.first)
    if pair.last.at > pair.first.at { all.push(pair.last) }
  }

  all
}
