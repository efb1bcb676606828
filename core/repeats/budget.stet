// Decides how many anchors a round may look up, and so how much memory repeat finding takes.
//
// A search has room for a number of anchors that depends on the buffer's size and on min_size. A
// round that's held to the room thins its anchors until they fit, and one that isn't takes what it
// needs.
//
// The first round is always held to it. Passages that almost repeat may crowd the later ones, but
// that's ordinary in text, where thinning would cost more time than the memory is worth. So those
// are only held to it in a buffer that seems to have many blank stretches, or when `longest_repeat`
// needs a search for nearly long repeats to be as small as one for long ones.

import ./anchors
import ./blanks

// Repeats of this size or more are *long*. Finding those in a disk image takes under twice its size
// in memory.
pub const long_size = 256
const long_gap = first_gap(long_size)

// From this size on, that gap still leaves most of a window to hash at each anchor. So
// these *nearly long* repeats can be found in the memory of long ones.
pub const nearly_long_size = 192

// The first round's gap, the room in anchors, and when the later rounds are held to that.
pub data Budget { first_gap: Size, room: Size, holds_later: Holding }

// Blank stretches usually make the first round thin its anchors, though not if each of its gaps
// reaches from one stretch to the next. Then only a look at the bytes shows them.
pub type Holding = if_thinned | if_thinned_or_blank | always

// The budget of `find_repeats`. Ordinary text has about 2 anchors in every gap + 1 positions, which
// fit.
pub fn Budget.usual(buffer_size: Size, min_size: Size) -> Budget {
  require min_size >= 1

  claim anchors.suits(result.first_gap, min_size)

  gap = first_gap(min_size)
  spacing = if min_size >= long_size { long_spacing } else { max((gap + 1) / 4, 1) }
  holds_later: Holding = if min_size >= long_size { :if_thinned_or_blank } else { :if_thinned }
  Budget { first_gap: gap, room: room_for(buffer_size, spacing), holds_later }
}

// A budget that finds nearly long repeats, with the anchors and the room of long ones.
pub fn Budget.nearly_long(buffer_size: Size) -> Budget {
  claim result.first_gap == long_gap

  Budget { first_gap: long_gap, room: room_for(buffer_size, long_spacing), holds_later: :always }
}

// Returns the room of the rounds after the first, or none if they aren't held to any. It's told
// whether the first thinned its anchors, how many windows that left in doubt, and the next gap.
pub fn Budget.later_room(
  self,
  bytes: [u8],
  was_thinned: Bool,
  doubt_count: Size,
  gap: Size,
) -> Size? {
  require gap >= 1

  // A window has at most `gap` anchors, so a few can't crowd a round.
  may_crowd = doubt_count > @room / gap
  is_held = match @holds_later {
    :if_thinned => may_crowd and was_thinned
    :if_thinned_or_blank => may_crowd and (was_thinned or blanks.seem_common(bytes))
    :always => true
  }

  if is_held { @room } else { none }
}

// Gives room for an anchor in every `spacing` positions.
fn room_for(buffer_size: Size, spacing: Size) -> Size { buffer_size / spacing + least_room }

// An anchor takes 20 to 40 bytes, so this keeps a search for long repeats under twice the buffer's
// size.
const long_spacing = 24

// So few anchors aren't worth thinning.
const least_room = 1 << 18

// A wider gap has fewer anchors, but hashes fewer of a window's bytes at each, which leaves more
// windows in doubt.
fn first_gap(min_size: Size) -> Size {
  require min_size >= 1

  claim anchors.suits(result, min_size)

  // With under 16 bytes in each, most anchors would recur by chance in a large buffer of DNA.
  var gap = min(max(min_size - 15, narrowest_gap), min(max(min_size / 4, 32), 1024))
  while gap >= narrowest_gap and gap - 1 + anchors.bytes_needed(gap) > min_size { gap -= 1 }
  if gap >= narrowest_gap { gap } else { 1 }
}

// With less, half of the positions would be anchors.
const narrowest_gap = 4
