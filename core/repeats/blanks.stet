// Guesses whether a buffer has many blank stretches, which have a short fill over and over. The
// guess only decides how much memory repeat finding takes, so nothing is proved about it.

import parallel

const longest_fill = 1024
const word_size = 8

const sample_spacing = 256
const most_samples = 8192

// Text has some stretches that are barely blank, such as its indentation or a doubled phrase.
type Blankness = not_at_all | barely | plainly

// Looks at some places, and says whether any is plainly blank, or many are barely so.
pub fn seem_common(bytes: [u8]) -> Bool {
  places = parallel.filled_by(min(bytes.size / sample_spacing, most_samples), k => {
    // Evenly spaced places might all be at the start of a page, but multiples of the golden ratio
    // aren't.
    at = Int((u64(k) *% 0x9e37_79b9_7f4a_7c15).mul_high(u64(bytes.size - word_size)))
    blankness(bytes[at..])
  })

  places.has(:plainly) or places.count(place => place is :barely) > places.size / 4
}

// Says how blank the bytes are at their start.
fn blankness(bytes: [u8]) -> Blankness {
  require bytes.size >= word_size

  nearby = bytes[1..].first_items(longest_fill - 1 + word_size)
  period = 1 + (nearby.find_bytes(bytes[..word_size]) else return :not_at_all)
  plain_size = max(8 * period, 32)
  size = period + bytes.first_items(plain_size).common_prefix(bytes[period..]).size
  if size >= plain_size { :plainly } else if size >= 2 * period { :barely } else { :not_at_all }
}
