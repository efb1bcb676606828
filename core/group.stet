// Patterns of about the same size, which are looked for with one rolling window.
//
// Patterns often begin alike, as URLs and indented lines do. So the window looks for a part of each
// pattern that few others have, and a *probe* says which pattern that is, and where it would start.

import ./field { Residue }
import ./hasher { Hasher }
import ./screen { Keys, Screen, longest_window, word_size }

// A window is looked for among this many of a pattern's first positions.
pub const most_offset = 64

// A longer pattern's fingerprint is checked before it's read, since a near miss would be slow.
pub const longest_read = 512

// So are the fingerprints of a probe's patterns, if it has at least this many.
const smallest_crowd = 4

pub type Group {
  pub readonly screen: Screen,
  // The window is tried at every position that's a multiple of this, which is 1 or word_size.
  pub readonly stride: Size,
  probes: List<Probe>,  // In order of key
  buckets: List<Size>,  // Where the probes start, for each value of a key's top bits
  shift: Int where 0 <= it < 32,
  members: List<Member>,
}

// If the window has this key, one of the members may start `offset` bytes before it.
pub data Probe {
  key: u32,
  offset: u8,
  // The first bytes of the pattern, and their number. For several patterns there are none.
  head_size: u8 where it <= 8,
  head: u64,
  size: Size,
  target: Target,
}

// A pattern's number, or a range of members of one size, in order of hash.
pub type Target = pattern(Size) | members(Size, Size)

pub data Member { hash: Residue, pattern: Size }

// A pattern that can be found by the window at this offset in it.
data Choice { key: u32, offset: u8, size: Size, pattern: Size }

// Whether a pattern can be looked for with the window of a shorter one. Too short a window would
// raise false alarms all the time, and that would cost more than rolling another.
pub fn shares_window(shortest: Size, size: Size) -> Bool {
  shortest >= longest_window or size < 2 * shortest
}

// Takes the numbers of the group's patterns, in order of size.
pub fn Group.new(hasher: Hasher, patterns: [[u8]], numbers: [Size]) -> Group {
  require numbers.size >= 1

  // Long patterns each get a window for every remainder of their start, so most positions of the
  // text can be skipped.
  shortest = patterns[numbers[0]].size
  stride = if shortest >= longest_window { word_size } else { 1 }
  keys = Keys.new(hasher, min(shortest - stride + 1, longest_window))
  var choices = choose_windows(keys, stride, patterns, numbers)

  // With the furthest offset first, a key's matches are found in order, and seldom need sorting.
  choices.sort_by_int(choice => Int(choice.key) * most_offset - choice.offset)

  var screen = Screen.new(keys, choices.size), probes = List<Probe>(), members = List<Member>()
  for alike in choices.chunks_by(choice => (choice.key, choice.offset, choice.size)) {
    Choice { key, offset, size, .. } = alike[0]
    screen.add(key)
    if alike.size < smallest_crowd and size <= longest_read {
      for choice in alike {
        head = patterns[choice.pattern].first_items(8)
        probes.push(Probe {
          key,
          offset,
          head_size: u8(head.size),
          head: head.load_le64_padded(),
          size,
          target: :pattern(choice.pattern),
        })
      }
    } else {
      crowd = alike.map(choice => Member {
        hash: hasher.hash(patterns[choice.pattern]),
        pattern: choice.pattern,
      })

      target = Target.members(members.size, members.size + crowd.size)
      probes.push(Probe { key, offset, head_size: 0, head: 0, size, target })
      members.append(crowd.sorted_by(member => member.hash))
    }
  }

  shift = 32 - min(u64(probes.size).bit_width(), 32)
  var buckets = List<Size>.filled((1 << (32 - shift)) + 1, 0)
  for probe in probes { buckets[Int(probe.key >> shift) + 1] += 1 }
  for k in 1..buckets.size { buckets[k] += buckets[k - 1] }
  Group { screen, stride, probes, buckets, shift, members }
}

// The text isn't known yet, so a window is taken to be rare if few patterns have it.
fn choose_windows(keys: Keys, stride: Size, patterns: [[u8]], numbers: [Size]) -> List<Choice> {
  shift = 32 - u64(64 * patterns.size).bit_width().clamp(1, 20)
  var counts = List.filled(1 << (32 - shift), u16(0))
  for pattern in patterns {
    for offset in 0..min(pattern.size - keys.size + 1, most_offset) {
      edit count = counts[keys.of(pattern[offset..]) >> shift]
      count = count.saturating_add(1)
    }
  }

  var choices = List<Choice>()
  for number in numbers {
    pattern = patterns[number]
    for first in 0..stride {
      var best = first, least = Int.max_value()
      for offset in first..min(pattern.size - keys.size + 1, most_offset) by stride {
        // Where no window is much rarer, staying with the first lets patterns share a probe.
        count = Int(counts[keys.of(pattern[offset..]) >> shift])
        if count + count / 4 < least { (best, least) = (offset, count) }
      }

      choices.push(Choice {
        key: keys.of(pattern[best..]),
        offset: u8(best),
        size: pattern.size,
        pattern: number,
      })
    }
  }

  choices
}

// Returns the probes that have this key, and perhaps a few others.
pub inline fn Group.probes_near(self, key: u32) -> [Probe] {
  bucket = Int(key >> @shift)
  @probes[@buckets[bucket]..@buckets[bucket + 1]]
}

// Returns the members in a range that have this hash.
pub fn Group.members_with(self, start: Size, end: Size, hash: Residue) -> [Member] {
  crowd = @members[start..end]
  rest = crowd[crowd.partition_point(member => member.hash < hash)..]
  rest[..rest.find_where(member => member.hash != hash) else rest.size]
}

// Whether these bytes begin as the probe's pattern does. It says yes if there are only a few.
pub inline fn Probe.may_begin(self, bytes: [u8]) -> Bool {
  bytes.size < 8 or ((bytes.load_le64(0) ^ @head) & low_bytes[@head_size]) == 0
}

const low_bytes: List<u64> = List.filled_by(9, count => u64((i128(1) << (8 * count)) - 1))
