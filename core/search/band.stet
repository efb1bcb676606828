// A band has the patterns of about the same size, which are looked for with one rolling window.
//
// Patterns often begin alike, as URLs and indented lines do. So the window looks for a part of each
// pattern that few others have, and a *probe* says which pattern that is, and where it would start.
// Patterns that have no such part share a probe, and a trie tells them apart.

part proofs/band, proofs/probes_apart

import ../hasher { Hasher }
import ./reader { longest_reread }
import ./screen { Keys, Screen, longest_window, lane_width }
import ./trie { Trie }

// A window is looked for among this many of a pattern's first positions.
pub const most_offset = 64

// This many patterns that have the same window are put in a trie. So is any that's longer than
// `longest_reread`, since a trie's reader doesn't start again at every near miss.
const smallest_crowd = 4

pub type Band {
  pub readonly screen: Screen,
  // The window is tried at every position that's a multiple of this, which is 1 or lane_width.
  pub readonly stride: Size,
  pub readonly probes: List<Probe>,  // In order of key
  buckets: List<Size>,               // Where the probes start, for each value of a key's top bits
  shift: Int where 0 <= it < 32,
  pub readonly tries: List<Trie>,
}
  claim @stride == 1 or @stride == lane_width
  claim every probe in @probes { @screen.passes(probe.key) }
  claim are_apart(@probes, @tries, @stride)
  claim @buckets.size == (1 << (32 - @shift)) + 1 and are_cuts(@buckets, @probes, @shift)

// If the window has this key, one of its target's patterns may start `offset` bytes before it.
pub data Probe {
  key: u32,
  offset: u8,
  // The first bytes of the pattern, and their number. For several patterns there are none.
  head_size: u8 where it <= 8,
  head: u64,
  target: Target,
}

// The number of a pattern, or of one of the band's tries.
pub type Target = pattern(Size) | trie(Size)

// A pattern that can be found by the window at this offset in it.
data Choice { key: u32, offset: u8, pattern: Size }

// Whether a pattern can be looked for with the window of a shorter one. Too short a window would
// raise false alarms all the time, and that would cost more than rolling another.
pub fn shares_window(shortest: Size, size: Size) -> Bool {
  shortest >= longest_window or size < 2 * shortest
}

// Whether the band has a window for the pattern wherever it starts, given that the windows are
// tried at every `stride` positions.
pub spec fn Band.finds(self, pattern: [u8], number: Int) -> Bool {
  every remainder in 0..@stride {
    any offset in 0..most_offset {
      offset % @stride == remainder and @has_window(pattern, number, offset)
    }
  }
}

// Whether seeing the window at this offset in the pattern leads to the pattern.
pub spec fn Band.has_window(self, pattern: [u8], number: Int, offset: Int) -> Bool {
  any probe in @probes { probe.offset == offset and @leads_to(probe, pattern, number) }
}

pub spec fn Band.leads_to(self, probe: Probe, pattern: [u8], number: Int) -> Bool {
  probe.fits(@screen.keys, pattern) and @names(probe.target, number)
}

// Whether the band's tries were made from these patterns.
pub spec fn Band.is_for(self, patterns: [List<u8>]) -> Bool { are_for(@tries, patterns) }

// Takes the numbers of the band's patterns, in order of size.
pub fn Band.new(hasher: Hasher, patterns: [List<u8>], numbers: [Size]) -> Band {
  require numbers.size >= 1
  proved require numbers.all_distinct(number => number)

  claim every number: Size {
    if result.has_pattern(number) { numbers.has(number) }
  }

  claim result.is_for(patterns)
  claim every number in numbers {
    number < patterns.size and result.finds(patterns[number], number)
  }

  // Long patterns each get a window for every remainder of their start, so most positions of the
  // text can be skipped.
  shortest = patterns[numbers[0]].size
  stride = if shortest >= longest_window { lane_width } else { 1 }
  keys = Keys.new(hasher, min(shortest - stride + 1, longest_window))
  var choices = choose_windows(keys, stride, patterns, numbers)

  // With the furthest offset first, a key's matches are found in order, and seldom need sorting.
  spec unsorted = choices
  choices.sort_by_int(choice => Int(choice.key) * most_offset - choice.offset)
  proof permutation_has_same_items(choices, unsorted)
  proof permutation_distinct(choices, unsorted, choice => choice.place(stride))
  prove every choice in choices { choice.fits(keys, patterns) and numbers.has(choice.pattern) }
  prove are_distinct(choices, stride)
  prove every j in 0..choices.size {
    every i in 0..j { choices[i].key <= choices[j].key }
  }

  prove every number in numbers { has_choices(choices, stride, number, stride) }

  var screen = Screen.new(keys, choices.size), probes = List<Probe>(), tries = List<Trie>()
  var at: Size = 0
  while at < choices.size {
    invariant every probe in probes {
      every i in at..choices.size { probe.key <= choices[i].key }
    }

    invariant every i in 0..min(at, choices.size) {
      is_served(choices[i], keys, patterns, probes, tries)
    }

    decreases choices.size - at

    first = choices[at]
    count = choices[at..].find_where(choice => not choice.is_like(first)) else choices.size - at
    screen.add(first.key)
    spec (probes_before, tries_before) = (probes, tries)
    prove every i in 0..count { choices[at..at + count][i].is_like(first) }
    prove every j in 0..count {
      every i in 0..j { choices[at + i].pattern != choices[at + j].pattern }
    }

    add_probes(proof_only(keys), patterns, choices[at..at + count], edit probes, edit tries)

    proof stay_apart(choices, stride, at, at + count, probes_before, tries_before, probes, tries)
    at += count
  }

  shift = 32 - u64(probes.size).bit_width().clamp(1, 32)
  band = Band { screen, stride, probes, buckets: cuts_of(probes, shift), shift, tries }
  prove every number in numbers {
    number < patterns.size and band.finds(patterns[number], number)
  } by {
    is_found(band, patterns, choices, number)
  }

  band
}

// Whether two choices can share a probe.
fn Choice.is_like(self, other: Choice) -> Bool { @key == other.key and @offset == other.offset }

// Adds a probe for each of some choices that are alike, or one for them all.
fn add_probes(
  keys: ProofOnly<Keys>,
  patterns: [List<u8>],
  alike: [Choice],
  edit probes: List<Probe>,
  edit tries: List<Trie>,
) {
  proved require alike.size >= 1
  proved require every choice in alike { choice.fits(keys, patterns) and choice.is_like(alike[0]) }
  proved require alike.all_distinct(choice => choice.pattern)

  claim (old probes).is_prefix_of(probes) and (old tries).is_prefix_of(tries)
  claim every i in (old probes).size..probes.size { probes[i].key == alike[0].key }
  claim are_apart(probes[(old probes).size..], tries, 1)
    and come_from(probes[(old probes).size..], tries, alike)
  claim every choice in alike { is_served(choice, keys, patterns, probes, tries) }

  claim if are_for(old tries, patterns) { are_for(tries, patterns) }

  Choice { key, offset, .. } = alike[0]
  are_few = alike.size < smallest_crowd
  if are_few and alike.all(choice => patterns[choice.pattern].size <= longest_reread) {
    for done, choice in alike {
      invariant (old probes).is_prefix_of(probes) and probes.size == (old probes).size + done

      invariant every i in (old probes).size..probes.size {
        probes[i].target is :pattern(number) and number == alike[i - (old probes).size].pattern
      }

      invariant every i in 0..done {
        serves(probes[(old probes).size + i], alike[i], keys, patterns, tries)
      }

      head = patterns[choice.pattern].first_items(8)
      probes.push(Probe {
        key,
        offset,
        head_size: u8(head.size),
        head: head.load_le64_padded(),
        target: :pattern(choice.pattern),
      })
    }
  } else {
    probes.push(Probe { key, offset, head_size: 0, head: 0, target: :trie(tries.size) })
    tries.push(Trie.new(patterns, alike.map(choice => choice.pattern)))
  }
}

// Returns where the probes start, for each value of a key's top bits, and then where they end.
fn cuts_of(probes: [Probe], shift: Int) -> List<Size> {
  require 0 <= shift < 32
  proved require are_in_order(probes)

  claim result.size == (1 << (32 - shift)) + 1 and are_cuts(result, probes, shift)

  var cuts = List<Size>.filled((1 << (32 - shift)) + 1, 0), at: Size = 0
  for bucket in 0..cuts.size {
    invariant at <= probes.size and every i in 0..at { probes[i].key >> shift < bucket }

    while at < probes.size and probes[at].key >> shift < bucket { at += 1 }

    cuts[bucket] = at
  }

  cuts
}

// The text isn't known yet, so a window is taken to be rare if few patterns have it.
fn choose_windows(keys: Keys, stride: Size, patterns: [List<u8>], numbers: [Size]) -> List<Choice> {
  proved require (stride == 1 or stride == lane_width) and numbers.all_distinct(number => number)

  claim every choice in result { choice.fits(keys, patterns) and numbers.has(choice.pattern) }
  claim are_distinct(result, stride)
  claim every number in numbers { has_choices(result, stride, number, stride) }

  shift = 32 - u64(64 * patterns.size).bit_width().clamp(1, 20)
  var counts = List.filled(1 << (32 - shift), u16(0))
  for pattern in patterns {
    for offset in 0..min(pattern.size - keys.size + 1, most_offset) {
      edit count = counts[keys.of(pattern[offset..]) >> shift]
      count = count.saturating_add(1)
    }
  }

  var choices = List<Choice>()
  for done, number in numbers {
    pattern = patterns[number]
    prove not numbers[..done].has(number)
    for first in 0..stride {
      invariant has_choices(choices, stride, number, first) and are_distinct(choices, stride)
      invariant every choice in choices {
        numbers[..done].has(choice.pattern)
          or choice.pattern == number and choice.offset % stride < first
      }

      var best = first, least = Int.max_value()
      for offset in first..min(pattern.size - keys.size + 1, most_offset) by stride {
        invariant 0 <= best < most_offset and best % stride == first

        // Where no window is much rarer, staying with the first lets patterns share a probe.
        count = Int(counts[keys.of(pattern[offset..]) >> shift])
        if count + count / 4 < least { (best, least) = (offset, count) }
      }

      choices.push(Choice { key: keys.of(pattern[best..]), offset: u8(best), pattern: number })

      proof screen.same_key(keys, pattern[best..], 0, pattern, best)
    }
  }

  choices
}

// Returns the probes that have this key, and perhaps a few others.
pub inline fn Band.probes_near(self, key: u32) -> [Probe] {
  claim every probe in @probes {
    if probe.key == key { result.has(probe) }
  }

  claim @are_apart(result) and every probe in result { @probes.has(probe) }

  bucket = Int(key >> @shift)

  @probes[@buckets[bucket]..@buckets[bucket + 1]]
}

// Whether these bytes begin as the probe's pattern does. It says yes if there are only a few.
pub inline fn Probe.may_begin(self, bytes: [u8]) -> Bool {
  claim if @has_head_of(bytes) { result }

  bytes.size < 8 or ((bytes.load_le64(0) ^ @head) & low_bytes[@head_size]) == 0
}

const low_bytes: [u64; 9] = [
  0, 0xff, 0xffff, 0xff_ffff, 0xffff_ffff, 0xff_ffff_ffff, 0xffff_ffff_ffff, 0xff_ffff_ffff_ffff,
  0xffff_ffff_ffff_ffff,
]
