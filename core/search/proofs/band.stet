// Why a band's probes lead to every occurrence of its patterns.

part of band

// Whether a choice's key is that of the window at its offset in its pattern.
spec fn Choice.fits(self, keys: Keys, patterns: [List<u8>]) -> Bool {
  @pattern < patterns.size
    and @offset < most_offset
    and @offset + keys.size <= patterns[@pattern].size
    and @key == keys.at(patterns[@pattern], @offset)
}

// Whether the pattern has a choice for each of the first `count` remainders.
spec fn has_choices(choices: [Choice], stride: Int, number: Int, count: Int) -> Bool {
  stride >= 1 and every remainder in 0..count {
    any choice in choices {
      choice.pattern == number and choice.offset % stride == remainder
    }
  }
}

// Whether a probe's key and head are right for the pattern.
pub spec fn Probe.fits(self, keys: Keys, pattern: [u8]) -> Bool {
  @offset < most_offset
    and @offset + keys.size <= pattern.size
    and @key == keys.at(pattern, @offset)
    and @has_head_of(pattern)
}

pub spec fn Probe.has_head_of(self, bytes: [u8]) -> Bool {
  @head_size <= bytes.size
    and every k in 0..Int(@head_size) { u8.wrap(@head >> (8 * k)) == bytes[k] }
}

spec fn are_for(tries: [Trie], patterns: [List<u8>]) -> Bool {
  every each_trie in tries { each_trie.is_for(patterns) }
}

spec fn are_in_order(probes: [Probe]) -> Bool {
  every j in 0..probes.size {
    every i in 0..j { probes[i].key <= probes[j].key }
  }
}

// Whether the probes before `cut` are just those of the earlier buckets.
spec fn is_cut(cut: Int, probes: [Probe], shift: Int, bucket: Int) -> Bool {
  0 <= shift < 32
    and cut <= probes.size
    and every i in 0..probes.size { (i < cut) == (probes[i].key >> shift < bucket) }
}

spec fn are_cuts(cuts: [Size], probes: [Probe], shift: Int) -> Bool {
  every bucket in 0..cuts.size { is_cut(cuts[bucket], probes, shift, bucket) }
}

spec fn serves(
  probe: Probe,
  choice: Choice,
  keys: Keys,
  patterns: [List<u8>],
  tries: [Trie],
) -> Bool {
  choice.pattern < patterns.size
    and probe.offset == choice.offset
    and probe.fits(keys, patterns[choice.pattern])
    and names(probe.target, tries, choice.pattern)
}

spec fn is_served(
  choice: Choice,
  keys: Keys,
  patterns: [List<u8>],
  probes: [Probe],
  tries: [Trie],
) -> Bool {
  any probe in probes { serves(probe, choice, keys, patterns, tries) }
}

proof fn is_found(band: Band, patterns: [List<u8>], choices: [Choice], number: Int) {
  require has_choices(choices, band.stride, number, band.stride)
  require every choice in choices {
    is_served(choice, band.screen.keys, patterns, band.probes, band.tries)
  }

  claim 0 <= number < patterns.size and band.finds(patterns[number], number)

  prove every choice in choices {
    if choice.pattern == number {
      choice.offset < most_offset and band.has_window(patterns[number], number, choice.offset)
    }
  }
}
