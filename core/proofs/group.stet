// Why a group's probes lead to every occurrence of its patterns.

part of group

// Whether a choice's key is that of the window at its offset in its pattern.
spec fn Choice.fits(self, keys: Keys, patterns: [[u8]]) -> Bool {
  @pattern < patterns.size
    and @size == patterns[@pattern].size
    and @offset < most_offset
    and @offset + keys.size <= @size
    and @key == keys.at(patterns[@pattern], @offset)
}

// Whether the pattern has a choice for each of the first `count` remainders.
spec fn has_choices(choices: [Choice], stride: Int, number: Int, count: Int) -> Bool {
  stride >= 1 and every remainder in 0..count {
    any choice in choices {
      choice.pattern == number and choice.offset % stride == remainder
    }
  }
}

// Whether a probe's key, size and head are right for the pattern.
pub spec fn Probe.fits(self, keys: Keys, pattern: [u8]) -> Bool {
  @size == pattern.size
    and @offset < most_offset
    and @offset + keys.size <= @size
    and @key == keys.at(pattern, @offset)
    and @has_head_of(pattern)
}

pub spec fn Probe.has_head_of(self, bytes: [u8]) -> Bool {
  @head_size <= bytes.size
    and every k in 0..Int(@head_size) { u8.wrap(@head >> (8 * k)) == bytes[k] }
}

spec fn aims_at(target: Target, members: [Member], hash: Int, number: Int) -> Bool {
  match target {
    :pattern(only) => only == number
    :members(low, high) => is_listed(members, low, high, hash, number)
  }
}

// Whether a search of these members for the hash finds the pattern.
pub spec fn Group.lists(self, low: Int, high: Int, hash: Int, number: Int) -> Bool {
  is_listed(@members, low, high, hash, number)
}

spec fn is_listed(members: [Member], low: Int, high: Int, hash: Int, number: Int) -> Bool {
  0 <= low <= high <= members.size
    and are_in_hash_order(members[low..high])
    and has_member(members[low..high], hash, number)
}

pub spec fn has_member(members: [Member], hash: Int, number: Int) -> Bool {
  any member in members { member.hash == hash and member.pattern == number }
}

spec fn are_in_hash_order(members: [Member]) -> Bool {
  every j in 0..members.size {
    every i in 0..j { members[i].hash <= members[j].hash }
  }
}

spec fn are_in_order(probes: [Probe]) -> Bool {
  every j in 0..probes.size {
    every i in 0..j { probes[i].key <= probes[j].key }
  }
}

// Whether the probes before `cut` are just those of the earlier buckets.
spec fn is_cut(cut: Int, probes: [Probe], shift: Int, bucket: Int) -> Bool {
  0 <= shift < 32
    and cut <= probes.size
    and every i in 0..probes.size { (i < cut) == (probes[i].key >> shift < bucket) }
}

spec fn are_cuts(cuts: [Size], probes: [Probe], shift: Int) -> Bool {
  every bucket in 0..cuts.size { is_cut(cuts[bucket], probes, shift, bucket) }
}

spec fn serves(
  probe: Probe,
  choice: Choice,
  keys: Keys,
  base: Residue,
  patterns: [[u8]],
  members: [Member],
) -> Bool {
  choice.pattern < patterns.size
    and probe.offset == choice.offset
    and probe.fits(keys, patterns[choice.pattern])
    and aims_at(probe.target, members, hash_of(base, patterns[choice.pattern]), choice.pattern)
}

spec fn is_served(
  choice: Choice,
  keys: Keys,
  base: Residue,
  patterns: [[u8]],
  probes: [Probe],
  members: [Member],
) -> Bool {
  any probe in probes { serves(probe, choice, keys, base, patterns, members) }
}

proof fn is_found(group: Group, base: Residue, patterns: [[u8]], choices: [Choice], number: Int) {
  require has_choices(choices, group.stride, number, group.stride)
  require every choice in choices {
    is_served(choice, group.screen.keys, base, patterns, group.probes, group.members)
  }

  claim 0 <= number < patterns.size and group.finds(base, patterns[number], number)

  prove every choice in choices {
    if choice.pattern == number {
      choice.offset < most_offset
        and group.has_window(base, patterns[number], number, choice.offset)
    }
  }
}
