// Why no two of a group's probes can find the same occurrence of a pattern.

part of group

// What a choice is made for: a pattern, and a remainder of its start.
spec fn Choice.place(self, stride: Int) -> (Int, Int) { (@pattern, @offset % max(stride, 1)) }

spec fn are_distinct(choices: [Choice], stride: Int) -> Bool {
  choices.all_distinct(choice => choice.place(stride))
}

spec fn names(target: Target, members: [Member], number: Int) -> Bool {
  match target {
    :pattern(only) => only == number
    :members(low, high) => any i in low..min(high, members.size) { members[i].pattern == number }
  }
}

// Whether a target names no pattern twice.
spec fn is_plain(target: Target, members: [Member]) -> Bool {
  if target is :members(low, high) {
    high <= members.size and every j in low..high {
      every i in low..j { members[i].pattern != members[j].pattern }
    }
  } else {
    true
  }
}

// Whether two probes name the same pattern only for different remainders.
spec fn is_apart(first: Probe, second: Probe, members: [Member], stride: Int) -> Bool {
  first.offset % max(stride, 1) != second.offset % max(stride, 1) or every number: Size {
    not (names(first.target, members, number) and names(second.target, members, number))
  }
}

spec fn are_apart(probes: [Probe], members: [Member], stride: Int) -> Bool {
  every j in 0..probes.size {
    is_plain(probes[j].target, members)
      and every i in 0..j { is_apart(probes[i], probes[j], members, stride) }
  }
}

spec fn comes_from(probe: Probe, members: [Member], choices: [Choice]) -> Bool {
  every number: Size {
    if names(probe.target, members, number) {
      any choice in choices { choice.pattern == number and choice.offset == probe.offset }
    }
  }
}

spec fn come_from(probes: [Probe], members: [Member], choices: [Choice]) -> Bool {
  every probe in probes { comes_from(probe, members, choices) }
}

pub spec fn Group.names(self, target: Target, number: Int) -> Bool {
  names(target, @members, number)
}

pub spec fn Group.is_plain(self, target: Target) -> Bool { is_plain(target, @members) }

pub spec fn Group.are_apart(self, probes: [Probe]) -> Bool { are_apart(probes, @members, @stride) }

pub spec fn Group.has_pattern(self, number: Int) -> Bool {
  any probe in @probes { @names(probe.target, number) }
}

// Whether the window at this offset in the pattern has a probe that names it.
pub spec fn Group.has_offset(self, number: Int, offset: Int) -> Bool {
  any probe in @probes { probe.offset == offset and @names(probe.target, number) }
}

proof fn stay_apart(
  choices: [Choice],
  stride: Int,
  low: Int,
  high: Int,
  probes: [Probe],
  members: [Member],
  more_probes: [Probe],
  more_members: [Member],
) {
  spec added = more_probes[probes.size..]

  require 0 <= low <= high <= choices.size, are_distinct(choices, stride)
  require probes.is_prefix_of(more_probes), members.is_prefix_of(more_members)
  require are_apart(probes, members, stride), come_from(probes, members, choices[..low])
  require are_apart(added, more_members, 1), come_from(added, more_members, choices[low..high])

  claim are_apart(more_probes, more_members, stride)
    and come_from(more_probes, more_members, choices[..high])
}
