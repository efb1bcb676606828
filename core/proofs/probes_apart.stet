// Why no two of a group's probes can find the same occurrence of a pattern.

part of group

// What a choice is made for: a pattern, and a remainder of its start.
spec fn Choice.place(self, stride: Int) -> (Int, Int) { (@pattern, @offset % max(stride, 1)) }

spec fn are_distinct(choices: [Choice], stride: Int) -> Bool {
  choices.all_distinct(choice => choice.place(stride))
}

spec fn names(target: Target, members: [Member], number: Int) -> Bool {
  match target {
    :pattern(only) => only == number
    :members(low, high) => any i in low..min(high, members.size) { members[i].pattern == number }
  }
}

// Whether a target names no pattern twice.
spec fn is_plain(target: Target, members: [Member]) -> Bool {
  if target is :members(low, high) {
    high <= members.size and every j in low..high {
      every i in low..j { members[i].pattern != members[j].pattern }
    }
  } else {
    true
  }
}

// Whether two probes name the same pattern only for different remainders.
spec fn is_apart(first: Probe, second: Probe, members: [Member], stride: Int) -> Bool {
  first.offset % max(stride, 1) != second.offset % max(stride, 1) or every number: Size {
    not (names(first.target, members, number) and names(second.target, members, number))
  }
}

spec fn are_apart(probes: [Probe], members: [Member], stride: Int) -> Bool {
  every j in 0..probes.size {
    is_plain(probes[j].target, members)
      and every i in 0..j { is_apart(probes[i], probes[j], members, stride) }
  }
}

spec fn comes_from(probe: Probe, members: [Member], choices: [Choice]) -> Bool {
  every number: Size {
    if names(probe.target, members, number) {
      any choice in choices { choice.pattern == number and choice.offset == probe.offset }
    }
  }
}

spec fn come_from(probes: [Probe], members: [Member], choices: [Choice]) -> Bool {
  every probe in probes { comes_from(probe, members, choices) }
}

pub spec fn Group.names(self, target: Target, number: Int) -> Bool {
  names(target, @members, number)
}

pub spec fn Group.is_plain(self, target: Target) -> Bool { is_plain(target, @members) }

pub spec fn Group.are_apart(self, probes: [Probe]) -> Bool { are_apart(probes, @members, @stride) }

pub spec fn Group.has_pattern(self, number: Int) -> Bool {
  any probe in @probes { @names(probe.target, number) }
}

// Whether the window at this offset in the pattern has a probe that names it.
pub spec fn Group.has_offset(self, number: Int, offset: Int) -> Bool {
  any probe in @probes { probe.offset == offset and @names(probe.target, number) }
}

// So a pattern has only one offset for each remainder.
pub proof fn one_offset(group: Group, number: Size, first: Int, second: Int) {
  require group.has_offset(number, first), group.has_offset(number, second)
  require group.stride == 1 or (first - second) % word_size == 0

  claim first == second

  if group.probes.find_where(probe => probe.offset == first and group.names(probe.target, number))
      is some(i) {
    if group.probes.find_where(
      probe => probe.offset == second and group.names(probe.target, number)
    ) is some(j) {
      prove i == j
        or is_apart(group.probes[min(i, j)], group.probes[max(i, j)], group.members, group.stride)
    }
  }
}

proof fn more_members_change_nothing(target: Target, members: [Member], more: [Member]) {
  require is_plain(target, members), members.is_prefix_of(more)

  claim is_plain(target, more) and every number: Size {
    names(target, more, number) == names(target, members, number)
  }

  prove every i in 0..members.size { more[i] == members[i] }
}

proof fn stay_apart(
  choices: [Choice],
  stride: Int,
  low: Int,
  high: Int,
  probes: [Probe],
  members: [Member],
  more_probes: [Probe],
  more_members: [Member],
) {
  spec added = more_probes[probes.size..]

  require 0 <= low <= high <= choices.size, are_distinct(choices, stride)
  require probes.is_prefix_of(more_probes), members.is_prefix_of(more_members)
  require are_apart(probes, members, stride), come_from(probes, members, choices[..low])
  require are_apart(added, more_members, 1), come_from(added, more_members, choices[low..high])

  claim are_apart(more_probes, more_members, stride)
    and come_from(more_probes, more_members, choices[..high])

  prove every i in 0..probes.size {
    more_probes[i] == probes[i]
      and is_plain(probes[i].target, more_members)
      and comes_from(probes[i], more_members, choices[..low])
  } by {
    more_members_change_nothing(probes[i].target, members, more_members)
  }

  prove every i in 0..more_probes.size {
    comes_from(more_probes[i], more_members, choices[..high])
  } by {
    if i < probes.size {
      prove every k in 0..low { choices[..low][k] == choices[..high][k] }
    } else {
      prove comes_from(added[i - probes.size], more_members, choices[low..high])
      prove every k in 0..high - low { choices[low..high][k] == choices[..high][low + k] }
    }
  }

  prove every j in probes.size..more_probes.size {
    is_plain(more_probes[j].target, more_members)
  } by {
    prove more_probes[j] == added[j - probes.size]
  }

  prove every j in 0..more_probes.size {
    every i in 0..j {
      is_apart(more_probes[i], more_probes[j], more_members, stride)
    }
  } by {
    if j < probes.size {
      prove is_apart(probes[i], probes[j], members, stride)
      more_members_change_nothing(probes[i].target, members, more_members)
      more_members_change_nothing(probes[j].target, members, more_members)
    } else {
      if i >= probes.size {
        prove is_apart(added[i - probes.size], added[j - probes.size], more_members, 1)
      } else {
        prove comes_from(added[j - probes.size], more_members, choices[low..high])
        from_other_choices(choices, stride, low, high, more_probes[i], more_probes[j], more_members)
      }
    }
  }
}

proof fn from_other_choices(
  choices: [Choice],
  stride: Int,
  low: Int,
  high: Int,
  first: Probe,
  second: Probe,
  members: [Member],
) {
  require 0 <= low <= high <= choices.size, are_distinct(choices, stride)
  require comes_from(first, members, choices[..low]),
    comes_from(second, members, choices[low..high])

  claim is_apart(first, second, members, stride)

  prove every j in 0..high - low {
    every i in 0..low {
      choices[..low][i].place(stride) != choices[low..high][j].place(stride)
    }
  }
}
