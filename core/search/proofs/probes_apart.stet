// Why no two of a band's probes can find the same occurrence of a pattern.

part of band

// What a choice is made for: a pattern, and a remainder of its start.
spec fn Choice.place(self, stride: Int) -> (Int, Int) { (@pattern, @offset % max(stride, 1)) }

spec fn are_distinct(choices: [Choice], stride: Int) -> Bool {
  choices.all_distinct(choice => choice.place(stride))
}

spec fn names(target: Target, tries: [Trie], number: Int) -> Bool {
  match target {
    :pattern(only) => only == number
    :trie(i) => i < tries.size and tries[i].has(number)
  }
}

// Whether a target names the same patterns however many tries are added.
spec fn is_inside(target: Target, tries: [Trie]) -> Bool {
  if target is :trie(i) { i < tries.size } else { true }
}

// Whether two probes name the same pattern only for different remainders.
spec fn is_apart(first: Probe, second: Probe, tries: [Trie], stride: Int) -> Bool {
  first.offset % max(stride, 1) != second.offset % max(stride, 1) or every number: Size {
    not (names(first.target, tries, number) and names(second.target, tries, number))
  }
}

spec fn are_apart(probes: [Probe], tries: [Trie], stride: Int) -> Bool {
  every j in 0..probes.size {
    is_inside(probes[j].target, tries)
      and every i in 0..j { is_apart(probes[i], probes[j], tries, stride) }
  }
}

spec fn comes_from(probe: Probe, tries: [Trie], choices: [Choice]) -> Bool {
  every number: Size {
    if names(probe.target, tries, number) {
      any choice in choices { choice.pattern == number and choice.offset == probe.offset }
    }
  }
}

spec fn come_from(probes: [Probe], tries: [Trie], choices: [Choice]) -> Bool {
  every probe in probes { comes_from(probe, tries, choices) }
}

pub spec fn Band.names(self, target: Target, number: Int) -> Bool { names(target, @tries, number) }

pub spec fn Band.are_apart(self, probes: [Probe]) -> Bool { are_apart(probes, @tries, @stride) }

pub spec fn Band.has_pattern(self, number: Int) -> Bool {
  any probe in @probes { @names(probe.target, number) }
}

// Whether the window at this offset in the pattern has a probe that names it.
pub spec fn Band.has_offset(self, number: Int, offset: Int) -> Bool {
  any probe in @probes { probe.offset == offset and @names(probe.target, number) }
}

proof fn stay_apart(
  choices: [Choice],
  stride: Int,
  low: Int,
  high: Int,
  probes: [Probe],
  tries: [Trie],
  more_probes: [Probe],
  more_tries: [Trie],
) {
  spec added = more_probes[probes.size..]

  require 0 <= low <= high <= choices.size, are_distinct(choices, stride)
  require probes.is_prefix_of(more_probes), tries.is_prefix_of(more_tries)
  require are_apart(probes, tries, stride), come_from(probes, tries, choices[..low])
  require are_apart(added, more_tries, 1), come_from(added, more_tries, choices[low..high])

  claim are_apart(more_probes, more_tries, stride)
    and come_from(more_probes, more_tries, choices[..high])
}
