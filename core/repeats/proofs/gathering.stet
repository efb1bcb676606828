// Why joining the regions' repeats loses none, and leaves them in order.

part of repeats

// Whether these are the repeats for the windows before `end`, and `reached` is where they end.
spec fn Plan.has_gathered(self, repeats: [Repeat], end: Int, reached: Int) -> Bool {
  (every repeat in repeats { repeat.is_real(@bytes, @min_size) and repeat.second < end })
    and are_in_order(repeats)
    and reached == (if repeats.last() is some(last) { last.end() } else { 0 })
    and every window in 0..min(end, @window_count()) {
      if @is_repeated(window) { @is_reported(repeats, window) }
    }
}

spec fn Plan.is_reported(self, repeats: [Repeat], window: Int) -> Bool {
  any repeat in repeats { repeat.has_window(window, @min_size) }
}

// A region's last `count` repeats, with the very last replaced.
spec fn last_repeats(owner: Region, count: Int, last: Repeat?) -> [Repeat] {
  range_list(0, count).map(i => nth_repeat(owner, count, last, i))
}

spec fn nth_repeat(owner: Region, count: Int, last: Repeat?, i: Int) -> Repeat {
  if i == count - 1 and last is some(longer) {
    longer
  } else {
    owner.repeat_at(owner.repeat_count() - count + i)
  }
}

spec fn is_part(all: [Repeat], low: Int, high: Int, owner: Region, last: Repeat?) -> Bool {
  0 <= low <= high <= all.size
    and (last is none) == (low == high)
    and every i in low..high { all[i] == nth_repeat(owner, high - low, last, i - low) }
}

proof fn gather_one(
  plan: Plan,
  regions: [Region],
  k: Int,
  before: [Repeat],
  reached: Int,
  count: Int,
  last: Repeat?,
  after: [Repeat],
) {
  spec owner = regions[k]
  spec total = owner.repeat_count()

  require 0 <= k < regions.size,
    plan.has(regions),
    plan.is_done(regions),
    owner.is_tidy(),
    plan.bytes.size <= 1 << 56
  require plan.has_gathered(before, plan.start_of(k), reached), 0 <= count <= total
  require every i in 0..total { (i >= total - count) == (owner.repeat_at(i).end() > reached) }
  require if last is some(longer) {
    count > 0 and longer.lengthens(owner.repeat_at(total - 1), plan.bytes)
  } else {
    count == 0
  }

  require after == before + last_repeats(owner, count, last)

  claim plan.has_gathered(
    after,
    plan.start_of(k + 1),
    if last is some(longer) { longer.end() } else { reached },
  )
  claim after.size == before.size + count and is_part(after, before.size, after.size, owner, last)
  claim every i in 0..before.size { after[i] == before[i] }

  (start, end, shift) = (plan.start_of(k), plan.end_of(k), total - count - before.size)
  region.repeats_are_tidy(owner, plan.bytes, plan.min_size, start, end)
  prove plan.start_of(k + 1) == start + plan.region_size and after.size == before.size + count
  prove every i in 0..before.size { after[i] == before[i] and before[i].end() <= reached }
  prove every i in before.size..after.size {
    after[i] == nth_repeat(owner, count, last, i - before.size)
  }

  prove every i in before.size..after.size {
    after[i].second == owner.repeat_at(i + shift).second
      and after[i].end() >= owner.repeat_at(i + shift).end()
      and (i == after.size - 1 or after[i] == owner.repeat_at(i + shift))
      and after[i].is_real(plan.bytes, plan.min_size)
      and after[i].end() > reached
      and start <= after[i].second < end
  }

  prove are_in_order(after)
}
