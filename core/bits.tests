test "a set of bits agrees with a list" (added: List<u8>, cut: [u8; 2], is_full: Bool) {
  size = each(256, 257, 319)
  var bits = if is_full { Bits.full(size) } else { Bits.empty(size) }
  var model = List.filled(size, is_full)
  bits.remove_range(cut[0], cut[1])
  for n in Int(cut[0])..Int(cut[1]) { model[n] = false }
  for n in added {
    bits.add(n)
    model[n] = true
  }

  expect bits.count() == model.count(is_in => is_in)
  members = List.filled_by(size, n => n).filter(n => model[n])
  var visited = List<Int>()
  bits.each((count, n) => visited.insert(count, n))
  expect visited == members
  for n in 0..size {
    expect bits.find_map(n, member => some(member)) == members.first_where(member => member >= n)
    end = min(n + 100, size)
    expect bits.has(n) == model[n]
    expect bits.next(n, end) == n + (model[n..end].find(true) else end - n)
    expect bits.next_missing(n, end) == n + (model[n..end].find(false) else end - n)
    if model[..n].find_last(true) is some(last) { expect bits.previous(n) == last }
  }
}

test "a word is cut off at the size" {
  var bits = Bits.empty(70)
  bits.add_word(1, u64.max_value())
  expect bits.count() == 6 and bits.next(0, 70) == 64
}

test "distinct keys are sorted" (keys: List<u8>) {
  items = Set.of(keys).map(key => u64(key) * 3)
  expect sorted_by_distinct(items, 256, item => Int(item / 3)) == items.sorted()
}
