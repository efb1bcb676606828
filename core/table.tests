test "a table agrees with a Map" (small: List<u8>, large: List<Residue>) {
  hashes: List<Residue> = small.map(n => u64(n)) + large
  var table = Table.new(Set.of(hashes).size), model = Map<Residue, Size>()
  for value, hash in hashes {
    expect table.get(hash) == model.get(hash)
    expect table.get_or_insert(hash, value) == model.get_or_insert(hash, value)
  }

  for hash, value in model { expect table.get(hash) == value }
}

test "screening keeps every hash that's in the table, and few others" {
  hashes = List<Residue>.filled_by(batch_size, i => field.reduce(u64(i) * 1_234_567_891_234_567))
  var table = Table.new(batch_size / 4), positions = List.filled(batch_size, u16(0))
  for i in 0..batch_size by 4 { _ = table.get_or_insert(hashes[i], i) }
  positions.truncate(table.screen(hashes, edit positions))
  expect positions.is_sorted()
  expect positions.count(i => i % 4 == 0) == batch_size / 4
  expect positions.count(i => i % 4 != 0) < 20
}
