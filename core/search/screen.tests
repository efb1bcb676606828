import random

test "a scan keeps every window that was added, and few others" (seed: u64, extra: u8) {
  var rng = random.new(seed)
  text = rng.bytes(1000 + Int(extra))
  size = each(1, 3, 4, 5, 8, 13, 16)
  end = text.size - size + 1
  added = List.filled_by(3, _ => rng.below(end) / 4 * 4) + [(end - 1) / 4 * 4]
  var screen = Screen.new(Keys.new(Hasher.new(1), size), 16)
  for at in added { screen.add(screen.keys.of(text[at..at + size])) }

  var hits = List.filled(end, u32(0))
  hits.truncate(screen.scan(text, end, edit hits))
  expect added.all(at => hits.has(u32(at)))
  expect hits.is_sorted() and hits.size < 25
}
