import /tests/samples { letters, noise }

test "each inner window equals one before the span and one after it" (
  edges: (List<Bool>, List<Bool>),
  fill: [Bool; 3],
) {
  blank = letters(fill[..each(1, 2, 3)]).repeat(20)
  bytes = letters(edges.0).first_items(8) + blank + letters(edges.1).first_items(8)
  for size in bytes.size / 2 + 1..=bytes.size {
    span = find(bytes, size) else continue
    windows = List.filled_by(bytes.size - size + 1, at => bytes[at..at + size])
    for window in windows[span.low..span.high] {
      expect windows[..span.low].has(window) and windows[span.high..].has(window)
    }
  }
}

test "of a blank stretch's windows, only those of its first and last period are left" {
  (period, before, after) = (each(1, 4, 7, 50), each(0, 9), each(0, 5))
  fill = noise(1, period).map(byte => byte | 1).repeat(400)[..383 - before - after]
  bytes = List.filled(before, u8(0)) + fill + List.filled(after, u8(0))
  expect find(bytes, 256) == Span { low: before + period, high: 128 - after - period }
}
