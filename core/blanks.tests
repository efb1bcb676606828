import random
import /tests/samples { letters, noise }

test "each inner window equals one before the span and one after it" (
  edges: (List<Bool>, List<Bool>),
  fill: [Bool; 3],
) {
  blank = letters(fill[..each(1, 2, 3)]).repeat(20)
  bytes = letters(edges.0).first_items(8) + blank + letters(edges.1).first_items(8)
  for size in bytes.size / 2 + 1..=bytes.size {
    span = inner_windows(bytes, size) else continue
    windows = List.filled_by(bytes.size - size + 1, at => bytes[at..at + size])
    for window in windows[span.low..span.high] {
      expect windows[..span.low].has(window) and windows[span.high..].has(window)
    }
  }
}

test "of a blank stretch's windows, only those of its first and last period are left" {
  (period, before, after) = (each(1, 4, 7, 50), each(0, 9), each(0, 5))
  fill = noise(1, period).map(byte => byte | 1).repeat(400)[..383 - before - after]
  bytes = List.filled(before, u8(0)) + fill + List.filled(after, u8(0))
  expect inner_windows(bytes, 256) == Span { low: before + period, high: 128 - after - period }
}

test "scattered blank stretches are noticed, whatever their fill" {
  fill = noise(1, each(1, 4, 61, 1024))
  var bytes = noise(2, 2_000_000)
  stretch = fill.repeat(max(512 / fill.size, 12))
  for at in 0..bytes.size - stretch.size by 20 * stretch.size {
    bytes[at..][..stretch.size].copy_from(stretch)
  }

  expect seem_common(bytes)
}

// Returns words that are drawn at random.
fn prose(words: [List<u8>]) -> List<u8> {
  var rng = random.new(1), bytes = List<u8>()
  while bytes.size < 400_000 { bytes.extend(words[rng.below(words.size)]) }
  bytes
}

test "short blank stretches only count if they're much of the buffer" {
  (phrases, indent) = (List.filled_by(8, k => noise(u64(k), 50)), List.filled(24, u8(' ')))
  expect not seem_common(prose(phrases))
  expect not seem_common(prose(phrases.map(phrase => indent + phrase + phrases[0])))
  expect seem_common(prose(phrases.map(phrase => indent + phrase[..3])))
}

test "a buffer may be too small to look at" {
  expect not seem_common(List.filled(each(0, 7, sample_spacing - 1), u8(0)))
}
