import random
import /tests/samples { noise }

test "scattered blank stretches are noticed, whatever their fill" {
  fill = noise(1, each(1, 4, 61, 1024))
  var bytes = noise(2, 2_000_000)
  stretch = fill.repeat(max(512 / fill.size, 12))
  for at in 0..bytes.size - stretch.size by 20 * stretch.size {
    bytes[at..][..stretch.size].copy_from(stretch)
  }

  expect seem_common(bytes)
}

// Returns words that are drawn at random.
fn prose(words: [List<u8>]) -> List<u8> {
  var rng = random.new(1), bytes = List<u8>()
  while bytes.size < 400_000 { bytes.extend(words[rng.below(words.size)]) }
  bytes
}

test "short blank stretches only count if they're much of the buffer" {
  (phrases, indent) = (List.filled_by(8, k => noise(u64(k), 50)), List.filled(24, u8(' ')))
  expect not seem_common(prose(phrases))
  expect not seem_common(prose(phrases.map(phrase => indent + phrase + phrases[0])))
  expect seem_common(prose(phrases.map(phrase => indent + phrase[..3])))
}

test "a buffer may be too small to look at" {
  expect not seem_common(List.filled(each(0, 7, sample_spacing - 1), u8(0)))
}
