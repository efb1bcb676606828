import random
import /tests/samples { noise }

// The steps are mostly regular, so that trails are followed, and sometimes not.
test "agreements in a damaged run are those that reading it all gives" (
  seed: u64,
  flips: [u16; 3],
) {
  var rng = random.new(seed)
  period = rng.between(1, 9)
  var text = noise(seed, period).repeat(3000 / period)
  for at in flips[..2] { text[Int(at) % text.size] ^= 1 }
  patterns = List.filled_by(2, _ => copy text[rng.below(9)..][..rng.between(500, 1500)])
  text[Int(flips[2]) % text.size] ^= 1

  var reader = Reader.new(text, patterns), start = 0
  while start <= text.size {
    for number, pattern in patterns {
      size = pattern.common_prefix(text[start..]).size
      expect reader.agreement(number, start, rng.below(size / 8 + 1)) == size
    }

    start += if rng.below(30) == 0 { rng.between(1, 40) } else { period }
  }
}

test "agreements in a row of empty pages are right in every stage" {
  (page_size, flip) = (each(600, 1001), each(20_000, 131_584, 135_000))
  var text = ([u8(1)] + List.filled(page_size - 1, u8(0))).repeat(160_000 / page_size)
  patterns = [copy text[4..140_004]]
  text[4 * page_size + flip] = 2
  var reader = Reader.new(text, patterns)
  for start in 0..12 * page_size {
    expect reader.agreement(0, start, 0) == patterns[0].common_prefix(text[start..]).size
  }
}
