import random
import /tests/samples { noise }

// The steps are mostly regular, so that trails are followed, and sometimes not.
test "agreements in a damaged run are those that reading it all gives" (
  seed: u64,
  flips: [u16; 3],
) {
  var rng = random.new(seed)
  period = rng.between(1, 9)
  var text = noise(seed, period).repeat(3000 / period)
  for at in flips[..2] { text[Int(at) % text.size] ^= 1 }
  patterns = List.filled_by(2, _ => copy text[rng.below(9)..][..rng.between(500, 1500)])
  text[Int(flips[2]) % text.size] ^= 1

  var reader = Reader.new(text, patterns), start = 0
  while start <= text.size {
    for number, pattern in patterns {
      size = pattern.common_prefix(text[start..]).size
      expect reader.agreement(number, start, rng.below(size / 8 + 1)) == size
    }

    start += if rng.below(30) == 0 { rng.between(1, 40) } else { period }
  }
}
