import random

test "the parts meet, whatever their size" (base: Residue, seed: u64, size: u8) {
  hasher = Hasher.with_base(base)
  var rng = random.new(seed)
  bytes = rng.bytes(size)
  for step in [1, 2, 16, 100] {
    expected = List.filled_by(bytes.size / step + 1, k => hasher.hash(bytes[..k * step]))
    for part_size in [1, 7, 16, 64, 1000] {
      expect hashes(hasher, bytes, step, part_size) == expected
    }
  }
}
