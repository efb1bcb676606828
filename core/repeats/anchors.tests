import random

fn all_anchors(bytes: [u8], gap: Size) -> Bits {
  find(bytes, Bits.full(bytes.size - bytes_needed(gap) - gap + 2), gap)
}

fn text(seed: u64, size: Size, letters: Int) -> List<u8> {
  var rng = random.new(seed)
  List.filled_by(size, _ => u8(rng.below(letters)))
}

test "there's an anchor in every gap, and it depends only on its own bytes" (seed: u64, skip: u8) {
  gap = each(1, 4, 14, 31, 32, 64, 600)
  bytes = text(seed, 3000 + gap, each(1, 2, 256))
  anchors = all_anchors(bytes, gap)
  for start in 0..=anchors.size - gap { expect anchors.next(start, start + gap) < start + gap }

  shifted = all_anchors(bytes[skip..bytes.size - Int(skip)], gap)
  for at in 0..shifted.size { expect shifted.has(at) == anchors.has(at + skip) }
}

test "few positions are anchors, even with four letters" {
  gap = each(7, 14, 30, 100, 256)
  expect all_anchors(text(1, 30_000, 4), gap).count() < 30_000 * 23 / 10 / (gap + 1)
}
