// A real region is larger than any test's buffer, so these use small ones. Most repeats then come
// from another region, and many cross from one to the next. Many also have little room, so that
// their anchors are thinned.

import sim
import /tests/plain
import /tests/promises { check_repeats }
import /tests/samples { each_hasher, letters, pages, patchwork }

const plenty = 1 << 18

fn find_in_room(
  hasher: Hasher,
  bytes: [u8],
  min_size: Size,
  region_size: Size,
  room: Size,
) -> List<Repeat> {
  budget = Budget { ..Budget.usual(bytes.size, min_size), room }
  find_in_regions(hasher, bytes, min_size, budget, region_size)
}

test "two letters in small regions agree with the plain version" (bits: List<Bool>) {
  bytes = letters(bits)
  min_size = each(1, 3, 12)
  repeats = find_in_room(each_hasher(), bytes, min_size, each(1, 5), each(plenty, 2))
  check_repeats(repeats, bytes, plain.longest_earlier(bytes), min_size)
}

test "copies of copies in small regions agree with the plain version" (seed: u64, size: u8) {
  bytes = patchwork(seed, 400)
  longest = plain.longest_earlier(bytes)
  hasher = each_hasher()
  for min_size in [3, 11, 12, 20, 32, 64] {
    repeats = find_in_room(hasher, bytes, min_size, 10 + Int(size), plenty)
    check_repeats(repeats, bytes, longest, min_size)
  }
}

test "copies of copies agree with the plain version when anchors are thinned" (seed: u64) {
  (bytes, min_size) = (patchwork(seed, 300), sim.one_of([3, 12, 20, 32, 64]))
  repeats = find_in_room(each_hasher(), bytes, min_size, 70, 30)
  check_repeats(repeats, bytes, plain.longest_earlier(bytes), min_size)
}

// These take several rounds, as the first one's anchors hold only part of each window.
test "long passages that almost repeat agree with the plain version" (seed: u64, edits: [u16; 6]) {
  var bytes = patchwork(seed, 450).repeat(5)
  for at in edits { bytes[Int(at) % bytes.size] ^= 1 }
  longest = plain.longest_earlier(bytes)
  room = each(plenty, 10)
  for min_size in [130, 260, 520] {
    repeats = find_in_room(Hasher.new(seed), bytes, min_size, 300, room)
    check_repeats(repeats, bytes, longest, min_size)
  }
}

test "blank pages agree with the plain version, however little room there is" (
  seed: u64,
  room: u8,
) {
  bytes = pages(seed)
  min_size = sim.one_of([60, 140, 270])
  repeats = find_in_room(Hasher.new(seed), bytes, min_size, 200, room)
  check_repeats(repeats, bytes, plain.longest_earlier(bytes), min_size)
  expect repeats == find_in_room(Hasher.new(1), bytes, min_size, 200, room)
}

test "nearly long repeats agree with the plain version" (seed: u64, edits: [u16; 4]) {
  var bytes = if each(true, false) { patchwork(seed, 300).repeat(4) } else { pages(seed).repeat(2) }
  for at in edits { bytes[Int(at) % bytes.size] ^= 1 }
  (min_size, room) = (budget.nearly_long_size + Sim.below(64), sim.one_of([plenty, 10]))
  nearly_long = Budget { ..Budget.nearly_long(bytes.size), room }
  repeats = find_in_regions(Hasher.new(seed), bytes, min_size, nearly_long, 300)
  check_repeats(repeats, bytes, plain.longest_earlier(bytes), min_size)
}

test "a run that crosses many regions is a single repeat" {
  expect find_in_room(Hasher.new(1), List.filled(1000, u8(0)), each(1, 32), 50, plenty)
    == [Repeat { first: 0, second: 1, size: 999 }]
}

test "a long run isn't reported in many pieces if a short one came in an earlier region" {
  unit = each("0", "abc", "a longer unit")
  min_size = each(6, 30, 100)
  text = "{unit.repeat((min_size + each(0, 20)) / unit.size)}|{unit.repeat(3000 / unit.size)}"
  expect find_in_room(Hasher.new(1), text, min_size, 100, plenty).size < 10
}

test "a region's offsets fit beside the positions of any buffer" {
  for bit in 0..=56 {
    size = region_size_for(1 << bit, 1 << bit)
    expect 2 * size <= 1 << 32 and i128(2 * size) << (bit + 1) <= 1 << 64
  }
}
