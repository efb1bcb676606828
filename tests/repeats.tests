import fingerprints { Hasher, Repeat, find_repeats, longest_repeat }
import sim
import tasks
import ./plain
import ./promises { check_repeats }
import ./samples { each_hasher, letters, noise, patchwork }

fn check_find_repeats(hasher: Hasher, bytes: [u8], longest: [Int], min_size: Size) {
  check_repeats(find_repeats(hasher, bytes, min_size), bytes, longest, min_size)
}

// Returns noise in which no byte is 128 or more, so that a fence differs from all of it.
fn low_noise(size: Size) -> List<u8> { noise(1, size).map(byte => byte % 128) }

// Copies a passage of low noise, and puts a fence at each end so that the copies agree no further.
fn plant_fenced(edit bytes: [u8], repeat: Repeat) {
  for i in 0..repeat.size { bytes[repeat.second + i] = bytes[repeat.first + i] }
  bytes[repeat.second - 1] = 255
  bytes[repeat.second + repeat.size] = 255
}

test "each later copy is reported with an earlier one" {
  expect find_repeats(each_hasher(), "one fish, two fish; red fish", 4)
    == [Repeat { first: 3, second: 13, size: 5 }, Repeat { first: 3, second: 23, size: 5 }]
}

test "a run of one byte is a single repeat that overlaps itself" {
  expect find_repeats(each_hasher(), List.filled(3000, u8(0)), each(1, 14, 15, 2999))
    == [Repeat { first: 0, second: 1, size: 2999 }]
}

test "a long run after a short one isn't reported in many pieces" {
  unit = each("0", "abc")
  min_size = each(6, 30)
  text = "{unit.repeat(min_size / unit.size)}|{unit.repeat(3000)}"
  expect find_repeats(Hasher.new(1), text, min_size).size < 10
}

test "there may be no repeats" {
  hasher = Hasher.new(1)
  expect find_repeats(hasher, "", 1) == []
  expect find_repeats(hasher, "aaaa", each(4, 5, 1 << 56)) == []
  expect find_repeats(hasher, noise(1, 5000), each(6, 50)) == []
}

test "a least size of 0 is the caller's bug" {
  sim.allow_panics(2)
  (hasher, min_size) = (Hasher.new(7), "".size)  // The compiler would refuse a plain 0.
  expect tasks.isolated(() => find_repeats(hasher, "abab", min_size)) fails tasks.StopReport { .. }
  expect tasks.isolated(() => longest_repeat(hasher, "abab", min_size)) fails tasks.StopReport {
    ..,
  }
}

test "a single byte that occurs twice is a repeat" {
  (hasher, distinct) = (Hasher.new(7), List.filled_by(256, byte => u8(byte)))
  expect find_repeats(hasher, distinct, 1) == [] and longest_repeat(hasher, distinct, 1) is none

  (bytes, only) = (distinct + [7], Repeat { first: 7, second: 256, size: 1 })
  expect find_repeats(hasher, bytes, 1) == [only] and longest_repeat(hasher, bytes, 1) == only
  expect find_repeats(hasher, bytes, 2) == [] and longest_repeat(hasher, bytes, 2) is none
}

test "a repeat of exactly the least size is found at every alignment" {
  size = each(15, 16, 17)
  for first in 1..=10 {
    for second in 1020..1030 {
      var bytes = low_noise(1100)
      plant_fenced(edit bytes, Repeat { first, second, size })
      expect find_repeats(Hasher.new(1), bytes, size) == [Repeat { first, second, size }]
      expect find_repeats(Hasher.new(1), bytes, size + 1) == []
    }
  }
}

// Windows of these sizes have wide gaps between their anchors, and the last is long enough to be
// compared by an index.
test "a long repeat of exactly the least size is found at every alignment" {
  size = each(382, 383, 384, 2100, 5200)
  noisy = low_noise(2 * size + 300)
  for second in size + 10..size + 145 {
    var bytes = copy noisy
    plant_fenced(edit bytes, Repeat { first: 1, second, size })
    expect find_repeats(Hasher.new(1), bytes, size) == [Repeat { first: 1, second, size }]
  }
}

test "short repeats agree with the plain version" (bits: List<Bool>) {
  bytes = letters(bits)
  check_find_repeats(each_hasher(), bytes, plain.longest_earlier(bytes), each(1, 2, 5))
}

test "copies of copies agree with the plain version" (seed: u64, size: u8) {
  bytes = patchwork(seed, 300 + Int(size))
  longest = plain.longest_earlier(bytes)
  hasher = each_hasher()
  for min_size in [3, 14, 15, 16, 23, 40, 101] {
    check_find_repeats(hasher, bytes, longest, min_size)
  }
}

test "long copies of overlapping parts agree with the plain version" {
  part = patchwork(1, 1200)
  bytes = part + part[500..] + part[..700] + part[300..]
  longest = plain.longest_earlier(bytes)
  for min_size in [10, 30, 400, 700] { check_find_repeats(Hasher.new(1), bytes, longest, min_size) }
}

test "the seed doesn't change which copies are reported" (seed: u64) {
  bytes = patchwork(seed, 3000)
  min_size = each(5, 30)
  expect find_repeats(Hasher.new(seed), bytes, min_size)
    == find_repeats(Hasher.new(1), bytes, min_size)
}

fn check_longest(hasher: Hasher, bytes: [u8]) {
  expected = plain.longest_earlier(bytes).max() else 0
  expect longest_repeat(hasher, bytes, expected + 1) is none
  if expected == 0 { return }
  for min_size in [1, expected] {
    repeat = longest_repeat(hasher, bytes, min_size) else panic("a repeat was missed")
    expect repeat.size == expected and repeat.first < repeat.second
    expect plain.agreement(bytes, repeat.first, repeat.second) == expected
  }
}

test "the longest repeat may overlap itself, or not exist" {
  hasher = each_hasher()
  expect longest_repeat(hasher, "banana") == Repeat { first: 1, second: 3, size: 3 }
  expect longest_repeat(hasher, "aa") == Repeat { first: 0, second: 1, size: 1 }
  expect longest_repeat(hasher, each("", "a", "abc")) is none
}

test "the longest repeat of a short text agrees with the plain version" (bits: List<Bool>) {
  check_longest(each_hasher(), letters(bits))
}

test "the longest of many copies agrees with the plain version" (seed: u64, size: u8) {
  check_longest(each_hasher(), patchwork(seed, 300 + Int(size)))
}

test "the longest repeat is found among runs that each beat the last" {
  var bytes = List<u8>()
  for size in 60..90 {
    bytes.grow_by(size, 0)
    bytes.push(u8(size))
  }

  check_longest(Hasher.new(1), bytes)
}

// The search begins with the first 16th of the buffer, and of that.
test "the longest repeat is found wherever it is in a larger buffer" {
  first = each(5, 100, 2000)
  second = first + each(3, 20, 450, 6000)
  var bytes = noise(1, 9000)
  for i in 0..40 { bytes[second + i] = bytes[first + i] }
  size = plain.agreement(bytes, first, second)
  expect longest_repeat(Hasher.new(1), bytes) == Repeat { first, second, size }
}

test "the longest repeat is found whether or not it's a blank stretch after packed data" {
  var bytes = noise(1, 20_000).map(byte => byte | 1)
  run = each(200, 290, 3000)
  bytes[16_384..][..run].fill(0)
  for i in 0..300 { bytes[9000 + i] = bytes[5000 + i] }
  size = max(run - 1, plain.agreement(bytes, 5000, 9000))
  expect longest_repeat(Hasher.new(1), bytes)?.size == size
}

// Long repeats are sought first, in a way that depends on what the first 16th has.
test "the longest repeat is found on either side of 256 bytes, whatever the buffer begins with" {
  (early, late) = (each(20, 191, 192, 255, 256), each(30, 191, 192, 254, 255, 256, 257))
  var bytes = low_noise(10_000)
  plant_fenced(edit bytes, Repeat { first: 1, second: 300, size: early })
  plant_fenced(edit bytes, Repeat { first: 2000, second: 7000, size: late })

  size = max(early, late)
  for min_size in [1, 100, 192, 255, 256] {
    expect longest_repeat(Hasher.new(1), bytes, min_size)?.size
      == if size >= min_size { size } else { none }
  }
}

test "the longest repeat is found among blank records that are all nearly long" {
  var bytes = List<u8>()
  for k in 0..1000 {
    bytes.extend(k.zero_pad(3))
    bytes.grow_by(200, 0)
  }

  (min_size, expected) =
    each((1, some(202)), (192, some(202)), (202, some(202)), (203, none), (256, none))
  expect longest_repeat(Hasher.new(7), bytes, min_size)?.size == expected
}
