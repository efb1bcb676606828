// Finds what versions of a file share when `min_size` is a large part of one, and fails if that
// takes too much time or memory, or if a passage is wrong.
//
// It prints the number of shared bytes and a digest of the passages, and logs the costs.

import fingerprints { Shared }
import random
import /harness/command { run_job }
import /harness/measuring { check_answer }
import /harness/pages { blank, scribble }
import /harness/passages { checked_shared, cut, summary, total_size }

// Two versions of a file, which differ in one byte.
fn versions(min_size: Size) -> List<Shared> {
  (size, changed) = (total_size / 2, 35_000_000)
  var rng = random.new(1), all = blank([0], total_size)
  scribble(edit rng, edit all[..size])
  for at in 0..size { all[size + at] = all[at] }
  all[size + changed] ^= 1
  found = checked_shared(cut(all, 2), min_size)
  parts = [(0, changed), (changed + 1, size - changed - 1)].filter(part => part.1 >= min_size)
  for one in found { check_answer(places(one) == parts, "the versions' passages") }
  found
}

fn places(found: Shared) -> List<(Int, Int)> {
  found.passages.map(passage => (Int(passage.start), Int(passage.size)))
}

fn thue_morse_letter(at: Size) -> u8 {
  if u64(at).count_ones() % 2 == 0 { 'a' } else { 'b' }
}

fn thue_morse_halves() -> List<Shared> {
  all = List.filled_by(total_size, at => thue_morse_letter(at))
  found = checked_shared(cut(all, 2), 24_000_000)
  check_answer(
    found.map(one => places(one)) == [[(0, 1 << 25)], [(331_648, 1 << 25)]],
    "the halves",
  )
  found
}

// Draws a file, a few versions of it, and a least size that's a large part of one.
fn drawn_versions(seed: u64) -> List<Shared> {
  var rng = random.new(seed), all = blank([0], total_size)
  count = [2, 2, 3, 10][rng.below(4)]
  size = total_size / count
  kind = ["random", "thue-morse", "sparse", "periodic"][rng.below(4)]
  match kind {
    "random" => scribble(edit rng, edit all[..size])
    "thue-morse" => {
      for at in 0..size { all[at] = thue_morse_letter(at) }
    }
    "sparse" => {
      for _ in 0..rng.between(2, 50) { all[rng.below(size)] = 1 }
    }
    else => {
      period = size / rng.between(2, 50)
      scribble(edit rng, edit all[..period])
      for at in period..size { all[at] = all[at - period] }
    }
  }

  for at in size..total_size { all[at] = all[at - size] }
  for _ in 0..rng.between(1, 3 * count) { all[rng.below(total_size)] ^= 2 }
  min_size = size / rng.between(2, 4 << rng.below(4))
  Log.line("{count} versions of {kind} bytes, at least {min_size}")
  checked_shared(cut(all, count), min_size)
}

fn run(words: [Str]) -> List<Shared>? {
  match words {
    ["versions", min_size] => versions(try min_size.to_int())
    ["thue-morse"] => thue_morse_halves()
    ["edited", seed] => drawn_versions(try seed.to_u64())
    else => none
  }
}

const usage = "long_sharing versions MIN_SIZE | thue-morse | edited SEED"

fn main() -> u8 { run_job(usage, words => summary(try run(words))) }
