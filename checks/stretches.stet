// Finds the repeats in one buffer that's little but blank stretches, and fails if that takes too
// much memory. A process only has one peak, so each job needs a run of its own, and its buffer is
// written in place.
//
// It prints an answer that every correct version of the package would give, and logs the costs.

import fingerprints { Hasher, find_repeats }
import random { Rng }
import /harness/command { run_job }
import /harness/pages { blank }
import /harness/repeats { checked_repeats }

const total_size = 100_000_000

// Counts the bytes that are in some repeat's later copy.
fn covered(bytes: [u8], min_size: Size) -> Text {
  var count = 0, reached = 0
  for repeat in checked_repeats(bytes, () => find_repeats(Hasher.new(7), bytes, min_size)) {
    count += repeat.second + repeat.size - max(reached, repeat.second)
    reached = repeat.second + repeat.size
  }

  "repeats of {min_size} cover {count} bytes"
}

// Writes as much of a part as fits, and returns where that ends.
fn write(edit bytes: [u8], at: Size, part: [u8]) -> Size {
  size = min(part.size, bytes.size - at)
  bytes[at..][..size].copy_from(part[..size])
  at + size
}

// Each record is a word and then `least` bytes of the fill, or up to 8 more.
fn records(fill: u8, least: Size) -> List<u8> {
  var bytes = blank([fill], total_size), at = 0, x = 1
  while at < bytes.size {
    x = 48_271 * x % 2_147_483_647
    at = write(edit bytes, at, "RECORD") + least + x % 9
  }

  bytes
}

// Runs of the fill that each end in the mark. The first is empty, and every `tread` runs they grow
// by a byte.
fn stairs(fill: u8, mark: [u8], tread: Size) -> List<u8> {
  var bytes = blank([fill], total_size), at = 0, count = 0
  while at < bytes.size {
    count += 1
    at = write(edit bytes, at, mark) + count / tread
  }

  bytes
}

// Most of the stretches are longer than a window, and some are shorter.
fn drawn_stairs(seed: u64) -> Text {
  var rng = random.new(seed)
  bytes = stairs(u8(rng.below(256)), rng.bytes(rng.between(1, 4)), rng.between(1, 3))
  covered(bytes, rng.between(2000, 5000))
}

type Sizes = nearly_equal | a_few | any_size | shrinking

// Returns the size of a stretch that's this many thousandths of the way through the buffer.
fn Sizes.draw(self, edit rng: Rng, usual: Size, spread: Size, thousandths: Size) -> Size {
  match self {
    :nearly_equal => usual + rng.below(spread)
    :a_few => usual + usual * rng.below(spread) / spread
    :any_size => rng.below(2 * usual)
    :shrinking => 2 * usual - usual * thousandths / 1000
  }
}

// Draws the stretches' fills and sizes, and the marks between them. A window has from half a
// stretch to dozens of them.
fn drawn(seed: u64) -> Text {
  var rng = random.new(seed), bytes = blank([0], total_size / 2)
  usual = rng.between(16, 32) << rng.below(1 + rng.below(16))
  period = if rng.below(2) == 0 { 1 } else { rng.between(1, min(1 << rng.below(11), usual / 4)) }
  fills = List.filled_by([1, 1, 1, 3][rng.below(4)], _ => blank(rng.bytes(period), 2 * usual))
  marks = List.filled_by(1 << rng.below(1 + rng.below(6)), _ => rng.bytes(rng.between(1, 8)))
  (sizes, spread) = (Sizes.all[rng.below(Sizes.all.size)], rng.between(2, 16))
  var at = 0
  while at < bytes.size {
    size = sizes.draw(edit rng, usual, spread, 1000 * at / bytes.size)
    at = write(edit bytes, at, marks[rng.below(marks.size)])
    at = write(edit bytes, at, fills[rng.below(fills.size)][..size])
  }

  min_size = max((rng.between(usual, 2 * usual) << rng.below(6)) / 2, 256)
  "{sizes.name} near {usual}, period {period}, {covered(bytes, min_size)}"
}

fn run(words: [Str]) -> Text? {
  match (words, words.filter_map(word => word.to_int())) {
    (["records", ..], [fill, least, min_size]) => covered(records(u8(fill), least), min_size)
    (["stairs", _], [min_size]) => covered(stairs(0, [1], 1), min_size)
    (["growing", _], [seed]) => drawn_stairs(u64(seed))
    (["drawn", _], [seed]) => drawn(u64(seed))
    else => none
  }
}

fn main() -> u8 {
  run_job(
    "stretches records FILL LEAST MIN_SIZE | stairs MIN_SIZE | growing SEED | drawn SEED",
    run,
  )
}
