// Finds the repeats in one buffer that's mostly blank, and fails if that takes too much memory. A
// process only has one peak, so each job needs a run of its own.
//
// It prints an answer that every correct version of the package would give, and logs the costs.

import codec
import fingerprints { Hasher, Repeat, find_repeats, longest_repeat }
import random { Rng }
import /harness/pages { page_file, page_size, scribble }
import /harness/repeats { checked_repeats, windows_covered }

// In a file that's filled with zeros, copies a page and the blank stretch before it.
fn copy_a_page(edit rng: Rng, edit bytes: [u8]) {
  for (page, used) in [(4, 1000), (8999, 2000)] {
    edit these = bytes[page * page_size..][..page_size]
    these.fill(0)
    these[..used].copy_from(rng.bytes(used))
    these[used - 1] |= 1
  }

  page = copy bytes[5 * page_size..][..page_size]
  bytes[9000 * page_size..][..page_size].copy_from(page)
  bytes[9001 * page_size] = ~bytes[6 * page_size]
}

fn all_repeats(bytes: [u8], min_size: Size) -> Text {
  repeats = checked_repeats(bytes, () => find_repeats(Hasher.new(1), bytes, min_size))
  "{windows_covered(repeats, min_size)} windows"
}

fn longest(bytes: [u8]) -> Repeat {
  checked_repeats(bytes, () => [
    longest_repeat(Hasher.new(1), bytes) else panic("a blank repeats"),
  ])[0]
}

// Draws a fill, a size of page and a job. The blank stretches are mostly a little too short to
// repeat, or far too short.
fn drawn_job(seed: u64) -> Text {
  var rng = random.new(seed)
  (period, size) = (rng.between(1, 1 << rng.below(7)), 256 << rng.below(1 + rng.below(16)))
  var bytes = page_file(edit rng, rng.bytes(period), 50_000_000 / size, size)
  name = "period {period}, pages of {size}"
  if rng.below(4) == 0 { return "{name}, longest: {longest(bytes).size} bytes" }
  min_size = match rng.below(4) {
    0 => rng.between(size, bytes.size / 2)
    else => max(rng.between(size / 2, size + size / 4), 256)
  }

  "{name}, {min_size}: {all_repeats(bytes, min_size)}"
}

fn usage() -> u8 {
  Log.line("usage: image_repeats SEED | FILL_IN_HEX PAGES MIN_SIZE|longest|copied|packed")
  2
}

fn main() -> u8 {
  args = Env.args()
  if args is [seed] {
    Console.print(drawn_job(seed.to_u64() else return usage()))
    return 0
  }

  [hex, count, job] = args else return usage()
  fill = codec.from_hex("{hex}") else return usage()
  var rng = random.new(1), bytes = page_file(edit rng, fill, count.to_int() else return usage())
  answer = if job == "copied" {
    copy_a_page(edit rng, edit bytes)
    "{longest(bytes)}"
  } else if job == "longest" or job == "packed" {
    // The start of a flash dump is often compressed, and has nothing blank.
    if job == "packed" { scribble(edit rng, edit bytes[..bytes.size / 4]) }
    "{longest(bytes).size} bytes"
  } else {
    all_repeats(bytes, job.to_int() else return usage())
  }

  Console.print("{hex} {count} {job}: {answer}")
  0
}
