// Finds the repeats in one buffer that's little but blank stretches, and fails if that takes too
// much memory. A process only has one peak, so each job needs a run of its own, and its buffer is
// written in place.
//
// It prints an answer that every correct version of the package would give, and logs the costs.

import fingerprints { Hasher, find_repeats }
import ./measuring { measure }
import ./pages { blank }

const total_size = 100_000_000

// Counts the bytes that are in some repeat's later copy.
fn covered(bytes: [u8], min_size: Size) -> Text {
  var count = 0, reached = 0
  for repeat in measure(bytes, () => find_repeats(Hasher.new(7), bytes, min_size)) {
    count += repeat.second + repeat.size - max(reached, repeat.second)
    reached = repeat.second + repeat.size
  }

  "repeats of {min_size} cover {count} bytes"
}

// Writes as much of a part as fits, and returns where that ends.
fn write(edit bytes: [u8], at: Size, part: [u8]) -> Size {
  size = min(part.size, bytes.size - at)
  bytes[at..][..size].copy_from(part[..size])
  at + size
}

// Each record is a word and then `least` bytes of the fill, or up to 8 more.
fn records(fill: u8, least: Size) -> List<u8> {
  var bytes = blank([fill], total_size), at = 0, x = 1
  while at < bytes.size {
    x = 48_271 * x % 2_147_483_647
    at = write(edit bytes, at, "RECORD") + least + x % 9
  }

  bytes
}

fn run(job: Str, numbers: [Int]) -> Text? {
  match (job, numbers) {
    ("records", [fill, least, min_size]) => covered(records(u8(fill), least), min_size)
    else => none
  }
}

fn main() -> u8 {
  words = Env.args().map(arg => "{arg}")
  answer = run(words.first() else "", words.filter_map(word => word.to_int())) else {
    Log.line("usage: stretches records FILL LEAST MIN_SIZE")
    return 2
  }

  Console.print("{words.join(" ")}: {answer}")
  0
}
