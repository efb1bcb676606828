// Finds the longest repeat in one buffer that has a long one, with no minimum, and fails if that
// takes too much memory. A process only has one peak, so each job needs a run of its own, and its
// buffer is written in place.

import fingerprints { Hasher, Repeat, longest_repeat }
import random { Rng }
import ./measuring { measure }
import ./pages { blank }

data Differs { found: Repeat, expected: Repeat }

const total_size = 100_000_000

fn longest(bytes: [u8], min_size: Size) -> Repeat {
  found = measure(bytes, () => {
    [longest_repeat(Hasher.new(7), bytes, min_size) else panic("a repeat was planted")]
  })

  found[0]
}

// The answer has to be as long as the one that a minimum of 256 gives.
fn checked_longest(bytes: [u8]) -> Repeat {
  (found, expected) = (longest(bytes, 1), longest(bytes, 256))
  if found.size != expected.size { fail Differs { found, expected } }
  found
}

fn scribble(edit rng: Rng, edit bytes: [u8]) {
  for edit byte in bytes { byte = u8(rng.below(256)) }
}

fn scattered_sectors(count: Size, size: Size, distance: Size) -> Text {
  var rng = random.new(1), bytes = blank([0], total_size)
  scribble(edit rng, edit bytes)
  for k in 0..count { bytes[10_000_000 + k * distance..][..size].fill(0) }
  "{checked_longest(bytes).size} bytes"
}

fn two_copies() -> Text {
  var rng = random.new(1), bytes = blank([0], total_size)
  scribble(edit rng, edit bytes[..total_size / 2])
  for at in total_size / 2..total_size { bytes[at] = bytes[at - total_size / 2] }
  "{checked_longest(bytes)}"
}

fn run(job: Str, numbers: [Int]) -> Text? {
  match (job, numbers) {
    ("sectors", [count, size, distance]) => scattered_sectors(count, size, distance)
    ("copies", []) => two_copies()
    else => none
  }
}

fn main() -> u8 {
  words = Env.args().map(arg => "{arg}")
  answer = run(words.first() else "", words.filter_map(word => word.to_int())) else {
    Log.line("usage: longest sectors COUNT SIZE DISTANCE | copies")
    return 2
  }

  Console.print("{words.join(" ")}: {answer}")
  0
}
