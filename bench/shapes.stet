// Times every job on unusual buffers. Its one argument is their size in bytes.
//
// Each job prints a checksum that every correct version of the package would give.

import fingerprints { Hasher, Index, Searcher, find_repeats, longest_repeat }
import random
import /harness/measuring { measure, print_row }
import /harness/repeats { FalseRepeat, check_real }
import /harness/shapes { Shape }

type Checksum { value: u64 = 0 }

fn Checksum.add(edit self, n: Int) { @value = @value *% 1_000_003 +% u64(n) }

// Runs a job, and prints its time and the checksum of its answers.
fn print_checksum<E>(job: Str, run: fn(edit Checksum) fails E) fails E {
  var sum = Checksum {}
  (_, cost) = measure(() => run(edit sum))
  print_row(job, cost.elapsed, sum.value.hex(16))
}

// Half of the ranges are near an edge of the buffer, where whole vectors can't be read.
fn query(edit sum: Checksum, index: Index) {
  var rng = random.new(1)
  for _ in 0..10_000 {
    size = rng.below(min(2 << rng.below(23), index.bytes.size))
    starts = index.bytes.size - size + 1
    first = match rng.below(4) {
      0 => rng.below(min(300, starts))
      1 => starts - 1 - rng.below(min(300, starts))
      else => rng.below(starts)
    }

    second = rng.below(starts)
    sum.add(Int(index.fingerprint(first, first + size).hash))
    sum.add(Int(index.likely_equal(first, second, size)))
    sum.add(index.likely_agreement(first, second))
  }
}

// Which copies are reported may vary, so this checks them, and adds up the windows that they cover.
fn cover(edit sum: Checksum, hasher: Hasher, bytes: [u8], min_size: Size) {
  var reached = 0
  for repeat in find_repeats(hasher, bytes, min_size) {
    check_real(repeat, bytes)
    end = repeat.second + repeat.size - min_size + 1
    if repeat.size < min_size or end <= reached { fail FalseRepeat { repeat } }
    for start in max(reached, repeat.second)..end { sum.add(start) }
    reached = end
  }
}

fn search(edit sum: Checksum, hasher: Hasher, bytes: [u8], shortest: Size, longest: Size) {
  var rng = random.new(2)
  patterns = List.filled_by(
    6,
    _ => bytes[rng.below(bytes.size)..].first_items(rng.between(shortest, longest)),
  )
  Searcher.new(hasher, patterns).each_match(bytes, found => {
    for n in [found.start, found.end, found.pattern] { sum.add(n) }
  })
}

fn main() -> u8 {
  size = Env.args().first()?.to_int() else 0
  if size < 1 {
    Log.line("usage: shapes BYTES")
    return 2
  }

  hasher = Hasher.new(1)
  for shape in Shape.all {
    bytes = shape.bytes(size)
    print_checksum("{shape.name} index", (edit sum) => {
      for spacing in [1, 2, 16, 17, 100, 255, 256, 257, 4096] {
        query(edit sum, Index.new(hasher, bytes, spacing))
      }
    })

    print_checksum("{shape.name} repeats", (edit sum) => {
      for min_size in [1, 4, 11, 12, 19, 32, 47, 64, 130, 257, 1000, 5000, 300_000] {
        cover(edit sum, hasher, bytes, min_size)
      }
    })

    print_checksum(
      "{shape.name} longest",
      (edit sum) => sum.add(longest_repeat(hasher, bytes)?.size else 0),
    )
    print_checksum("{shape.name} search", (edit sum) => {
      for (shortest, longest) in [(1, 7), (2, 40), (16, 16), (100, 700)] {
        search(edit sum, hasher, bytes, shortest, longest)
      }
    })
  }

  0
}
