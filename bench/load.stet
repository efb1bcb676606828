// Times a caller's whole load on source code, an access log and DNA. Its arguments are each
// buffer's size in MB, and optionally the words to look for in the names of the jobs to run.
//
// Each job prints an answer that every correct version of the package would give.

import fingerprints { Hasher, Index, Searcher, find_repeats, longest_repeat }
import random
import /harness/buffers { Buffer }
import /harness/measuring { measure, print_row }
import /harness/repeats { windows_covered }

// Two ranges of the same size.
data Query { first: Size, second: Size, size: Size }

// Runs the jobs whose names have all of these words, and adds up their times.
type Runner { words: List<Text>, total: Duration = 0s }

fn Runner.run(edit self, job: Str, run: fn() -> Text) {
  if not @words.all(word => job.contains(word)) { return }
  (answer, cost) = measure(run)
  @total += cost.elapsed
  print_row(job, cost.elapsed, answer)
}

// Sizes are spread evenly over the magnitudes from 8 bytes to 4 MB. One query in four starts where
// the buffer has two copies of something.
fn queries_for(buffer: Buffer, count: Size) -> List<Query> {
  var rng = random.new(4)
  total = buffer.bytes.size
  List.filled_by(count, _ => {
    least = 8 << rng.below(19)
    size = min(least + rng.below(least), total / 2)
    if rng.below(4) == 0 and rng.choice(buffer.twins) is some((first, second)) {
      Query { first, second, size: min(size, total - second) }
    } else {
      Query { first: rng.below(total - size), second: rng.below(total - size), size }
    }
  })
}

fn time_index(edit runner: Runner, name: Str, index: Index, queries: [Query]) {
  runner.run("{name} fingerprint", () => {
    var sum: u64 = 0
    for query in queries {
      sum = sum +% index.fingerprint(query.first, query.first + query.size).hash
    }

    sum.hex(16)
  })

  runner.run("{name} join", () => {
    var sum: u64 = 0
    for query in queries {
      middle = query.first + query.size / 3
      left = index.fingerprint(query.first, middle)
      sum = sum +% left.join(index.fingerprint(middle, query.first + query.size)).hash
    }

    sum.hex(16)
  })

  (front, back) = (queries[..queries.size / 2], queries[queries.size / 2..])
  runner.run("{name} equal", () => "{front.count(q => index.equal(q.first, q.second, q.size))}")
  runner.run("{name} likely_equal", () => {
    "{back.count(q => index.likely_equal(q.first, q.second, q.size))}"
  })

  count = queries.size / 10
  runner.run(
    "{name} agreement",
    () => "{front[..count].sum(q => index.agreement(q.first, q.second))}",
  )
  runner.run("{name} likely_agreement", () => {
    "{back[..count].sum(q => index.likely_agreement(q.first, q.second))}"
  })
}

fn time_buffer(edit runner: Runner, name: Str, buffer: Buffer) {
  hasher = Hasher.new(1)
  bytes = buffer.bytes[..]
  for spacing in [1, 16, 256] {
    label = "{name} index/{spacing}:"
    var built: Index? = none
    runner.run("{label} build", () => {
      built = Index.new(hasher, bytes, spacing)
      ""
    })

    if built is some(index) {
      time_index(edit runner, label, index, queries_for(buffer, bytes.size / 20))
    }
  }

  for min_size in [32, 64, 1000] {
    runner.run("{name} repeats/{min_size}", () => {
      repeats = find_repeats(hasher, bytes, min_size)
      "{windows_covered(repeats, min_size)} windows (in {repeats.size} repeats)"
    })
  }

  runner.run("{name} repeats/longest", () => "{longest_repeat(hasher, bytes)?.size else 0}")
  runner.run("{name} search", () => {
    searcher = Searcher.new(hasher, buffer.patterns.map(pattern => pattern[..])) catch e {
      return "{e}"
    }

    matches = searcher.find_all(bytes)
    var sum: u64 = 0
    for found in matches { sum = sum *% 31 +% u64(found.start + found.pattern) }
    "{matches.size} matches, {sum.hex(16)}"
  })
}

fn main() -> u8 {
  args = Env.args()
  megabytes = args.first()?.to_int() else 0
  if megabytes < 1 {
    Log.line("usage: load MEGABYTES [WORD...]")
    return 2
  }

  size = megabytes * 1_000_000
  var runner = Runner { words: args[1..].map(word => "{word}") }
  time_buffer(edit runner, "source", buffers.source_code(size))
  time_buffer(edit runner, "log", buffers.access_log(size))
  time_buffer(edit runner, "dna", buffers.dna(size))
  print_row("total", runner.total)
  0
}
