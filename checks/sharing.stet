// Finds what about 100 MB of documents share, and fails if that takes too much time or memory, or
// if a passage is wrong. A process only has one peak, so each job needs a run of its own.
//
// It prints the number of shared bytes and a digest of the passages, and logs the costs.

import codec
import fingerprints { Passage, Shared }
import random
import /harness/buffers
import /harness/command { run_job }
import /harness/measuring { check_answer }
import /harness/pages { blank, page_size, scribble }
import /harness/passages { checked_shared, cut, summary, total_size }

fn zeros_and_a_few() -> List<Shared> {
  (many, few) = (blank([0], 1_000_000), blank([0], 256))
  found = checked_shared([many[..], few[..]], 256)
  check_answer(found.map(one => Int(one.byte_count)) == [1_000_000, 256], "the counts")
  check_answer(3907 <= found[0].passages.size <= 7782 and found[1].passages.size == 1, "the lists")
  check_answer(found.all(one => one.passages.all(passage => passage.size == 256)), "the sizes")
  check_answer(
    checked_shared([many[..], few[..]], 257).all(one => one.byte_count == 0),
    "257 bytes",
  )
  found
}

// With `is_last_apart`, all of the other copies are in one group.
fn copies(count: Size, min_size: Size, is_last_apart: Bool) -> List<Shared> {
  size = total_size / count
  var all = blank([0], count * size)
  for k in 0..count {
    var rng = random.new(1)
    scribble(edit rng, edit all.chunk(k, size))
  }

  groups = List.filled_by(count, k => Int(k == count - 1))
  found = checked_shared(cut(all, count), min_size, if is_last_apart { groups } else { none })
  for document, one in found {
    check_answer(one.byte_count == size and one.passages.size == 1, "copy {document}")
    if is_last_apart and document < count - 1 {
      whole = Passage { start: 0, size, other: count - 1, other_start: 0 }
      check_answer(one.passages[0] == whole, "the passage of copy {document}")
    }
  }

  found
}

// Two page files, in which `min_size` of the fill either fits in every page, or in none.
fn page_files(fill: [u8], min_size: Size) -> List<Shared> {
  var rng = random.new(1), bytes = blank(fill, 12_200 * page_size)
  used = List.filled_by(12_200, _ => rng.between(200, 3000))
  for page, size in used { scribble(edit rng, edit bytes[page * page_size..][..size]) }
  found = checked_shared(cut(bytes, 2), min_size)
  for document, one in found {
    check_answer(min_size < page_size or one.passages.is_empty(), "a whole page is shared")
    if min_size >= page_size { continue }
    var is_covered = List.filled(bytes.size / 2, false)
    for passage in one.passages { is_covered[passage.start..][..passage.size].fill(true) }
    for page, size in used[6100 * document..][..6100] {
      check_answer(
        not is_covered[page * page_size..][size..page_size].has(false),
        "page {page}'s fill",
      )
    }
  }

  found
}

// Draws a fill, a size of page, a number of documents and a least size. The blank stretches are
// often about as long as that.
fn drawn_pages(seed: u64) -> List<Shared> {
  var rng = random.new(seed)
  (period, size) = (rng.between(1, 1 << rng.below(11)), 512 << rng.below(1 + rng.below(16)))
  var bytes = blank(rng.bytes(period), total_size)
  for start in 0..total_size - size by size {
    scribble(edit rng, edit bytes[start..][..rng.between(1, size >> rng.between(1, 6))])
  }

  count = [2, 2, 50, 100_000][rng.below(4)]
  min_size = if rng.below(2) == 0 { 256 } else { rng.between(256, min(size, total_size / count)) }
  Log.line("period {period}, pages of {size}, {count} documents, at least {min_size}")
  checked_shared(cut(bytes, count), min_size)
}

fn run(words: [Str]) -> List<Shared>? {
  numbers = words.filter_map(word => word.to_int())
  match words {
    ["zeros"] => zeros_and_a_few()
    ["copies", _, _] => copies(numbers[0], numbers[1], is_last_apart: false)
    ["grouped", _, _] => copies(numbers[0], numbers[1], is_last_apart: true)
    ["source", _, _] =>
      checked_shared(cut(buffers.source_code(total_size).bytes, numbers[0]), numbers[1])
    ["pages", hex, size] => page_files(try codec.from_hex(hex), try size.to_int())
    ["drawn", _] => drawn_pages(u64(numbers[0]))
    else => none
  }
}

const usage = "sharing zeros | drawn SEED | pages FILL_IN_HEX MIN_SIZE | "
  + "copies|grouped|source DOCUMENT_COUNT MIN_SIZE"

fn main() -> u8 { run_job(usage, words => summary(try run(words))) }
