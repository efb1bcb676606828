// Finds what about 100 MB of documents share, and fails if that takes too much time or memory, or
// if a passage is wrong. A process only has one peak, so each job needs a run of its own.
//
// It prints the number of shared bytes and a digest of the passages, and logs the costs.

import codec
import fingerprints { Hasher, Passage, Shared, find_shared }
import random { Rng }
import /harness/command { run_job }
import /harness/measuring {
  check_answer, check_memory, check_time, measure, megabytes, peak_memory,
}
import /harness/pages { blank, page_size, scribble }
import /harness/buffers

const total_size = 100_000_000

// This is 5 seconds on four cores.
const most_work = 20s

const passage_bytes = 32

fn checked_shared(documents: [[u8]], min_size: Size, groups: [Int]? = none) -> List<Shared> {
  (found, cost) = measure(() => find_shared(Hasher.new(7), documents, min_size, groups))
  (size, passage_count) = (documents.sum(bytes => bytes.size), found.sum(one => one.passages.size))
  used = megabytes(peak_memory() - size - passage_bytes * passage_count)
  Log.line(
    "{cost.elapsed.ms()} ms, {cost.work.ms()} ms of work, {used} MB, {passage_count} passages"
  )

  check_memory(used, megabytes(4 * size) + 20, "MB")
  if size > total_size / 2 { check_time("find_shared", cost.work, most_work) }
  for document, one in found {
    for passage in one.passages {
      is_apart = if groups is some(all) {
        all[passage.other] != all[document]
      } else {
        passage.other != document
      }

      check_answer(is_apart and passage.size >= min_size, "{passage} doesn't count")
      check_answer(
        is_whole(passage, documents[document], documents[passage.other]),
        "{passage} isn't whole",
      )
    }
  }

  found
}

fn is_whole(passage: Passage, own: [u8], other: [u8]) -> Bool {
  own[..passage.start].common_suffix(other[..passage.other_start]).is_empty()
    and own[passage.start..].common_prefix(other[passage.other_start..]).size == passage.size
}

fn cut(bytes: [u8], count: Size) -> List<[u8]> {
  List.filled_by(count, k => bytes[k * bytes.size / count..(k + 1) * bytes.size / count])
}

fn zeros_and_a_few() -> List<Shared> {
  (many, few) = (blank([0], 1_000_000), blank([0], 256))
  found = checked_shared([many[..], few[..]], 256)
  check_answer(found.map(one => Int(one.byte_count)) == [1_000_000, 256], "the counts")
  check_answer(3907 <= found[0].passages.size <= 7782 and found[1].passages.size == 1, "the lists")
  check_answer(found.all(one => one.passages.all(passage => passage.size == 256)), "the sizes")
  check_answer(
    checked_shared([many[..], few[..]], 257).all(one => one.byte_count == 0),
    "257 bytes",
  )
  found
}

// With `is_last_apart`, all of the other copies are in one group.
fn copies(count: Size, min_size: Size, is_last_apart: Bool) -> List<Shared> {
  size = total_size / count
  var all = blank([0], count * size)
  for k in 0..count {
    var rng = random.new(1)
    scribble(edit rng, edit all.chunk(k, size))
  }

  groups = List.filled_by(count, k => Int(k == count - 1))
  found = checked_shared(cut(all, count), min_size, if is_last_apart { groups } else { none })
  for document, one in found {
    check_answer(one.byte_count == size and one.passages.size == 1, "copy {document}")
    if is_last_apart and document < count - 1 {
      whole = Passage { start: 0, size, other: count - 1, other_start: 0 }
      check_answer(one.passages[0] == whole, "the passage of copy {document}")
    }
  }

  found
}

// Two page files, in which `min_size` of the fill either fits in every page, or in none.
fn page_files(fill: [u8], min_size: Size) -> List<Shared> {
  var rng = random.new(1), bytes = blank(fill, 12_200 * page_size)
  used = List.filled_by(12_200, _ => rng.between(200, 3000))
  for page, size in used { scribble(edit rng, edit bytes[page * page_size..][..size]) }
  found = checked_shared(cut(bytes, 2), min_size)
  for document, one in found {
    check_answer(min_size < page_size or one.passages.is_empty(), "a whole page is shared")
    if min_size >= page_size { continue }
    var is_covered = List.filled(bytes.size / 2, false)
    for passage in one.passages { is_covered[passage.start..][..passage.size].fill(true) }
    for page, size in used[6100 * document..][..6100] {
      check_answer(
        not is_covered[page * page_size..][size..page_size].has(false),
        "page {page}'s fill",
      )
    }
  }

  found
}

// Draws a fill, a size of page, a number of documents and a least size. The blank stretches are
// often about as long as that.
fn drawn_pages(seed: u64) -> List<Shared> {
  var rng = random.new(seed)
  (period, size) = (rng.between(1, 1 << rng.below(11)), 512 << rng.below(1 + rng.below(16)))
  var bytes = blank(rng.bytes(period), total_size)
  for start in 0..total_size - size by size {
    scribble(edit rng, edit bytes[start..][..rng.between(1, size >> rng.between(1, 6))])
  }

  count = [2, 2, 50, 100_000][rng.below(4)]
  min_size = if rng.below(2) == 0 { 256 } else { rng.between(256, min(size, total_size / count)) }
  Log.line("period {period}, pages of {size}, {count} documents, at least {min_size}")
  checked_shared(cut(bytes, count), min_size)
}

// Two versions of a file, which differ in one byte.
fn versions(min_size: Size) -> List<Shared> {
  (size, changed) = (total_size / 2, 35_000_000)
  var rng = random.new(1), all = blank([0], total_size)
  scribble(edit rng, edit all[..size])
  for at in 0..size { all[size + at] = all[at] }
  all[size + changed] ^= 1
  found = checked_shared(cut(all, 2), min_size)
  parts = [(0, changed), (changed + 1, size - changed - 1)].filter(part => part.1 >= min_size)
  for one in found { check_answer(places(one) == parts, "the versions' passages") }
  found
}

fn places(found: Shared) -> List<(Int, Int)> {
  found.passages.map(passage => (Int(passage.start), Int(passage.size)))
}

fn thue_morse_letter(at: Size) -> u8 {
  if u64(at).count_ones() % 2 == 0 { 'a' } else { 'b' }
}

fn thue_morse_halves() -> List<Shared> {
  all = List.filled_by(total_size, at => thue_morse_letter(at))
  found = checked_shared(cut(all, 2), 24_000_000)
  check_answer(
    found.map(one => places(one)) == [[(0, 1 << 25)], [(331_648, 1 << 25)]],
    "the halves",
  )
  found
}

// Draws a file, a few versions of it, and a least size that's a large part of one.
fn drawn_versions(seed: u64) -> List<Shared> {
  var rng = random.new(seed), all = blank([0], total_size)
  count = [2, 2, 3, 10][rng.below(4)]
  size = total_size / count
  kind = ["random", "thue-morse", "sparse", "periodic"][rng.below(4)]
  match kind {
    "random" => scribble(edit rng, edit all[..size])
    "thue-morse" => {
      for at in 0..size { all[at] = thue_morse_letter(at) }
    }
    "sparse" => {
      for _ in 0..rng.between(2, 50) { all[rng.below(size)] = 1 }
    }
    else => {
      period = size / rng.between(2, 50)
      scribble(edit rng, edit all[..period])
      for at in period..size { all[at] = all[at - period] }
    }
  }

  for at in size..total_size { all[at] = all[at - size] }
  for _ in 0..rng.between(1, 3 * count) { all[rng.below(total_size)] ^= 2 }
  min_size = size / rng.between(2, 4 << rng.below(4))
  Log.line("{count} versions of {kind} bytes, at least {min_size}")
  checked_shared(cut(all, count), min_size)
}

fn run(words: [Str]) -> List<Shared>? {
  numbers = words.filter_map(word => word.to_int())
  match words {
    ["zeros"] => zeros_and_a_few()
    ["copies", _, _] => copies(numbers[0], numbers[1], is_last_apart: false)
    ["grouped", _, _] => copies(numbers[0], numbers[1], is_last_apart: true)
    ["source", _, _] =>
      checked_shared(cut(buffers.source_code(total_size).bytes, numbers[0]), numbers[1])
    ["pages", hex, size] => page_files(try codec.from_hex(hex), try size.to_int())
    ["versions", _] => versions(numbers[0])
    ["thue-morse"] => thue_morse_halves()
    ["edited", _] => drawn_versions(u64(numbers[0]))
    ["drawn", _] => drawn_pages(u64(numbers[0]))
    else => none
  }
}

// Returns the number of shared bytes, and a digest of the passages.
fn summary(found: [Shared]) -> Text {
  hasher = Hasher.new(1)
  var all = hasher.fingerprint("")
  for one in found { all = all.join(hasher.fingerprint("{one}")) }
  "{found.sum(one => one.byte_count)} bytes (passages {all.hash})"
}

const usage = "sharing zeros | drawn SEED | pages FILL_IN_HEX MIN_SIZE | thue-morse | "
  + "versions MIN_SIZE | edited SEED | copies|grouped|source DOCUMENT_COUNT MIN_SIZE"

fn main() -> u8 { run_job(usage, words => summary(try run(words))) }
