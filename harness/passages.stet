// Checks the passages that `find_shared` finds, and the time and memory that it takes.

import fingerprints { Hasher, Passage, Shared, find_shared }
import ./measuring { check_answer, check_memory, check_time, measure, megabytes, peak_memory }

// The size of all of a job's documents together.
pub const total_size = 100_000_000

// This is 5 seconds on four cores.
const most_work = 20s

const passage_bytes = 32

// Returns what the documents share, if each passage is right and the call kept to its limits, and
// logs its costs.
pub fn checked_shared(documents: [[u8]], min_size: Size, groups: [Int]? = none) -> List<Shared> {
  (found, cost) = measure(() => find_shared(Hasher.new(7), documents, min_size, groups))
  (size, passage_count) = (documents.sum(bytes => bytes.size), found.sum(one => one.passages.size))
  used = megabytes(peak_memory() - size - passage_bytes * passage_count)
  Log.line(
    "{cost.elapsed.ms()} ms, {cost.work.ms()} ms of work, {used} MB, {passage_count} passages"
  )

  check_memory(used, megabytes(4 * size) + 20, "MB")
  if size > total_size / 2 { check_time("find_shared", cost.work, most_work) }
  for document, one in found {
    for passage in one.passages {
      is_apart = if groups is some(all) {
        all[passage.other] != all[document]
      } else {
        passage.other != document
      }

      check_answer(is_apart and passage.size >= min_size, "{passage} doesn't count")
      check_answer(
        is_whole(passage, documents[document], documents[passage.other]),
        "{passage} isn't whole",
      )
    }
  }

  found
}

fn is_whole(passage: Passage, own: [u8], other: [u8]) -> Bool {
  own[..passage.start].common_suffix(other[..passage.other_start]).is_empty()
    and own[passage.start..].common_prefix(other[passage.other_start..]).size == passage.size
}

// Cuts bytes into documents of about the same size.
pub fn cut(bytes: [u8], count: Size) -> List<[u8]> {
  List.filled_by(count, k => bytes[k * bytes.size / count..(k + 1) * bytes.size / count])
}

// Returns the number of shared bytes, and a digest of the passages.
pub fn summary(found: [Shared]) -> Text {
  hasher = Hasher.new(1)
  var all = hasher.fingerprint("")
  for one in found { all = all.join(hasher.fingerprint("{one}")) }
  "{found.sum(one => one.byte_count)} bytes (passages {all.hash})"
}
