// Indexes, searches and finds repeats and shared passages in a buffer of over 4 GiB, and prints
// answers that have positions past 2^32.
//
// The buffer is zeros, which take no memory until they're written, with a few passages of noise.

import fingerprints { Hasher, Index, Match, Searcher, find_repeats, find_shared, longest_repeat }
import random

const border = 1 << 32
const passage_size = 5000

// Without its first byte, the buffer agrees with the whole of it for over 4 GiB.
fn compare_with_tail(hasher: Hasher, bytes: [u8]) {
  (whole, tail) = (Index.new(hasher, bytes, 256), Index.new(hasher, bytes[1..], 5000))
  for at in [0, border + 1] {
    size = tail.bytes.size - at
    are_same = (
      whole.equal_across(tail, at + 1, at, size),
      tail.likely_equal_across(whole, at, at + 1, size),
    )
    agreements =
      (tail.agreement_across(whole, at, at + 1), whole.likely_agreement_across(tail, at + 1, at))
    Console.print("the tail from {at}: {are_same} {agreements}")
  }
}

fn main() {
  var rng = random.new(1), bytes = List.filled(border + 20_000_000, u8(0))
  passages = List.filled_by(3, _ => rng.bytes(passage_size).map(byte => byte | 1))

  // The copies are of a passage before the border, of one across it, and of one after it.
  firsts = [1000, border - 2000, border + 3_000_000]
  seconds = [border + 6_000_000, border + 9_000_000, border + 12_000_000]
  for k, passage in passages {
    for start in [firsts[k], seconds[k]] { bytes[start..start + passage_size].copy_from(passage) }
  }

  hasher = Hasher.new(1)
  for spacing in [256, 5000] {
    index = Index.new(hasher, bytes, spacing)
    for k, passage in passages {
      (first, second) = (firsts[k], seconds[k])
      is_right = [first, second].all(start => {
        index.fingerprint(start, start + passage_size) == hasher.fingerprint(passage)
      })

      agreements = (index.agreement(first, second), index.likely_agreement(first, second))
      Console.print("spacing {spacing}, passage {k}: {is_right} {agreements}")
    }

    whole = index.fingerprint(0, border + 1).join(index.fingerprint(border + 1, bytes.size))
    Console.print("spacing {spacing}, whole: {whole == hasher.fingerprint(bytes)}")
  }

  compare_with_tail(hasher, bytes)

  searcher = Searcher.new(hasher, passages.map(passage => passage[..]))
  matches = searcher.find_all(bytes)
  for found in matches { Console.print("pattern {found.pattern} is at {found.start}") }

  var visited = List<Match>()
  searcher.each_match(bytes, found => visited.push(found))
  Console.print("each_match visits the same: {visited == matches}")

  // Which zeros a repeat begins or ends with may vary, so this only says where it has each passage.
  repeats = find_repeats(hasher, bytes, 4096)
  for second in seconds {
    copies = repeats.filter(r => r.second <= second and second + passage_size <= r.second + r.size)
    Console.print("{second} is a copy of {copies.map(r => second - r.second + r.first)}")
  }

  // The small documents come after the border. Each passage has two copies, and either may be
  // named.
  documents = [bytes[..]] + passages.map(passage => passage[..])
  for document, found in find_shared(hasher, documents, 4096) {
    Console.print("document {document} shares {found.byte_count} bytes")
    for passage in found.passages {
      is_real = documents[passage.other][passage.other_start..].starts_with(
        documents[document][passage.start..][..passage.size]
      )
      Console.print("{passage.size} at {passage.start} are in document {passage.other}: {is_real}")
    }
  }

  // Without the first two passages, the zeros at the start go on past the border.
  for start in firsts[..2] { bytes[start..start + passage_size].fill(0) }
  if longest_repeat(hasher, bytes) is some(longest) { Console.print("the longest is {longest}") }
}
