import random
import /tests/plain
import /tests/promises { check_shared }
import /tests/samples { cut_up, letters, patchwork }

// Gives `of` every copy of every shared window. Those of one window come in any order.
fn check_cover(seed: u64, bytes: [u8], min_size: Size) {
  (documents, groups) = cut_up(seed, bytes)
  var rng = random.new(seed)
  for document in 0..documents.size {
    var windows = plain.shared_windows(documents, groups, min_size, document)
      .map(((start, other, other_start)) => Passage { start, size: min_size, other, other_start })

    rng.shuffle(edit windows)
    windows.sort_by_int(window => window.start)
    found = of(Corpus { documents, groups, min_size }, document, windows)
    check_shared(found, documents, groups, min_size, document)
  }
}

test "two letters are covered, whichever copies are chosen" (seed: u64, bits: List<Bool>) {
  check_cover(seed, letters(bits), each(1, 3, 6))
}

test "copies of copies are covered, whichever copies are chosen" (seed: u64) {
  check_cover(seed, patchwork(seed, 200), each(4, 20))
}
