// Why a document's passages cover just its shared bytes, and each has one of its own.

part of cover

spec fn precedes(passage: Passage, later: Passage) -> Bool {
  passage.start < later.start and passage.end() < later.end()
}

spec fn are_rising(passages: [Passage]) -> Bool {
  every j in 0..passages.size {
    every i in 0..j { precedes(passages[i], passages[j]) }
  }
}

// Whether no passage's neighbors meet.
spec fn are_apart(passages: [Passage]) -> Bool {
  every i in 2..passages.size { passages[i - 2].end() < passages[i].start }
}

spec fn is_inside(part: Passage, passages: [Passage]) -> Bool {
  any passage in passages { passage.start <= part.start and part.end() <= passage.end() }
}

// Counts the covered bytes before `end`.
spec fn count_covered(passages: [Passage], end: Int) -> Int {
  if end <= 0 {
    0
  } else {
    count_covered(passages, end - 1) + Int(is_covered(passages, end - 1))
  }
}

proof fn count_stretch(passages: [Passage], low: Int, high: Int, are_covered: Bool) {
  require 0 <= low <= high, every at in low..high { is_covered(passages, at) == are_covered }
  decreases high - low

  claim count_covered(passages, high)
    == count_covered(passages, low) + if are_covered { high - low } else { 0 }

  if low < high { count_stretch(passages, low, high - 1, are_covered) }
}

proof fn real_bytes_are_shared(corpus: Corpus, document: Int, passage: Passage, at: Int) {
  require corpus.is_real(document, passage), passage.has_byte(at)

  claim corpus.shares_byte(document, at)

  start = min(at, passage.end() - corpus.min_size)
  other_start = passage.other_start + start - passage.start
  prove corpus.has_copy(document, start, corpus.min_size, passage.other, other_start)
}

proof fn all_is_exact(corpus: Corpus, document: Int, found: Shared) {
  require are_enough(found.passages, corpus, document)
  require found.byte_count == count_covered(found.passages, corpus.documents[document].size)

  claim corpus.is_exact(document, found)

  size = corpus.documents[document].size
  prove every passage in found.passages {
    every at in 0..size {
      if passage.has_byte(at) { corpus.shares_byte(document, at) }
    }
  } by {
    real_bytes_are_shared(corpus, document, passage, at)
  }
}

// A passage's own bytes start where the one before it ends.
proof fn each_has_its_own(found: Shared) {
  spec passages = found.passages

  require are_rising(passages), are_apart(passages), every passage in passages { passage.size >= 1 }

  claim found.is_tidy()

  prove every i in 0..passages.size {
    any at in passages[i].start..passages[i].end() { is_only_in(passages, i, at) }
  } by {
    own = if i == 0 { passages[i].start } else { max(passages[i].start, passages[i - 1].end()) }
    prove passages[i].has_byte(own)
  }
}
