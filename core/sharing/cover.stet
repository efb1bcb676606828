// Turns the windows that a document shares into a short list of whole passages.
//
// A window is only followed if it has a byte that's still uncovered, first going forward and then
// going back. So each way reads the document at most once, however many windows there are.

part proofs/cover

import ./corpus { Corpus, Passage, Shared, is_covered, is_only_in }

// Whether these are shared windows of the document, in order, that have all of its shared bytes.
pub spec fn are_enough(windows: [Passage], corpus: Corpus, document: Int) -> Bool {
  0 <= document < corpus.documents.size
    and (every window in windows { corpus.is_real(document, window) })
    and (every j in 0..windows.size {
      every i in 0..j { windows[i].start <= windows[j].start }
    })
    and every at in 0..corpus.documents[document].size {
      if corpus.shares_byte(document, at) { is_covered(windows, at) }
    }
}

pub fn of(corpus: Corpus, document: Size, windows: [Passage]) -> Shared {
  proved require are_enough(windows, corpus, document)

  claim corpus.are_whole(document, result.passages)
    and corpus.is_exact(document, result)
    and result.is_tidy()

  passages = drop_needless(reach_back(corpus, document, reach_forward(corpus, document, windows)))
  found = Shared {
    byte_count: count_bytes(passages, proof_only(corpus.documents[document].size)),
    passages,
  }

  proof all_is_exact(corpus, document, found)
  proof each_has_its_own(found)
  found
}

fn reach_forward(corpus: Corpus, document: Size, windows: [Passage]) -> List<Passage> {
  proved require are_enough(windows, corpus, document)

  claim are_enough(result, corpus, document)
  claim every part in result { corpus.reaches_forward(document, part) }
  claim every j in 0..result.size {
    every i in 0..j { result[i].end() < result[j].end() }
  }

  var passages = List<Passage>()
  for done, window in windows {
    invariant every part in passages {
      every i in done..windows.size { part.start <= windows[i].start }
    }

    invariant every i in 0..done { is_inside(windows[i], passages) }

    if passages.last() is some(last) and window.end() <= last.end() { continue }
    other = corpus.documents[window.other][window.other_start + window.size..]
    more = corpus.documents[document][window.end()..].common_prefix(other).size
    passages.push(Passage { ..window, size: window.size + more })
  }

  passages
}

fn reach_back(corpus: Corpus, document: Size, parts: [Passage]) -> List<Passage> {
  proved require are_enough(parts, corpus, document)
  proved require every part in parts { corpus.reaches_forward(document, part) }
  proved require every j in 0..parts.size {
    every i in 0..j { parts[i].end() < parts[j].end() }
  }

  claim are_enough(result, corpus, document) and are_rising(result)
  claim every passage in result {
    corpus.reaches_back(document, passage) and corpus.reaches_forward(document, passage)
  }

  var passages = List<Passage>()
  for left, part in reverse parts {
    invariant every passage in passages {
      every i in 0..left { parts[i].end() < passage.end() }
    }

    invariant every i in left..parts.size { is_inside(parts[i], passages) }

    if passages.last() is some(last) and last.start <= part.start { continue }
    other = corpus.documents[part.other][..part.other_start]
    more = corpus.documents[document][..part.start].common_suffix(other).size
    passages.push(Passage {
      start: part.start - more,
      size: part.size + more,
      other: part.other,
      other_start: part.other_start - more,
    })
  }

  passages.reverse()
  passages
}

// Leaves out each passage whose neighbors meet.
fn drop_needless(passages: [Passage]) -> List<Passage> {
  proved require are_rising(passages)

  claim every passage in result { passages.has(passage) }
  claim every at: Int {
    if is_covered(passages, at) { is_covered(result, at) }
  }

  claim are_rising(result) and are_apart(result)

  var kept = List<Passage>()
  for done, passage in passages {
    invariant are_rising(kept) and are_apart(kept)
    invariant every earlier in kept { passages[..done].has(earlier) }

    // A passage is only dropped if the one before it and the new one have all of its bytes.
    invariant every at: Int {
      if is_covered(passages[..done], at) { is_covered(kept, at) }
    }

    while kept.size >= 2 and passage.start <= kept[kept.size - 2].end() { kept.pop() }

    kept.push(passage)
  }

  kept
}

// `size` is the document's.
fn count_bytes(passages: [Passage], size: ProofOnly<Size>) -> Size {
  proved require are_rising(passages) and every passage in passages { passage.end() <= size }

  claim result == count_covered(passages, size)

  var count: Size = 0, reached = 0
  for done, passage in passages {
    invariant reached == if done == 0 { 0 } else { passages[done - 1].end() }
    invariant count == count_covered(passages, reached)

    proof count_stretch(passages, reached, max(passage.start, reached), false)
    proof count_stretch(passages, max(passage.start, reached), passage.end(), true)
    count += passage.end() - max(passage.start, reached)
    reached = passage.end()
  }

  count
}
