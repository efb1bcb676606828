// Turns the windows that a document shares into a short list of whole passages.
//
// A window is only followed if it has a byte that's still uncovered, first going forward and then
// going back. So each way reads the document at most once, however many windows there are.

import ./corpus { Corpus, Passage, Shared }

// Takes shared windows of the document, in order, which between them have all its shared bytes.
pub fn of(corpus: Corpus, document: Size, windows: [Passage]) -> Shared {
  passages = drop_needless(reach_back(corpus, document, reach_forward(corpus, document, windows)))
  Shared { byte_count: count_bytes(passages), passages }
}

fn reach_forward(corpus: Corpus, document: Size, windows: [Passage]) -> List<Passage> {
  var passages = List<Passage>()
  for window in windows {
    if passages.last() is some(last) and window.end() <= last.end() { continue }
    other = corpus.documents[window.other][window.other_start + window.size..]
    more = corpus.documents[document][window.end()..].common_prefix(other).size
    passages.push(Passage { ..window, size: window.size + more })
  }

  passages
}

// Each of the passages that it returns starts and ends after the one before.
fn reach_back(corpus: Corpus, document: Size, parts: [Passage]) -> List<Passage> {
  var passages = List<Passage>()
  for part in reverse parts {
    if passages.last() is some(last) and last.start <= part.start { continue }
    other = corpus.documents[part.other][..part.other_start]
    more = corpus.documents[document][..part.start].common_suffix(other).size
    passages.push(Passage {
      start: part.start - more,
      size: part.size + more,
      other: part.other,
      other_start: part.other_start - more,
    })
  }

  passages.reverse()
  passages
}

// Leaves out each passage whose neighbors meet.
fn drop_needless(passages: [Passage]) -> List<Passage> {
  var kept = List<Passage>()
  for passage in passages {
    while kept.size >= 2 and passage.start <= kept[kept.size - 2].end() { kept.pop() }
    kept.push(passage)
  }

  kept
}

fn count_bytes(passages: [Passage]) -> Size {
  var count: Size = 0, reached = 0
  for passage in passages {
    count += passage.end() - max(passage.start, reached)
    reached = passage.end()
  }

  count
}
