// Finds what each document shares with the documents of other groups.

part proofs/sharing

import parallel
import ../hasher { Hasher }
import ./blocks { Blocks, Twins, position_is_found, share_a_block }
import ./corpus { Corpus, Passage, Shared, is_covered }
import ./cover
import ./twins

// The package's function of this name says what it returns.
pub fn find_shared(hasher: Hasher, corpus: Corpus) -> List<Shared> {
  claim result.size == corpus.documents.size
  claim every document, found in result { is_right(corpus, document, found) }

  blocks = Blocks.new(corpus)
  found = twins.find(hasher, blocks)
  parallel.filled_by(corpus.documents.size, document => shared_by(blocks, found, document))
}

spec fn is_right(corpus: Corpus, document: Int, found: Shared) -> Bool {
  corpus.are_whole(document, found.passages)
    and corpus.is_exact(document, found)
    and found.is_tidy()
}

fn shared_by(blocks: Blocks, found: [Twins], document: Size) -> Shared {
  proved require twins.are_enough(found, blocks) and document < blocks.corpus.documents.size

  claim is_right(blocks.corpus, document, result)

  (start, end) = (blocks.start_of(document), blocks.start_of(document + 1))
  low = found.partition_point(pair => pair.at < start)
  high = found.partition_point(pair => pair.at < end)
  windows = found[low..high].map(pair => blocks.passage_of(pair))
  proof windows_are_enough(blocks, found, document, low, windows)
  cover.of(blocks.corpus, document, windows)
}
