// Finds what each document shares with the documents of other groups.

import parallel
import ./blocks { Blocks, Twins }
import ./corpus { Corpus, Shared }
import ./cover
import ./hasher { Hasher }
import ./twins

// The package's function of this name says what it returns.
pub fn find_shared(hasher: Hasher, corpus: Corpus) -> List<Shared> {
  blocks = Blocks.new(corpus)
  found = twins.find(hasher, blocks)
  parallel.filled_by(corpus.documents.size, document => shared_by(blocks, found, document))
}

fn shared_by(blocks: Blocks, found: [Twins], document: Size) -> Shared {
  low = found.partition_point(pair => pair.at < blocks.start_of(document))
  high = found.partition_point(pair => pair.at < blocks.start_of(document + 1))
  cover.of(blocks.corpus, document, found[low..high].map(pair => blocks.passage_of(pair)))
}
