// Why the ends of a document's blocks have all of its shared bytes.

part of sharing

// Whether the windows are those of the twins from number `low` on, which are all of a document's.
spec fn are_windows_of(
  blocks: Blocks,
  found: [Twins],
  document: Int,
  low: Int,
  windows: [Passage],
) -> Bool {
  0 <= document < blocks.corpus.documents.size
    and 0 <= low <= found.size - windows.size
    and (every i, pair in found {
      (low <= i < low + windows.size)
        == (blocks.first_of(document) <= pair.at < blocks.first_of(document + 1))
    })
    and every i, window in windows { blocks.is_passage_of(found[low + i], window) }
}

proof fn windows_are_enough(
  blocks: Blocks,
  found: [Twins],
  document: Int,
  low: Int,
  windows: [Passage],
) {
  spec corpus = blocks.corpus

  require twins.are_enough(found, blocks), are_windows_of(blocks, found, document, low, windows)

  claim cover.are_enough(windows, corpus, document)

  prove every i, window in windows {
    blocks.document(found[low + i].at) == document and corpus.is_real(document, window)
  }

  prove every start in 0..corpus.documents[document].size {
    every at in start..start + corpus.min_size {
      if corpus.shares_window(document, start) { is_covered(windows, at) }
    }
  } by {
    prove every other in 0..corpus.documents.size {
      every other_start in 0..corpus.documents[other].size {
        if corpus.has_copy(document, start, corpus.min_size, other, other_start) {
          is_covered(windows, at)
        }
      }
    } by {
      copy_is_covered(blocks, found, document, low, windows, start, other, other_start, at)
    }
  }
}

// A shared window is between two that were found in its block, and those overlap.
proof fn copy_is_covered(
  blocks: Blocks,
  found: [Twins],
  document: Int,
  low: Int,
  windows: [Passage],
  start: Int,
  other: Int,
  other_start: Int,
  byte: Int,
) {
  spec (size, width) = (blocks.corpus.min_size, blocks.width)

  require twins.are_enough(found, blocks), are_windows_of(blocks, found, document, low, windows)
  require blocks.corpus.has_copy(document, start, size, other, other_start),
    start <= byte < start + size

  claim is_covered(windows, byte)

  position_is_found(blocks, other, other_start)
  pair = Twins {
    at: blocks.first_of(document) + start,
    other: blocks.first_of(other) + other_start,
  }

  prove every i, first in found {
    every j, last in found {
      if first.at <= pair.at <= last.at
          and first.at / width == pair.at / width
          and last.at / width == pair.at / width {
        is_covered(windows, byte)
      }
    }
  } by {
    share_a_block(blocks, first.at, last.at)
    prove windows[i - low].has_byte(byte) or windows[j - low].has_byte(byte)
  }
}
