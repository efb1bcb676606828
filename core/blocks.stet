// Gives each window of each document a position, so that one number stands for it.
//
// The positions come in blocks, and each document starts a new one. A block is so short that its
// first and last windows overlap, so any two of its windows have all the bytes of those between.

import ./bits { Bits }
import ./blanks
import ./corpus { Corpus, Passage }

pub type Blocks {
  pub readonly corpus: Corpus,
  pub readonly width: Size where it >= 1,  // The number of positions in a block
  starts: List<Size>,                      // Each document's first position, and then the end
  owners: List<Size>,                      // Each block's document
}

// An offset in a block has to fit in a u32.
const widest = 1 << 31

pub fn Blocks.new(corpus: Corpus) -> Blocks {
  width = (corpus.min_size / 2).clamp(1, widest)
  var starts: List<Size> = [0], owners = List<Size>()
  for document in 0..corpus.documents.size {
    owners.grow_by(corpus.window_count(document).ceil_div(width), document)
    starts.push(owners.size * width)
  }

  Blocks { corpus, width, starts, owners }
}

pub fn Blocks.count(self) -> Size { @owners.size }

// Returns the first position of a document, or of what would come after the last one.
pub inline fn Blocks.start_of(self, document: Size) -> Size { @starts[document] }

pub inline fn Blocks.document_at(self, at: Size) -> Size { @owners[at / @width] }

// Returns where the window at a position starts in its document.
pub inline fn Blocks.offset_at(self, at: Size) -> Size { at - @starts[@document_at(at)] }

// Counts a document's windows from this position on. Its last block may have positions to spare.
pub inline fn Blocks.windows_from(self, at: Size) -> Size {
  max(@corpus.window_count(@document_at(at)) - @offset_at(at), 0)
}

pub inline fn Blocks.group_at(self, at: Size) -> Int { @corpus.group_of(@document_at(at)) }

pub inline fn Blocks.window_at(self, at: Size) -> [u8] {
  @corpus.documents[@document_at(at)][@offset_at(at)..][..@corpus.min_size]
}

// Returns the windows of the blocks from `low` up to `high`, as offsets from the first one's start.
// It leaves out the inner ones of blank stretches.
pub fn Blocks.needed_in(self, low: Size, high: Size) -> Bits {
  var offsets = Bits.full((high - low) * @width)
  for block in low..high {
    (at, offset) = (block * @width, (block - low) * @width)
    count = min(@windows_from(at), @width)
    offsets.remove_range(offset + count, offset + @width)

    bytes = @corpus.documents[@document_at(at)][@offset_at(at)..][..count - 1 + @corpus.min_size]
    if blanks.inner_windows(bytes, @corpus.min_size) is some(inner) {
      offsets.remove_range(offset + inner.low, offset + inner.high)
    }
  }

  offsets
}

// The positions of two equal windows, in different groups.
pub data Twins { at: Size, other: Size }

pub fn Blocks.confirm(self, twins: Twins) -> Bool {
  @group_at(twins.at) != @group_at(twins.other) and @window_at(twins.at) == @window_at(twins.other)
}

pub fn Blocks.passage_of(self, twins: Twins) -> Passage {
  Passage {
    start: @offset_at(twins.at),
    size: @corpus.min_size,
    other: @document_at(twins.other),
    other_start: @offset_at(twins.other),
  }
}
