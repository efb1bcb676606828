// Gives each window of each document a position, so that one number stands for it.
//
// The positions come in blocks, and each document starts a new one. A block is so short that its
// first and last windows overlap, so any two of its windows have all the bytes of those between.

part proofs/blocks

import ../bits { Bits }
import ../ranges { agree }
import ./corpus { Corpus, Passage }
import ./inner_windows { Span }

pub type Blocks {
  pub readonly corpus: Corpus,
  pub readonly width: Size where it >= 1,  // The number of positions in a block
  starts: List<Size>,                      // Each document's first position, and then the end
  owners: List<Size>,                      // Each block's document
}
  claim @width <= @corpus.min_size and @starts.size == @corpus.documents.size + 1
  claim are_laid_out(@corpus, @width, @starts, @owners)

// An offset in a block has to fit in a u32.
const widest = 1 << 31

// The positions of two equal windows, in different groups.
pub data Twins { at: Size, other: Size }

// Whether a position stands for a window.
pub spec fn Blocks.has(self, at: Int) -> Bool {
  opaque
  0 <= at
    and at / @width < @owners.size
    and 0 <= @document(at) < @corpus.documents.size
    and 0 <= @offset(at) <= @corpus.documents[@document(at)].size - @corpus.min_size
}

// The next four say which window a position stands for, if it has one.
pub spec fn Blocks.document(self, at: Int) -> Int {
  opaque
  if 0 <= at and at / @width < @owners.size { @owners[at / @width] } else { -1 }
}

pub spec fn Blocks.offset(self, at: Int) -> Int { at - @first_of(@document(at)) }

pub spec fn Blocks.group(self, at: Int) -> Int {
  opaque
  if @corpus.groups is some(groups) { groups.get(@document(at)) else 0 } else { @document(at) }
}

pub spec fn Blocks.window(self, at: Int) -> [u8] {
  opaque
  if not @has(at) { return [] }
  @corpus.documents[@document(at)][@offset(at)..@offset(at) + @corpus.min_size]
}

pub spec fn Blocks.first_of(self, document: Int) -> Int {
  if 0 <= document < @starts.size { @starts[document] } else { 0 }
}

pub spec fn Blocks.are_twins(self, at: Int, other: Int) -> Bool {
  @has(at) and @has(other) and @group(at) != @group(other) and @window(at) == @window(other)
}

// Whether two positions in one block stand for equal windows.
pub spec fn Blocks.are_alike(self, at: Int, other: Int) -> Bool {
  @has(at) and @has(other) and at / @width == other / @width and @window(at) == @window(other)
}

// Whether the set has the offset from `origin` of this window, or of equal ones on both sides of
// it.
pub spec fn Blocks.is_flanked(self, origin: Int, offsets: Bits, at: Int) -> Bool {
  (any low in origin..at + 1 { offsets.holds(low - origin) and @are_alike(low, at) })
    and any high in at..origin + offsets.size {
      offsets.holds(high - origin) and @are_alike(high, at)
    }
}

// Whether these offsets are of windows, and any other window among them needn't be looked up.
pub spec fn Blocks.are_needed(self, origin: Int, offsets: Bits) -> Bool {
  every at in origin..origin + offsets.size {
    if @has(at) { @is_flanked(origin, offsets, at) } else { not offsets.holds(at - origin) }
  }
}

pub fn Blocks.new(corpus: Corpus) -> Blocks {
  claim identical(result.corpus, corpus)

  width = (corpus.min_size / 2).clamp(1, widest)
  var starts: List<Size> = [0], owners = List<Size>()
  for document in 0..corpus.documents.size {
    invariant starts.size == document + 1 and are_laid_out(corpus, width, starts, owners)

    spec (starts_before, owners_before) = (starts, owners)
    owners.grow_by(corpus.window_count(document).ceil_div(width), document)
    starts.push(owners.size * width)
    proof one_more_document(corpus, width, starts_before, owners_before, starts, owners)
  }

  Blocks { corpus, width, starts, owners }
}

pub fn Blocks.count(self) -> Size { @owners.size }

// Returns the first position of a document, or of what would come after the last one.
pub inline fn Blocks.start_of(self, document: Size) -> Size { @starts[document] }

pub inline fn Blocks.document_at(self, at: Size) -> Size {
  claim result == @document(at)

  @owners[at / @width]
}

// Returns where the window at a position starts in its document.
pub inline fn Blocks.offset_at(self, at: Size) -> Size {
  claim result == @offset(at)

  at - @starts[@document_at(at)]
}

// Counts a document's windows from this position on. Its last block may have positions to spare.
pub inline fn Blocks.windows_from(self, at: Size) -> Size {
  claim (result > 0) == @has(at)
  claim every later in at..at + result { @has(later) and @document(later) == @document(at) }

  max(@corpus.window_count(@document_at(at)) - @offset_at(at), 0)
}

pub inline fn Blocks.group_at(self, at: Size) -> Int {
  claim result == @group(at)

  @corpus.group_of(@document_at(at))
}

pub inline fn Blocks.window_at(self, at: Size) -> [u8] {
  claim @has(at) and result == @window(at)

  @corpus.documents[@document_at(at)][@offset_at(at)..][..@corpus.min_size]
}

// Returns the windows of the blocks from `low` up to `high`, as offsets from the first one's start.
// It leaves out the inner ones of blank stretches.
pub fn Blocks.needed_in(self, low: Size, high: Size) -> Bits {
  claim result.size == (high - low) * @width and @are_needed(low * @width, result)

  spec origin = low * @width
  var offsets = Bits.full((high - low) * @width)
  for block in low..high {
    invariant every n in (block - low) * @width..offsets.size { offsets.holds(n) }

    spec before = offsets
    (at, offset) = (block * @width, (block - low) * @width)
    count = min(@windows_from(at), @width)
    offsets.remove_range(offset + count, offset + @width)

    bytes = @corpus.documents[@document_at(at)][@offset_at(at)..][..count - 1 + @corpus.min_size]
    inner = inner_windows.find(bytes, @corpus.min_size)
    if inner is some(span) { offsets.remove_range(offset + span.low, offset + span.high) }

    proof block_has_windows(self, block, count, bytes)
    proof one_more_block(self, origin, before, offsets, at, count, bytes, inner
      else Span { low: 0, high: 0 })
  }

  offsets
}

pub fn Blocks.confirm(self, twins: Twins) -> Bool {
  claim result == @are_twins(twins.at, twins.other)

  @group_at(twins.at) != @group_at(twins.other) and @window_at(twins.at) == @window_at(twins.other)
}

// Whether this is the passage that two windows make.
pub spec fn Blocks.is_passage_of(self, twins: Twins, passage: Passage) -> Bool {
  passage.start == @offset(twins.at)
    and passage.size == @corpus.min_size
    and passage.other == @document(twins.other)
    and passage.other_start == @offset(twins.other)
}

pub fn Blocks.passage_of(self, twins: Twins) -> Passage {
  claim @is_passage_of(twins, result)

  Passage {
    start: @offset_at(twins.at),
    size: @corpus.min_size,
    other: @document_at(twins.other),
    other_start: @offset_at(twins.other),
  }
}
