// Why each window has a position, and why a block's inner blank windows needn't be looked up.

part of blocks

// Whether the first few documents have their blocks in order, and each has enough for its windows.
spec fn are_laid_out(corpus: Corpus, width: Int, starts: [Size], owners: [Size]) -> Bool {
  opaque
  width >= 1
    and 1 <= starts.size <= corpus.documents.size + 1
    and starts[starts.size - 1] == owners.size * width
    and (every j in 0..starts.size {
      every i in 0..j { starts[i] <= starts[j] }
    })
    and (every document in 0..starts.size - 1 {
      starts[document] + corpus.documents[document].size - corpus.min_size < starts[document + 1]
    })
    and every block, owner in owners {
      owner < starts.size - 1
        and starts[owner] <= block * width
        and (block + 1) * width <= starts[owner + 1]
    }
}

proof fn one_more_document(
  corpus: Corpus,
  width: Int,
  starts: [Size],
  owners: [Size],
  new_starts: [Size],
  new_owners: [Size],
) {
  spec document = starts.size - 1

  require are_laid_out(corpus, width, starts, owners), 0 <= document < corpus.documents.size
  require new_starts.size == starts.size + 1, new_starts[..starts.size] == starts
  require new_starts[starts.size] == new_owners.size * width
  require new_owners.size >= owners.size, new_owners[..owners.size] == owners
  require every block in owners.size..new_owners.size { new_owners[block] == document }
  require (new_owners.size - owners.size) * width
    > corpus.documents[document].size - corpus.min_size

  claim are_laid_out(corpus, width, new_starts, new_owners)
}

pub proof fn position_is_found(blocks: Blocks, document: Int, offset: Int) {
  spec at = blocks.first_of(document) + offset

  require 0 <= document < blocks.corpus.documents.size
  require 0 <= offset <= blocks.corpus.documents[document].size - blocks.corpus.min_size

  claim blocks.has(at) and blocks.document(at) == document
}

pub proof fn share_a_block(blocks: Blocks, at: Int, other: Int) {
  require blocks.has(at), blocks.has(other), at / blocks.width == other / blocks.width

  claim blocks.document(at) == blocks.document(other) and blocks.group(at) == blocks.group(other)
  claim other - at < blocks.corpus.min_size
}

spec fn Blocks.are_needed_before(self, origin: Int, offsets: Bits, end: Int) -> Bool {
  every at in origin..end {
    if @has(at) {
      (any low in origin..at + 1 { offsets.holds(low - origin) and @are_alike(low, at) })
        and any high in at..end { offsets.holds(high - origin) and @are_alike(high, at) }
    } else {
      not offsets.holds(at - origin)
    }
  }
}

// Whether a block that starts here has `count` windows, which are those of these bytes.
spec fn Blocks.has_windows(self, start: Int, count: Int, bytes: [u8]) -> Bool {
  0 <= count <= @width
    and bytes.size == count - 1 + @corpus.min_size
    and (every at in start..start + @width {
      @has(at) == (at < start + count) and at / @width == start / @width
    })
    and every at in start..start + count {
      @window(at) == bytes[at - start..at - start + @corpus.min_size]
    }
}

proof fn block_has_windows(blocks: Blocks, block: Int, count: Int, bytes: [u8]) {
  spec (start, size) = (block * blocks.width, blocks.corpus.min_size)
  spec (document, offset) = (blocks.document(start), blocks.offset(start))

  require block >= 0, 0 <= document < blocks.corpus.documents.size, offset >= 0
  require count
    == min(max(blocks.corpus.documents[document].size - size + 1 - offset, 0), blocks.width)
  require offset + count - 1 + size <= blocks.corpus.documents[document].size
  require bytes == blocks.corpus.documents[document][offset..offset + count - 1 + size]

  claim blocks.has_windows(start, count, bytes)
}

proof fn one_more_block(
  blocks: Blocks,
  origin: Int,
  before: Bits,
  offsets: Bits,
  start: Int,
  count: Int,
  bytes: [u8],
  inner: Span,
) {
  spec (end, size) = (start + blocks.width, blocks.corpus.min_size)

  require origin <= start, blocks.are_needed_before(origin, before, start)
  require blocks.has_windows(start, count, bytes), inner.is_inner(bytes, size)
  require every n in 0..start - origin { offsets.holds(n) == before.holds(n) }
  require every at in start..end {
    offsets.holds(at - origin)
      == (at < start + count and not (inner.low <= at - start < inner.high))
  }

  claim blocks.are_needed_before(origin, offsets, end)

  prove every at in start..start + count {
    (any low in origin..at + 1 { offsets.holds(low - origin) and blocks.are_alike(low, at) })
      and any high in at..end { offsets.holds(high - origin) and blocks.are_alike(high, at) }
  } by {
    if inner.low <= at - start < inner.high {
      prove any earlier in 0..inner.low { agree(bytes, earlier, at - start, size) }
      prove any later in inner.high..bytes.size { agree(bytes, later, at - start, size) }
    }
  }
}
