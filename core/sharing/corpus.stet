// The documents that are compared with each other, and the passages that they share.

// Without groups, each document is a group of its own.
pub data Corpus { documents: [[u8]], groups: [Int]?, min_size: Size }
  where min_size >= 1, if groups is some(all) { all.size == documents.size }

// The `size` bytes at `start` in one document are also at `other_start` in document `other`.
pub data Passage { start: Size, size: Size, other: Size, other_start: Size }

pub inline fn Passage.end(self) -> Int { @start + @size }

// What one document shares with the documents of other groups.
pub data Shared { byte_count: Size, passages: List<Passage> }

pub inline fn Corpus.group_of(self, document: Size) -> Int {
  if @groups is some(groups) { groups[document] } else { document }
}

// A window is any min_size bytes of one document.
pub inline fn Corpus.window_count(self, document: Size) -> Size {
  max(@documents[document].size - @min_size + 1, 0)
}

// Whether `size` bytes of a document are also wholly inside a document of another group.
pub spec fn Corpus.has_copy(
  self,
  document: Int,
  start: Int,
  size: Int,
  other: Int,
  other_start: Int,
) -> Bool {
  0 <= document < @documents.size
    and 0 <= other < @documents.size
    and (if @groups is some(groups) {
      groups[document] != groups[other]
    } else {
      document != other
    })
    and 0 <= start <= start + size <= @documents[document].size
    and 0 <= other_start <= @documents[other].size - size
    and @documents[document][start..start + size]
      == @documents[other][other_start..other_start + size]
}

pub spec fn Corpus.shares_window(self, document: Int, start: Int) -> Bool {
  any other in 0..@documents.size {
    any other_start in 0..@documents[other].size {
      @has_copy(document, start, @min_size, other, other_start)
    }
  }
}

// Whether a byte is in min_size bytes of its document that are also in another group.
pub spec fn Corpus.shares_byte(self, document: Int, at: Int) -> Bool {
  opaque
  any start in at - @min_size + 1..at + 1 { @shares_window(document, start) }
}

// Whether a passage is long enough, and is in both this document and one of another group.
pub spec fn Corpus.is_real(self, document: Int, passage: Passage) -> Bool {
  passage.size >= @min_size
    and @has_copy(document, passage.start, passage.size, passage.other, passage.other_start)
}

// Whether a passage's copies have no more in common at their ends.
pub spec fn Corpus.reaches_forward(self, document: Int, passage: Passage) -> Bool {
  @differ(document, passage.end(), passage.other, passage.other_start + passage.size)
}

pub spec fn Corpus.reaches_back(self, document: Int, passage: Passage) -> Bool {
  @differ(document, passage.start - 1, passage.other, passage.other_start - 1)
}

// Whether two documents have different bytes at these places, or one of them has none there.
pub spec fn Corpus.differ(self, document: Int, at: Int, other: Int, other_at: Int) -> Bool {
  0 <= document < @documents.size
    and 0 <= other < @documents.size
    and (not (0 <= at < @documents[document].size and 0 <= other_at < @documents[other].size)
      or @documents[document][at] != @documents[other][other_at])
}

pub spec fn Passage.has_byte(self, at: Int) -> Bool { @start <= at < @end() }

pub spec fn is_covered(passages: [Passage], at: Int) -> Bool {
  any passage in passages { passage.has_byte(at) }
}

// Whether each passage is real, and reaches both ways for as long as its copies agree.
pub spec fn Corpus.are_whole(self, document: Int, passages: [Passage]) -> Bool {
  every passage in passages {
    @is_real(document, passage)
      and @reaches_back(document, passage)
      and @reaches_forward(document, passage)
  }
}

// Whether the passages cover just the document's shared bytes, and the count is of those.
pub spec fn Corpus.is_exact(self, document: Int, found: Shared) -> Bool {
  0 <= document < @documents.size
    and (every at in 0..@documents[document].size {
      is_covered(found.passages, at) == @shares_byte(document, at)
    })
    and found.byte_count
      == range_list(0, @documents[document].size).count(at => @shares_byte(document, at))
}

// Whether the passages are in order of their start, and each has a byte that no other covers.
pub spec fn Shared.is_tidy(self) -> Bool {
  (every j in 0..@passages.size {
    every i in 0..j { @passages[i].start < @passages[j].start }
  })
    and every i in 0..@passages.size {
      any at in @passages[i].start..@passages[i].end() { is_only_in(@passages, i, at) }
    }
}

pub spec fn is_only_in(passages: [Passage], number: Int, at: Int) -> Bool {
  every i in 0..passages.size { passages[i].has_byte(at) == (i == number) }
}
