// The documents that are compared with each other, and the passages that they share.

// Without groups, each document is a group of its own.
pub data Corpus { documents: [[u8]], groups: [Int]?, min_size: Size }
  where min_size >= 1, if groups is some(all) { all.size == documents.size }

// The `size` bytes at `start` in one document are also at `other_start` in document `other`.
pub data Passage { start: Size, size: Size, other: Size, other_start: Size }

pub inline fn Passage.end(self) -> Int { @start + @size }

// What one document shares with the documents of other groups.
pub data Shared { byte_count: Size, passages: List<Passage> }

pub inline fn Corpus.group_of(self, document: Size) -> Int {
  if @groups is some(groups) { groups[document] } else { document }
}

// A window is any min_size bytes of one document.
pub inline fn Corpus.window_count(self, document: Size) -> Size {
  max(@documents[document].size - @min_size + 1, 0)
}
