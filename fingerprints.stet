// Polynomial hashes of any range of a buffer, with repeat finding, shared passages and many-pattern
// search built on them. README.md has an example, docs/CALLS.md lists the calls, and core/README.md
// says where each is written.

pub module

import ./core/field
import ./core/hasher as hashing
import ./core/index
import ./core/repeats/budget { Budget }
import ./core/repeats/longest
import ./core/repeats/repeats
import ./core/search/search
import ./core/sharing/corpus { Corpus }
import ./core/sharing/sharing

// The modulus of every hash.
pub const prime: u64 = field.prime

// A number below the prime.
pub type Residue = field.Residue

// Chooses the hash function. Everything else starts from one of these.
pub type Hasher = hashing.Hasher

// Stands for a run of bytes, and can be compared, joined, or used as a Map's key.
pub type Fingerprint = hashing.Fingerprint

// Fingerprints any ranges of one buffer, and compares them with each other or with another index's.
pub type Index = index.Index

// The least number of bytes from one of an index's checkpoints to the next.
pub type Spacing = index.Spacing

// Finds every occurrence of many patterns at once.
pub type Searcher = search.Searcher

// One occurrence of a searcher's pattern.
pub type Match = search.Match

// How `Searcher.new` fails.
pub type EmptyPattern = search.EmptyPattern

// A passage that occurs twice, at `first` and at `second`.
pub type Repeat = repeats.Repeat

// What one document shares with other groups: how many bytes, and the passages that cover them.
pub type Shared = corpus.Shared

// The `size` bytes at `start` in one document, which are also at `other_start` in document `other`.
pub type Passage = corpus.Passage

// Returns repeats of at least min_size bytes, in order of `second`. Each goes on for as long as its
// copies agree, and no later copy lies inside another. Any min_size bytes that also occur earlier
// in the buffer are inside one of the later copies.
pub fn find_repeats(hasher: Hasher, bytes: [u8], min_size: Size) -> List<Repeat> {
  require min_size >= 1

  claim every repeat in result { repeat.is_real(bytes, min_size) }
  claim repeats.are_in_order(result)
  claim repeats.overlook_nothing(result, bytes, min_size)

  repeats.find_repeats(hasher, bytes, min_size, Budget.usual(bytes.size, min_size))
}

// Returns the longest passage that occurs twice, or one of them if there's a tie, or none if it
// would be shorter than min_size. Ruling out short repeats is the slow part, so on a large buffer
// give the least size that you care about.
pub fn longest_repeat(hasher: Hasher, bytes: [u8], min_size: Size = 1) -> Repeat? {
  require min_size >= 1

  claim if result is some(repeat) { repeat.is_real(bytes, min_size) }
  claim longest.has_no_repeat(
    bytes,
    if result is some(repeat) { repeat.size + 1 } else { min_size },
  )

  longest.longest_repeat(hasher, bytes, min_size)
}

// Returns what each document shares. A byte is shared if it's in min_size bytes of its document
// that also occur inside one document of another group. Without groups, each document has its own.
//
// A document's passages are in order, and cover exactly its shared bytes. Each reaches both ways
// for as long as its copies agree, and has a byte that no other covers. The document that it names
// may be one of many that have it.
pub fn find_shared(
  hasher: Hasher,
  documents: [[u8]],
  min_size: Size,
  groups: [Int]? = none,
) -> List<Shared> {
  require min_size >= 1
  require if groups is some(given) { given.size == documents.size }

  spec all = Corpus { documents, groups, min_size }
  claim result.size == documents.size
  claim every document, found in result { all.are_whole(document, found.passages) }
  claim every document, found in result { all.is_exact(document, found) }
  claim every found in result { found.is_tidy() }

  sharing.find_shared(hasher, Corpus { documents, groups, min_size })
}
