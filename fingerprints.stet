// Polynomial hashes of any range of a buffer, with repeat finding and many-pattern search built on
// them. README.md has examples, and each type's methods are documented in core/.

pub module

import ./core/field
import ./core/hasher
import ./core/index
import ./core/search

// The modulus of every hash.
pub const prime: u64 = field.prime

// A number below the prime.
pub type Residue = field.Residue

// Chooses the hash function. Everything else starts from one of these.
pub type Hasher = hasher.Hasher

// Stands for a run of bytes, and can be compared, joined, or used as a Map's key.
pub type Fingerprint = hasher.Fingerprint

// Fingerprints and compares any ranges of one buffer.
pub type Index = index.Index

// The number of bytes from one of an index's checkpoints to the next.
pub type Spacing = index.Spacing

// Finds every occurrence of many patterns at once.
pub type Searcher = search.Searcher

// One occurrence of a searcher's pattern.
pub type Match = search.Match

// How `Searcher.new` fails.
pub type EmptyPattern = search.EmptyPattern
