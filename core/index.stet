// Prefix hashes of a buffer. A range's hash is the hash of the prefix that ends with it, less the
// hash of the prefix before it, shifted by the range's size.

import ./field { Residue }
import ./hasher { Fingerprint, Hasher }

// The number of bytes from one checkpoint to the next.
pub type Spacing = Size where it >= 1

// An index borrows its buffer, and owns 8 bytes for each checkpoint.
pub type Index {
  pub readonly bytes: [u8],
  pub readonly spacing: Spacing,
  hasher: Hasher,
  checkpoints: List<Residue>,  // Item k is the hash of the first k * spacing bytes.
} where checkpoints.size == bytes.size / spacing + 1

// Reads the bytes once. A wider spacing takes less memory, and changes no fingerprint, but each end
// of a range then costs up to that many bytes of hashing.
pub fn Index.new(hasher: Hasher, bytes: [u8], spacing: Spacing = 1) -> Index {
  from bytes

  var checkpoints = List<Residue>.filled(bytes.size / spacing + 1, 0)
  if spacing == 1 {
    hash_every_prefix(hasher, bytes, edit checkpoints)
  } else {
    var hash: Residue = 0
    for k in 1..checkpoints.size {
      hash = hasher.extend(hash, bytes[(k - 1) * spacing..][..spacing])
      checkpoints[k] = hash
    }
  }

  Index { bytes, spacing, hasher, checkpoints }
}

fn hash_every_prefix(hasher: Hasher, bytes: [u8], edit hashes: [Residue]) {
  require hashes.size == bytes.size + 1

  // Four hashes come from the same earlier one, so they don't have to wait for each other.
  var hash: Residue = 0, at: Size = 0
  while at + 4 <= bytes.size {
    hashes[at + 1] = hasher.extend(hash, bytes[at..at + 1])
    hashes[at + 2] = hasher.extend(hash, bytes[at..at + 2])
    hashes[at + 3] = hasher.extend(hash, bytes[at..at + 3])
    hash = hasher.extend(hash, bytes[at..at + 4])
    hashes[at + 4] = hash
    at += 4
  }

  for end in at + 1..=bytes.size { hashes[end] = hasher.extend(hash, bytes[at..end]) }
}

// Returns what the hasher would give for bytes[start..end], in a time that depends on the spacing
// and not on the range's size.
pub fn Index.fingerprint(self, start: Int, end: Int) -> Fingerprint {
  require 0 <= start <= end <= @bytes.size

  if end - start < @spacing { return @hasher.fingerprint(@bytes[start..end]) }
  @hasher.between(@prefix_hash(start), @prefix_hash(end), end - start)
}

// Returns the hash of bytes[..end].
inline fn Index.prefix_hash(self, end: Size) -> Residue {
  require end <= @bytes.size

  if @spacing == 1 { return @checkpoints[end] }
  @hasher.extend(@checkpoints[end / @spacing], @bytes[end - end % @spacing..end])
}
