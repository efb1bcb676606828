// Prefix hashes of a buffer. A range's hash is the hash of the prefix that ends with it, less the
// hash of the prefix before it, shifted by the range's size.

import ./field { Residue }
import ./hasher { Fingerprint, Hasher }

// The number of bytes from one checkpoint to the next.
pub type Spacing = Size where it >= 1

// An index borrows its buffer, and owns 8 bytes for each checkpoint.
pub type Index {
  pub readonly bytes: [u8],
  pub readonly spacing: Spacing,
  hasher: Hasher,
  checkpoints: List<Residue>,  // Item k is the hash of the first k * spacing bytes.
} where checkpoints.size == bytes.size / spacing + 1

// Reads the bytes once. A wider spacing takes less memory, and changes no fingerprint, but each end
// of a range then costs up to that many bytes of hashing.
pub fn Index.new(hasher: Hasher, bytes: [u8], spacing: Spacing = 1) -> Index {
  from bytes

  var checkpoints = List<Residue>.filled(bytes.size / spacing + 1, 0)
  if spacing == 1 {
    hash_every_prefix(hasher, bytes, edit checkpoints)
  } else {
    var hash: Residue = 0
    for k in 1..checkpoints.size {
      hash = hasher.extend(hash, bytes[(k - 1) * spacing..][..spacing])
      checkpoints[k] = hash
    }
  }

  Index { bytes, spacing, hasher, checkpoints }
}

fn hash_every_prefix(hasher: Hasher, bytes: [u8], edit hashes: [Residue]) {
  require hashes.size == bytes.size + 1

  // Four hashes come from the same earlier one, so they don't have to wait for each other.
  var hash: Residue = 0, at: Size = 0
  while at + 4 <= bytes.size {
    hashes[at + 1] = hasher.extend(hash, bytes[at..at + 1])
    hashes[at + 2] = hasher.extend(hash, bytes[at..at + 2])
    hashes[at + 3] = hasher.extend(hash, bytes[at..at + 3])
    hash = hasher.extend(hash, bytes[at..at + 4])
    hashes[at + 4] = hash
    at += 4
  }

  for end in at + 1..=bytes.size { hashes[end] = hasher.extend(hash, bytes[at..end]) }
}

// Returns what the hasher would give for bytes[start..end], in a time that depends on the spacing
// and not on the range's size.
pub fn Index.fingerprint(self, start: Int, end: Int) -> Fingerprint {
  require 0 <= start <= end <= @bytes.size

  if end - start < @spacing { return @hasher.fingerprint(@bytes[start..end]) }
  @hasher.between(@prefix_hash(start), @prefix_hash(end), end - start)
}

// Says whether the `size` bytes at two positions are the same. Long ranges that differ are told
// apart by their fingerprints, and a yes is confirmed by reading the bytes.
pub fn Index.equal(self, first: Size, second: Size, size: Size) -> Bool {
  require first + size <= @bytes.size, second + size <= @bytes.size

  claim if result { @bytes[first..first + size] == @bytes[second..second + size] }

  (size <= @short_size() or @likely_equal(first, second, size))
    and @bytes[first..first + size] == @bytes[second..second + size]
}

// Like `equal`, but trusts the fingerprints, so its time doesn't depend on the size. A no is
// certain, and a yes is wrong if the hashes collide.
pub fn Index.likely_equal(self, first: Size, second: Size, size: Size) -> Bool {
  require first + size <= @bytes.size, second + size <= @bytes.size

  @fingerprint(first, first + size) == @fingerprint(second, second + size)
}

// Returns exactly how many bytes are the same, going forward from two positions. Confirming those
// bytes means reading them, which finds where they end too, so this has no use for the hashes.
pub fn Index.agreement(self, first: Size, second: Size) -> Size {
  require first <= @bytes.size, second <= @bytes.size

  claim @bytes[first..first + result] == @bytes[second..second + result]
  claim max(first, second) + result == @bytes.size
    or @bytes[first + result] != @bytes[second + result]

  @bytes[first..].common_prefix(@bytes[second..]).size
}

// Like `agreement`, but trusts the fingerprints, so its time is logarithmic in the answer. It's
// never too low, and is too high only if hashes collide.
pub fn Index.likely_agreement(self, first: Size, second: Size) -> Size {
  require first <= @bytes.size, second <= @bytes.size

  var high = @bytes.size - max(first, second)
  short = min(@short_size(), high)
  var low = @agreement_within(first, second, 0, short)
  if low < short { return low }

  // The answer is from low to high. Double low until that overshoots, and then bisect.
  while high - low > short {
    size = min(2 * low, (low + high + 1) / 2)
    if @likely_equal(first, second, size) { low = size } else { high = size - 1 }
  }

  @agreement_within(first, second, low, high)
}

// Returns the first offset from low to high at which the bytes differ, or else high.
fn Index.agreement_within(self, first: Size, second: Size, low: Size, high: Size) -> Size {
  require low <= high, first + high <= @bytes.size, second + high <= @bytes.size

  low + @bytes[first + low..first + high].common_prefix(@bytes[second + low..]).size
}

// Up to this size, comparing two ranges' bytes is about as quick as fingerprinting them.
fn Index.short_size(self) -> Int { 256 + 4 * @spacing }

// Returns the hash of bytes[..end].
inline fn Index.prefix_hash(self, end: Size) -> Residue {
  require end <= @bytes.size

  if @spacing == 1 { return @checkpoints[end] }
  @hasher.extend(@checkpoints[end / @spacing], @bytes[end - end % @spacing..end])
}
