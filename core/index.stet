// Prefix hashes of a buffer. A range's hash is the hash of the prefix that ends with it, less the
// hash of the prefix before it, shifted by the range's size.

import ./field { Loose, Residue }
import ./hasher { Fingerprint, Hasher }
import ./polynomials {
  congruent, hash_of, polynomial, prefixes_extend, subtract_prefixes, weight_of,
}
import ./prefixes { are_hashes, is_hash }
import ./ranges { agree, agree_across }
import ./strides

// The least number of bytes from one checkpoint to the next.
pub type Spacing = Size where it >= 1

// Up to this spacing, every position is within a word of a checkpoint. Closer ones would be no
// faster, so an index that can't keep them all keeps them this far apart.
const word_spacing = 2 * strides.word_reach

// An index borrows its buffer. Beside the empty prefix's hash, it owns at most 8 bytes for every
// `spacing` of the buffer's.
pub type Index {
  pub readonly bytes: [u8],
  pub readonly spacing: Spacing,
  hasher: Hasher,
  step: Spacing,
  checkpoints: List<Residue>,  // Item k is the hash of the first k * step bytes.
  reciprocal: u64,             // 2^64 / step, rounded up, for dividing by it
} where checkpoints.size == bytes.size / step + 1
  claim are_hashes(@checkpoints, @hasher.base, @bytes, @step, 0)
  claim (@checkpoints.size - 1) * @spacing <= @bytes.size

// The base of the index's hashes.
pub spec fn Index.base(self) -> Residue { @hasher.base }

// Hashes the bytes, on all cores if there are many. A wider spacing takes less memory, and changes
// no fingerprint, but each end of a range then costs up to that many bytes of hashing.
pub fn Index.new(hasher: Hasher, bytes: [u8], spacing: Spacing = 1) -> Index {
  from bytes

  claim result.bytes == bytes and result.base() == hasher.base and result.spacing == spacing

  step = if spacing == 1 { 1 } else { max(spacing, word_spacing) }
  checkpoints = prefixes.hashes(hasher, bytes, step)
  reciprocal = u64.max_value() / u64(max(step, 2)) + 1
  Index { bytes, spacing, hasher, step, checkpoints, reciprocal }
}

// Returns what the hasher would give for bytes[start..end], in a time that depends on the spacing
// and not on the range's size.
pub inline fn Index.fingerprint(self, start: Int, end: Int) -> Fingerprint {
  require 0 <= start <= end <= @bytes.size

  claim result.base == @base() and result.stands_for(@bytes[start..end])

  size = end - start
  if @step == 1 {
    return @hasher.fingerprint_by(size, weight => {
      @hash_between(start, end, @checkpoints[start], @checkpoints[end], weight)
    })
  }

  @bytes.prefetch(start)
  @bytes.prefetch(end)
  @hasher.fingerprint_by(size, weight => {
    if size <= strides.block_size {
      @hash_directly(start, end)
    } else if @step == word_spacing {
      @hash_by_words(start, end, weight)
    } else {
      @hash_by_pieces(start, end, weight)
    }
  })
}

// Whether this stands for the hash of bytes[..end].
spec fn Index.is_prefix(self, hash: Loose, end: Int) -> Bool {
  0 <= end <= @bytes.size and congruent(hash, polynomial(@base(), @bytes[..end]))
}

// Returns a range's hash, given those of the prefixes that end where it starts and ends.
inline fn Index.hash_between(
  self,
  start: Size,
  end: Size,
  front: Loose,
  whole: Loose,
  weight: Residue,
) -> Residue {
  proved require start <= end and weight == weight_of(@base(), end - start)
  proved require @is_prefix(front, start) and @is_prefix(whole, end)

  claim result == hash_of(@base(), @bytes[start..end])

  hash = field.subtract_product(whole, front, weight)
  proof subtract_prefixes(@base(), @bytes, start, end, front, whole, hash)
  hash
}

// The next three read whole vectors, so they leave the buffer's edges to `hash_plainly`. It also
// takes a base of 0, under which a hash can't be moved back from the checkpoint after it.
simd fn Index.hash_directly(self, start: Size, end: Size) -> Residue {
  require start <= end <= start + strides.block_size, end <= @bytes.size

  claim result == hash_of(@base(), @bytes[start..end])

  if end + strides.piece_size > @bytes.size { return @hash_plainly(start, end) }
  @hasher.strides().hash(@bytes[start..], end - start)
}

simd fn Index.hash_by_words(self, start: Size, end: Size, weight: Residue) -> Residue {
  require @step == word_spacing, start <= end <= @bytes.size
  proved require weight == weight_of(@base(), end - start)

  claim result == hash_of(@base(), @bytes[start..end])

  if end + strides.word_reach > @bytes.size or not @hasher.strides().can_move_back {
    return @hash_plainly(start, end)
  }

  whole = @prefix_by_word(end)
  @hash_between(start, end, @prefix_by_word(start), whole, weight)
}

inline fn Index.prefix_by_word(self, end: Size) -> Loose {
  require @step == word_spacing, end + strides.word_reach <= @bytes.size
  proved require @hasher.strides().can_move_back

  claim @is_prefix(result, end)

  ahead = end + strides.word_reach
  word_start = end - end % strides.word_reach
  word = @bytes[word_start..word_start + strides.word_reach]
  (number, d) = (ahead / word_spacing, ahead % word_spacing - strides.word_reach)
  moved = @hasher.strides().move_by_word(@checkpoints[number], d, word)

  proof is_moved(self, number, end, moved)
  moved
}

// A checkpoint that's moved either way to a position gives the hash of the prefix there.
proof fn is_moved(index: Index, number: Int, end: Int, moved: Loose) {
  spec (base, bytes, from) = (index.base(), index.bytes, number * index.step)

  require 0 <= number < index.checkpoints.size, 0 <= end <= bytes.size, from <= bytes.size
  require index.hasher.strides().can_move_back, from - end <= strides.reach
  require if from <= end {
    polynomials.extends(base, index.checkpoints[number], bytes[from..end], moved)
  } else {
    polynomials.extends(base, moved, bytes[end..from], index.checkpoints[number])
  }

  claim index.is_prefix(moved, end)

  if from <= end {
    prefixes_extend(base, bytes, from, end, index.checkpoints[number], moved)
  } else {
    strides.moved_back(index.hasher.strides(), bytes, end, from, moved)
  }
}

simd fn Index.hash_by_pieces(self, start: Size, end: Size, weight: Residue) -> Residue {
  require start <= end <= @bytes.size
  proved require weight == weight_of(@base(), end - start)

  claim result == hash_of(@base(), @bytes[start..end])

  is_inside = strides.margin <= start and end + strides.margin <= @bytes.size
  if not is_inside or @step > 2 * strides.reach or not @hasher.strides().can_move_back {
    return @hash_plainly(start, end)
  }

  // The second end's loads would come too late to overlap with the first's.
  last = @nearest(end)
  @checkpoints.prefetch(last)
  d = end - last * @step
  @bytes.prefetch(end - (d >> 1))
  front = @prefix_by_pieces(@nearest(start), start)
  @hash_between(start, end, front, @prefix_by_pieces(last, end), weight)
}

// Moves the checkpoint with this number to `end`.
inline fn Index.prefix_by_pieces(self, number: Size, end: Size) -> Loose {
  require strides.margin <= end <= @bytes.size - strides.margin
  proved require @hasher.strides().can_move_back

  claim @is_prefix(result, end)

  around = @bytes[end - strides.margin..end + strides.margin]
  d = end - number * @step
  moved = @hasher.strides().move(@checkpoints[number], d, around)

  proof is_moved(self, number, end, moved)
  moved
}

// Returns the number of the nearest checkpoint. The division is exact for steps of up to 256.
inline fn Index.nearest(self, at: Size) -> Size { Int(u64(at + @step / 2).mul_high(@reciprocal)) }

fn Index.hash_plainly(self, start: Size, end: Size) -> Residue {
  require start <= end <= @bytes.size

  claim result == hash_of(@base(), @bytes[start..end])

  if end - start < @step { return @hasher.hash(@bytes[start..end]) }
  @hash_between(start, end, @prefix_hash(start), @prefix_hash(end), @hasher.power(end - start))
}

// Says whether the `size` bytes at two positions are the same. Long ranges that differ are told
// apart by their fingerprints, and a yes is confirmed by reading the bytes.
pub inline fn Index.equal(self, first: Size, second: Size, size: Size) -> Bool {
  require first + size <= @bytes.size, second + size <= @bytes.size

  claim result == (@bytes[first..first + size] == @bytes[second..second + size])

  not @differ_at_once(self, first, second, size)
    and (first == second or @confirm(self, first, second, size))
}

// Like `equal`, but `second` is a position in the other index's buffer.
pub inline fn Index.equal_across(
  self,
  other: Index,
  first: Size,
  second: Size,
  size: Size,
) -> Bool {
  require first + size <= @bytes.size, second + size <= other.bytes.size

  claim result == (@bytes[first..first + size] == other.bytes[second..second + size])

  not @differ_at_once(other, first, second, size) and @confirm(other, first, second, size)
}

// Like `equal`, but trusts the fingerprints, so its time doesn't depend on the size. A no is
// certain, and a yes is wrong if the hashes collide.
pub inline fn Index.likely_equal(self, first: Size, second: Size, size: Size) -> Bool {
  require first + size <= @bytes.size, second + size <= @bytes.size

  claim if @bytes[first..first + size] == @bytes[second..second + size] { result }
  claim if result { @hash_alike(first, second, size) }

  @likely_equal_across(self, first, second, size)
}

// Like `likely_equal`, but `second` is a position in the other index's buffer. If the indexes have
// different bases, this has to read the bytes.
pub inline fn Index.likely_equal_across(
  self,
  other: Index,
  first: Size,
  second: Size,
  size: Size,
) -> Bool {
  require first + size <= @bytes.size, second + size <= other.bytes.size

  spec are_same = @bytes[first..first + size] == other.bytes[second..second + size]
  claim if are_same { result }
  claim if result { @hash_alike_across(other, first, second, size) }
  claim if @base() != other.base() { result == are_same }

  not @differ_at_once(other, first, second, size) and @seem_equal(other, first, second, size)
}

// Whether two ranges have the same hash, as they do if they're equal or if they collide.
pub spec fn Index.hash_alike(self, first: Size, second: Size, size: Int) -> Bool {
  0 <= size <= @bytes.size - max(first, second)
    and hash_of(@base(), @bytes[first..first + size])
      == hash_of(@base(), @bytes[second..second + size])
}

// The same of a range in each buffer. Both are hashed under this index's base.
pub spec fn Index.hash_alike_across(
  self,
  other: Index,
  first: Size,
  second: Size,
  size: Int,
) -> Bool {
  0 <= size <= min(@bytes.size - first, other.bytes.size - second)
    and hash_of(@base(), @bytes[first..first + size])
      == hash_of(@base(), other.bytes[second..second + size])
}

// Most ranges that differ do so in their first word. Only this test is inlined, so that a caller's
// loop is short, and many of its queries can wait for memory together.
inline fn Index.differ_at_once(self, other: Index, first: Size, second: Size, size: Size) -> Bool {
  require first + size <= @bytes.size, second + size <= other.bytes.size

  claim if result {
    @bytes[first..first + size] != other.bytes[second..second + size]
  }

  size >= 8 and @bytes.load_le64(first) != other.bytes.load_le64(second)
}

fn Index.confirm(self, other: Index, first: Size, second: Size, size: Size) -> Bool {
  require first + size <= @bytes.size, second + size <= other.bytes.size

  claim result == (@bytes[first..first + size] == other.bytes[second..second + size])

  if size > @short_size(other) + confirming_size and not @seem_equal(other, first, second, size) {
    return false
  }

  @bytes[first..first + size] == other.bytes[second..second + size]
}

fn Index.seem_equal(self, other: Index, first: Size, second: Size, size: Size) -> Bool {
  require first + size <= @bytes.size, second + size <= other.bytes.size

  spec are_same = @bytes[first..first + size] == other.bytes[second..second + size]
  claim if are_same { result }
  claim if result { @hash_alike_across(other, first, second, size) }
  claim if @base() != other.base() { result == are_same }

  if size <= @short_size(other) {
    return @bytes[first..first + size] == other.bytes[second..second + size]
  }

  // Reading a little more is quicker than hashing, unless every checkpoint is kept.
  (max(@step, other.step) == 1
      or @bytes[first..first + head_size] == other.bytes[second..second + head_size])
    and @same_hashes(other, first, second, size)
}

fn Index.same_hashes(self, other: Index, first: Size, second: Size, size: Size) -> Bool {
  require first + size <= @bytes.size, second + size <= other.bytes.size
  proved require @base() == other.base()

  claim result == @hash_alike_across(other, first, second, size)

  @fingerprint(first, first + size).hash == other.fingerprint(second, second + size).hash
}

// Returns exactly how many bytes are the same, going forward from two positions. Confirming those
// bytes means reading them, which finds where they end too, so this has no use for the hashes.
pub fn Index.agreement(self, first: Size, second: Size) -> Size {
  require first <= @bytes.size, second <= @bytes.size

  claim @bytes[first..first + result] == @bytes[second..second + result]
  claim max(first, second) + result == @bytes.size
    or @bytes[first + result] != @bytes[second + result]

  if first == second { return @bytes.size - first }
  @agreement_across(self, first, second)
}

// Like `agreement`, but `second` is a position in the other index's buffer. The count stops at the
// end of either buffer.
pub inline fn Index.agreement_across(self, other: Index, first: Size, second: Size) -> Size {
  require first <= @bytes.size, second <= other.bytes.size

  claim first + result <= @bytes.size and second + result <= other.bytes.size
  claim @bytes[first..first + result] == other.bytes[second..second + result]
  claim first + result == @bytes.size
    or second + result == other.bytes.size
    or @bytes[first + result] != other.bytes[second + result]

  @bytes[first..].common_prefix(other.bytes[second..]).size
}

// Like `agreement`, but trusts the fingerprints, so its time is logarithmic in the answer. It's
// never too low, and is too high only if hashes collide.
pub fn Index.likely_agreement(self, first: Size, second: Size) -> Size {
  require first <= @bytes.size, second <= @bytes.size

  claim not agree(@bytes, first, second, result + 1)
  claim @hash_alike(first, second, result)
  claim terminates

  @likely_agreement_across(self, first, second)
}

// Like `likely_agreement`, but `second` is a position in the other index's buffer. The count stops
// at the end of either buffer. If the indexes have different bases, this has to read the bytes.
pub fn Index.likely_agreement_across(self, other: Index, first: Size, second: Size) -> Size {
  require first <= @bytes.size, second <= other.bytes.size

  claim first + result <= @bytes.size and second + result <= other.bytes.size
  claim not agree_across(@bytes, other.bytes, first, second, result + 1)
  claim @hash_alike_across(other, first, second, result)
  claim if @base() != other.base() { agree_across(@bytes, other.bytes, first, second, result) }
  claim terminates

  var high = min(@bytes.size - first, other.bytes.size - second)
  short = min(@short_size(other), high)
  var low = @agreement_within(other, first, second, 0, short)
  if low < short { return low }

  // The answer is from low to high. Multiply low until that overshoots, and then bisect.
  while high - low > short + confirming_size {
    invariant low <= high and @hash_alike_across(other, first, second, low)
    invariant high <= min(@bytes.size - first, other.bytes.size - second)
      and not agree_across(@bytes, other.bytes, first, second, high + 1)

    decreases high - low

    size = min(4 * low, (low + high + 1) / 2)

    // Whichever way this goes, the next try's memory is on its way.
    for next in [(low + size) / 2, min(4 * size, (size + high + 1) / 2)] {
      @prefetch(first + next)
      other.prefetch(second + next)
    }

    if @same_hashes(other, first, second, size) { low = size } else { high = size - 1 }
  }

  @agreement_within(other, first, second, low, high)
}

// Returns the first offset from low to high at which the bytes differ, or else high.
fn Index.agreement_within(
  self,
  other: Index,
  first: Size,
  second: Size,
  low: Size,
  high: Size,
) -> Size {
  require low <= high, first + high <= @bytes.size, second + high <= other.bytes.size

  claim low <= result <= high
  claim result == high or @bytes[first + result] != other.bytes[second + result]
  claim @bytes[first + low..first + result] == other.bytes[second + low..second + result]
  claim if @hash_alike_across(other, first, second, low) {
    @hash_alike_across(other, first, second, result)
  }

  size = low + @bytes[first + low..first + high].common_prefix(other.bytes[second + low..]).size
  proof if @hash_alike_across(other, first, second, low) {
    more = @bytes[first + low..first + size]
    polynomials.collisions_go_on(
      @base(),
      @bytes[first..first + low],
      other.bytes[second..second + low],
      more,
    )
  }

  size
}

// Up to this size, comparing two ranges' bytes is about as quick as fingerprinting them. Hashes
// under different bases say nothing about each other, so then every range counts as short.
fn Index.short_size(self, other: Index) -> Int {
  if @hasher.base != other.hasher.base { return @bytes.size }
  head_size + 4 * max(@spacing, other.spacing)
}

const head_size = 256

// Once two ranges are being read, this many more bytes take about as long as one more cache miss.
const confirming_size = 1024

// Starts to load what a range that ends here will need.
inline fn Index.prefetch(self, at: Size) {
  if @step == 1 {
    @checkpoints.prefetch(at)
  } else {
    @checkpoints.prefetch(@nearest(at))
    @bytes.prefetch(at)
  }
}

// Returns the hash of bytes[..end].
inline fn Index.prefix_hash(self, end: Size) -> Residue {
  require end <= @bytes.size

  claim is_hash(result, @base(), @bytes, end)

  prefixes.longer(@hasher, @bytes, @checkpoints[end / @step], end - end % @step, end % @step)
}
