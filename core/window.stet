// A window of a fixed size that moves along a buffer, and keeps the hash of what's under it.

part proofs/window

import ./bits { Bits, rank_grows, rank_is_flat }
import ./field { Loose, Residue }
import ./hasher { Hasher }
import ./polynomials { congruent, hash_of, polynomial, raised }
import ./strides

// Each step of a rolling hash waits for the one before, so `fill` rolls four lanes side by side.
const lane_count = 4
const lane_size = 256

// `fill` is fastest when it's asked for this many hashes.
pub const batch_size: Int = lane_count * lane_size

pub type Window {
  hasher: read Hasher,
  bytes: [u8],
  pub readonly size: Size,
  leaving_weight: Residue,  // -base^size
  last: Placed? = none,
}
  claim congruent(@leaving_weight, -raised(@hasher.base, @size))
  claim if @last is some(last) {
    Track { base: @hasher.base, bytes: @bytes, size: @size }.has(last.start, last.hash)
  }

// The windows of one size in a buffer.
pub spec data Track { base: Residue, bytes: [u8], size: Int }

// Whether this is the hash of the window at `start`.
pub spec fn Track.has(self, start: Int, hash: Int) -> Bool {
  opaque
  0 <= start
    and 0 <= @size
    and start + @size <= @bytes.size
    and hash == hash_of(@base, @bytes[start..start + @size])
}

// The hash of the window at `start`, or 0 if there's no such window.
pub spec fn Track.hash_at(self, start: Int) -> Residue {
  opaque
  if 0 <= start and 0 <= @size and start + @size <= @bytes.size {
    u64(hash_of(@base, @bytes[start..start + @size]))
  } else {
    0
  }
}

pub spec fn Window.track(self) -> Track { Track { base: @hasher.base, bytes: @bytes, size: @size } }

// Whether the hashes are those of the windows at these starts, in order.
pub spec fn Track.has_all(self, starts: Bits, hashes: [Residue]) -> Bool {
  hashes.size == starts.rank(starts.size) and @has_first(starts, hashes, hashes.size)
}

type Placed { start: Size, hash: Residue }

pub fn Window.new(hasher: Hasher, bytes: [u8], size: Size) -> Window {
  claim result.track() == Track { base: hasher.base, bytes, size }

  Window { hasher, bytes, size, leaving_weight: field.subtract(0, hasher.power(size)) }
}

// Moves the window, and returns the hash of bytes[start..start + size]. If the window is long, a
// short move forward only reads the bytes that enter and leave, so any series of forward moves
// takes linear time in all.
pub inline fn Window.hash_at(edit self, start: Size) -> Residue {
  require start + @size <= @bytes.size

  claim @track() == (old self).track() and @track().has(start, result)

  hash = if @size <= strides.block_size and start + @size + strides.piece_size <= @bytes.size {
    @hasher.strides().hash(@bytes[start..], @size)
  } else {
    @jump_to(start)
  }

  @last = Placed { start, hash }
  hash
}

fn Window.jump_to(self, start: Size) -> Residue {
  require start + @size <= @bytes.size

  claim @track().has(start, result)

  if @last is some(last) and last.start <= start and start - last.start < @size / 4 {
    longer = @hasher.extend(last.hash, @bytes[last.start + @size..start + @size])
    hash = field.multiply_add(@hasher.hash(@bytes[last.start..start]), @leaving_weight, longer)
    proof slide(@track(), last.start, start, last.hash, longer, @leaving_weight, hash)
    hash
  } else {
    @hasher.hash(@bytes[start..start + @size])
  }
}

// Sets each hashes[i] to the hash of the window at start + i.
pub inline fn Window.fill(edit self, start: Size, edit hashes: [Residue]) {
  require hashes.size >= 1, start + hashes.size - 1 + @size <= @bytes.size

  claim @track() == (old self).track()
  claim every i in 0..hashes.size { @track().has(start + i, hashes[i]) }

  spec track = @track()
  leaving = @bytes[start..][..hashes.size - 1]
  entering = @bytes[start + @size..][..hashes.size - 1]
  step = Step { base: @hasher.base, leaving_weight: @leaving_weight }
  if hashes.size == batch_size {
    for lane in 0..lane_count {
      hashes[lane * lane_size] = @hash_at(start + lane * lane_size)
    }

    roll_lanes(step, leaving, entering, edit hashes, proof_only(track), proof_only(start))
  } else {
    hashes[0] = @hash_at(start)
    roll(step, leaving, entering, edit hashes, proof_only(track), proof_only(start))
  }

  @last = Placed { start: start + hashes.size - 1, hash: hashes[hashes.size - 1] }
}

// Returns the hashes of the windows of this size that begin at these positions. If those mostly
// come in runs, the window is rolled along each run.
pub simd fn hashes_at(
  hasher: Hasher,
  bytes: [u8],
  size: Size,
  starts: Bits,
  are_runs: Bool,
) -> List<Residue> {
  spec track = Track { base: hasher.base, bytes, size }
  claim track.has_all(starts, result)

  var hashes = List<Residue>.filled(starts.count(), 0), window = Window.new(hasher, bytes, size)
  if not are_runs {
    starts.each((i, start) => {
      invariant track.has_first(starts, hashes, i)

      proof ranks_differ(starts, start)
      hashes[i] = window.hash_at(start)
    })

    return hashes
  }

  var count: Size = 0, start = starts.next(0, starts.size)
  proof rank_is_flat(starts, 0, start)
  while start < starts.size {
    invariant start <= starts.size
      and count == starts.rank(start)
      and track.has_first(starts, hashes, count)
    invariant start == starts.size or starts.holds(start)
    decreases starts.size - start

    end = starts.next_missing(start, min(start + batch_size, starts.size))
    spec before = hashes
    window.fill(start, edit hashes[count..count + end - start])
    proof add_run(track, starts, start, end, before, hashes)
    count += end - start
    start = starts.next(end, starts.size)
    proof rank_is_flat(starts, end, start)
  }

  hashes
}

// What it takes to move a window forward by one byte.
type Step { base: Residue, leaving_weight: Residue }

inline fn Step.apply(self, hash: Loose, leaving: u8, entering: u8) -> Loose {
  claim congruent(result, hash * @base + leaving * @leaving_weight + entering)

  field.fold(field.product(hash, @base) + (field.product(leaving, @leaving_weight) + entering))
}

// Works out the rest of the hashes from the first.
inline fn roll(
  step: Step,
  leaving: [u8],
  entering: [u8],
  edit hashes: [Residue],
  track: ProofOnly<Track>,
  start: ProofOnly<Size>,
) {
  require hashes.size == leaving.size + 1, entering.size == leaving.size
  proved require step.moves_along(track, start, leaving, entering) and track.has(start, hashes[0])

  claim every i in 0..hashes.size { track.has(start + i, hashes[i]) }

  var hash: Loose = hashes[0]
  for i in 0..leaving.size {
    spec before = hash
    hash = step.apply(hash, leaving[i], entering[i])
    proof slide_by_one(step, track, start, leaving, entering, i, before, hash)
    hashes[i + 1] = field.tighten(hash)
  }
}

// Works out the rest of each lane's hashes from its first.
fn roll_lanes(
  step: Step,
  leaving: [u8],
  entering: [u8],
  edit hashes: [Residue],
  track: ProofOnly<Track>,
  start: ProofOnly<Size>,
) {
  require hashes.size == batch_size, leaving.size == batch_size - 1, entering.size == leaving.size
  proved require step.moves_along(track, start, leaving, entering)
  proved require every lane in 0..lane_count {
    track.has(start + lane * lane_size, hashes[lane * lane_size])
  }

  claim every i in 0..hashes.size { track.has(start + i, hashes[i]) }

  var lanes: [Loose; lane_count] = [0; lane_count]
  for lane in 0..lane_count { lanes[lane] = hashes[lane * lane_size] }
  for offset in 0..lane_size - 1 {
    for lane in 0..lane_count {
      invariant every k in 0..batch_size {
        k % lane_size > offset + Int(k / lane_size < lane) or track.has(start + k, hashes[k])
      }

      invariant every k in 0..lane_count {
        lanes[k] % field.prime == hashes[k * lane_size + offset + Int(k < lane)]
      }

      i = lane * lane_size + offset
      spec before = lanes[lane]
      lanes[lane] = step.apply(lanes[lane], leaving[i], entering[i])
      proof slide_by_one(step, track, start, leaving, entering, i, before, lanes[lane])
      hashes[i + 1] = field.tighten(lanes[lane])
    }
  }
}
