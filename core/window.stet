// A window of a fixed size that moves along a buffer, and keeps the hash of what's under it.

import ./bits { Bits }
import ./field { Loose, Residue }
import ./hasher { Hasher }
import ./strides

// Each step of a rolling hash waits for the one before, so `fill` rolls four lanes side by side.
const lane_count = 4
const lane_size = 256

// `fill` is fastest when it's asked for this many hashes.
pub const batch_size: Int = lane_count * lane_size

pub type Window {
  hasher: read Hasher,
  bytes: [u8],
  pub readonly size: Size,
  leaving_weight: Residue,  // -base^size
  last: Placed? = none,
}

type Placed { start: Size, hash: Residue }

pub fn Window.new(hasher: Hasher, bytes: [u8], size: Size) -> Window {
  Window { hasher, bytes, size, leaving_weight: field.subtract(0, hasher.power(size)) }
}

// Moves the window, and returns the hash of bytes[start..start + size]. If the window is long, a
// short move forward only reads the bytes that enter and leave, so any series of forward moves
// takes linear time in all.
pub inline fn Window.hash_at(edit self, start: Size) -> Residue {
  require start + @size <= @bytes.size

  hash = if @size <= strides.block_size and start + @size + strides.piece_size <= @bytes.size {
    @hasher.strides().hash(@bytes[start..], @size)
  } else {
    @jump_to(start)
  }

  @last = Placed { start, hash }
  hash
}

fn Window.jump_to(self, start: Size) -> Residue {
  require start + @size <= @bytes.size

  if @last is some(last) and last.start <= start and start - last.start < @size / 4 {
    longer = @hasher.extend(last.hash, @bytes[last.start + @size..start + @size])
    field.multiply_add(@hasher.hash(@bytes[last.start..start]), @leaving_weight, longer)
  } else {
    @hasher.hash(@bytes[start..start + @size])
  }
}

// Sets each hashes[i] to the hash of the window at start + i.
pub inline fn Window.fill(edit self, start: Size, edit hashes: [Residue]) {
  require hashes.size >= 1, start + hashes.size - 1 + @size <= @bytes.size

  leaving = @bytes[start..][..hashes.size - 1]
  entering = @bytes[start + @size..][..hashes.size - 1]
  step = Step { base: @hasher.base, leaving_weight: @leaving_weight }
  if hashes.size == batch_size {
    for lane in 0..lane_count {
      hashes[lane * lane_size] = @hash_at(start + lane * lane_size)
    }

    roll_lanes(step, leaving, entering, edit hashes)
  } else {
    hashes[0] = @hash_at(start)
    roll(step, leaving, entering, edit hashes)
  }

  @last = Placed { start: start + hashes.size - 1, hash: hashes[hashes.size - 1] }
}

// Returns the hashes of the windows of this size that begin at these positions. If those mostly
// come in runs, the window is rolled along each run.
pub simd fn hashes_at(
  hasher: Hasher,
  bytes: [u8],
  size: Size,
  starts: Bits,
  are_runs: Bool,
) -> List<Residue> {
  var hashes = List<Residue>.filled(starts.count(), 0), window = Window.new(hasher, bytes, size)
  if not are_runs {
    starts.each((i, start) => { hashes[i] = window.hash_at(start) })
    return hashes
  }

  var count: Size = 0
  starts.each_range((low, high) => {
    for start in low..high by batch_size {
      more = min(batch_size, high - start)
      window.fill(start, edit hashes[count..count + more])
      count += more
    }
  })

  hashes
}

// What it takes to move a window forward by one byte.
type Step { base: Residue, leaving_weight: Residue }

inline fn Step.apply(self, hash: Loose, leaving: u8, entering: u8) -> Loose {
  field.fold(field.product(hash, @base) + (field.product(leaving, @leaving_weight) + entering))
}

// Works out the rest of the hashes from the first.
inline fn roll(step: Step, leaving: [u8], entering: [u8], edit hashes: [Residue]) {
  require hashes.size == leaving.size + 1, entering.size == leaving.size

  var hash: Loose = hashes[0]
  for i in 0..leaving.size {
    hash = step.apply(hash, leaving[i], entering[i])
    hashes[i + 1] = field.tighten(hash)
  }
}

// Works out the rest of each lane's hashes from its first.
fn roll_lanes(step: Step, leaving: [u8], entering: [u8], edit hashes: [Residue]) {
  require hashes.size == batch_size, leaving.size == batch_size - 1, entering.size == leaving.size

  var lanes: [Loose; lane_count] = [0; lane_count]
  for lane in 0..lane_count { lanes[lane] = hashes[lane * lane_size] }
  for offset in 0..lane_size - 1 {
    for lane in 0..lane_count {
      i = lane * lane_size + offset
      lanes[lane] = step.apply(lanes[lane], leaving[i], entering[i])
      hashes[i + 1] = field.tighten(lanes[lane])
    }
  }
}
