// Hashes evenly spaced prefixes of a buffer, on all cores.

import parallel
import ./field { Residue }
import ./hasher { Hasher }

// Returns the hash of the first k * step bytes, for each k that fits. Each core takes about
// part_size bytes at a time.
pub fn hashes(hasher: Hasher, bytes: [u8], step: Size, part_size: Size = 1 << 20) -> List<Residue> {
  require step >= 1, part_size >= 1

  claim result.size == bytes.size / step + 1

  var all = List<Residue>.filled(bytes.size / step + 1, 0)
  if bytes.size <= part_size {
    fill(hasher, bytes, step, edit all)
    return all
  }

  per_part = part_size.ceil_div(step)
  starts = part_starts(hasher, bytes, per_part * step)
  all.parallel_chunks(per_part, (first, edit part) => {
    part[0] = starts[first / per_part]
    fill(hasher, bytes[first * step..], step, edit part)
  })

  all
}

// Returns the hash of all that comes before each part. Hashing in bulk is quick enough to be worth
// doing first, since the parts can then be filled in any order.
fn part_starts(hasher: Hasher, bytes: [u8], size: Size) -> List<Residue> {
  require size >= 1

  var starts: List<Residue> = [0]
  weight = hasher.power(size)
  for k, hash in parallel.filled_by(bytes.size / size, k => hasher.hash(bytes.chunk(k, size))) {
    starts.push(field.multiply_add(starts[k], weight, hash))
  }

  starts
}

// Works out the rest of the hashes from the first.
fn fill(hasher: Hasher, bytes: [u8], step: Size, edit part: [Residue]) {
  if step == 1 {
    fill_each_byte(hasher, bytes[..part.size - 1], edit part)
  } else {
    for k in 1..part.size {
      part[k] = hasher.extend(part[k - 1], bytes.chunk(k - 1, step))
    }
  }
}

fn fill_each_byte(hasher: Hasher, bytes: [u8], edit part: [Residue]) {
  require part.size == bytes.size + 1

  // Four hashes come from the same earlier one, so they don't have to wait for each other.
  var hash = part[0], at: Size = 0
  while at + 4 <= bytes.size {
    for size in 1..=4 { part[at + size] = hasher.extend(hash, bytes[at..at + size]) }
    hash = part[at + 4]
    at += 4
  }

  for end in at + 1..=bytes.size { part[end] = hasher.extend(hash, bytes[at..end]) }
}
