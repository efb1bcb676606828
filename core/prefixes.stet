// Hashes evenly spaced prefixes of a buffer, on all cores.

import parallel
import ./field { Residue }
import ./hasher { Hasher }
import ./polynomials { extend_by_weight, extend_twice, extends, hash_of, prefixes_extend }

// Whether item k is the hash of the first (first + k) * step bytes.
pub spec fn are_hashes(
  items: [Residue],
  base: Residue,
  bytes: [u8],
  step: Int,
  first: Int,
) -> Bool {
  every k in 0..items.size { is_hash(items[k], base, bytes, (first + k) * step) }
}

// Whether this is the hash of bytes[..end].
pub spec fn is_hash(hash: Int, base: Residue, bytes: [u8], end: Int) -> Bool {
  opaque
  0 <= end <= bytes.size and hash == hash_of(base, bytes[..end])
}

// Returns the hash of the first k * step bytes, for each k that fits. Each core takes about
// part_size bytes at a time.
pub fn hashes(hasher: Hasher, bytes: [u8], step: Size, part_size: Size = 1 << 20) -> List<Residue> {
  require step >= 1, part_size >= 1

  claim result.size == bytes.size / step + 1
  claim are_hashes(result, hasher.base, bytes, step, 0)

  var all = List<Residue>.filled(bytes.size / step + 1, 0)
  if bytes.size <= part_size {
    fill(hasher, bytes, step, 0, edit all)
    return all
  }

  per_part = part_size.ceil_div(step)
  starts = part_starts(hasher, bytes, per_part * step)
  all.parallel_chunks(per_part, (first, edit part) => {
    invariant every k in 0..min(first, all.size) { is_hash(all[k], hasher.base, bytes, k * step) }

    part[0] = starts[first / per_part]
    fill(hasher, bytes, step, first, edit part)
  })

  all
}

// Returns the hash of all that comes before each part. Hashing in bulk is quick enough to be worth
// doing first, since the parts can then be filled in any order.
fn part_starts(hasher: Hasher, bytes: [u8], size: Size) -> List<Residue> {
  require size >= 1

  claim are_hashes(result, hasher.base, bytes, size, 0)

  var starts: List<Residue> = [0]
  weight = hasher.power(size)
  for k, hash in parallel.filled_by(bytes.size / size, k => hasher.hash(bytes.chunk(k, size))) {
    invariant starts.size == k + 1 and are_hashes(starts, hasher.base, bytes, size, 0)

    next = field.multiply_add(starts[k], weight, hash)
    proof {
      prove hash == hash_of(hasher.base, bytes[k * size..(k + 1) * size])
      extend_by_weight(hasher.base, starts[k], bytes[k * size..(k + 1) * size], next)
      prefixes_extend(hasher.base, bytes, k * size, (k + 1) * size, starts[k], next)
    }

    starts.push(next)
  }

  starts
}

// Works out the rest of a part's hashes from its first, which is number `first` of them all.
fn fill(hasher: Hasher, bytes: [u8], step: Size, first: Size, edit part: [Residue]) {
  proved require part.size >= 1 and is_hash(part[0], hasher.base, bytes, first * step)

  claim are_hashes(part, hasher.base, bytes, step, first)

  if step == 1 {
    spec start = part[0]
    own = bytes[first..first + part.size - 1]
    fill_each_byte(hasher, own, edit part)
    prove every i in 0..part.size { is_hash(part[i], hasher.base, bytes, first + i) } by {
      prefixes_extend(hasher.base, bytes, first, first + i, start, part[i])
    }
  } else {
    for k in 1..part.size {
      part[k] = longer(hasher, bytes, part[k - 1], (first + k - 1) * step, step)
    }
  }
}

fn fill_each_byte(hasher: Hasher, bytes: [u8], edit part: [Residue]) {
  require part.size == bytes.size + 1

  spec base = hasher.base
  spec start = (old part)[0]
  claim every i in 0..part.size { extends(base, start, bytes[..i], part[i]) }

  // Four hashes come from the same earlier one, so they don't have to wait for each other.
  var hash = part[0], at: Size = 0
  while at + 4 <= bytes.size {
    for size in 1..=4 {
      invariant every i in 0..at + size { extends(base, start, bytes[..i], part[i]) }

      part[at + size] = hasher.extend(hash, bytes[at..at + size])
      proof extend_twice(base, bytes, at, at + size, start, hash, part[at + size])
    }

    hash = part[at + 4]
    at += 4
  }

  for end in at + 1..=bytes.size {
    invariant every i in 0..end { extends(base, start, bytes[..i], part[i]) }

    part[end] = hasher.extend(hash, bytes[at..end])
    proof extend_twice(base, bytes, at, end, start, hash, part[end])
  }
}

// Given the hash of bytes[..end], returns that of the prefix with `more` bytes more.
pub inline fn longer(hasher: Hasher, bytes: [u8], hash: Residue, end: Size, more: Size) -> Residue {
  proved require is_hash(hash, hasher.base, bytes, end)

  claim is_hash(result, hasher.base, bytes, end + more)

  next = hasher.extend(hash, bytes[end..end + more])
  proof prefixes_extend(hasher.base, bytes, end, end + more, hash, next)
  next
}
