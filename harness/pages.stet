// Makes blank and random bytes, and page files: rows of pages that each begin with random bytes,
// and are blank after those.

import random { Rng }

pub const page_size = 8192

// What a blank stretch has, over and over.
pub const fills: List<List<u8>> = [[0], [0xff], [0xde, 0xad, 0xbe, 0xef]]

pub fn blank(fill: [u8], size: Size) -> List<u8> {
  var bytes = fill.repeat(size.ceil_div(fill.size))
  bytes.truncate(size)
  bytes
}

// Writes random bytes. Unlike `rng.bytes`, this takes no memory beside the bytes.
pub fn scribble(edit rng: Rng, edit bytes: [u8]) {
  for edit byte in bytes { byte = u8(rng.below(256)) }
}

// Pages of any size have the same share of random bytes.
pub fn page_file(edit rng: Rng, fill: [u8], page_count: Size, size: Size = page_size) -> List<u8> {
  var bytes = blank(fill, page_count * size)
  for page in 0..page_count {
    used = rng.between(200 * size / page_size, 3000 * size / page_size)
    bytes[page * size..][..used].copy_from(rng.bytes(used))
  }

  bytes
}
