// Makes buffers that are nothing like the usual load: all repeats, no repeats, or near repeats.

import random { Rng }

pub type Shape =
  | zeros
  | noise
  | coin
  | fibonacci
  | thue_morse
  | sparse
  | edited
  | counter
  | copies
  | stairs
  | stutter

pub fn Shape.bytes(self, size: Size) -> List<u8> {
  var rng = random.new(u64(Int(self))), bytes = List<u8>()
  while bytes.size < size { bytes.append(@next_part(edit rng, bytes)) }
  bytes.truncate(size)
  bytes
}

// Returns some more bytes, given those so far.
fn Shape.next_part(self, edit rng: Rng, bytes: [u8]) -> List<u8> {
  match self {
    :zeros => List.filled(1000, u8(0))
    :noise => rng.bytes(1000)
    :coin => flips(edit rng, 1000)
    :fibonacci => [u8(fibonacci_digit(bytes.size))]
    :thue_morse => [u8(u64(bytes.size).count_ones() % 2)]
    :sparse => List.filled(rng.below(2 << rng.below(12)), u8(0)) + rng.bytes(1)
    :edited => {
      var unit = List.filled_by(1009, i => u8(i * i % 251))
      unit[rng.below(unit.size)] ^= u8(rng.below(256))
      unit
    }
    :counter => copy "{bytes.size.zero_pad(40)}\n".bytes
    :copies =>
      bytes[rng.below(bytes.size + 1)..].first_items(2 << rng.below(16)) + flips(edit rng, 1)
    :stairs => List.filled(bytes.size.isqrt(), u8(7)) + [1]
    :stutter => flips(edit rng, rng.between(1, 9)).repeat(rng.below(100))
  }
}

fn flips(edit rng: Rng, count: Size) -> List<u8> { rng.bytes(count).map(byte => byte % 2) }

// The Fibonacci word says where the multiples of the golden ratio take their longer step.
fn fibonacci_digit(at: Size) -> Int { golden_multiple(at + 1) - golden_multiple(at) - 1 }

fn golden_multiple(n: Size) -> Int { (n + (5 * n * n).isqrt()) / 2 }
