// Arithmetic modulo the prime 2^61 - 1. Since 2^61 is 1 modulo this prime, a number is reduced by
// adding its high bits to its low ones, and nothing here divides.

pub const prime: u64 = (1 << 61) - 1

pub type Residue = u64 where it < prime

// A number that's only partly reduced. A hot loop carries one of these, and so keeps the last step
// of the reduction out of its chain of dependent instructions.
pub type Loose = u64 where it <= prime + 7

pub fn fold(n: u64) -> Loose {
  claim result % prime == n % prime

  (n & prime) + (n >> 61)
}

pub inline fn tighten(n: u64) -> Residue {
  proved require n < 2 * prime

  // The subtraction wraps unless it's wanted. An `if` here would be a branch that goes both ways.
  min(n, n -% prime)
}

pub inline fn reduce(n: u64) -> Residue {
  claim result == n % prime

  tighten(fold(n))
}

// Returns a number that's congruent to a * b, and leaves room to add to it.
pub inline fn product(a: Loose, b: Residue) -> u64 {
  claim result % prime == a * b % prime
  claim result < (1 << 62) + 8
  claim if a < prime { result < 2 * prime }

  // With b scaled by 8, the two halves of the 128-bit product meet at bit 61 of a * b.
  scaled = b * 8
  a.mul_high(scaled) + ((a *% scaled) >> 3)
}

// Returns a * b + c.
pub inline fn multiply_add(a: Residue, b: Residue, c: Residue) -> Residue {
  claim result == (a * b + c) % prime

  reduce(product(a, b) + c)
}

pub inline fn multiply(a: Residue, b: Residue) -> Residue {
  claim result == a * b % prime

  tighten(product(a, b))
}

// Returns c - a * b.
pub inline fn subtract_product(c: Loose, a: Loose, b: Residue) -> Residue {
  claim (result + a * b) % prime == c % prime

  reduce(c + 3 * prime - product(a, b))
}

// Returns the number whose product with a is 1, by Fermat's little theorem. It returns 0 for 0.
pub fn inverse(a: Residue) -> Residue {
  var power: Residue = 1
  for bit in reverse 0..61 {
    power = multiply(power, power)
    if (((prime - 2) >> bit) & 1) == 1 { power = multiply(power, a) }
  }

  power
}

pub inline fn subtract(a: Residue, b: Residue) -> Residue {
  claim (result + b) % prime == a

  if a >= b { a - b } else { a + prime - b }
}

// Windows that differ only in their last byte have nearly the same hash. This spreads such
// differences to the high bits, which choose a place in a table.
pub inline fn scramble(hash: Residue) -> u64 { hash *% 0x9e37_79b9_7f4a_7c15 }
