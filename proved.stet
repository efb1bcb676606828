// This file is only here for its proofs. The package's users can't import it.

import ./core/field { Residue, prime }
import ./core/hasher { Fingerprint, polynomial }

// Joining the fingerprints of two runs of bytes gives exactly the fingerprint of the whole.
pub proof fn join_gives_the_whole(left: Fingerprint, right: Fingerprint, front: [u8], back: [u8]) {
  require left.base == right.base, left.stands_for(front), right.stands_for(back)

  claim left.join(right).base == left.base
  claim left.join(right).stands_for(front + back)

  base = Int(left.base)

  // Over the integers, the whole is the front shifted past the back, plus the back.
  polynomial_of_both(left.base, front, back)
  powers_add(left.base, front.size, back.size)

  // Reducing the parts first changes neither the hash,
  reduce_first(polynomial(left.base, front), base.power(back.size), polynomial(left.base, back))

  // nor the weight.
  reduce_first(base.power(front.size), base.power(back.size), 0)
}

proof fn polynomial_of_both(base: Residue, front: [u8], back: [u8]) {
  claim polynomial(base, front + back)
    == polynomial(base, front) * Int(base).power(back.size) + polynomial(base, back)

  if back.size > 0 { polynomial_of_both(base, front, back[..back.size - 1]) }
}

proof fn powers_add(base: Residue, m: Int, n: Int) {
  require m >= 0, n >= 0

  claim Int(base).power(m + n) == Int(base).power(m) * Int(base).power(n)
  claim Int(base).power(n) >= 0

  if n > 0 { powers_add(base, m, n - 1) }
}

proof fn reduce_first(a: Int, b: Int, c: Int) {
  require a >= 0, b >= 0, c >= 0

  claim ((a % prime) * (b % prime) + c % prime) % prime == (a * b + c) % prime
}
