// This file is only here for its proofs. The package's users can't import it.

import ./core/hasher { Fingerprint }
import ./core/polynomials { extend_by_weight, prefixes_extend, weights_multiply }

// Joining the fingerprints of two runs of bytes gives exactly the fingerprint of the whole.
pub proof fn join_gives_the_whole(left: Fingerprint, right: Fingerprint, front: [u8], back: [u8]) {
  require left.base == right.base, left.stands_for(front), right.stands_for(back)

  claim left.join(right).base == left.base
  claim left.join(right).stands_for(front + back)

  (both, hash) = (front + back, left.join(right).hash)
  prove both[..front.size] == front
    and both[front.size..both.size] == back
    and both[..both.size] == both
  extend_by_weight(left.base, left.hash, back, hash)
  prefixes_extend(left.base, both, front.size, both.size, left.hash, hash)
  weights_multiply(left.base, front.size, back.size)
}
