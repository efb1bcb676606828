test "an index keeps a checkpoint for every `spacing` bytes, where 2 to 15 count as 16" {
  (spacing, count) =
    each((1, 4000), (2, 250), (15, 250), (16, 250), (17, 235), (256, 15), (4001, 0))
  bytes = List.filled(4000, u8(7))
  expect Index.new(Hasher.new(1), bytes, spacing).checkpoints.size == count + 1
}

// The proofs would allow a hasher that never moved back, and so took the slow way to every hash.
test "every base but 0 can use the checkpoint after a position" (base: Residue) {
  expect Hasher.with_base(base).strides().can_move_back == (base != 0)
}
