// No test can hash enough bytes to reach the later rows of the table of powers.
test "powers are right for sizes of every magnitude" {
  hasher = Hasher.new(1)
  var expected = i128(hasher.base)
  for bit in 0..56 {
    expect hasher.power(1 << bit) == u64(expected)
    expect hasher.power((1 << bit) + 1) == u64(expected * hasher.base % prime)
    expected = expected * expected % prime
  }
}
