fn exact(n: i128) -> u64 { u64(n.floor_mod(prime)) }

fn edge() -> Residue {
  each(u64(0), 1, 2, 255, (1 << 32) - 1, 1 << 32, 1 << 60, prime - 2, prime - 1)
}

fn agrees_with_division(a: Residue, b: Residue, c: Residue) -> Bool {
  multiply(a, b) == exact(i128(a) * b)
    and multiply_add(a, b, c) == exact(i128(a) * b + c)
    and subtract(a, b) == exact(i128(a) - b)
    and subtract_product(c, a, b) == exact(c - i128(a) * b)
    and multiply(a, inverse(a)) == min(a, 1)
}

test "the arithmetic agrees with division" (a: Residue, b: Residue, c: Residue) {
  expect agrees_with_division(a, b, c)
}

test "the arithmetic is right at the edges" { expect agrees_with_division(edge(), edge(), edge()) }

test "the largest loose number can be multiplied" {
  b = edge()
  expect reduce(product(prime + 7, b)) == exact(i128(7) * b)
}

test "a multiple of the prime reduces to 0" {
  expect reduce(prime) == 0 and reduce(8 * prime) == 0
  expect reduce(prime - 1) == prime - 1
  expect reduce(u64.max_value()) == 7
}
