import /tests/samples { noise }

test "a window has the right hash after any moves" (base: Residue, size: u8, starts: List<u8>) {
  hasher = Hasher.with_base(base)
  bytes = noise(1, 255 + Int(size))
  var window = Window.new(hasher, bytes, size)
  for start in starts + starts.sorted() {
    expect window.hash_at(start) == hasher.hash(bytes[start..][..size])
  }
}

test "batches have the hash of every window, up to the buffer's end" {
  hasher = if each(true, false) { Hasher.new(1) } else { Hasher.with_base(field.prime - 1) }
  size = each(1, 8, 9, 600)
  count = each(1, batch_size - 1, batch_size, batch_size + 1, 2 * batch_size + 5)
  bytes = noise(1, count + size - 1)
  var window = Window.new(hasher, bytes, size)
  for start in 0..count by batch_size {
    var hashes = List<Residue>.filled(min(batch_size, count - start), 0)
    window.fill(start, edit hashes)
    for i, hash in hashes { expect hash == hasher.hash(bytes[start + i..][..size]) }
  }
}
