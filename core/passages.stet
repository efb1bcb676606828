// Words for claims about the passages of a buffer.

// Whether the buffer has the same `size` bytes at both positions.
pub spec fn agree(bytes: [u8], first: Int, second: Int, size: Int) -> Bool {
  0 <= first
    and 0 <= second
    and 0 <= size
    and first + size <= bytes.size
    and second + size <= bytes.size
    and bytes[first..first + size] == bytes[second..second + size]
}

// Two agreements, of which one starts where the other ends, make a longer one.
pub proof fn agreements_join(bytes: [u8], first: Int, second: Int, front: Int, back: Int) {
  require agree(bytes, first, second, front), agree(bytes, first + front, second + front, back)

  claim agree(bytes, first, second, front + back)
}

pub proof fn same_byte(bytes: [u8], first: Int, second: Int, size: Int, offset: Int) {
  require agree(bytes, first, second, size), 0 <= offset < size

  claim bytes[first + offset] == bytes[second + offset]

  prove bytes[first..first + size][offset] == bytes[second..second + size][offset]
}
