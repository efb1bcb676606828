test "each block keeps its first and last window, in whatever order they come" (offsets: List<u8>) {
  var ends = Ends.new(100, 116, 16)
  for offset in offsets { ends.widen(Twins { at: 1600 + Int(offset), other: offset }) }

  var expected = List<Twins>()
  for offset in 0..256 {
    near = offsets.filter(other => other / 16 == offset / 16)
    is_inside = near.any(other => other <= offset) and near.any(other => other >= offset)
    expect ends.check_surrounds(1600 + offset) == is_inside
    expect ends.start_after(1600 + offset) == near.all(other => other > offset)
    if near.min() == u8(offset) or near.max() == u8(offset) {
      expected.push(Twins { at: 1600 + offset, other: offset })
    }
  }

  expect ends.list() == expected
}
