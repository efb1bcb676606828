import /tests/samples { cut_up, noise }

test "each window has one position, and they're in order" (seed: u64) {
  (documents, groups) = cut_up(seed, noise(seed, 100))
  min_size = each(1, 6, 7, 30)
  blocks = Blocks.new(Corpus { documents, groups, min_size })
  var listed = List<(Int, [u8])>(), expected = List<(Int, [u8])>()
  for at in 0..blocks.count() * blocks.width {
    if blocks.windows_from(at) > 0 { listed.push((blocks.group_at(at), blocks.window_at(at))) }
  }

  for document, bytes in documents {
    for end in min_size..=bytes.size {
      expected.push((groups[document], bytes[end - min_size..end]))
    }
  }

  expect listed == expected
}

test "every window is needed, unless it's inside a blank stretch" (seed: u64) {
  (documents, groups) = cut_up(seed, noise(seed, 100) + List.filled(100, u8(0)))
  blocks = Blocks.new(Corpus { documents, groups, min_size: 16 })
  needed = blocks.needed_in(0, blocks.count())
  for at in 0..needed.size {
    is_inner = 0 < at % 8 < 7
      and blocks.windows_from(at) > 1
      and blocks.window_at(at - 1) == blocks.window_at(at + 1)

    expect needed.has(at) == (blocks.windows_from(at) > 0 and not is_inner)
  }
}
