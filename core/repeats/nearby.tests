test "an anchor is linked to its first copy, until a later one replaces that" {
  (bytes, anchors) = ("abcdXYabcdZZabcd..abcd", Bits.full(19))
  var recent = Nearby.new(anchors.size)
  second = recent.next_familiar(bytes, 4, anchors, 0) else panic("abcd is there twice")
  third = recent.next_familiar(bytes, 4, anchors, 7) else panic("and a third time")
  expect (second.offset, second.earlier, third.offset, third.earlier) == (6, 0, 12, 0)

  recent.replace(third)
  fourth = recent.next_familiar(bytes, 4, anchors, 13) else panic("and a fourth")
  expect (fourth.offset, fourth.earlier) == (18, 12)
  expect recent.next_familiar(bytes, 4, anchors, 19) is none
}
