fn anchor_of(bytes: [u8]) -> Size? {
  var anchors = Anchors.new(1)
  anchors.add(0, bytes)
}

test "an anchor avoids text and runs of one byte, if it can" {
  expect anchor_of("meta\u{e9}\u{e9} data") == 4
  expect anchor_of([0xff, 0xff, 0xff, 0xff, 0xff, 0xff, 0]) == 3
  expect anchor_of([0, 0, 0, 0, 0]) == 0
}

test "a marker that's too short, too long or too like others has no anchor" {
  expect anchor_of("abc") is none and anchor_of("ab".repeat(129)) is none

  var anchors = Anchors.new(5)
  for size in 4..8 { expect anchors.add(size, "a".repeat(size)) == 0 }
  expect anchors.add(8, "a".repeat(8)) is none
}
