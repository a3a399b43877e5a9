const tiny = Geometry { data_size: 3, spare_size: 2, pages_per_block: 2 }

fn split(dump: [u8], piece_size: Positive, min_owned: Positive, lookahead: Size) -> List<Window> {
  var splitter = Splitter.new(tiny, min_owned, lookahead), windows = List<Window>()
  for piece in dump.chunks(piece_size) {
    splitter.push(piece)
    if splitter.next() is some(window) { windows.push(window) }
  }

  if splitter.last() is some(window) { windows.push(window) }
  expect splitter.raw_size == dump.size
  windows
}

test "windows overlap by the lookahead" {
  expect split("abc--def--ghi--j", 1, 4, 2) == [
    Window { start: 0, bytes: "abcdef".bytes, owned: 4 },
    Window { start: 4, bytes: "efghij".bytes, owned: 4 },
    Window { start: 8, bytes: "ij".bytes, owned: 2 },
  ]
}

test "an empty dump has no windows" { expect split("", 1, 4, 2).is_empty() }

test "each data byte is owned once, with all of its lookahead" {
  stream = "abcdefghijklmn".bytes
  lookahead = each(0, 1, 4, 20)
  var owned = 0
  for window in split("abc--def--ghi--jkl--mn", each(1, 2, 5, 7, 30), each(1, 3, 20), lookahead) {
    expect window.start == owned
    owned += window.owned
    expect window.bytes == stream[window.start..min(owned + lookahead, stream.size)]
  }

  expect owned == stream.size
}
