const tiny = Geometry { data_size: 3, spare_size: 2, pages_per_block: 2 }
const typical = Geometry { data_size: 2048, spare_size: 64, pages_per_block: 64 }

test "the offsets in the picture at the top of geometry.stet" {
  expect List.filled_by(7, i => to_raw(tiny, i)) == [0, 1, 2, 5, 6, 7, 10]
  expect List.filled_by(11, i => to_data(tiny, i)) == [0, 1, 2, none, none, 3, 4, 5, none, none, 6]
}

test "without spare bytes, the two offsets are the same" (offset: u8) {
  geometry = Geometry { ..tiny, spare_size: 0 }
  expect to_raw(geometry, offset) == offset and to_data(geometry, offset) == Int(offset)
}

test "offsets far past four gigabytes" {
  pages = 1 << 30
  expect to_raw(typical, pages * 2048 - 1) == pages * 2112 - 65
  expect to_raw(typical, pages * 2048) == pages * 2112
  expect to_data(typical, pages * 2112 - 1) is none
  expect to_data(typical, pages * 2112) == pages * 2048
}

test "an end skips each spare area that's in the way, even one just after the last byte" {
  expect List.filled_by(7, i => end_of(tiny, 1, i + 1)) == [2, 5, 6, 7, 10, 11, 12]
  expect end_of(Geometry { ..tiny, spare_size: 0 }, 1, 2) == 3
  expect end_of(typical, 0x7fc, 8) == 0x844 and end_of(typical, 0x103a, 8) == 0x1082
  expect end_of(typical, (2112 << 30) + 2040, 8) == (2112 << 30) + 2112
}

test "a dump that's cut anywhere is stripped to the same data" {
  dump = "abc--def--ghi--j"
  cut = each(0..dump.size + 1)
  var out = List<u8>()
  strip_spare(tiny, 0, dump[..cut], edit out)
  strip_spare(tiny, cut, dump[cut..], edit out)
  expect out == "abcdefghij".bytes
}
