test "names, hex in groups of any size, comments and blank lines" {
  expect parse("# Rev. B\r\nheader  42 4c\t4B48  # BLKH\r\n\r\n  bad-block.2 00ff") == [
    Marker { name: "header", bytes: "BLKH".bytes },
    Marker { name: "bad-block.2", bytes: [0, 255] },
  ]
}

const header_and_wear: List<Marker> = [
  Marker { name: "header", bytes: "HDR".bytes },
  Marker { name: "ec", bytes: "WW".bytes },
]

test "a line that ends with just CR doesn't swallow the next one" {
  expect parse("header 484452{each("", " # HDR")}\rec 5757\r") == header_and_wear
}

test "a byte order mark isn't part of the first line" {
  expect parse("\u{feff}{each("", "# Rev. B\n")}header 484452\nec 5757\n") == header_and_wear
}

test "a mistake is reported with its line" {
  expect parse("a 01\n\nb") fails :bad_line(3, :no_bytes)
  expect parse("a # 01") fails :bad_line(1, :no_bytes)
  expect parse("a {each("1", "0 1", "0x01", "zz", "012")}") fails :bad_line(1, :bad_hex)
  expect parse("{each("a:", "é", "a=01")} 01") fails :bad_line(1, :bad_name)
  expect parse([255, ' ', '0', '1']) fails :bad_line(1, :bad_name)
  expect parse("a 01\na 02") fails :bad_line(2, :repeated_name)
  expect parse("a 01 ff\nb 01FF") fails :bad_line(2, :repeated_bytes)
}

test "a list needs a marker" { expect parse(each("", "\n", "# a 01\n")) fails :empty }

test "any bytes can be a marker" (first: u8, rest: List<u8>) {
  bytes = [first] + rest
  expect parse("m {codec.hex(bytes)}") == [Marker { name: "m", bytes }]
}

test "whatever follows a good line is read or blamed on a later line" (text: List<u8>) {
  markers = parse(concat(["a 01\n", text])) catch invalid {
    expect invalid is :bad_line(line_number, _) and line_number > 1
    return
  }

  expect markers[0] == Marker { name: "a", bytes: [1] }
}
