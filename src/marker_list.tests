import random
import ./fixtures { exact_marker }
import ./model
import ./samples { Alphabet }

test "names, hex in groups of any size, comments and blank lines" {
  expect parse("# Rev. B\r\nheader  42 4c\t4B48  # BLKH\r\n\r\n  bad-block.2 00ff")
    == [exact_marker("header", "BLKH".bytes), exact_marker("bad-block.2", [0, 255])]
}

const header_and_wear: List<Marker> = [
  exact_marker("header", "HDR".bytes),
  exact_marker("ec.1", "WW".bytes),
]

test "a line that ends with just CR doesn't swallow the next one" {
  expect parse("header 484452{each("", " # HDR")}\rec.1 5757\r") == header_and_wear
}

test "a byte order mark isn't part of the first line" {
  expect parse("\u{feff}{each("", "# Rev. B\n")}header 484452\nec.1 5757\n") == header_and_wear
}

test "a mistake is reported with its line" {
  expect parse("a 01\n\nb") fails :bad_line(3, :no_bytes)
  expect parse("a # 01") fails :bad_line(1, :no_bytes)
  expect parse("a {each("1", "0 1", "0x01", "zz", "012")}") fails :bad_line(1, :bad_hex)
  expect parse("{each("a:", "é", "a=01")} 01") fails :bad_line(1, :bad_name)
  expect parse([255, ' ', '0', '1']) fails :bad_line(1, :bad_name)
  expect parse("a 01\na 02") fails :bad_line(2, :clash(:repeated_name))
  expect parse("a 01 ff\nb 01FF") fails :bad_line(2, :clash(:repeated_bytes("a")))
}

test "an open byte may stand anywhere, and an allowance last" {
  expect parse("a ??41 ?? 42????\t~{each(1, 2, 3)}# ~9 4?")[0].bytes
    == [none, 'A', none, 'B', none, none]
  expect parse("a 41 ~1\nb 4142 ~2 \nc 414243 ~3\nd 41?? # ~1").map(marker => marker.allowance)
    == [1, 2, 3, 0]
}

test "any other ? or ~ is refused" {
  expect parse("a 41 {each("4?", "?4", "?", "???", "4??1", "? ?")}") fails :bad_line(1, :bad_hex)
  wrong = each("~", "~0", "~4", "~01", "~11", "~+1", "~ 1", "~~1", "42~1", "~1 42", "~1 ~1", "~??")
  expect parse("a 41 {wrong}") fails :bad_line(1, :bad_allowance)
  expect parse(each("~1", "~1 41", "a~1 41", "?? 41")) fails :bad_line(1, :bad_name)
  expect parse("a ~1") fails :bad_line(1, :no_bytes)
  expect parse("a {each("??", "?? ???? ~1")}") fails :bad_line(1, :no_fixed_byte)
}

test "markers of one shape are refused just if their allowances meet" {
  (first, second, apart) = (each(0..=3), each(0..=3), each(0..=7))
  (low, high) = (((1 << (apart / 2)) - 1).hex(2), ((1 << (apart - apart / 2)) - 1).hex(2))
  (words, open) = (["", "~1", "~2", "~3"], each("", "??"))
  list = "a 00{open}00 {words[first]}\nother ff\n\nb {low}{open}{high} {words[second]}"
  if apart > first + second {
    expect parse(list).size == 3
  } else if first + second == 0 {
    expect parse(list) fails :bad_line(4, :clash(:repeated_bytes("a")))
  } else {
    expect parse(list) fails :bad_line(4, :clash(:too_close("a")))
  }
}

test "markers of different shapes may match at one place" {
  expect parse("a 41?? ~3\nb ??41 ~3\nc 4141 ~3\nd 41 ~3\ne 41???? ~3\nf 4100??").size == 6
}

test "of several markers that are too close, the first is named" {
  expect parse("a 00\nb 03\nc 03 ~2") fails :bad_line(3, :clash(:too_close("a")))
}

test "a list is read back, unless the model finds two of its markers too close" (
  seed: u16,
  alphabet: Alphabet,
) {
  var rng = random.new(seed)
  (count, size) = (1 + rng.below(8), 1 + rng.below(4))
  patterns = List.filled_by(count, _ => samples.bytes_from(edit rng, alphabet, size))
  written = samples.loosened(edit rng, patterns)
  list = model.marker_list(written)
  for i, later in written {
    earlier = written[..i].first_where(marker => model.are_too_close(marker, later)) else continue
    are_exact = earlier.allowance + later.allowance == 0
    problem: Problem = if are_exact {
      :clash(:repeated_bytes(earlier.name))
    } else {
      :clash(:too_close(earlier.name))
    }

    expect parse(list) fails :bad_line(line_number, found)
      and line_number == i + 1
      and found == problem
    return
  }

  expect parse(list) == written
}

test "a list needs a marker" { expect parse(each("", "\n", "# a 01\n")) fails :empty }

test "any bytes can be a marker" (first: u8, rest: List<u8>) {
  bytes = [first] + rest
  expect parse("m {codec.hex(bytes)}") == [exact_marker("m", bytes)]
}

test "whatever follows a good line is read or blamed on a later line" (text: List<u8>) {
  markers = parse(concat(["a 01\n", text])) catch invalid {
    expect invalid is :bad_line(line_number, _) and line_number > 1
    return
  }

  expect markers[0] == exact_marker("a", [1])
}

table LineEnd | text: Str {
  lf          | "\n"
  cr_lf       | "\r\n"
  cr          | "\r"
}

// A line has no marker if it has no bytes. Its comment may be in any encoding.
data Line { bytes: List<u8>, comment: List<u8>? }

test "however an editor saved a list, its markers and its line numbers are the ones written" (
  lines: List<Line>,
  line_end: LineEnd,
  has_byte_order_mark: Bool,
) {
  var text = List<u8>(), written = List<Marker>()
  if has_byte_order_mark { text.extend("\u{feff}") }
  for i, line in lines {
    if not line.bytes.is_empty()
        and not written.any(earlier => earlier.bytes == line.bytes.map(byte => some(byte))) {
      written.push(exact_marker(i.hex(3), line.bytes))  // The name is nearly like bytes.
      text.extend("{i.hex(3)} {codec.hex(line.bytes)}")
    }

    if line.comment is some(comment) {
      text.push('#')
      text.extend(comment.filter(byte => byte is not '\r' | '\n'))
    }

    text.extend(line_end.text)
  }

  if written.is_empty() { expect parse(text) fails :empty } else { expect parse(text) == written }
  expect parse(concat([text, "last"])) fails :bad_line(lines.size + 1, :no_bytes)
}

// How a byte is written, and whether a space follows it. An open one has no value.
data Pasted { value: u8?, is_upper: Bool, ends_word: Bool }

test "a line that holds only a marker's bytes is never accepted" (
  first: Pasted,
  rest: List<Pasted>,
  allowance: Flips,
  line_end: LineEnd,
) {
  var line = each("", " \t")
  for byte in [first] + rest {
    digits = if byte.value is some(value) { codec.hex([value]) } else { "??" }
    line.add(if byte.is_upper { digits.upper_ascii() } else { digits })
    if byte.ends_word { line.add(" ") }
  }

  if allowance > 0 { line.add(" ~{allowance}") }
  list = ["first 01", "{line}{each("", "# pasted")}", "last 02"].join(line_end.text)
  expect parse(list) fails :bad_line(2, _)
}

test "a name is refused just if it's an even number of hex digits" {
  name = each("", "4", "E", "g", "4f", "c.", "bad", "C0fF") + each("0", "9", "a", "F", "G", "_")
  if name.size % 2 == 0 and name.bytes.all(byte => "0123456789abcdefABCDEF".bytes.has(byte)) {
    expect parse("{name} 01") fails :bad_line(1, :name_like_bytes)
  } else {
    expect parse("{name} 01") == [exact_marker(name, [1])]
  }
}
