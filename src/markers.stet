// Reads the marker list. Each line has a name and then the marker's bytes in hex, and a # starts a
// comment:
//
//   header  42 4c 4b 48  # BLKH
//   wear    57454152
import codec

pub type Flips = Int where 0 <= it <= 3  // A number of flipped bits.

// An open byte is none, and matches anything. The allowance is how many bits may be flipped in the
// fixed ones.
pub data Marker { name: Text, bytes: List<u8?>, allowance: Flips = 0 }
  where bytes.any(byte => byte is not none)

pub fn Marker.exact(name: Str, bytes: [u8]) -> Marker {
  Marker { name, bytes: bytes.map(byte => some(byte)) }
}

pub fn Marker.is_exact(self) -> Bool { @allowance == 0 and not @bytes.has(none) }

// In how many bits the fixed bytes differ from those that were found in their places.
pub spec fn flips_in(bytes: [u8?], found: [u8]) -> Int {
  claim result >= 0

  last = bytes.last() else return 0
  at = bytes.size - 1
  flips_in(bytes[..at], found)
    + if last is some(fixed) and at < found.size { (fixed ^ found[at]).count_ones() } else { 0 }
}

pub spec fn Marker.occurs_at(self, text: [u8], start: Int) -> Bool {
  0 <= start <= text.size - @bytes.size
    and flips_in(@bytes, text[start..start + @bytes.size]) <= @allowance
}

// Returns how many bits are flipped, or none if that's more than the allowance.
pub fn Marker.flips(self, found: [u8]) -> Flips? {
  require found.size == @bytes.size
  claim (result is not none) == (flips_in(@bytes, found) <= @allowance)
  claim if result is some(count) { count == flips_in(@bytes, found) }

  var count = 0
  for at, byte in @bytes {
    if byte is some(fixed) { count += (fixed ^ found[at]).count_ones() }
    if count > @allowance { return none }
  }

  count
}

pub table Problem | message: Str {
  bad_name        | "a name may have only ASCII letters, digits, '_', '-' and '.'"
  no_bytes        | "expected the marker's bytes after its name"
  bad_hex         | "expected two hex digits for each byte"
  repeated_name   | "an earlier marker has the same name"
  repeated_bytes  | "an earlier marker has the same bytes"
}

pub type InvalidList = bad_line(Int, Problem) | empty

InvalidList is Shown {
  fn text(self) -> Text {
    match self {
      :bad_line(line_number, problem) => "line {line_number}: {problem.message}"
      :empty => "there are no markers"
    }
  }
}

// Names are printed in the report, so they can't hold its punctuation or a terminal's codes.
const name_bytes = ascii_set_where(c => c is 'a'..='z' | 'A'..='Z' | '0'..='9' | '_' | '-' | '.')

pub fn parse(text: [u8]) -> List<Marker> fails InvalidList {
  // Two markers with the same bytes would count one occurrence twice.
  claim if succeeds { result.all_distinct(marker => marker.bytes) }
  claim if succeeds {
    result.all_distinct(marker => marker.name) and not result.is_empty()
  }

  var markers = List<Marker>(), names = Set<Text>(), patterns = Set<List<u8?>>()
  var line_number = 0
  for line in as_plain_text(text).split('\n') {
    invariant every earlier in markers { names.has(earlier.name) and patterns.has(earlier.bytes) }

    line_number += 1
    parsed = parse_line(line) catch problem { fail :bad_line(line_number, problem) }
    marker = parsed else continue
    if names.has(marker.name) { fail :bad_line(line_number, :repeated_name) }
    if patterns.has(marker.bytes) { fail :bad_line(line_number, :repeated_bytes) }
    names.add(marker.name)
    patterns.add(marker.bytes)
    markers.push(marker)
  }

  if markers.is_empty() { fail :empty }
  markers
}

// Ends each line with LF, where an editor may have used CR LF or CR, and drops a byte order mark.
fn as_plain_text(text: [u8]) -> List<u8> {
  unmarked = text.strip_prefix("\u{feff}") else text
  unmarked.replace("\r\n", "\n").replace("\r", "\n")
}

// Returns none if the line is blank or only a comment.
fn parse_line(line: [u8]) -> Marker? fails Problem {
  (content, _) = line.cut('#')
  words = content.words().list()
  first_word = try words.first()
  name = first_word.utf8() else fail :bad_name
  if not name.bytes.all(byte => name_bytes.has(byte)) { fail :bad_name }

  var bytes = List<u8>()
  for word in words[1..] { bytes.append(codec.from_hex(word) else fail :bad_hex) }
  if bytes.is_empty() { fail :no_bytes }
  Marker.exact(name, bytes)
}
