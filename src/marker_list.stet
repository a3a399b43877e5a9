// Reads the marker list. Each line has a name and then the marker's bytes in hex, with ?? for an
// open one. It may end with an allowance of flipped bits, and a # starts a comment:
//
//   header  42 4c 4b 48  # BLKH
//   wear    57454152 ???????? ~1
import codec
import ./clashes { Clash, Roster, are_apart }
import ./markers { Flips, Marker }

pub type Problem =
  | bad_name
  | name_like_bytes
  | no_bytes
  | bad_hex
  | bad_allowance
  | no_fixed_byte
  | clash(Clash)

fn Problem.message(self) -> Text {
  match self {
    :bad_name => "a name may have only ASCII letters, digits, '_', '-' and '.'"
    :name_like_bytes => "the name could be read as bytes, so begin the line with one that can't"
    :no_bytes => "expected the marker's bytes after its name"
    :bad_hex => "expected two hex digits for each byte, or ?? for an open one"
    :bad_allowance => "an allowance has to be ~1, ~2 or ~3, as the line's last word"
    :no_fixed_byte => "a marker needs at least one byte that isn't ??"
    :clash(:repeated_name) => "an earlier marker has the same name"
    :clash(:repeated_bytes(name)) => "an earlier marker has the same bytes: {name}"
    :clash(:too_close(name)) =>
      "one occurrence could count as both this marker and an earlier one: {name}"
  }
}

pub type InvalidList = bad_line(Int, Problem) | empty

InvalidList is Shown {
  fn text(self) -> Text {
    match self {
      :bad_line(line_number, problem) => "line {line_number}: {problem.message()}"
      :empty => "there are no markers"
    }
  }
}

// Names are printed in the report, so they can't hold its punctuation or a terminal's codes.
const name_bytes = ascii_set_where(c => c is 'a'..='z' | 'A'..='Z' | '0'..='9' | '_' | '-' | '.')

pub fn parse(text: [u8]) -> List<Marker> fails InvalidList {
  // Two markers with the same bytes would count one occurrence twice, and so could close ones.
  claim if succeeds {
    result.all_distinct(marker => marker.bytes) and are_apart(result)
  }

  claim if succeeds {
    result.all_distinct(marker => marker.name) and not result.is_empty()
  }

  // In the report, a line's first colon is where its offsets start.
  claim if succeeds {
    every marker in result { not marker.name.has(':') }
  }

  var roster = Roster.new(), line_number = 0
  for line in as_plain_text(text).split('\n') {
    line_number += 1
    parsed = parse_line(line) catch problem { fail :bad_line(line_number, problem) }
    marker = parsed else continue
    roster.add(marker) catch clash { fail :bad_line(line_number, :clash(clash)) }
  }

  if roster.markers.is_empty() { fail :empty }
  roster.markers
}

// Ends each line with LF, where an editor may have used CR LF or CR, and drops a byte order mark.
fn as_plain_text(text: [u8]) -> List<u8> {
  unmarked = text.strip_prefix("\u{feff}") else text
  unmarked.replace("\r\n", "\n").replace("\r", "\n")
}

// Returns none if the line is blank or only a comment.
fn parse_line(line: [u8]) -> Marker? fails Problem {
  claim if succeeds and result is some(marker) { not marker.name.has(':') }

  (content, _) = line.cut('#')
  words = content.words().list()
  first_word = try words.first()
  name = first_word.utf8() else fail :bad_name
  if not name.bytes.all(byte => name_bytes.has(byte)) { fail :bad_name }
  if codec.from_hex(name) is not none { fail :name_like_bytes }  // It may have been left out.

  allowance = allowance_in(words[words.size - 1])
  var bytes = List<u8?>()
  for word in words[1..words.size - Int(allowance > 0)] {
    if word.has('~') { fail :bad_allowance }
    for pair in word.chunks(2) { bytes.push(parse_byte(pair)) }
  }

  if bytes.is_empty() { fail :no_bytes }
  if bytes.all(byte => byte is none) { fail :no_fixed_byte }
  Marker { name, bytes, allowance }
}

fn allowance_in(last_word: [u8]) -> Flips {
  if last_word is ['~', digit] and digit is '1'..='3' { digit - '0' } else { 0 }
}

fn parse_byte(pair: [u8]) -> u8? fails Problem {
  if pair == "??" { return none }
  some([byte]) = codec.from_hex(pair) else fail :bad_hex
  byte
}
