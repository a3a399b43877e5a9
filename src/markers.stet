// Reads the marker list. Each line has a name and then the marker's bytes in hex, with ?? for an
// open one. It may end with an allowance of flipped bits, and a # starts a comment:
//
//   header  42 4c 4b 48  # BLKH
//   wear    57454152 ???????? ~1
part proofs/markers

import codec

pub type Flips = Int where 0 <= it <= 3  // A number of flipped bits.

// An open byte is none, and matches anything. The allowance is how many bits may be flipped in the
// fixed ones.
pub data Marker { name: Text, bytes: List<u8?>, allowance: Flips = 0 }
  where bytes.any(byte => byte is not none)

pub fn Marker.exact(name: Str, bytes: [u8]) -> Marker {
  Marker { name, bytes: bytes.map(byte => some(byte)) }
}

pub fn Marker.is_exact(self) -> Bool { @allowance == 0 and not @bytes.has(none) }

// In how many bits the fixed bytes differ from those that were found in their places.
pub spec fn flips_in(bytes: [u8?], found: [u8]) -> Int {
  claim result >= 0

  last = bytes.last() else return 0
  at = bytes.size - 1
  flips_in(bytes[..at], found)
    + if last is some(fixed) and at < found.size { (fixed ^ found[at]).count_ones() } else { 0 }
}

pub spec fn Marker.occurs_at(self, text: [u8], start: Int) -> Bool {
  0 <= start <= text.size - @bytes.size
    and flips_in(@bytes, text[start..start + @bytes.size]) <= @allowance
}

// Returns how many bits are flipped, or none if that's more than the allowance.
pub fn Marker.flips(self, found: [u8]) -> Flips? {
  require found.size == @bytes.size
  claim (result is not none) == (flips_in(@bytes, found) <= @allowance)
  claim if result is some(count) { count == flips_in(@bytes, found) }

  var count = 0
  for at, byte in @bytes {
    if byte is some(fixed) { count += (fixed ^ found[at]).count_ones() }
    if count > @allowance { return none }
  }

  count
}

pub spec fn have_same_shape(first: [u8?], second: [u8?]) -> Bool {
  first.size == second.size and every at, byte in first { (byte is none) == (second[at] is none) }
}

// In how many bits the fixed bytes of two markers differ.
pub spec fn bits_apart(first: [u8?], second: [u8?]) -> Int {
  claim result >= 0

  last = first.last() else return 0
  at = first.size - 1
  bits_apart(first[..at], second)
    + if last is some(a) and second.get(at) is some(some(b)) { (a ^ b).count_ones() } else { 0 }
}

pub spec fn are_apart(markers: [Marker]) -> Bool {
  every i, later in markers {
    every j in 0..i { not are_too_close(markers[j], later) }
  }
}

// Whatever the data is, no place in it counts as two markers with one length and the same open
// places.
pub proof fn never_counted_as_two(markers: [Marker], i: Int, j: Int, text: [u8], start: Int) {
  require are_apart(markers), 0 <= j < i < markers.size
  require have_same_shape(markers[j].bytes, markers[i].bytes)
  claim not (markers[j].occurs_at(text, start) and markers[i].occurs_at(text, start))

  size = markers[i].bytes.size
  if 0 <= start <= text.size - size {
    triangle(markers[j].bytes, markers[i].bytes, text[start..start + size], size)
  }
}

spec fn are_too_close(first: Marker, second: Marker) -> Bool {
  have_same_shape(first.bytes, second.bytes)
    and bits_apart(first.bytes, second.bytes) <= first.allowance + second.allowance
}

// Returns whether they have one shape, and an occurrence could count as both.
fn Marker.is_too_close_to(self, other: Marker) -> Bool {
  claim result == are_too_close(self, other)

  if @bytes.size != other.bytes.size { return false }
  var count = 0
  for at, byte in @bytes {
    match (byte, other.bytes[at]) {
      (some(own), some(others)) => count += (own ^ others).count_ones()
      (none, none) => {}
      else => return false
    }

    if count > @allowance + other.allowance { return false }
  }

  true
}

pub type Problem =
  | bad_name
  | name_like_bytes
  | no_bytes
  | bad_hex
  | bad_allowance
  | no_fixed_byte
  | repeated_name
  | repeated_bytes(Text)  // This case and the next have the earlier marker's name.
  | too_close(Text)

fn Problem.message(self) -> Text {
  match self {
    :bad_name => "a name may have only ASCII letters, digits, '_', '-' and '.'"
    :name_like_bytes => "the name could be read as bytes, so begin the line with one that can't"
    :no_bytes => "expected the marker's bytes after its name"
    :bad_hex => "expected two hex digits for each byte, or ?? for an open one"
    :bad_allowance => "an allowance has to be ~1, ~2 or ~3, as the line's last word"
    :no_fixed_byte => "a marker needs at least one byte that isn't ??"
    :repeated_name => "an earlier marker has the same name"
    :repeated_bytes(name) => "an earlier marker has the same bytes: {name}"
    :too_close(name) => "one occurrence could count as both this marker and an earlier one: {name}"
  }
}

pub type InvalidList = bad_line(Int, Problem) | empty

InvalidList is Shown {
  fn text(self) -> Text {
    match self {
      :bad_line(line_number, problem) => "line {line_number}: {problem.message()}"
      :empty => "there are no markers"
    }
  }
}

// Names are printed in the report, so they can't hold its punctuation or a terminal's codes.
const name_bytes = ascii_set_where(c => c is 'a'..='z' | 'A'..='Z' | '0'..='9' | '_' | '-' | '.')

pub fn parse(text: [u8]) -> List<Marker> fails InvalidList {
  // Two markers with the same bytes would count one occurrence twice, and so could close ones.
  claim if succeeds {
    result.all_distinct(marker => marker.bytes) and are_apart(result)
  }

  claim if succeeds {
    result.all_distinct(marker => marker.name) and not result.is_empty()
  }

  // In the report, a line's first colon is where its offsets start.
  claim if succeeds {
    every marker in result { not marker.name.has(':') }
  }

  var markers = List<Marker>(), names = Set<Text>(), patterns = Map<List<u8?>, Text>()
  var with_allowance = List<Marker>(), line_number = 0
  for line in as_plain_text(text).split('\n') {
    invariant every earlier in markers { names.has(earlier.name) and patterns.has(earlier.bytes) }
    invariant every earlier in markers { earlier.allowance == 0 or with_allowance.has(earlier) }

    // Each new marker is checked against all that it could be close to.
    invariant are_apart(markers)

    line_number += 1
    parsed = parse_line(line) catch problem { fail :bad_line(line_number, problem) }
    marker = parsed else continue
    if names.has(marker.name) { fail :bad_line(line_number, :repeated_name) }

    // Two markers with no allowance are only too close if they're the same, so a long list of those
    // isn't compared pair by pair.
    rivals = if marker.allowance > 0 { markers[..] } else { with_allowance[..] }
    if rivals.first_where(rival => rival.is_too_close_to(marker)) is some(rival) {
      fail :bad_line(line_number, :too_close(rival.name))
    }

    if patterns.get(marker.bytes) is some(name) {
      fail :bad_line(line_number, :repeated_bytes(name))
    }

    prove every earlier in markers { not are_too_close(earlier, marker) } by {
      close_is_same(earlier, marker)
    }

    names.add(marker.name)
    patterns[marker.bytes] = marker.name
    if marker.allowance > 0 { with_allowance.push(marker) }
    markers.push(marker)
  }

  if markers.is_empty() { fail :empty }
  markers
}

// Ends each line with LF, where an editor may have used CR LF or CR, and drops a byte order mark.
fn as_plain_text(text: [u8]) -> List<u8> {
  unmarked = text.strip_prefix("\u{feff}") else text
  unmarked.replace("\r\n", "\n").replace("\r", "\n")
}

// Returns none if the line is blank or only a comment.
fn parse_line(line: [u8]) -> Marker? fails Problem {
  claim if succeeds and result is some(marker) { not marker.name.has(':') }

  (content, _) = line.cut('#')
  words = content.words().list()
  first_word = try words.first()
  name = first_word.utf8() else fail :bad_name
  if not name.bytes.all(byte => name_bytes.has(byte)) { fail :bad_name }
  if codec.from_hex(name) is not none { fail :name_like_bytes }  // It may have been left out.

  allowance = allowance_in(words[words.size - 1])
  var bytes = List<u8?>()
  for word in words[1..words.size - Int(allowance > 0)] {
    if word.has('~') { fail :bad_allowance }
    for pair in word.chunks(2) { bytes.push(parse_byte(pair)) }
  }

  if bytes.is_empty() { fail :no_bytes }
  if bytes.all(byte => byte is none) { fail :no_fixed_byte }
  Marker { name, bytes, allowance }
}

fn allowance_in(last_word: [u8]) -> Flips {
  if last_word is ['~', digit] and digit is '1'..='3' { digit - '0' } else { 0 }
}

fn parse_byte(pair: [u8]) -> u8? fails Problem {
  if pair == "??" { return none }
  some([byte]) = codec.from_hex(pair) else fail :bad_hex
  byte
}
