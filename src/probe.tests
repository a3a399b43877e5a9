import random
import ./fixtures { exact_marker, finder_for }
import ./markers { Flips }
import ./samples { Alphabet }

fn hits_in(text: [u8], markers: [Marker]) -> List<Hit> {
  finder_for(markers).search(text, text.size)
}

// A ? in the pattern is an open byte.
fn marker_for(pattern: Str, allowance: Int) -> Marker {
  bytes: List<u8?> = pattern.bytes.map(byte => if byte == '?' { none } else { some(byte) })
  Marker { name: "m", bytes, allowance }
}

fn starts_in(text: [u8], pattern: Str, allowance: Int) -> List<Size> {
  hits_in(text, [marker_for(pattern, allowance)]).map(hit => hit.data_offset)
}

test "open bytes match anything, but need room" {
  expect starts_in("SQ.7SQ89.SQ1", "?SQ??", 0) == [3]
  expect starts_in("SQ", "?SQ??", 3) == []
}

test "the allowance counts bits, over the whole marker" {
  // These have 0, 1, 2 (in one byte), 2 (in two) and 3 flipped bits.
  text = "HDR1 IDR1 KDR1 IER1 IES1"
  allowance = each(0..=3)
  expect starts_in(text, "HDR1", allowance) == [0, 5, 10, 15, 20][..[1, 2, 4, 5][allowance]]
}

fn plain_hits(text: [u8], markers: [Marker]) -> List<Hit> {
  var hits = List<Hit>()
  for data_offset in 0..text.size {
    for number, marker in markers {
      found = text.slice(data_offset, data_offset + marker.bytes.size) else continue
      var flips = 0
      for at, byte in found { flips += (byte ^ (marker.bytes[at] else byte)).count_ones() }
      if flips <= marker.allowance { hits.push(Hit { data_offset, marker: number }) }
    }
  }

  hits
}

test "exact and inexact markers together give what a plain search does" (
  seed: u16,
  alphabet: Alphabet,
) {
  var rng = random.new(seed)
  (count, min_size) = (1 + rng.below(8), 1 + rng.below(10))
  patterns = samples.patterns(edit rng, alphabet, count, min_size)
  markers = samples.loosened(edit rng, patterns)
  size = rng.below(1 << (6 + rng.below(9)))
  text = samples.stream(edit rng, alphabet, patterns, size)
  expect hits_in(text, markers) == plain_hits(text, markers)
}

test "when the automaton takes over from the sieve, it leaves the inexact markers alone" {
  patterns = List.filled_by(32, i => List.filled_by(6, k => u8('a' + ((i >> k) & 1))))
  markers = [marker_for("ab?b", 0), marker_for("bbbbbbb", 2)]
    + patterns.map(bytes => exact_marker("m", bytes))
  expect hits_in(patterns.flatten(), markers) == plain_hits(patterns.flatten(), markers)
}

test "a damaged marker in erased flash is found near each edge of a row, a group and the text" {
  pattern = each(
    "W?A",
    "??WEAR??",
    "a header with ?? and more bytes than there are starts in one row, so it's long",
  )
  (size, flipped) = (each(8195, 8300), each(2, pattern.size - 3))
  edge = each(0, 64, 4096, 4160, 8192, size)
  for at in max(edge - pattern.size - 1, 0)..=min(edge + 1, size - pattern.size) {
    var text = List.filled(size, u8(0xff))
    text[at..at + pattern.size].copy_from(pattern)
    text[at + flipped] ^= 0x10
    expect starts_in(text, pattern, 1) == [at]
  }
}

test "a marker that's nearly blank flash is found just where its allowance says" {
  var bytes = List<u8?>.filled(each(3, 64, 65, 66, 300), 0), text = List.filled(4400, u8(0))
  (bytes[0], bytes[1]) = (none, 1)
  bytes[bytes.size - 1] = 1  // The samples' flipped bits merge into one.
  text[each(100, 4158, 4159, 4160, 4399)] = 1
  markers = [Marker { name: "m", bytes, allowance: each(1, 2) }]
  expect hits_in(text, markers) == plain_hits(text, markers)
}

test "256 flipped bits aren't taken for none" {
  var text = List.filled(200, u8(0xff))
  text[50..54].copy_from("WEAR")
  bytes: List<u8?> = concat(["WEAR", List.filled(32, u8(0))]).map(byte => some(byte))
  expect hits_in(text, [Marker { name: "m", bytes, allowance: 3 }]) == []
}

test "wherever a long run of open bytes stands, the search gives what a plain one does" (
  seed: u16,
  alphabet: Alphabet,
  allowance: Flips,
) {
  var rng = random.new(seed)
  pattern = samples.patterns(edit rng, alphabet, 1, 1)[0]
  (at, run) = (rng.below(pattern.size + 1), List<u8?>.filled(rng.below(300), none))
  fixed = exact_marker("m", pattern).bytes
  markers = [Marker { name: "m", bytes: fixed[..at] + run + fixed[at..], allowance }]
  written = pattern[..at] + samples.bytes_from(edit rng, alphabet, run.size) + pattern[at..]
  size = rng.below(1000)
  text = samples.stream(edit rng, alphabet, [written], size)
  expect hits_in(text, markers) == plain_hits(text, markers)
}
