import random
import ./fixtures { exact_finder }
import ./samples { Alphabet }

// Returns each hit's data offset and marker.
fn pairs_found(text: Str, count: Size, patterns: [List<u8>]) -> List<(Int, Int)> {
  exact_finder(patterns).search(text, count).map(hit => (Int(hit.data_offset), Int(hit.marker)))
}

test "occurrences that overlap are all found" {
  expect pairs_found("aaa", 3, ["aa"]) == [(0, 0), (1, 0)]
  expect pairs_found("abab", 4, ["ba", "ab"]) == [(0, 1), (1, 0), (2, 1)]
}

test "hits are in order of their start, and then of the marker list" {
  expect pairs_found("abcd", 4, ["abcd", "b", "ab"]) == [(0, 0), (0, 2), (1, 1)]
}

test "a marker that starts in the lookahead is left to the next search" {
  expect pairs_found("xabc", 2, ["abc", "b"]) == [(1, 0)]
}

test "case matters" { expect pairs_found("aA", 2, ["A"]) == [(1, 0)] }

test "the lookahead is enough for the longest marker" {
  expect exact_finder(["a"]).lookahead == 0
  expect exact_finder(["a", "abcde", "ab"]).lookahead == 4
}

fn plain_find_all(patterns: [List<u8>], text: [u8]) -> List<Hit> {
  var hits = List<Hit>()
  for data_offset in 0..text.size {
    for marker, pattern in patterns {
      if text[data_offset..].starts_with(pattern) { hits.push(Hit { data_offset, marker }) }
    }
  }

  hits
}

// These never occur, and are too many for the buckets, so the sieve has to do without those.
fn absent_patterns() -> List<List<u8>> {
  var rng = random.new(1 << 20)
  List.filled_by(200, _ => samples.bytes_from(edit rng, :any_byte, 6))
}

fn expect_plain_hits(patterns: [List<u8>], text: [u8]) {
  expected = plain_find_all(patterns, text)
  for listed in [patterns.list(), patterns.list() + absent_patterns()] {
    expect exact_finder(listed).search(text, text.size) == expected
  }
}

test "the search finds what a plain one does" (seed: u16, alphabet: Alphabet) {
  var rng = random.new(seed)
  count = 1 + rng.below(1 << rng.below(9))
  min_size = 1 + rng.below(6)
  patterns = samples.patterns(edit rng, alphabet, count, min_size)
  size = rng.below(1 << (6 + rng.below(9)))
  expect_plain_hits(patterns, samples.stream(edit rng, alphabet, patterns, size))
}

test "a lone marker in erased flash is found near each edge of a row, a group and the text" {
  pattern = each("WEAR", "WEAR1", "a long header").bytes
  size = each(8195, 8250)
  edge = each(0, 64, 4096, 8192, size)
  for at in max(edge - 16, 0)..=min(edge + 4, size - pattern.size) {
    var text = List.filled(size, u8(0xff))
    text[at..at + pattern.size].copy_from(pattern)
    expect_plain_hits([pattern], text)
  }
}

test "a marker that's one byte repeated is found all through a run of that byte" {
  expect_plain_hits([List.filled(each(3, 4, 5, 256, 257), 0xff)], List.filled(4400, 0xff))
}

test "markers that are too alike for the sieve are still found" {
  patterns = List.filled_by(12, i => List.filled(4 + i, u8(0)))
  expect_plain_hits(patterns, List.filled(200, 0))
}

test "a marker that ends like erased flash is found, though the filter passes all of that" {
  var text = List.filled(1000, u8(0xff))
  text[each(0, 63, 64, 127, 500, 996)] = 'A'
  expect_plain_hits([['A', 0xff, 0xff, 0xff], [0xff, 0xff, 0xff, 0xff, 0xff, 'A']], text)
}

test "the padding after the last row is never part of a marker" {
  text = concat([List.filled(each(0, 59, 60, 61, 62, 63, 64), u8('-')), "A\0\0\0"])
  expect_plain_hits([[0, 0, 0, 0], ['A', 0, 0, 0], ['A', 0, 0, 0, 0]], text)
}

test "a list in which most markers would share an anchor is left to the automaton" {
  patterns = List.filled_by(32, i => List.filled_by(6, k => u8('a' + ((i >> k) & 1))))
  expect exact_finder(patterns).automaton?.markers.size == 32
  expect_plain_hits(patterns, patterns.flatten())
}

// The proofs take this for granted, as `automaton_is_right`.
test "the automaton adds just its own markers' occurrences, and keeps the hits it's given" (
  seed: u16,
  alphabet: Alphabet,
  given: List<Hit>,
) {
  var rng = random.new(seed)
  count = 1 + rng.below(1 << rng.below(8))
  var patterns = samples.patterns(edit rng, alphabet, count, 1)
  for size in [1 + rng.below(3), 257 + rng.below(50)] {
    long_or_short = samples.stream(edit rng, alphabet, patterns, size)
    patterns.push_unique(long_or_short)
  }

  text = samples.stream(edit rng, alphabet, patterns, 1500) + patterns[patterns.size - 1]
  finder = exact_finder(patterns)
  automaton = finder.automaton else panic("the sieve takes neither of the last two markers")
  own = plain_find_all(patterns, text).filter(hit => automaton.markers.has(hit.marker))
  expect automaton.add_hits(text, given).sorted() == (given + own).sorted()
}

test "ordinary markers of 4 to 256 bytes need no automaton, so their search is all proved" {
  var rng = random.new(1)
  patterns =
    List.filled_by(each(1, 50, 3000), i => samples.bytes_from(edit rng, :any_byte, 4 + i % 253))
  expect exact_finder(patterns).automaton is none
}
