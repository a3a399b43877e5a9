fn finder_for(patterns: [Str]) -> Finder {
  markers = patterns.map(pattern => Marker { name: pattern, bytes: pattern.bytes })
  Finder.compile(markers) else panic("a few short markers fit")
}

// Returns each hit's data offset and marker, for a window that starts at 100.
fn hits_in(text: Str, owned: Size, patterns: [Str]) -> List<(Int, Int)> {
  batch = finder_for(patterns).search(Window { start: 100, bytes: text.bytes, owned })
  expect batch.end == 100 + owned
  batch.hits.map(hit => (Int(hit.data_offset), Int(hit.marker)))
}

test "occurrences that overlap are all found" {
  expect hits_in("aaa", 3, ["aa"]) == [(100, 0), (101, 0)]
  expect hits_in("abab", 4, ["ba", "ab"]) == [(100, 1), (101, 0), (102, 1)]
}

test "hits are in order of their start, and then of the marker list" {
  expect hits_in("abcd", 4, ["abcd", "b", "ab"]) == [(100, 0), (100, 2), (101, 1)]
}

test "a marker that starts in the lookahead is left to the next window" {
  expect hits_in("xabc", 2, ["abc", "b"]) == [(101, 0)]
}

test "case matters" { expect hits_in("aA", 2, ["A"]) == [(101, 0)] }

test "the lookahead is enough for the longest marker" {
  expect finder_for(["a"]).lookahead == 0
  expect finder_for(["a", "abcde", "ab"]).lookahead == 4
}
