// The terms and lemmas that show why the sieve never drops an occurrence.
part of sieve

spec fn bits_for(gram: Gram) -> u32 {
  opaque
  gram_of(
    bit_for[gram & 15],
    bit_for[(gram >> 8) & 15],
    bit_for[(gram >> 16) & 15],
    bit_for[(gram >> 24) & 15],
  )
}

spec fn passes(filter: Filter, gram: Gram) -> Bool {
  opaque

  (filter[word_for(gram)] & bits_for(gram)) == 0
}

// Whether the gram at `at` in a marker passes, whatever comes after the marker.
spec fn lets_through(filter: Filter, bytes: [u8], at: Int) -> Bool {
  0 <= at <= bytes.size - 3 and every after: u8 {
    passes(filter, gram_of(bytes[at], bytes[at + 1], bytes[at + 2], bytes.get(at + 3) else after))
  }
}

// Whether `passed` says which of the grams at the row's odd positions pass.
spec fn is_tested(filter: Filter, group: [u8], row: Int, passed: u32) -> Bool {
  row * row_size + row_reach <= group.size and every k in 0..16 {
    has_bit(passed, k) == passes(filter, gram_at(group, row * row_size + 4 * k + 1))
      and has_bit(passed, k + 16) == passes(filter, gram_at(group, row * row_size + 4 * k + 3))
  }
}

proof fn bits_for_bytes(a: u8, b: u8, c: u8, d: u8) {
  about bits_for(gram_of(a, b, c, d))
  claim bits_for(gram_of(a, b, c, d))
    == gram_of(bit_for[a & 15], bit_for[b & 15], bit_for[c & 15], bit_for[d & 15])
}

proof fn word_ignores_last(a: u8, b: u8, c: u8, d: u8) {
  claim word_for(gram_of(a, b, c, d)) == word_for(gram_of(a, b, c, 0)) by bits
}

proof fn clears_bits(word: u32, a: u8, b: u8, c: u8, d: u8, last: u8) {
  require d == last or d == 0xff
  claim (word & ~gram_of(a, b, c, d) & gram_of(a, b, c, last)) == 0
}

proof fn lets_through_part(filter: Filter, bytes: [u8], at: Int) {
  require 0 <= at <= bytes.size - 3,
    lets_through(filter, bytes[at..min(at + gram_size, bytes.size)], 0)
  claim lets_through(filter, bytes, at)
}

// Whether the group has the text's bytes from `start` on. Past the text's end, it may have any.
spec fn is_copy(group: [u8], text: [u8], start: Int) -> Bool {
  start >= 0
    and every at in start..min(start + group.size, text.size) { group[at - start] == text[at] }
}

spec fn is_blank_for(added: Added, rows: [u8]) -> Bool {
  (every byte in rows { byte == rows[0] }) and every _, anchored in added {
    gram_at(anchored.bytes, anchored.anchor_at) != gram_at(rows, 0)
  }
}

spec fn is_empty_row(added: Added, text: [u8], start: Int, row: Int) -> Bool {
  has_no_anchor(added, text, start + row * row_size, start + (row + 1) * row_size)
}

// Whether `passed` has the bit for each pair of the row's positions where an anchor starts.
spec fn marks_anchors(added: Added, text: [u8], row_start: Int, passed: u32) -> Bool {
  opaque
  every k in 0..16 {
    at = row_start + 4 * k
    (has_bit(passed, k) or has_no_anchor(added, text, at, at + 2))
      and (has_bit(passed, k + 16) or has_no_anchor(added, text, at + 2, at + 4))
  }
}

// Where the text has a marker, the group has it too, as far as the group goes.
proof fn group_has_marker(text: [u8], start: Int, group: [u8], anchored: Anchored, at: Int) {
  require is_copy(group, text, start), 0 <= at <= group.size - gram_size
  require appears_at(text, anchored.bytes, start + at - anchored.anchor_at)
  claim group[at] == anchored.bytes[anchored.anchor_at]
  claim group[at + 1] == anchored.bytes[anchored.anchor_at + 1]
  claim group[at + 2] == anchored.bytes[anchored.anchor_at + 2]
  claim group[at + 3] == anchored.bytes[anchored.anchor_at + 3]
  claim if at + 4 < group.size and anchored.anchor_at + 4 < anchored.bytes.size {
    group[at + 4] == anchored.bytes[anchored.anchor_at + 4]
  }
}

proof fn blank_has_no_anchor(added: Added, text: [u8], start: Int, rows: [u8]) {
  require is_copy(rows, text, start), is_blank_for(added, rows)
  claim has_no_anchor(added, text, start, start + rows.size - 3)
}

// An anchor is accepted by the buckets, and the filter passes its gram and the one after it.
proof fn anchor_passes(sieve: Sieve, text: [u8], start: Int, group: [u8], at: Int) {
  require is_copy(group, text, start), 0 <= at <= group.size - gram_size
  claim if has_anchor_at(sieve.added(), text, start + at) {
    passes(sieve.filter, gram_at(group, at))
      and (at + gram_size == group.size or passes(sieve.filter, gram_at(group, at + 1)))
      and if sieve.buckets is some(buckets) { buckets.accepts_at(group, at) }
  }

  prove every _, anchored in sieve.added() {
    if appears_at(text, anchored.bytes, start + at - anchored.anchor_at) {
      passes(sieve.filter, gram_at(group, at))
        and (at + gram_size == group.size or passes(sieve.filter, gram_at(group, at + 1)))
        and if sieve.buckets is some(buckets) { buckets.accepts_at(group, at) }
    }
  } by {
    group_has_marker(text, start, group, anchored, at)
  }
}

proof fn rejected_row_is_empty(
  sieve: Sieve,
  buckets: Buckets,
  text: [u8],
  start: Int,
  group: [u8],
  row: Int,
) {
  require is_copy(group, text, start), 0 <= row, row * row_size + row_reach <= group.size
  require sieve.buckets == buckets
  claim if buckets.rejects_row(group, row) { is_empty_row(sieve.added(), text, start, row) }
}

proof fn tested_row_is_marked(
  sieve: Sieve,
  text: [u8],
  start: Int,
  group: [u8],
  row: Int,
  passed: u32,
) {
  require is_copy(group, text, start), 0 <= row, is_tested(sieve.filter, group, row, passed)
  claim marks_anchors(sieve.added(), text, start + row * row_size, passed)

  prove every k in 0..16 {
    at = start + row * row_size + 4 * k
    (has_bit(passed, k) or has_no_anchor(sieve.added(), text, at, at + 2))
      and (has_bit(passed, k + 16) or has_no_anchor(sieve.added(), text, at + 2, at + 4))
  } by {
    anchor_passes(sieve, text, start, group, row * row_size + 4 * k)
    anchor_passes(sieve, text, start, group, row * row_size + 4 * k + 1)
    anchor_passes(sieve, text, start, group, row * row_size + 4 * k + 2)
    anchor_passes(sieve, text, start, group, row * row_size + 4 * k + 3)
  }
}

proof fn unmarked_row_is_empty(added: Added, text: [u8], start: Int, row: Int) {
  claim if marks_anchors(added, text, start + row * row_size, 0) {
    is_empty_row(added, text, start, row)
  }
}

proof fn can_skip_rows(added: Added, text: [u8], hits: [Hit], start: Int, from: Int, to: Int) {
  require from <= to, is_found_to(added, text, hits, start + from * row_size)
  require every row in from..to { is_empty_row(added, text, start, row) }
  decreases to - from
  claim is_found_to(added, text, hits, start + to * row_size)

  if from < to {
    can_skip(added, text, hits, start + from * row_size, start + (from + 1) * row_size)
    can_skip_rows(added, text, hits, start, from + 1, to)
  }
}

proof fn can_skip_pairs(added: Added, text: [u8], hits: [Hit], start: Int, from: Int, to: Int) {
  require from <= to, is_found_to(added, text, hits, start + 2 * from)
  require every pair in from..to {
    has_no_anchor(added, text, start + 2 * pair, start + 2 * pair + 2)
  }

  decreases to - from
  claim is_found_to(added, text, hits, start + 2 * to)

  if from < to {
    can_skip(added, text, hits, start + 2 * from, start + 2 * from + 2)
    can_skip_pairs(added, text, hits, start, from + 1, to)
  }
}
