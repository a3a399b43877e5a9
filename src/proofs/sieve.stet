// The terms and lemmas that show why the sieve never drops an occurrence.
part of sieve

spec fn bits_for(gram: Gram) -> u32 {
  opaque
  gram_of(
    bit_for[gram & 15],
    bit_for[(gram >> 8) & 15],
    bit_for[(gram >> 16) & 15],
    bit_for[(gram >> 24) & 15],
  )
}

spec fn passes(filter: Filter, gram: Gram) -> Bool {
  opaque

  (filter[word_for(gram)] & bits_for(gram)) == 0
}

// Whether the gram at `at` in a marker passes, whatever comes after the marker.
spec fn lets_through(filter: Filter, bytes: [u8], at: Int) -> Bool {
  0 <= at <= bytes.size - 3 and every after: u8 {
    passes(filter, gram_of(bytes[at], bytes[at + 1], bytes[at + 2], bytes.get(at + 3) else after))
  }
}

// Whether `passed` says which of the grams at the row's odd positions pass.
spec fn is_tested(filter: Filter, group: [u8], row: Int, passed: u32) -> Bool {
  row * row_size + row_reach <= group.size and every k in 0..16 {
    has_bit(passed, k) == passes(filter, gram_at(group, row * row_size + 4 * k + 1))
      and has_bit(passed, k + 16) == passes(filter, gram_at(group, row * row_size + 4 * k + 3))
  }
}

proof fn bits_for_bytes(a: u8, b: u8, c: u8, d: u8) {
  about bits_for(gram_of(a, b, c, d))
  claim bits_for(gram_of(a, b, c, d))
    == gram_of(bit_for[a & 15], bit_for[b & 15], bit_for[c & 15], bit_for[d & 15])
}

proof fn word_ignores_last(a: u8, b: u8, c: u8, d: u8) {
  claim word_for(gram_of(a, b, c, d)) == word_for(gram_of(a, b, c, 0)) by bits
}

proof fn clears_bits(word: u32, a: u8, b: u8, c: u8, d: u8, last: u8) {
  require d == last or d == 0xff
  claim (word & ~gram_of(a, b, c, d) & gram_of(a, b, c, last)) == 0
}

proof fn lets_through_part(filter: Filter, bytes: [u8], at: Int) {
  require 0 <= at <= bytes.size - 3,
    lets_through(filter, bytes[at..min(at + gram_size, bytes.size)], 0)
  claim lets_through(filter, bytes, at)
}
