// Finds markers by ruling out nearly every position with vector instructions, and looking up the
// few that are left in the table of anchors.
//
// The text is cut into rows of 64 bytes, and those into groups of 64 rows. A group that's one byte
// over and over, as erased flash is, is skipped. In the other rows, the gram at every odd position
// is tested against a Bloom filter. Either an anchor starts at such a position or its second byte
// does, so the filter has two grams for each marker. If there are few markers, buckets.stet first
// picks the rows that are worth testing.
part proofs/sieve

import masks
import ./anchors {
  Added, Anchored, Anchors, Gram, can_skip, gram_at, gram_of, gram_size, has_anchor_at,
  has_no_anchor, is_found_to, loads_gram, row_reach,
}
import ./buckets { Buckets, still_accepts }
import ./rows { group_rows, is_one_byte, row_size }
import ./search { Hit, times_found }

// A gram's first three bytes choose a word of the filter, and each of its four bytes chooses a bit
// in one byte of that word. The bits of the markers' grams are 0.
const filter_bits = 13
type Filter = [u32; 1 << filter_bits]

const bit_for: [u8; 16] = [1, 2, 4, 8, 16, 32, 64, 128, 1, 2, 4, 8, 16, 32, 64, 128]

// The multiplier's low byte is 0, so the gram's last byte is shifted out.
inline fn word_for(gram: Gram) -> u32 { (gram *% 0x9e37_7900) >> (32 - filter_bits) }

pub type Sieve { anchors: Anchors, filter: Box<Filter>, buckets: Buckets? }
  // Neither filter rules out a marker that was added.
  claim every _, anchored in @anchors.added {
    lets_through(@filter, anchored.bytes, anchored.anchor_at)
      and lets_through(@filter, anchored.bytes, anchored.anchor_at + 1)
      and if @buckets is some(buckets) { buckets.accepts_at(anchored.bytes, anchored.anchor_at) }
  }

pub spec fn Sieve.added(self) -> Added { @anchors.added }

pub fn Sieve.new(marker_count: Size) -> Sieve {
  claim every marker: Size { not result.added().has(marker) }

  Sieve {
    anchors: Anchors.new(marker_count),
    filter: Box.of([0xffff_ffff; 1 << filter_bits]),
    buckets: Buckets.new(),
  }
}

// Returns false if the marker has to be searched for in another way.
pub fn Sieve.add(edit self, marker: Size, bytes: [u8]) -> Bool {
  proved require not @added().has(marker)
  claim if result {
    @added().get(marker) is some(anchored) and anchored.bytes == bytes
  } else {
    not @added().has(marker)
  }

  claim every other: Size {
    other == marker or @added().get(other) == (old @added()).get(other)
  }

  anchor_at = @anchors.add(marker, bytes) else return false
  admit(edit @filter, bytes[anchor_at..].first_items(gram_size))
  admit(edit @filter, bytes[anchor_at + 1..].first_items(gram_size))
  proof lets_through_part(@filter, bytes, anchor_at)
  proof lets_through_part(@filter, bytes, anchor_at + 1)
  prove every _, anchored in old @anchors.added {
    lets_through(@filter, anchored.bytes, anchored.anchor_at)
      and lets_through(@filter, anchored.bytes, anchored.anchor_at + 1)
  }

  prove every _, anchored in @anchors.added {
    lets_through(@filter, anchored.bytes, anchored.anchor_at)
      and lets_through(@filter, anchored.bytes, anchored.anchor_at + 1)
  }

  if edit @buckets is some(buckets) {
    spec earlier = buckets
    buckets.add(bytes[anchor_at..anchor_at + gram_size])
    prove buckets.accepts_at(bytes, anchor_at)
    prove every _, anchored in old @anchors.added {
      buckets.accepts_at(anchored.bytes, anchored.anchor_at)
    } by {
      still_accepts(earlier, buckets, anchored.bytes, anchored.anchor_at)
    }

    prove every _, anchored in @anchors.added {
      buckets.accepts_at(anchored.bytes, anchored.anchor_at)
    }

    if not buckets.is_selective() { @buckets = none }
  }

  true
}

pub fn Sieve.is_crowded(self) -> Bool { @anchors.is_crowded() }

// Lets a gram through the filter. If only three bytes are given, any fourth may follow them.
fn admit(edit filter: Filter, bytes: [u8]) {
  proved require gram_size - 1 <= bytes.size <= gram_size
  claim lets_through(filter, bytes, 0)
  claim every other: Gram {
    if passes(old filter, other) { passes(filter, other) }
  }

  var bits = [u8(0xff); gram_size]
  for i, byte in bytes { bits[i] = bit_for[byte & 15] }
  gram = Gram(bytes.load_le64_padded())
  filter[word_for(gram)] &= ~bits.load_le32(0)
  proof loads_gram(bits, 0)
  prove gram == gram_of(bytes[0], bytes[1], bytes[2], bytes.get(3) else 0)
  prove every after: u8 {
    passes(filter, gram_of(bytes[0], bytes[1], bytes[2], bytes.get(3) else after))
  } by {
    word_ignores_last(bytes[0], bytes[1], bytes[2], bytes.get(3) else after)
    clears_bits(
      (old filter)[word_for(gram)],
      bits[0],
      bits[1],
      bits[2],
      bits[3],
      bit_for[(bytes.get(3) else after) & 15],
    )
  }
}

// Adds a hit, at its position in the text, for each occurrence of a marker, in no particular order.
pub fn Sieve.find_all(self, text: [u8], edit hits: List<Hit>) {
  proved require hits.is_empty()
  claim every start: Int {
    every marker: Size {
      times_found(hits, start, marker)
        == Int(@added().get(marker) is some(anchored) and appears_at(text, anchored.bytes, start))
    }
  }

  if @anchors.is_empty() { return }

  var at: Size = 0, passed = [u32(0); group_rows]
  while at + row_reach <= text.size {
    row_count = min((text.size - at - gram_size + 1) / row_size, group_rows)
    group = text[at..at + row_count * row_size + gram_size - 1]
    @find_in_group(text, at, group, edit passed, edit hits)
    at += row_count * row_size
  }

  // The padding can't make a hit, since markers are compared with the text itself.
  var last_row = [u8(0); row_reach]
  last_row[..text.size - at].copy_from(text[at..])
  @find_in_group(text, at, last_row, edit passed, edit hits)
}

// Finds the markers whose anchors start in the group's rows, which are those of the text at
// `start`.
inline fn Sieve.find_in_group(
  self,
  text: [u8],
  start: Size,
  group: [u8],
  edit passed: [u32; group_rows],
  edit hits: List<Hit>,
) {
  spec end = start + group.size - (gram_size - 1)
  proved require group.size % row_size == gram_size - 1 and 1 <= group.size / row_size <= group_rows
  proved require is_copy(group, text, start) and is_found_to(@added(), text, hits, start)
  claim is_found_to(@added(), text, hits, end)

  if @is_blank(group) {
    // Every gram here is the same, and it's no marker's anchor.
    proof blank_has_no_anchor(@added(), text, start, group)
    proof can_skip(@added(), text, hits, start, end)
    return
  }

  all_rows = u64.max_value() >> (group_rows - group.size / row_size)
  picked = if @buckets is some(buckets) { buckets.pick_rows(group) } else { all_rows }
  prove every row in 0..group.size / row_size {
    has_bit(picked, row) or is_empty_row(@added(), text, start, row)
  } by {
    if @buckets is some(buckets) {
      rejected_row_is_empty(self, buckets, text, start, group, row)
    }
  }

  var rows = filter_rows(@filter, group, picked, edit passed)
  prove every row in 0..group_rows {
    if has_bit(picked, row) {
      marks_anchors(@added(), text, start + row * row_size, passed[row])
    }
  } by {
    tested_row_is_marked(self, text, start, group, row, passed[row])
  }

  prove every row in 0..group.size / row_size {
    has_bit(rows, row) or is_empty_row(@added(), text, start, row)
  } by {
    if has_bit(picked, row) { unmarked_row_is_empty(@added(), text, start, row) }
  }

  spec kept = rows
  spec var done = 0
  while rows != 0 {
    invariant 0 <= done <= group.size / row_size
      and is_found_to(@added(), text, hits, start + done * row_size)
    invariant every row in 0..group_rows {
      has_bit(rows, row) == (row >= done and has_bit(kept, row))
    }

    row = masks.first_set_bit(rows)
    rows = masks.clear_first_set_bit(rows)
    at = row * row_size
    proof can_skip_rows(@added(), text, hits, start, done, row)
    spec done = row + 1
    if passed[row] == u32.max_value() and @is_blank(group[at..at + row_reach]) {
      proof blank_has_no_anchor(@added(), text, start + at, group[at..at + row_reach])
      continue
    }

    @look_up(text, start + at, passed[row], edit hits)
  }

  proof can_skip_rows(@added(), text, hits, start, done, group.size / row_size)
}

// Looks up the anchors that a row's grams may belong to. `passed` is from `filter_rows`.
fn Sieve.look_up(self, text: [u8], row_start: Size, passed: u32, edit hits: List<Hit>) {
  proved require is_found_to(@added(), text, hits, row_start)
  proved require marks_anchors(@added(), text, row_start, passed)
  claim is_found_to(@added(), text, hits, row_start + row_size)

  // Going from left to right leaves the hits nearly sorted.
  var left = u64(spread(u16.wrap(passed)) | (spread(u16(passed >> 16)) << 1))
  spec pairs = left
  prove every k in 0..16 {
    has_bit(pairs, 2 * k) == has_bit(passed, k)
      and has_bit(pairs, 2 * k + 1) == has_bit(passed, k + 16)
  } by bits

  prove every pair in 0..32 {
    has_bit(pairs, pair)
      or has_no_anchor(@added(), text, row_start + 2 * pair, row_start + 2 * pair + 2)
  }

  spec var done = 0
  while left != 0 {
    invariant 0 <= done <= 32 and is_found_to(@added(), text, hits, row_start + 2 * done)
    invariant every pair in 0..64 {
      has_bit(left, pair) == (done <= pair < 32 and has_bit(pairs, pair))
    }

    at = row_start + 2 * masks.first_set_bit(left)
    proof can_skip_pairs(@added(), text, hits, row_start, done, masks.first_set_bit(left))
    spec done = masks.first_set_bit(left) + 1
    @anchors.find_at(text, at, edit hits)
    @anchors.find_at(text, at + 1, edit hits)
    left = masks.clear_first_set_bit(left)
  }

  proof can_skip_pairs(@added(), text, hits, row_start, done, 32)
}

// Moves each bit to twice its position.
fn spread(bits: u16) -> u32 {
  by_8 = (u32(bits) | (u32(bits) << 8)) & 0x00ff_00ff
  by_4 = (by_8 | (by_8 << 4)) & 0x0f0f_0f0f
  by_2 = (by_4 | (by_4 << 2)) & 0x3333_3333
  (by_2 | (by_2 << 1)) & 0x5555_5555
}

// Returns whether the rows are one byte over and over, and no anchor is made of that byte.
fn Sieve.is_blank(self, rows: [u8]) -> Bool {
  claim if result { is_blank_for(@added(), rows) }

  is_one_byte(rows) and @anchors.count_with(rows.load_le32(0)) == 0
}

// Tests the rows whose bits are set, and returns the bits of those in which a gram passed. For each
// row, `passed` gets 16 bits for the grams at 1, 5, 9 and so on, and then 16 for 3, 7, 11 and so
// on.
simd fn filter_rows(filter: Filter, group: [u8], rows: u64, edit passed: [u32; group_rows]) -> u64 {
  claim every row in 0..group_rows {
    if has_bit(rows, row) {
      is_tested(filter, group, row, passed[row]) and has_bit(result, row) == (passed[row] != 0)
    } else {
      not has_bit(result, row)
    }
  }

  var left = rows, kept: u64 = 0
  while left != 0 {
    invariant every row in 0..group_rows {
      if has_bit(rows, row) and not has_bit(left, row) {
        is_tested(filter, group, row, passed[row]) and has_bit(kept, row) == (passed[row] != 0)
      } else {
        not has_bit(kept, row)
      }
    }

    invariant every row in 0..group_rows {
      if has_bit(left, row) { has_bit(rows, row) }
    }

    row = masks.first_set_bit(left)
    bytes = group[row * row_size..row * row_size + row_reach]
    group.prefetch((row + 8) * row_size)
    bits = filter_grams(filter, bytes[1..]) | (filter_grams(filter, bytes[3..]) << 16)
    prove is_tested(filter, group, row, bits)
    passed[row] = bits
    kept |= u64(bits != 0) << row
    left = masks.clear_first_set_bit(left)
  }

  kept
}

// Returns a bit for each of the first 16 grams that lie end to end, which is set if it passes.
inline fn filter_grams(filter: Filter, bytes: [u8]) -> u32 {
  require bytes.size >= 64
  claim result < 1 << 16
  claim every k in 0..16 { has_bit(result, k) == passes(filter, gram_at(bytes, 4 * k)) }

  var bits = [u8(0); 64], indexes = [u32(0); 16], words = [u32(0); 16]
  for k in 0..64 { bits[k] = bit_for[bytes[k] & 15] }
  for k in 0..16 { indexes[k] = word_for(bytes.load_le32(4 * k)) }
  for k in 0..16 { words[k] = filter[indexes[k]] }
  prove every k in 0..16 { words[k] == filter[word_for(gram_at(bytes, 4 * k))] }

  prove every k in 0..16 { bits.load_le32(4 * k) == bits_for(gram_at(bytes, 4 * k)) } by {
    loads_gram(bits, 4 * k)
    bits_for_bytes(bytes[4 * k], bytes[4 * k + 1], bytes[4 * k + 2], bytes[4 * k + 3])
  }

  masks.bitmask_x16(k => (words[k] & bits.load_le32(4 * k)) == 0)
}
