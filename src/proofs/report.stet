// Lemmas that show why the report's text is as wording.stet says.
part of report

// A number's hex digit, counting from the lowest.
spec fn nibble(number: u64, k: Int) -> Int {
  require 0 <= k < 16
  claim 0 <= result < 16

  Int((number >> (4 * k)) & 15)
}

proof fn eight_bytes(word: u64) {
  claim every i in 0..8 {
    big_endian_bytes(Int(word), 8)[i] == u8.wrap(word >> (8 * (7 - i)))
  }
}

proof fn halves(word: u64, k: Int) {
  require 0 <= k < 16
  claim nibble(word, k)
    == if k < 8 { nibble(u32.wrap(word), k) } else { nibble(u32(word >> 32), k - 8) }
}

spec fn has_digits(number: u64, count: Int) -> Bool {
  1 <= count <= 16
    and (number >> (4 * (count - 1))) < 16
    and (count == 1 or (number >> (4 * (count - 1))) > 0)
}

proof fn counts_digits(number: u64, count: Int) {
  require count == (number | 1).bit_width().ceil_div(4)
  claim has_digits(number, count)
}

proof fn digits_in_hex(number: u64, count: Int) {
  require has_digits(number, count)
  decreases count
  claim in_hex(number).size == count
  claim every i in 0..count {
    in_hex(number)[i] == hex_digit(nibble(number, count - 1 - i))
  }

  if count > 1 {
    prove every k in 0..15 { nibble(number >> 4, k) == nibble(number, k + 1) } by bits
    digits_in_hex(number >> 4, count - 1)
  }
}

proof fn moves_to_top(number: u64, count: Int, i: Int) {
  require has_digits(number, count), 0 <= i < count
  claim nibble(number <<% (64 - 4 * count), 15 - i) == nibble(number, count - 1 - i) by bits
}

// A stable sort by marker leaves each marker's sightings as they were.
proof fn sort_keeps_sightings(sorted: [Sighting], unsorted: [Sighting], marker: Int) {
  require keeps_ties(sorted, unsorted, (a, b) => a.marker < b.marker), is_in_order(unsorted)
  claim sightings_of(sorted, marker) == sightings_of(unsorted, marker)

  permutation_sorted(
    sightings_of(sorted, marker),
    sightings_of(unsorted, marker),
    (a, b) => a.raw_offset < b.raw_offset,
  )
}

proof fn same_lines(context: Context, sorted: [Sighting], unsorted: [Sighting], count: Int) {
  require keeps_ties(sorted, unsorted, (a, b) => a.marker < b.marker), is_in_order(unsorted)
  claim marker_lines(context, sorted, count) == marker_lines(context, unsorted, count)

  if count > 0 {
    same_lines(context, sorted, unsorted, count - 1)
    sort_keeps_sightings(sorted, unsorted, count - 1)
  }
}

proof fn no_lines(context: Context, sightings: [Sighting], from: Int, to: Int) {
  require 0 <= from <= to <= context.markers.size,
    every sighting in sightings { not (from <= sighting.marker < to) }
  decreases to - from
  claim marker_lines(context, sightings, to) == marker_lines(context, sightings, from)

  if from < to { no_lines(context, sightings, from, to - 1) }
}

proof fn run_of_marker(sightings: [Sighting], marker: Int, start: Int, end: Int) {
  require 0 <= start <= end <= sightings.size
  require every i, sighting in sightings { (sighting.marker == marker) == (start <= i < end) }
  claim sightings_of(sightings, marker) == sightings[start..end]
}
