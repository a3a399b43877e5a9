// Writes the census as text.
part proofs/report

import ./census { Block, Sighting, Totals, is_in_order }
import ./context { Context }
import ./geometry { Geometry, block_start, end_of }
import ./markers { Marker }
import ./readings { Reading }
import ./wording {
  block_text, counted, damaged_text, end_text, open_text, reading_text, hex_digit, in_hex,
  marker_line, marker_lines, offset_text, offsets_text, sightings_of, summary_text, total_lines,
}

// Adds a heading for each block, and under it a line for each marker that it holds, in the order of
// the marker list.
pub fn add_blocks(edit out: List<u8>, context: Context, take complete: List<Block>) {
  proved require every block in complete { is_in_order(block.sightings) }
  claim out == old out + complete.flat_map(block => block_text(context, block))

  for i, edit block in complete {
    invariant out == old out + (old complete)[..i].flat_map(done => block_text(context, done))

    spec (earlier, unsorted) = (out, block)
    out.extend("block ")
    out.extend_number(block.number, 10)
    out.extend(" at")
    add_offset(edit out, block_start(context.geometry, block.number))
    out.extend(": ")
    add_counted(edit out, block.sightings.size, "marker")
    out.push('\n')

    // The sort is stable, so each marker's offsets stay in order.
    block.sightings.sort_by_int(sighting => sighting.marker)
    proof same_lines(context, block.sightings, unsorted.sightings, context.markers.size)
    add_sightings(edit out, context, block.sightings)
  }
}

fn add_sightings(edit out: List<u8>, context: Context, sightings: [Sighting]) {
  proved require sightings.sorted((a, b) => a.marker < b.marker)
  claim out == old out + marker_lines(context, sightings, context.markers.size)

  var start: Size = 0
  spec var next = 0  // The first marker that hasn't had its turn.
  while start < sightings.size {
    invariant every i, sighting in sightings { (i < start) == (sighting.marker < next) }
    invariant out == old out + marker_lines(context, sightings, next)

    marker = sightings[start].marker
    var end = start + 1
    while end < sightings.size and sightings[end].marker == marker { end += 1 }

    out.extend("  ")
    out.extend(context.markers[marker].name)
    out.push(' ')
    out.extend_number(end - start, 10)
    out.push(':')
    add_offsets(edit out, context, context.markers[marker], sightings[start..end])
    out.push('\n')
    proof no_lines(context, sightings, next, marker)
    proof run_of_marker(sightings, marker, start, end)
    spec next = marker + 1
    start = end
  }

  proof no_lines(context, sightings, next, context.markers.size)
}

inline fn add_offsets(edit out: List<u8>, context: Context, marker: Marker, own: [Sighting]) {
  claim out == old out + offsets_text(context, marker, own)

  // An exact marker may match at every byte. If nothing can follow an offset, a loop that doesn't
  // ask is faster.
  if context.readings.is_empty() and not context.shows_ends {
    for sighting in own { add_offset(edit out, sighting.raw_offset) }
    return
  }

  for sighting in own {
    add_offset(edit out, sighting.raw_offset)
    if context.shows_ends {
      add_end(edit out, context.geometry, marker, sighting.raw_offset)
    }

    if context.readings.get(sighting) is some(reading) { add_reading(edit out, marker, reading) }
  }
}

fn add_end(edit out: List<u8>, geometry: Geometry, marker: Marker, start: Int) {
  claim out == old out + end_text(geometry, marker, start)

  out.extend("..0x")
  add_hex(edit out, end_of(geometry, start, marker.bytes.size))
}

fn add_reading(edit out: List<u8>, marker: Marker, reading: Reading) {
  claim out == old out + reading_text(marker, reading)

  var count: Size = 0
  for at, byte in marker.bytes {
    invariant count == marker.bytes[..at].count(earlier => earlier is none)
    invariant out == old out + open_text(marker.bytes[..at], reading.open_bytes)

    if byte is not none { continue }
    if count == 0 { out.push('=') } else if marker.bytes[at - 1] is not none { out.push(',') }
    value = reading.open_bytes[count]
    out.push("0123456789abcdef"[value / 16])
    out.push("0123456789abcdef"[value % 16])
    count += 1
  }

  if reading.flips > 0 {
    out.push('~')
    out.extend_number(reading.flips, 10)
  }
}

// Adds the dump's total, and then each marker's, even if that's 0.
pub fn add_summary(edit out: List<u8>, markers: [Marker], totals: Totals, damaged: [Size]) {
  claim out == old out + summary_text(markers, totals, damaged)

  out.extend("total: ")
  add_counted(edit out, totals.hits, "marker")
  out.extend(" in ")
  add_counted(edit out, totals.blocks, "block")
  out.push('\n')
  spec heading = out
  for i, marker in markers {
    invariant i <= totals.by_marker.size
      and out == heading + total_lines(markers, totals.by_marker, damaged, i)

    out.extend("  {marker.name} {totals.by_marker[i]}")
    if marker.allowance > 0 { out.extend(" ({damaged[i]} damaged)") }
    out.push('\n')
  }
}

inline fn add_offset(edit out: List<u8>, raw_offset: Int) {
  claim raw_offset >= 0 and out == old out + offset_text(raw_offset)

  out.extend(" 0x")
  add_hex(edit out, raw_offset)
}

// It writes 16 digits, with the real ones first, and then drops the rest.
inline fn add_hex(edit out: List<u8>, raw_offset: Int) {
  claim raw_offset >= 0 and out == old out + in_hex(raw_offset)

  digit_count = (u64(raw_offset) | 1).bit_width().ceil_div(4)
  digits = u64(raw_offset) << (64 - 4 * digit_count)
  out.put_be64(hex_digits(u32(digits >> 32)))
  out.put_be64(hex_digits(u32.wrap(digits)))
  spec written = out[old out.size..]
  proof eight_bytes(hex_digits(u32(digits >> 32)))
  proof eight_bytes(hex_digits(u32.wrap(digits)))
  prove every i in 0..16 { written[i] == hex_digit(nibble(digits, 15 - i)) } by {
    halves(digits, 15 - i)
  }

  proof counts_digits(u64(raw_offset), digit_count)
  proof digits_in_hex(u64(raw_offset), digit_count)
  prove every i in 0..digit_count { written[i] == in_hex(raw_offset)[i] } by {
    moves_to_top(u64(raw_offset), digit_count, i)
  }

  out.truncate(out.size - 16 + digit_count)
}

// Returns the number's eight hex digits, one in each byte.
fn hex_digits(number: u32) -> u64 {
  claim every k in 0..8 { u8.wrap(result >> (8 * k)) == hex_digit(nibble(number, k)) }

  halves = (u64(number) | (u64(number) << 16)) & 0x0000_ffff_0000_ffff
  bytes = (halves | (halves << 8)) & 0x00ff_00ff_00ff_00ff
  nibbles = (bytes | (bytes << 4)) & 0x0f0f_0f0f_0f0f_0f0f
  is_letter = ((nibbles + 0x0606_0606_0606_0606) >> 4) & 0x0101_0101_0101_0101
  nibbles + 0x3030_3030_3030_3030 + is_letter * ('a' - '0' - 10)
}

// Int.with_noun would put commas in the number, which scripts would trip over.
fn add_counted(edit out: List<u8>, count: Size, noun: Str) {
  claim out == old out + counted(count, noun)

  out.extend_number(count, 10)
  out.push(' ')
  out.extend(noun)
  if count != 1 { out.push('s') }
}
