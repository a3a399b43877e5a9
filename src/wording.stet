// What the report has to say, written plainly for report.stet's claims. The tool never runs these.
part proofs/wording

import ./census { Block, Sighting, Totals }
import ./context { Context }
import ./geometry { Geometry, raw_end_of, raw_start_of }
import ./markers { Marker }
import ./readings { Reading }

pub spec fn block_text(context: Context, block: Block) -> [u8] {
  start = raw_start_of(context.geometry, block.number)
  "block "
    + signed_decimal(block.number)
    + " at"
    + offset_text(start)
    + ": "
    + counted(block.sightings.size, "marker")
    + "\n"
    + marker_lines(context, block.sightings, context.markers.size)
}

// The lines for the first `count` markers in the list.
pub spec fn marker_lines(context: Context, sightings: [Sighting], count: Int) -> [u8] {
  listed = context.markers.get(count - 1) else return []
  marker_lines(context, sightings, count - 1)
    + marker_line(context, listed, sightings_of(sightings, count - 1))
}

pub spec fn sightings_of(sightings: [Sighting], marker: Int) -> [Sighting] {
  sightings.filter(sighting => sighting.marker == marker)
}

pub spec fn marker_line(context: Context, marker: Marker, own: [Sighting]) -> [u8] {
  if own.is_empty() { return [] }
  "  "
    + marker.name
    + " "
    + signed_decimal(own.size)
    + ":"
    + offsets_text(context, marker, own)
    + "\n"
}

pub spec fn offsets_text(context: Context, marker: Marker, own: [Sighting]) -> [u8] {
  own.flat_map(sighting => {
    start = sighting.raw_offset
    end = if context.shows_ends { end_text(context.geometry, marker, start) } else { [] }
    offset_text(start) + end + reading_text(marker, context.readings.get(sighting))
  })
}

pub spec fn end_text(geometry: Geometry, marker: Marker, start: Int) -> [u8] {
  "..0x" + in_hex(raw_end_of(geometry, start, marker.bytes.size))
}

pub spec fn reading_text(marker: Marker, reading: Reading?) -> [u8] {
  own = reading else return []
  open_text(marker.bytes, own.open_bytes)
    + if own.flips > 0 { "~" + signed_decimal(own.flips) } else { [] }
}

// The first run of open bytes has "=" before it, and each later one has ",".
pub spec fn open_text(bytes: [u8?], open_bytes: [u8]) -> [u8] {
  last = bytes.last() else return []
  earlier = bytes[..bytes.size - 1]
  if last is not none { return open_text(earlier, open_bytes) }
  count = earlier.count(byte => byte is none)
  value = open_bytes.get(count) else 0
  open_text(earlier, open_bytes)
    + (if count == 0 { "=" } else if earlier.last() is some(none) { "" } else { "," })
    + [hex_digit(value / 16), hex_digit(value % 16)]
}

pub spec fn summary_text(markers: [Marker], totals: Totals, damaged: [Size]) -> [u8] {
  "total: "
    + counted(totals.hits, "marker")
    + " in "
    + counted(totals.blocks, "block")
    + "\n"
    + total_lines(markers, totals.by_marker, damaged, markers.size)
}

// The lines for the first `count` markers in the list.
pub spec fn total_lines(markers: [Marker], totals: [Size], damaged: [Size], count: Int) -> [u8] {
  if not (0 < count <= min(markers.size, totals.size)) { return [] }
  total_lines(markers, totals, damaged, count - 1)
    + "  "
    + markers[count - 1].name
    + " "
    + signed_decimal(totals[count - 1])
    + damaged_text(markers[count - 1], damaged.get(count - 1) else 0)
    + "\n"
}

pub spec fn damaged_text(marker: Marker, count: Int) -> [u8] {
  if marker.allowance > 0 { " (" + signed_decimal(count) + " damaged)" } else { [] }
}

pub spec fn counted(count: Int, noun: [u8]) -> [u8] {
  signed_decimal(count) + " " + noun + if count == 1 { "" } else { "s" }
}

pub spec fn hex_digit(value: Int) -> u8 {
  require 0 <= value < 16

  "0123456789abcdef"[value]
}

// A number in hex, with no leading zeros.
pub spec fn in_hex(number: Int) -> [u8] {
  if number < 16 {
    [hex_digit(max(number, 0))]
  } else {
    in_hex(number / 16) + [hex_digit(number % 16)]
  }
}

// The number that someone would read from these hex digits.
spec fn hex_value(digits: [u8]) -> Int {
  last = digits.last() else return 0
  16 * hex_value(digits[..digits.size - 1]) + if last <= '9' { last - '0' } else { last - 'a' + 10 }
}

pub proof fn hex_reads_back(number: Int) {
  require number >= 0
  claim hex_value(in_hex(number)) == number
}

pub spec fn offset_text(raw_offset: Int) -> [u8] { " 0x" + in_hex(raw_offset) }

// Where a byte is in its line. A name may have dots, so only one after the colon starts an end.
type Place = before_colon | after_colon | in_end

spec fn place_after(text: [u8]) -> Place {
  last = text.last() else return :before_colon
  match (place_after(text[..text.size - 1]), last) {
    (_, '\n') => :before_colon
    (:before_colon, ':') => :after_colon
    (:after_colon, '.') => :in_end
    (:in_end, ' ' | '=' | '~') => :after_colon
    (place, _) => place
  }
}

// What's left of a census when someone takes the ends out of it.
spec fn without_ends(text: [u8]) -> [u8] {
  last = text.last() else return []
  without_ends(text[..text.size - 1]) + if place_after(text) is :in_end { [] } else { [last] }
}

// Whether the first text is the second with ends put in, and doesn't stop among a line's offsets.
spec fn differ_by_ends(with_ends: [u8], plain: [u8]) -> Bool {
  place_after(with_ends) is :before_colon and without_ends(with_ends) == plain
}

spec fn ends_shown(context: Context) -> Context { Context { ..context, shows_ends: true } }

spec fn ends_hidden(context: Context) -> Context { Context { ..context, shows_ends: false } }

// `differ_by_ends` holds of two empty texts. If it holds of the census so far, it does after the
// next block.
pub proof fn block_differs_by_ends(with_ends: [u8], plain: [u8], context: Context, block: Block) {
  require differ_by_ends(with_ends, plain),
    every marker in context.markers { not marker.name.has(':') }
  claim differ_by_ends(
    with_ends + block_text(ends_shown(context), block),
    plain + block_text(ends_hidden(context), block),
  )

  start = raw_start_of(context.geometry, block.number)
  heading = "block "
    + signed_decimal(block.number)
    + " at"
    + offset_text(start)
    + ": "
    + counted(block.sightings.size, "marker")
  only_hex(start)
  keeps_line(with_ends, heading)
  lines_differ(with_ends + heading + "\n", context, block.sightings, context.markers.size)
}

// And after the totals, which are the same either way.
pub proof fn summary_has_no_ends(
  with_ends: [u8],
  plain: [u8],
  markers: [Marker],
  totals: Totals,
  damaged: [Size],
) {
  summary = summary_text(markers, totals, damaged)

  require differ_by_ends(with_ends, plain), every marker in markers { not marker.name.has(':') }

  claim differ_by_ends(with_ends + summary, plain + summary)

  heading = "total: " + counted(totals.hits, "marker") + " in " + counted(totals.blocks, "block")
  keeps_line(with_ends, heading)
  keeps_totals(with_ends + heading + "\n", markers, totals.by_marker, damaged, markers.size)
}
