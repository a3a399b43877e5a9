// What the report has to say, written plainly for report.stet's claims. The tool never runs these.
import ./census { Block, Sighting, Totals }
import ./geometry { Geometry }
import ./markers { Marker }

pub spec fn block_text(geometry: Geometry, markers: [Marker], block: Block) -> [u8] {
  start = block.number * geometry.pages_per_block * (geometry.data_size + geometry.spare_size)
  "block "
    + signed_decimal(block.number)
    + " at"
    + offset_text(start)
    + ": "
    + counted(block.sightings.size, "marker")
    + "\n"
    + marker_lines(markers, block.sightings, markers.size)
}

// The lines for the first `count` markers in the list.
pub spec fn marker_lines(markers: [Marker], sightings: [Sighting], count: Int) -> [u8] {
  listed = markers.get(count - 1) else return []
  marker_lines(markers, sightings, count - 1)
    + marker_line(listed.name, sightings_of(sightings, count - 1))
}

pub spec fn sightings_of(sightings: [Sighting], marker: Int) -> [Sighting] {
  sightings.filter(sighting => sighting.marker == marker)
}

pub spec fn marker_line(name: [u8], own: [Sighting]) -> [u8] {
  if own.is_empty() { return [] }
  "  " + name + " " + signed_decimal(own.size) + ":" + offsets_text(own) + "\n"
}

pub spec fn offsets_text(sightings: [Sighting]) -> [u8] {
  sightings.flat_map(sighting => offset_text(sighting.raw_offset))
}

pub spec fn summary_text(markers: [Marker], totals: Totals) -> [u8] {
  "total: "
    + counted(totals.hits, "marker")
    + " in "
    + counted(totals.blocks, "block")
    + "\n"
    + total_lines(markers, totals.by_marker, markers.size)
}

// The lines for the first `count` markers in the list.
pub spec fn total_lines(markers: [Marker], totals: [Size], count: Int) -> [u8] {
  if not (0 < count <= min(markers.size, totals.size)) { return [] }
  total_lines(markers, totals, count - 1)
    + "  "
    + markers[count - 1].name
    + " "
    + signed_decimal(totals[count - 1])
    + "\n"
}

pub spec fn counted(count: Int, noun: [u8]) -> [u8] {
  signed_decimal(count) + " " + noun + if count == 1 { "" } else { "s" }
}

pub spec fn hex_digit(value: Int) -> u8 {
  require 0 <= value < 16

  "0123456789abcdef"[value]
}

// A number in hex, with no leading zeros.
pub spec fn in_hex(number: Int) -> [u8] {
  if number < 16 {
    [hex_digit(max(number, 0))]
  } else {
    in_hex(number / 16) + [hex_digit(number % 16)]
  }
}

// The number that someone would read from these hex digits.
spec fn hex_value(digits: [u8]) -> Int {
  last = digits.last() else return 0
  16 * hex_value(digits[..digits.size - 1]) + if last <= '9' { last - '0' } else { last - 'a' + 10 }
}

pub proof fn hex_reads_back(number: Int) {
  require number >= 0
  claim hex_value(in_hex(number)) == number
}

pub spec fn offset_text(raw_offset: Int) -> [u8] { " 0x" + in_hex(raw_offset) }
