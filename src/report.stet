// Writes the census as text.
import ./census { Block, Totals }
import ./geometry { Geometry, block_start }
import ./markers { Marker }

// Returns a heading for each block, and under it a line for each marker that it holds, in the order
// of the marker list.
pub fn blocks(geometry: Geometry, markers: [Marker], take complete: List<Block>) -> Text {
  var out = ""
  for edit block in complete {
    out.add("block {block.number} at ")
    add_offset(edit out, block_start(geometry, block.number))
    out.add(": {counted(block.sightings.size, "marker")}\n")

    // The sort is stable, so each marker's offsets stay in order.
    block.sightings.sort_by_int(sighting => sighting.marker)
    for group in block.sightings.chunks_by(sighting => sighting.marker) {
      out.add("  {markers[group[0].marker].name} {group.size}:")
      for sighting in group {
        out.push(' ')
        add_offset(edit out, sighting.raw_offset)
      }

      out.push('\n')
    }
  }

  out
}

// Returns the dump's total, and then each marker's, even if that's 0.
pub fn summary(markers: [Marker], totals: Totals) -> Text {
  var out = "total: {counted(totals.hits, "marker")} in {counted(totals.blocks, "block")}\n"
  for i, marker in markers { out.add("  {marker.name} {totals.by_marker[i]}\n") }
  out
}

fn add_offset(edit out: Text, raw_offset: Int) { out.add("0x{raw_offset.hex(1)}") }

// Int.with_noun would put commas in the number, which scripts would trip over.
fn counted(count: Size, noun: Str) -> Text {
  if count == 1 { "1 {noun}" } else { "{count} {noun}s" }
}
