import ./census { Census }
import ./fixtures { exact_marker }
import ./readings { BySighting, Readings }
import ./search { Batch, Hit }

const typical = Geometry { data_size: 2048, spare_size: 64, pages_per_block: 64 }

const listed: List<Marker> = ["header", "bad", "wear"].map(name => exact_marker(name, name))

fn blocks(geometry: Geometry, markers: [Marker], take complete: List<Block>) -> Text {
  var out = List<u8>()
  readings = BySighting()
  add_blocks(edit out, Context { geometry, markers, readings, shows_ends: false }, complete)
  out.utf8_lossy()
}

fn summary(markers: [Marker], totals: Totals) -> Text {
  var out = List<u8>()
  add_summary(edit out, markers, totals, List.filled(markers.size, 0))
  out.utf8_lossy()
}

test "an offset of any length is written as std would write it" (bits: u64) {
  for shift in 1..64 {
    var out: List<u8> = "at".bytes
    add_offset(edit out, Int(bits >> shift))
    expect out == "at 0x{(bits >> shift).hex(1)}".bytes
  }
}

test "offsets are grouped by marker, and the totals name every marker" {
  hits = [(16, 2), (32, 0), (2048, 2), (262_144, 0)].map(((data_offset, marker)) => Hit {
    data_offset,
    marker,
  })

  var census = Census.new(typical, listed.size)
  complete = census.add(Batch { hits, end: 3 * 131_072 })
  expect blocks(typical, listed, complete) + summary(listed, census.finish().1) == """
    block 0 at 0x0: 3 markers
      header 1: 0x20
      wear 2: 0x10 0x840
    block 1 at 0x21000: 0 markers
    block 2 at 0x42000: 1 marker
      header 1: 0x42000
    total: 4 markers in 3 blocks
      header 2
      bad 0
      wear 2

    """
}

test "large counts have no commas, so that a script can read them" {
  var census = Census.new(typical, listed.size)
  hits = List.filled_by(1000, data_offset => Hit { data_offset, marker: 1 })
  complete = census.add(Batch { hits, end: 1000 * 131_072 })
  expect blocks(typical, listed, complete).starts_with("block 0 at 0x0: 1000 markers\n  bad 1000: ")
  expect summary(listed, census.finish().1).starts_with("total: 1000 markers in 1000 blocks\n")
}

test "an offset has its own open bytes and flips, and a marker with an allowance its damaged total" {
  markers = [
    Marker { name: "seq", bytes: [none, 'S', none, none], allowance: 2 },
    exact_marker("bad", "B"),
    Marker { name: "header", bytes: ['H'], allowance: 1 },
    Marker { name: "wear", bytes: ['W', none] },
  ]

  batch = Batch {
    hits: [(1, 2), (2, 0), (2, 1), (2, 3), (2048, 0)].map(((data_offset, marker)) => Hit {
      data_offset,
      marker,
    }),
    readings: [
      Reading { flips: 0, open_bytes: [] },
      Reading { flips: 2, open_bytes: [0, 0xe8, 3] },
      none,
      Reading { flips: 0, open_bytes: [0xff] },
      Reading { flips: 0, open_bytes: [1, 2, 3] },
    ],
    end: 131_072,
  }

  var census = Census.new(typical, markers.size), readings = Readings.new(typical, markers.size)
  var out = List<u8>()
  readings.add(batch)
  context = Context {
    geometry: typical,
    markers,
    readings: readings.by_sighting,
    shows_ends: false,
  }

  add_blocks(edit out, context, census.add(batch))
  add_summary(edit out, markers, census.finish().1, readings.damaged)
  expect out.utf8_lossy() == """
    block 0 at 0x0: 5 markers
      seq 2: 0x2=00,e803~2 0x840=01,0203
      bad 1: 0x2
      header 1: 0x1
      wear 1: 0x2=ff
    total: 5 markers in 1 block
      seq 2 (1 damaged)
      bad 1
      header 1 (0 damaged)
      wear 1

    """
}
