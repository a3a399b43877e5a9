import ./search { Hit }

// A block has 6 data bytes and 10 raw bytes.
const tiny = Geometry { data_size: 3, spare_size: 2, pages_per_block: 2 }

fn batch_of(hits: [(Size, Size)], end: Size) -> Batch {
  Batch { hits: hits.map(((data_offset, marker)) => Hit { data_offset, marker }), end }
}

fn block_with(number: Size, sightings: [(Int, Size)]) -> Block {
  Block {
    number,
    sightings: sightings.map(((raw_offset, marker)) => Sighting { marker, raw_offset }),
  }
}

test "blocks come back as they're completed, with or without markers" {
  var census = Census.new(tiny, 2)
  expect census.add(batch_of([(0, 1), (3, 0)], 5)) == []
  expect census.add(batch_of([(5, 1), (18, 0), (18, 1)], 19))
    == [block_with(0, [(0, 1), (5, 0), (7, 1)]), block_with(1, []), block_with(2, [])]
  expect census.finish()
    == ([block_with(3, [(30, 0), (30, 1)])], Totals { hits: 5, by_marker: [2, 3], blocks: 4 })
}

test "data that ends with a block doesn't start another" {
  var census = Census.new(tiny, 1)
  expect census.add(batch_of([], 12)) == [block_with(0, []), block_with(1, [])]
  expect census.finish() == ([], Totals { hits: 0, by_marker: [0], blocks: 2 })
}

test "an empty dump has no blocks" {
  var census = Census.new(tiny, 1)
  expect census.finish() == ([], Totals { hits: 0, by_marker: [0], blocks: 0 })
}
