test "the readings of printed blocks are forgotten, but stay counted" {
  geometry = Geometry { data_size: 3, spare_size: 2, pages_per_block: 2 }
  reading = Reading { flips: 1, open_bytes: [] }
  hits = [5, 6].map(data_offset => Hit { data_offset, marker: 0 })
  var readings = Readings.new(geometry, 1)
  readings.add(Batch { hits, readings: [reading, reading], end: 7 })
  readings.forget_before(1)
  expect readings.by_sighting.keys() == [Sighting { marker: 0, raw_offset: 10 }]
  expect readings.damaged == [2]
}
