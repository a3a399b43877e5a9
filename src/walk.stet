// Plain versions of the functions in geometry.stet, which go through a dump a byte at a time. They
// say what the right answers are, so they share no code with the fast ones. The tool never runs
// them.
//
// A column is a byte's position in its page.
import ./geometry { Geometry }

pub fn to_raw(geometry: Geometry, data_offset: Size) -> Int {
  var raw_offset = 0, column = 0
  for _ in 0..data_offset {
    raw_offset += 1
    column += 1
    if column == geometry.data_size {
      raw_offset += geometry.spare_size
      column = 0
    }
  }

  raw_offset
}

pub fn to_data(geometry: Geometry, raw_offset: Int) -> Int? {
  require raw_offset >= 0

  var data_offset = 0, column = 0
  for _ in 0..raw_offset {
    if column < geometry.data_size { data_offset += 1 }
    column += 1
    if column == geometry.data_size + geometry.spare_size { column = 0 }
  }

  if column < geometry.data_size { data_offset } else { none }
}

pub fn strip_spare(geometry: Geometry, raw_offset: Size, piece: [u8], edit out: List<u8>) {
  var column = raw_offset % (geometry.data_size + geometry.spare_size)
  for byte in piece {
    if column < geometry.data_size { out.push(byte) }
    column += 1
    if column == geometry.data_size + geometry.spare_size { column = 0 }
  }
}
