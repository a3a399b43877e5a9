// Lemmas about pages and columns, and about where a piece's data bytes are.
part of geometry

proof fn splits(row: Int, width: Int, column: Int) {
  require row >= 0, 0 <= column < width
  claim (row * width + column) / width == row and (row * width + column) % width == column
}

// Within one page, the data bytes are those before the spare area.
proof fn data_in_page(geometry: Geometry, raw_offset: Int, piece: [u8], from: Int, to: Int) {
  page_size = geometry.data_size + geometry.spare_size
  column = (raw_offset + from) % page_size

  require raw_offset >= 0, 0 <= from <= to <= piece.size, to - from <= page_size - column
  decreases to - from

  claim data_in(geometry, raw_offset, piece[..to])
    == data_in(geometry, raw_offset, piece[..from])
      + piece[from..min(from + max(geometry.data_size - column, 0), to)]

  if from < to { data_in_page(geometry, raw_offset, piece, from, to - 1) }
}

// The size of the data in a piece that starts a page, and has this many pages and then columns.
pub proof fn size_by_page(
  geometry: Geometry,
  raw_offset: Int,
  piece: [u8],
  pages: Int,
  columns: Int,
) {
  page_size = geometry.data_size + geometry.spare_size

  require raw_offset >= 0, raw_offset % page_size == 0
  require pages >= 0, 0 <= columns <= page_size, piece.size == pages * page_size + columns
  decreases pages

  claim data_in(geometry, raw_offset, piece).size
    == pages * geometry.data_size + min(columns, geometry.data_size)

  splits(raw_offset / page_size + pages, page_size, 0)
  data_in_page(geometry, raw_offset, piece, pages * page_size, piece.size)
  if pages > 0 {
    size_by_page(geometry, raw_offset, piece[..pages * page_size], pages - 1, page_size)
  }
}

// In a piece that starts a page, a data byte has the same page and column in both numberings.
pub proof fn data_by_page(
  geometry: Geometry,
  raw_offset: Int,
  piece: [u8],
  page: Int,
  column: Int,
) {
  page_size = geometry.data_size + geometry.spare_size

  require raw_offset >= 0, raw_offset % page_size == 0, page >= 0, 0 <= column < geometry.data_size

  claim data_in(geometry, raw_offset, piece).get(page * geometry.data_size + column)
    == piece.get(page * page_size + column)

  at = page * page_size + column
  if at < piece.size {
    size_by_page(geometry, raw_offset, piece[..at + 1], page, column + 1)
  } else {
    size_by_page(geometry, raw_offset, piece, piece.size / page_size, piece.size % page_size)
  }
}

// Which page a piece starts makes no difference.
pub proof fn starts_any_page(geometry: Geometry, raw_offset: Int, piece: [u8]) {
  page_size = geometry.data_size + geometry.spare_size

  require raw_offset >= 0, raw_offset % page_size == 0
  decreases piece.size

  claim data_in(geometry, raw_offset, piece) == data_in(geometry, 0, piece)

  if piece.size > 0 {
    last = piece.size - 1
    starts_any_page(geometry, raw_offset, piece[..last])
    splits(raw_offset / page_size + last / page_size, page_size, last % page_size)
  }
}
