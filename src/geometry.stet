// The layout of a flash chip, and the two ways of numbering the bytes in its dump.
//
// A raw offset counts every byte. A data offset counts only the data bytes, as if the spare areas
// had been cut out. With three data bytes and two spare bytes in a page:
//
//   raw offset   0 1 2 3 4 5 6 7 8 9 10
//   data offset  0 1 2 . . 3 4 5 . . 6
part proofs/geometry

import ./walk

pub type Positive = Int where 1 <= it <= 1 << 56  // A Size that isn't 0.

// Each page has its data bytes first, and then its spare bytes.
pub data Geometry { data_size: Positive, spare_size: Size, pages_per_block: Positive }

pub fn Geometry.page_size(self) -> Int { @data_size + @spare_size }

pub spec fn is_spare(geometry: Geometry, raw_offset: Int) -> Bool {
  raw_offset % (geometry.data_size + geometry.spare_size) >= geometry.data_size
}

pub spec fn is_in_block(geometry: Geometry, raw_offset: Int, block: Int) -> Bool {
  block_size = (geometry.data_size + geometry.spare_size) * geometry.pages_per_block
  block * block_size <= raw_offset < (block + 1) * block_size
}

// A data byte is in the same page and column, whichever way it's numbered.
pub spec fn raw_offset_of(geometry: Geometry, data_offset: Int) -> Int {
  (page, column) = (data_offset / geometry.data_size, data_offset % geometry.data_size)
  page * (geometry.data_size + geometry.spare_size) + column
}

// The raw offset of a block's first byte.
pub spec fn raw_start_of(geometry: Geometry, block: Int) -> Int {
  block * geometry.pages_per_block * (geometry.data_size + geometry.spare_size)
}

// Where the data goes on, after `size` of its bytes from a raw offset.
pub spec fn raw_end_of(geometry: Geometry, start: Int, size: Int) -> Int {
  page_size = geometry.data_size + geometry.spare_size
  raw_offset_of(geometry, start / page_size * geometry.data_size + start % page_size + size)
}

// The data bytes in a piece of the dump, which starts at `raw_offset`.
pub spec fn data_in(geometry: Geometry, raw_offset: Int, piece: [u8]) -> [u8] {
  last = piece.last() else return []
  earlier = data_in(geometry, raw_offset, piece[..piece.size - 1])
  if is_spare(geometry, raw_offset + piece.size - 1) { earlier } else { earlier + [last] }
}

// Returns where a data byte is in the dump.
pub fn to_raw(geometry: Geometry, data_offset: Size) -> Int {
  claim same as walk.to_raw
  claim result >= 0 and not is_spare(geometry, result)
  claim result == raw_offset_of(geometry, data_offset)

  prove every i in 0..data_offset + 1 {
    if walk.to_raw.reaches(i) {
      walk.to_raw.after(i).column == i % geometry.data_size
        and walk.to_raw.after(i).raw_offset == i + i / geometry.data_size * geometry.spare_size
    }
  }

  data_offset + data_offset / geometry.data_size * geometry.spare_size
}

// Returns the data offset of a byte in the dump, or none if it's a spare byte.
pub fn to_data(geometry: Geometry, raw_offset: Int) -> Int? {
  require raw_offset >= 0
  claim same as walk.to_data
  claim (result is none) == is_spare(geometry, raw_offset)

  page_size = geometry.page_size()
  prove every i in 0..raw_offset + 1 {
    if walk.to_data.reaches(i) {
      walk.to_data.after(i).column == i % page_size
        and walk.to_data.after(i).data_offset
          == i / page_size * geometry.data_size + min(i % page_size, geometry.data_size)
    }
  }

  column = raw_offset % page_size
  if column >= geometry.data_size { return none }
  raw_offset / page_size * geometry.data_size + column
}

// Returns the raw offset of the data byte that follows `size` of them from the raw offset `start`.
// If they end with a page's data, that's in the next page, and not in the spare area.
pub fn end_of(geometry: Geometry, start: Int, size: Size) -> Int {
  require start >= 0
  claim result == raw_end_of(geometry, start, size)
  claim not is_spare(geometry, result) and result >= start + size

  data_offset = to_data(geometry, start) else panic("an occurrence starts at a data byte")
  to_raw(geometry, data_offset + size)
}

// Returns the number of the block that holds a data byte.
pub fn block_of(geometry: Geometry, data_offset: Size) -> Size {
  claim is_in_block(geometry, to_raw(geometry, data_offset), result)

  data_offset / geometry.data_size / geometry.pages_per_block
}

// Returns the raw offset of a block's first byte.
pub fn block_start(geometry: Geometry, block: Size) -> Int {
  claim result == raw_start_of(geometry, block)
  claim is_in_block(geometry, result, block) and not is_in_block(geometry, result - 1, block)

  block * geometry.pages_per_block * geometry.page_size()
}

// Returns whether a dump of this many bytes ends just where a block does.
pub fn is_whole_blocks(geometry: Geometry, raw_size: Size) -> Bool {
  claim result
    == (raw_size % ((geometry.data_size + geometry.spare_size) * geometry.pages_per_block) == 0)

  raw_size % geometry.page_size() == 0
    and raw_size / geometry.page_size() % geometry.pages_per_block == 0
}

pub proof fn converts_back(geometry: Geometry, data_offset: Size) {
  claim to_data(geometry, to_raw(geometry, data_offset)) == data_offset
}

// A later data offset has a later raw offset.
pub proof fn keeps_order(geometry: Geometry, earlier: Size, later: Size) {
  claim if earlier < later {
    raw_offset_of(geometry, earlier) < raw_offset_of(geometry, later)
  }

  claim if earlier < later { to_raw(geometry, earlier) < to_raw(geometry, later) }
}

// An occurrence of `size` bytes at a data offset ends at the data byte that follows it. That's just
// past its last byte, or past the spare area if one starts there.
pub proof fn ends_after_last_byte(geometry: Geometry, data_offset: Size, size: Positive) {
  start = raw_offset_of(geometry, data_offset)
  end = raw_end_of(geometry, start, size)
  past_last = raw_offset_of(geometry, data_offset + size - 1) + 1

  claim end == raw_offset_of(geometry, data_offset + size)
  claim end == past_last + if is_spare(geometry, past_last) { geometry.spare_size } else { 0 }
  claim start < end and not is_spare(geometry, end)
}

// However the dump is cut into pieces, their data joins up to make its own.
pub proof fn data_joins(geometry: Geometry, raw_offset: Int, first: [u8], second: [u8]) {
  decreases second.size
  claim data_in(geometry, raw_offset, first + second)
    == data_in(geometry, raw_offset, first) + data_in(geometry, raw_offset + first.size, second)

  if second.size > 0 {
    data_joins(geometry, raw_offset, first, second[..second.size - 1])
  }
}

// The dump has each data byte at the raw offset that's given for it.
pub proof fn finds_the_byte(geometry: Geometry, dump: [u8], data_offset: Size) {
  require data_offset < data_in(geometry, 0, dump).size
  claim dump.get(raw_offset_of(geometry, data_offset)) == data_in(geometry, 0, dump)[data_offset]

  data_by_page(
    geometry,
    0,
    dump,
    data_offset / geometry.data_size,
    data_offset % geometry.data_size,
  )
}

// Appends the data bytes in a piece of the dump, which starts at `raw_offset`, to `out`.
pub fn strip_spare(geometry: Geometry, raw_offset: Size, piece: [u8], edit out: List<u8>) {
  claim same as walk.strip_spare
  claim out == old out + data_in(geometry, raw_offset, piece)

  page_size = geometry.page_size()
  var at = 0, column = raw_offset % page_size
  while at < piece.size {
    invariant out == walk.strip_spare.after(at).out
    invariant at == piece.size or column == walk.strip_spare.after(at).column
    invariant at == piece.size or column == (raw_offset + at) % page_size

    // The output has the data of the part that's done.
    invariant at <= piece.size and out == old out + data_in(geometry, raw_offset, piece[..at])

    // These are where the page's data and the page itself end, unless the piece ends first.
    data_end = min(at + max(geometry.data_size - column, 0), piece.size)
    page_end = min(at + page_size - column, piece.size)
    prove every i in at..page_end + 1 {
      walk.strip_spare.after(i).out == out + piece[at..min(i, data_end)]
        and walk.strip_spare.after(i).column
          == if column + i - at == page_size { 0 } else { column + i - at }
    }

    proof data_in_page(geometry, raw_offset, piece, at, page_end)
    out.extend(piece[at..data_end])
    at = page_end
    column = 0
  }
}
