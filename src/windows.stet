// Turns a dump that arrives in pieces into windows of data, which can be searched separately.
//
// Each data byte is owned by exactly one window, and a window reports only the markers that start
// in the bytes that it owns. It also holds a copy of the bytes that follow those, so that it sees
// such a marker to its end.
import ./geometry { Geometry, Positive, strip_spare }

pub data Window {
  start: Size,  // The data offset of the first byte.
  bytes: List<u8>,
  owned: Size,  // How many of the bytes, from the first on, the window owns.
} where owned <= bytes.size

pub type Splitter {
  geometry: Geometry,
  min_owned: Positive,
  lookahead: Size,
  pub readonly raw_size: Size = 0,  // How much of the dump has arrived.
  start: Size = 0,                  // The data offset of the first pending byte.
  pending: List<u8> = [],           // The data that no window owns yet.
}

// Every window but the last owns at least `min_owned` bytes, and holds `lookahead` more.
pub fn Splitter.new(geometry: Geometry, min_owned: Positive, lookahead: Size) -> Splitter {
  Splitter { geometry, min_owned, lookahead }
}

pub fn Splitter.push(edit self, piece: [u8]) {
  strip_spare(@geometry, @raw_size, piece, edit @pending)
  @raw_size += piece.size
}

// Returns the next window, or none if more of the dump has to arrive first.
pub fn Splitter.next(edit self) -> Window? {
  claim (result is none) == (old @pending.size < @min_owned + @lookahead)
  claim if result is some(window) { window.bytes.size == window.owned + @lookahead }

  if @pending.size < @min_owned + @lookahead { return none }
  @cut(@pending.size - @lookahead)
}

// Returns a window that owns all that's left, or none if nothing is. Call it once the dump has
// ended.
pub fn Splitter.last(edit self) -> Window? {
  claim @pending.is_empty()

  if @pending.is_empty() { return none }
  @cut(@pending.size)
}

fn Splitter.cut(edit self, owned: Size) -> Window {
  require owned <= @pending.size

  // The next window starts just where this one's own bytes end.
  claim result.start == old @start and result.bytes == old @pending and result.owned == owned
  claim @start == old @start + owned and @pending == (old @pending)[owned..]

  var rest = List<u8>()
  rest.extend(@pending[owned..])
  window = Window { start: @start, bytes: replace(edit @pending, rest), owned }
  @start += owned
  window
}
