// Opens the dump, reads it in order if the cores can't share it, and notices if its file changes.
import io
import ./geometry { Positive }

// Leads to standard input's own file, even once that's been renamed or removed.
const stdin_path: Path = "/dev/stdin"

pub type Source {
  pub readonly file: io.File?,      // None for standard input that has to be read in order.
  pub readonly at_start: io.Stat?,  // Only for a plain file. A pipe's time changes with each write.
}

// Opens a file, or standard input if there's no path.
pub fn Source.open(path: Path?) -> Source fails io.Error {
  file: io.File? = if path is some(named) { io.open(named) } else { io.open_stdin() }
  at_start = stat_of(file)
  Source { file, at_start }
}

// A file that was written to during the scan may have been read as parts of two different dumps.
// That goes for one that has grown too, since a longer dump may have been copied over it.
pub fn Source.check_unchanged(self) fails io.Error {
  before = @at_start else return
  if stat_of(@file) is some(now) and now.size == before.size and now.modified == before.modified {
    return
  }

  fail io.Error { path: @file?.name else "standard input", reason: :changed }
}

// Standard input is still a file if it's partly read or open for writing too, though it can't be
// opened as one.
fn stat_of(file: io.File?) -> io.Stat? fails io.Error {
  stat = if file is some(opened) { opened.stat() } else { try io.stat(stdin_path) }
  if stat.kind is :file { stat } else { none }
}

// How far the dump has been read in order. It moves from core to core, so it can't borrow its
// source.
pub type Stream {
  dump: io.Reader,
  piece_size: Positive,
  pub readonly raw_size: Size = 0,
  has_ended: Bool = false,
}

pub fn Source.stream(self, piece_size: Positive) -> Stream {
  dump = if @file is some(file) { file.reader() } else { io.stdin() }
  Stream { dump, piece_size }
}

// Returns the next piece's raw offset and bytes.
pub fn Source.next_piece(self, edit stream: Stream) -> (Size, List<u8>)? fails io.Error {
  claim if succeeds and result is some((at, piece)) {
    at == old stream.raw_size and stream.raw_size == at + piece.size
  }

  // A file that keeps growing might never end.
  if @at_start is some(stat) and stream.raw_size > stat.size { @check_unchanged() }

  var piece = List<u8>()
  piece.reserve(stream.piece_size)
  while piece.size < stream.piece_size and not stream.has_ended {
    available = stream.dump.fill(1)
    size = min(available, stream.piece_size - piece.size)
    piece.extend(stream.dump.buffered()[..size])
    stream.dump.skip(size)
    stream.has_ended = available == 0
  }

  if piece.is_empty() { return none }
  at = stream.raw_size
  stream.raw_size += piece.size
  (at, piece)
}
