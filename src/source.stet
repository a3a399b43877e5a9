// Opens the dump, and notices if its file changes.
import io

// Leads to standard input's own file, even once that's been renamed or removed.
const stdin_path: Path = "/dev/stdin"

pub type Source {
  pub readonly file: io.File?,      // None for standard input that has to be read in order.
  pub readonly at_start: io.Stat?,  // Only for a plain file. A pipe's time changes with each write.
}

// Opens a file, or standard input if there's no path.
pub fn Source.open(path: Path?) -> Source fails io.Error {
  file: io.File? = if path is some(named) { io.open(named) } else { io.open_stdin() }
  at_start = stat_of(file)
  Source { file, at_start }
}

pub fn Source.reader(self) -> io.Reader {
  if @file is some(file) { file.reader() } else { io.stdin() }
}

// A file that was written to during the scan may have been read as parts of two different dumps.
// That goes for one that has grown too, since a longer dump may have been copied over it.
pub fn Source.check_unchanged(self) fails io.Error {
  before = @at_start else return
  if stat_of(@file) is some(now) and now.size == before.size and now.modified == before.modified {
    return
  }

  fail io.Error { path: @file?.name else "standard input", reason: :changed }
}

// Standard input is still a file if it's partly read or open for writing too, though it can't be
// opened as one.
fn stat_of(file: io.File?) -> io.Stat? fails io.Error {
  stat = if file is some(opened) { opened.stat() } else { try io.stat(stdin_path) }
  if stat.kind is :file { stat } else { none }
}
