// Runs the census over a dump: its stretches are searched side by side, and their blocks are
// printed in order. Each core reads its own stretches of a file, but a pipe is read by one at a
// time.
import cores
import io
import ./census { Census }
import ./geometry { Geometry, Positive }
import ./markers { Marker }
import ./report
import ./search { Finder }
import ./stretch { Stretch }

pub data Job {
  geometry: Geometry,
  markers: List<Marker>,
  finder: Finder,
  piece_size: Positive,  // How much is read and searched at once.
}

// A piece should stay in the cache, and it's searched fastest if it's whole pages.
pub fn piece_size_for(geometry: Geometry) -> Positive {
  target = 64 * 1024
  if geometry.page_size() > target { target } else { target.round_up(geometry.page_size()) }
}

pub type ScanError = read_failed(io.Error) | write_failed(io.Error)

// A stretch has to be worth handing to another core. Those of a stream are held in memory, so
// they're shorter.
const pieces_per_file_stretch = 16
const pieces_per_stream_stretch = 2

// Prints the census of a file, or of standard input if there's no path, and returns the dump's
// size. The totals are printed only if all of the dump was read.
pub fn run(job: Job, path: Path?) -> Size fails ScanError {
  opened = open(path) catch e { fail :read_failed(e) }
  file = take opened else return scan_stream(job, io.stdin())
  stat = file.stat() catch e { fail :read_failed(e) }

  // A small file gains nothing from more cores, and one in /proc or /sys gives a false size.
  if stat.kind is :file and stat.size > job.piece_size {
    scan_file(job, file, stat.size)
    stat.size
  } else {
    scan_stream(job, file.into_reader())
  }
}

fn open(path: Path?) -> io.File? fails io.Error {
  if path is some(named) { io.open(named) } else { io.open_stdin() }
}

fn scan_file(job: Job, file: io.File, size: Size) fails ScanError {
  stretch_size = job.piece_size * pieces_per_file_stretch
  (progress, _) = cores.fold_stream(
    0,
    (edit start) => if start < size { replace(edit start, start + stretch_size) } else { none },
    :in_order,
    Progress.new(job),
    start => search_in_file(job, file, start, min(start + stretch_size, size)),
    (edit progress, take stretch) => progress.add(job, stretch),
  )

  progress.finish(job)
}

fn search_in_file(job: Job, file: io.File, start: Size, end: Size) -> Stretch fails ScanError {
  var stretch = Stretch.new(), buffer = List.filled(job.piece_size, u8(0))
  for at in start..end by job.piece_size {
    edit piece = buffer.first_items(end - at)
    size = file.read_at(at, edit piece) catch e { fail :read_failed(e) }
    if size < piece.size { fail :read_failed(file.error(:busy)) }  // The file has become shorter.
    stretch.push(job.geometry, job.finder, at, piece)
  }

  stretch
}

fn scan_stream(job: Job, take dump: io.Reader) -> Size fails ScanError {
  (progress, stream) = cores.fold_stream(
    Stream { dump, stretch_size: job.piece_size * pieces_per_stream_stretch },
    Stream.next,
    :in_order,
    Progress.new(job),
    ((start, bytes)) => search_in_memory(job, start, bytes),
    (edit progress, take stretch) => progress.add(job, stretch),
  )

  progress.finish(job)
  stream.raw_size
}

fn search_in_memory(job: Job, start: Size, bytes: [u8]) -> Stretch {
  var stretch = Stretch.new()
  for at in 0..bytes.size by job.piece_size {
    stretch.push(job.geometry, job.finder, start + at, bytes[at..].first_items(job.piece_size))
  }

  stretch
}

type Stream { dump: io.Reader, stretch_size: Positive, raw_size: Size = 0, has_ended: Bool = false }

// Returns the next stretch's raw offset and bytes.
fn Stream.next(edit self) -> (Size, List<u8>)? fails ScanError {
  var bytes = List<u8>()
  bytes.reserve(@stretch_size)
  while bytes.size < @stretch_size and not @has_ended {
    available = @dump.fill(1) catch e { fail :read_failed(e) }
    size = min(available, @stretch_size - bytes.size)
    bytes.extend(@dump.buffered()[..size])
    @dump.skip(size)
    @has_ended = available == 0
  }

  if bytes.is_empty() { return none }
  start = @raw_size
  @raw_size += bytes.size
  (start, bytes)
}

// The dump from its start, as far as its stretches have been joined.
type Progress { so_far: Stretch, census: Census }

fn Progress.new(job: Job) -> Progress {
  Progress { so_far: Stretch.new(), census: Census.new(job.geometry, job.markers.size) }
}

fn Progress.add(edit self, job: Job, take next: Stretch) fails ScanError {
  @so_far.append(job.finder, next)
  @print_complete_blocks(job)
}

fn Progress.print_complete_blocks(edit self, job: Job) fails ScanError {
  print(report.blocks(job.geometry, job.markers, @census.add(@so_far.take_batch())))
}

fn Progress.finish(take self, job: Job) fails ScanError {
  @so_far.finish(job.finder)
  @print_complete_blocks(job)
  (last_blocks, totals) = @census.finish()
  print(report.blocks(job.geometry, job.markers, last_blocks))
  print(report.summary(job.markers, totals))
}

fn print(text: Str) fails ScanError {
  io.write_stdout(text) catch e { fail :write_failed(e) }
}
