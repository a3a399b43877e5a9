// Runs the census over a dump: one core at a time reads the next window, the windows are searched
// side by side, and their blocks are printed in order.
import cores
import io
import ./census { Census }
import ./geometry { Geometry, Positive }
import ./markers { Marker }
import ./report
import ./search { Finder }
import ./windows { Splitter, Window }

pub data Job { geometry: Geometry, markers: List<Marker>, finder: Finder }

pub type ScanError = read_failed(io.Error) | write_failed(io.Error)

// A window has to be worth handing to another core, and should still fit in its cache.
const window_size = 256 * 1024

type Source { dump: io.Reader, splitter: Splitter, has_ended: Bool = false }

fn Source.next(edit self) -> Window? fails ScanError {
  while not @has_ended {
    size = @dump.fill(1) catch e { fail :read_failed(e) }
    @has_ended = size == 0
    @splitter.push(@dump.buffered())
    @dump.skip(size)
    if @splitter.next() is some(window) { return window }
  }

  @splitter.last()
}

// Prints the census, and returns the dump's size. The totals are printed only if all of the dump
// was read.
pub fn run(job: Job, take dump: io.Reader) -> Size fails ScanError {
  // However long a marker is, no byte is searched more than twice.
  min_owned: Positive = max(window_size, job.finder.lookahead)

  (census, source) = cores.fold_stream(
    Source { dump, splitter: Splitter.new(job.geometry, min_owned, job.finder.lookahead) },
    Source.next,
    :in_order,
    Census.new(job.geometry, job.markers.size),
    window => job.finder.search(window),
    (edit so_far, take batch) => print(report.blocks(job.geometry, job.markers, so_far.add(batch))),
  )

  (last_blocks, totals) = census.finish()
  print(report.blocks(job.geometry, job.markers, last_blocks))
  print(report.summary(job.markers, totals))
  source.splitter.raw_size
}

fn print(text: Str) fails ScanError {
  io.write_stdout(text) catch e { fail :write_failed(e) }
}
