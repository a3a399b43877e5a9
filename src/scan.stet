// Runs the census over a dump: its pieces are searched side by side, and their blocks are printed
// in order. Each core reads its own pieces of a file, but a pipe is read by one at a time.
import cores
import ./file_scan
import ./job { Job, ScanError }
import ./printer { Printer }
import ./report
import ./source { Source }
import ./stretch { Stretch }

// Prints the census of a file, or of standard input if there's no path, and returns the dump's
// size. The totals are printed only if all of the dump was read, and it wasn't seen to change.
pub fn run(job: Job, path: Path?) -> Size fails ScanError {
  source = Source.open(path) catch e { fail :read_failed(e) }

  // A small file gains nothing from more cores, and one in /proc or /sys gives a false size.
  if source.file is some(file) and source.at_start is some(stat) and stat.size > job.piece_size {
    file_scan.run(job, file, stat.size, printer => finish(job, source, printer))
    stat.size
  } else {
    scan_stream(job, source)
  }
}

// Returns the dump's size.
fn scan_stream(job: Job, source: Source) -> Size fails ScanError {
  (printer, stream) = cores.fold_stream(
    source.stream(job.piece_size),
    (edit stream) => source.next_piece(edit stream) catch e { fail ScanError.read_failed(e) },
    :in_order,
    Printer.new(job),
    ((at, piece)) => Stretch.of(job.geometry, job.finder, at, piece),
    (edit printer, take stretch) => {
      printer.add(job, stretch)
      printer.flush()  // The next piece may be slow to come.
    },
  )

  finish(job, source, printer)
  stream.raw_size
}

fn finish(job: Job, source: Source, take printer: Printer) fails ScanError {
  // There are no totals for a dump that has no block.
  claim before report.add_summary(_, _, totals, _) { totals.blocks > 0 }

  source.check_unchanged() catch e { fail :read_failed(e) }
  if printer.progress.is_empty() { fail :empty_dump }
  printer.finish(job)
}
