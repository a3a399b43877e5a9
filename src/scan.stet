// Runs the census over a dump: its pieces are searched side by side, and their blocks are printed
// in order. Each core reads its own pieces of a file, but a pipe is read by one at a time.
import cores
import io
import tasks
import ./geometry { data_in }
import ./job { Job, ScanError }
import ./printer { Printer }
import ./report
import ./schedule { Outcome, Schedule }
import ./source { Source }
import ./stretch { Stretch }

// Prints the census of a file, or of standard input if there's no path, and returns the dump's
// size. The totals are printed only if all of the dump was read, and it wasn't seen to change.
pub fn run(job: Job, path: Path?) -> Size fails ScanError {
  source = Source.open(path) catch e { fail :read_failed(e) }

  // A small file gains nothing from more cores, and one in /proc or /sys gives a false size.
  if source.file is some(file) and source.at_start is some(stat) and stat.size > job.piece_size {
    scan_file(job, source, file, stat.size)
    stat.size
  } else {
    scan_stream(job, source)
  }
}

locked port Turns = Schedule { next_turn, hand_in }

const turns_changed = tasks.Notify.new()

fn scan_file(job: Job, source: Source, file: io.File, size: Size) fails ScanError {
  piece_count = size.ceil_div(job.piece_size)
  core_count = min(cores.count(), piece_count)
  with Turns = Schedule.new(piece_count) {
    cores.each(core_count, core => take_turns(job, source, file, size, core == 0))
  }
}

fn take_turns(job: Job, source: Source, file: io.File, size: Size, is_leader: Bool)
    fails ScanError {
  // What's handed in for a piece comes from that piece's place in the file.
  claim before Turns.hand_in(number, outcome) {
    last search_piece(at: from) returned found
      and from == number * job.piece_size
      and identical(found, outcome)
  }

  var buffer = List.filled(job.piece_size, u8(0)), printer = Printer.new(job)

  // The wait is canceled only if the leader has failed.
  while turns_changed.wait_for_item(() => Turns.next_turn(is_leader)) is :ok(turn) {
    match take turn {
      :search(number) => {
        at = number * job.piece_size
        Turns.hand_in(number, search_piece(job, file, at, edit buffer.first_items(size - at)))
        turns_changed.wake_all()
      }
      :collect(outcomes) => {
        turns_changed.wake_all()
        for outcome in take outcomes { print_outcome(job, edit printer, outcome) }
      }
      :stop => {
        if is_leader { finish(job, source, printer) }
        return
      }
    }
  }
}

fn print_outcome(job: Job, edit printer: Printer, take outcome: Outcome) fails ScanError {
  match take outcome {
    :searched(stretch) => {
      printer.add(job, stretch)
      printer.flush_if_full()
    }
    :unreadable(e) => {
      printer.flush()
      fail :read_failed(e)
    }
  }
}

fn search_piece(job: Job, file: io.File, at: Size, edit piece: [u8]) -> Outcome {
  claim io.File.read_at.calls.size <= 1
  claim if result is :searched(stretch) {
    stretch.data == data_in(job.geometry, at, piece)
      and stretch.taken == 0
      and if job.finder.automaton_is_right() { stretch.is_right(job.finder) }
  }

  claim every dump: List<u8> {
    if result is :searched(_) and io.holds(file.name, dump) and piece.size > 0 {
      appears_at(dump, piece, at)
    }
  }

  size = file.read_at(at, edit piece) catch e { return :unreadable(e) }
  if size < piece.size { return :unreadable(file.error(:changed)) }  // It has become shorter.
  :searched(Stretch.of(job.geometry, job.finder, at, piece))
}

// Returns the dump's size.
fn scan_stream(job: Job, source: Source) -> Size fails ScanError {
  (printer, stream) = cores.fold_stream(
    source.stream(job.piece_size),
    (edit stream) => source.next_piece(edit stream) catch e { fail ScanError.read_failed(e) },
    :in_order,
    Printer.new(job),
    ((at, piece)) => Stretch.of(job.geometry, job.finder, at, piece),
    (edit printer, take stretch) => {
      printer.add(job, stretch)
      printer.flush()  // The next piece may be slow to come.
    },
  )

  finish(job, source, printer)
  stream.raw_size
}

fn finish(job: Job, source: Source, take printer: Printer) fails ScanError {
  // There are no totals for a dump that has no block.
  claim before report.add_summary(_, _, totals, _) { totals.blocks > 0 }

  source.check_unchanged() catch e { fail :read_failed(e) }
  if printer.progress.is_empty() { fail :empty_dump }
  printer.finish(job)
}
