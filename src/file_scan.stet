// Shares a file among the cores. Each reads and searches the pieces that the schedule deals to it,
// and one of them, the leader, also prints what they all find.
import cores
import io
import tasks
import ./geometry { data_in }
import ./job { Job, ScanError }
import ./printer { Printer }
import ./schedule { Outcome, Schedule }
import ./stretch { Stretch }

locked port Turns = Schedule { next_turn, hand_in }

const turns_changed = tasks.Notify.new()

// Once all `size` bytes have been added to the leader's printer, that's passed to `finish`.
pub fn run(job: Job, file: io.File, size: Size, finish: concurrent fn(take Printer) fails ScanError)
    fails ScanError {
  piece_count = size.ceil_div(job.piece_size)
  core_count = min(cores.count(), piece_count)
  with Turns = Schedule.new(piece_count) {
    cores.each(core_count, core => {
      printer = take_turns(job, file, size, core == 0) else return
      finish(printer)
    })
  }
}

// Returns the printer, if this is the leader and it has collected every piece.
fn take_turns(job: Job, file: io.File, size: Size, is_leader: Bool) -> Printer? fails ScanError {
  // What's handed in for a piece comes from that piece's place in the file.
  claim before Turns.hand_in(number, outcome) {
    last search_piece(at: from) returned found
      and from == number * job.piece_size
      and identical(found, outcome)
  }

  var buffer = List.filled(job.piece_size, u8(0)), printer = Printer.new(job)

  // The wait is canceled only if the leader has failed.
  while turns_changed.wait_for_item(() => Turns.next_turn(is_leader)) is :ok(turn) {
    match take turn {
      :search(number) => {
        at = number * job.piece_size
        Turns.hand_in(number, search_piece(job, file, at, edit buffer.first_items(size - at)))
        turns_changed.wake_all()
      }
      :collect(outcomes) => {
        turns_changed.wake_all()
        for outcome in take outcomes { print_outcome(job, edit printer, outcome) }
      }
      :stop => return if is_leader { printer } else { none }
    }
  }

  none
}

fn print_outcome(job: Job, edit printer: Printer, take outcome: Outcome) fails ScanError {
  match take outcome {
    :searched(stretch) => {
      printer.add(job, stretch)
      printer.flush_if_full()
    }
    :unreadable(e) => {
      printer.flush()
      fail :read_failed(e)
    }
  }
}

fn search_piece(job: Job, file: io.File, at: Size, edit piece: [u8]) -> Outcome {
  claim io.File.read_at.calls.size <= 1
  claim if result is :searched(stretch) {
    stretch.data == data_in(job.geometry, at, piece)
      and stretch.taken == 0
      and if job.finder.automaton_is_right() { stretch.is_right(job.finder) }
  }

  claim every dump: List<u8> {
    if result is :searched(_) and io.holds(file.name, dump) and piece.size > 0 {
      appears_at(dump, piece, at)
    }
  }

  size = file.read_at(at, edit piece) catch e { return :unreadable(e) }
  if size < piece.size { return :unreadable(file.error(:changed)) }  // It has become shorter.
  :searched(Stretch.of(job.geometry, job.finder, at, piece))
}
