// Runs the census over a dump: its pieces are searched side by side, and their blocks are printed
// in order. Each core reads its own pieces of a file, but a pipe is read by one at a time.
import cores
import io
import tasks
import ./census { Census }
import ./context { Context }
import ./geometry { Geometry, Positive, block_of, data_in }
import ./readings { Readings }
import ./report
import ./schedule { Outcome, Schedule }
import ./search { Finder, are_all_hits }
import ./source { Source }
import ./stretch { Stretch }
import ./wording { block_text }

pub data Job { geometry: Geometry, finder: Finder, piece_size: Positive, shows_ends: Bool }

fn Job.context(self, readings: Readings) -> Context {
  claim result.geometry == @geometry and result.shows_ends == @shows_ends
  claim result.markers == @finder.markers and identical(result.readings, readings.by_sighting)

  Context {
    geometry: @geometry,
    markers: @finder.markers,
    readings: readings.by_sighting,
    shows_ends: @shows_ends,
  }
}

pub type ScanError = empty_dump | read_failed(io.Error) | write_failed(io.Error)

// A file's census is written this much at a time. A stream's may be slow to come, so it isn't held.
const write_size = 32 * 1024

// A piece has to be worth handing to another core, and should still fit in its cache. It's searched
// fastest if it's whole pages, and much longer than any marker.
pub fn piece_size_for(geometry: Geometry, finder: Finder) -> Positive {
  target = max(256 * 1024, 4 * finder.lookahead)
  if geometry.page_size() > target { target } else { target.round_up(geometry.page_size()) }
}

// Prints the census of a file, or of standard input if there's no path, and returns the dump's
// size. The totals are printed only if all of the dump was read, and it wasn't seen to change.
pub fn run(job: Job, path: Path?) -> Size fails ScanError {
  source = Source.open(path) catch e { fail :read_failed(e) }

  // A small file gains nothing from more cores, and one in /proc or /sys gives a false size.
  if source.file is some(file) and source.at_start is some(stat) and stat.size > job.piece_size {
    scan_file(job, source, file, stat.size)
    stat.size
  } else {
    scan_stream(job, source)
  }
}

locked port Turns = Schedule { next_turn, hand_in }

const turns_changed = tasks.Notify.new()

fn scan_file(job: Job, source: Source, file: io.File, size: Size) fails ScanError {
  piece_count = size.ceil_div(job.piece_size)
  core_count = min(cores.count(), piece_count)
  with Turns = Schedule.new(piece_count) {
    cores.each(core_count, core => take_turns(job, source, file, size, core == 0))
  }
}

fn take_turns(job: Job, source: Source, file: io.File, size: Size, is_leader: Bool)
    fails ScanError {
  // What's handed in for a piece comes from that piece's place in the file.
  claim before Turns.hand_in(number, outcome) {
    last search_piece(at: from) returned found
      and from == number * job.piece_size
      and identical(found, outcome)
  }

  var buffer = List.filled(job.piece_size, u8(0)), progress = Progress.new(job)

  // The wait is canceled only if the leader has failed.
  while turns_changed.wait_for_item(() => Turns.next_turn(is_leader)) is :ok(turn) {
    match take turn {
      :search(number) => {
        at = number * job.piece_size
        Turns.hand_in(number, search_piece(job, file, at, edit buffer.first_items(size - at)))
        turns_changed.wake_all()
      }
      :collect(outcomes) => {
        turns_changed.wake_all()
        for outcome in take outcomes { progress.add_outcome(job, outcome) }
      }
      :stop => {
        if is_leader { progress.finish(job, source) }
        return
      }
    }
  }
}

fn search_piece(job: Job, file: io.File, at: Size, edit piece: [u8]) -> Outcome {
  claim io.File.read_at.calls.size <= 1
  claim if result is :searched(stretch) {
    stretch.data == data_in(job.geometry, at, piece)
      and stretch.taken == 0
      and if job.finder.automaton_is_right() { stretch.is_right(job.finder) }
  }

  claim every dump: List<u8> {
    if result is :searched(_) and io.holds(file.name, dump) and piece.size > 0 {
      appears_at(dump, piece, at)
    }
  }

  size = file.read_at(at, edit piece) catch e { return :unreadable(e) }
  if size < piece.size { return :unreadable(file.error(:changed)) }  // It has become shorter.
  :searched(Stretch.of(job.geometry, job.finder, at, piece))
}

// Returns the dump's size.
fn scan_stream(job: Job, source: Source) -> Size fails ScanError {
  (progress, stream) = cores.fold_stream(
    source.stream(job.piece_size),
    (edit stream) => source.next_piece(edit stream) catch e { fail ScanError.read_failed(e) },
    :in_order,
    Progress.new(job),
    ((at, piece)) => Stretch.of(job.geometry, job.finder, at, piece),
    (edit progress, take stretch) => {
      progress.add(job, stretch)
      progress.flush()
    },
  )

  progress.finish(job, source)
  stream.raw_size
}

// The dump from its start, as far as its stretches have been joined.
type Progress { so_far: Stretch, census: Census, readings: Readings, unwritten: List<u8> = [] }
  claim @readings.searched == @census.searched and @readings.geometry == @census.geometry
  claim @readings.first_block <= @census.returned.size

// Whether the census has been given just the occurrences that start in the data that's been
// searched.
spec fn Progress.has_counted_all(self, job: Job) -> Bool {
  are_all_hits(@census.hits, job.finder.markers, @so_far.data, 0, @so_far.searched)
    and @so_far.taken == @so_far.searched
    and @has_read_all(job)
}

// Whether each hit that the census has been given came with what the data has at its place.
spec fn Progress.has_read_all(self, job: Job) -> Bool {
  job.finder.are_readings(@readings.given, @census.hits, @so_far.data)
    and (job.finder.is_exact() or @readings.hits == @census.hits)
}

spec fn Progress.is_right(self, job: Job) -> Bool {
  @so_far.is_right(job.finder) and @has_counted_all(job)
}

fn Progress.new(job: Job) -> Progress {
  claim result.so_far.data.is_empty() and result.census.geometry == job.geometry
  claim if job.finder.automaton_is_right() { result.is_right(job) }

  Progress {
    so_far: Stretch.new(),
    census: Census.new(job.geometry, job.finder.markers.size),
    readings: Readings.new(job.geometry, job.finder.markers.size),
  }
}

fn Progress.add_outcome(edit self, job: Job, take outcome: Outcome) fails ScanError {
  match take outcome {
    :searched(stretch) => {
      @add(job, stretch)
      if @unwritten.size >= write_size { @flush() }
    }
    :unreadable(e) => {
      @flush()
      fail :read_failed(e)
    }
  }
}

fn Progress.add(edit self, job: Job, take next: Stretch) {
  claim @so_far.data == old @so_far.data + next.data
  claim if old @is_right(job) and next.is_right(job.finder) and next.taken == 0 { @is_right(job) }

  @so_far.append(job.finder, next)
  @count_hits(job)
}

fn Progress.count_hits(edit self, job: Job) {
  // The text for each block is added once, as the census hands it over.
  claim @unwritten
    == old @unwritten + @census.returned[old @census.returned.size..].flat_map(
      block => block_text(job.context(@readings), block)
    )

  // The readings of those blocks are still there.
  claim @readings.first_block <= old @census.returned.size

  @readings.forget_before(block_of(@census.geometry, @census.searched))
  batch = @so_far.take_batch()
  complete = @census.add(batch)
  @readings.add(batch)
  report.add_blocks(edit @unwritten, job.context(@readings), complete)
}

fn Progress.flush(edit self) fails ScanError {
  print(@unwritten)
  @unwritten.clear()
}

fn Progress.count_the_rest(edit self, job: Job) {
  spec data = old @so_far.data
  claim if old @is_right(job) {
    are_all_hits(@census.hits, job.finder.markers, data, 0, data.size) and @has_read_all(job)
  }

  claim @census.searched == data.size

  @so_far.finish(job.finder)
  @count_hits(job)
}

fn Progress.finish(take self, job: Job, source: Source) fails ScanError {
  // There are no totals for a dump that has no block.
  claim before report.add_summary(_, _, totals, _) { totals.blocks > 0 }

  source.check_unchanged() catch e { fail :read_failed(e) }
  @count_the_rest(job)
  if @census.searched == 0 { fail :empty_dump }
  (last_blocks, totals) = @census.finish()
  report.add_blocks(edit @unwritten, job.context(@readings), last_blocks)
  report.add_summary(edit @unwritten, job.finder.markers, totals, @readings.damaged)
  print(@unwritten)
}

fn print(text: [u8]) fails ScanError {
  io.write_stdout(text) catch e { fail :write_failed(e) }
}
