// Prints each block of the census once it's complete, and then the totals.
import io
import ./job { Job, ScanError }
import ./progress { Progress }
import ./report
import ./stretch { Stretch }
import ./wording { block_text }

const write_size = 32 * 1024  // This much text is worth a write.

pub type Printer { pub readonly progress: Progress, unwritten: List<u8> = [] }

// Whether the text for each block that's been completed since `earlier` was added once, while the
// block's readings were still there.
spec fn Printer.has_kept_up(self, earlier: Printer, job: Job) -> Bool {
  (done, all) = (earlier.progress.census.returned.size, @progress.census.returned)
  context = job.context(@progress.readings)
  @progress.readings.first_block <= done <= all.size
    and @unwritten == earlier.unwritten + all[done..].flat_map(block => block_text(context, block))
}

pub fn Printer.new(job: Job) -> Printer {
  Printer { progress: Progress.new(job.geometry, job.finder) }
}

// Adds the text for the blocks that the next stretch completes. It isn't written until a flush.
pub fn Printer.add(edit self, job: Job, take next: Stretch) {
  claim @has_kept_up(old self, job)

  @progress.forget_old_readings()
  complete = @progress.add(job.finder, next)
  report.add_blocks(edit @unwritten, job.context(@progress.readings), complete)
}

fn Printer.add_the_rest(edit self, job: Job) {
  claim @has_kept_up(old self, job)

  complete = @progress.add_the_rest(job.finder)
  report.add_blocks(edit @unwritten, job.context(@progress.readings), complete)
}

pub fn Printer.flush(edit self) fails ScanError {
  print(@unwritten)
  @unwritten.clear()
}

pub fn Printer.flush_if_full(edit self) fails ScanError {
  if @unwritten.size >= write_size { @flush() }
}

// Prints the last blocks and the totals. Call it once the dump has ended.
pub fn Printer.finish(take self, job: Job) fails ScanError {
  @add_the_rest(job)
  (last_blocks, totals, readings) = @progress.finish()
  report.add_blocks(edit @unwritten, job.context(readings), last_blocks)
  report.add_summary(edit @unwritten, job.finder.markers, totals, readings.damaged)
  print(@unwritten)
}

fn print(text: [u8]) fails ScanError {
  io.write_stdout(text) catch e { fail :write_failed(e) }
}
