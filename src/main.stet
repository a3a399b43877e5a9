// census --data N --spare N --pages N --markers FILE [--ends] DUMP
import cli
import io
import system
import ./geometry { Geometry, Positive, is_whole_blocks }
import ./job { Job, piece_size_for }
import ./marker_list
import ./report
import ./scan
import ./search { Finder }

// This stops a dump that's given as the marker list from filling the memory.
const max_list_bytes = 100_000_000

// Lists the markers in each block of a raw flash dump, with their raw offsets.
// Give - as the dump to read standard input.
data Options {
  dump: cli.FileOrDash,
  data_size: Positive,        // the data bytes in a page
  spare_size: Size,           // the spare bytes that follow them
  pages_per_block: Positive,  // the pages in a block
  markers: cli.File,          // the marker list, with lines such as "header 42 4c 4b 48"
  shows_ends: Bool,           // show where the data goes on after each marker, as in 0x7fc..0x844
}

Options is cli.Cli {
  dump as "DUMP",
  data_size as "-d --data N",
  spare_size as "-s --spare N",
  pages_per_block as "-p --pages N",
  markers as "-m --markers FILE",
  shows_ends as "-e --ends"
}

// Totals are made in one place, which refuses a dump that's empty or has changed.
claim never uses report.add_summary except [scan.finish]

// No more than 100,000,000 bytes are ever read whole, or taken for a marker list.
claim before io.read(_, max_bytes) { max_bytes <= 100_000_000 }
claim before marker_list.parse(text) { text.size <= 100_000_000 }

// The ways that a run can fail. Each one holds the message for the user.
type Failure = partial_block(Text) | bad_input(Text) | lost_output(Text)

fn prepare(options: Options) -> Job fails Failure {
  text = io.read(options.markers.path(), max_list_bytes) catch e { fail :bad_input("{e}") }
  listed = marker_list.parse(text) catch e { fail :bad_input("{options.markers.text()}: {e}") }
  finder = Finder.compile(listed)
    else fail :bad_input("{options.markers.text()}: the markers are too long to search for")
  geometry = Geometry {
    data_size: options.data_size,
    spare_size: options.spare_size,
    pages_per_block: options.pages_per_block,
  }

  piece_size = piece_size_for(geometry, finder)
  Job { geometry, finder, piece_size, shows_ends: options.shows_ends }
}

fn run(options: Options) fails Failure {
  job = prepare(options)
  raw_size = scan.run(job, options.dump.path()) catch failure {
    match failure {
      :empty_dump => fail :bad_input("the dump is empty")
      :read_failed(e) => fail :bad_input("{e}")
      :write_failed(e) => fail :lost_output("the output is incomplete: {e}")
    }
  }

  if not is_whole_blocks(job.geometry, raw_size) {
    fail :partial_block(
      "the dump ends inside a block, at byte {raw_size}, so it's cut short or the geometry is wrong"
    )
  }
}

// Prints the message on standard error, with any control characters escaped, and returns the code.
fn report_error(exit_code: u8, message: Str) -> u8 {
  io.report(exit_code, "census: {system.unquoted_line(message)}")
}

fn main() -> u8 {
  options = cli.read<Options>("census") catch e { return cli.report(e) }
  run(options) catch failure {
    return match failure {
      :partial_block(message) => report_error(1, message)
      :bad_input(message) => report_error(2, message)
      :lost_output(message) => report_error(3, message)
    }
  }

  0
}
