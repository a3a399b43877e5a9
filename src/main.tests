// These tests run the real main on a simulated machine.
import server/scenarios { CommandResult, run_command, start_command }
import ./model { Layout, Letter, Pattern }

// A page has 4 data bytes and 2 spare bytes, and a block has 2 pages.
const small = "--data 4 --spare 2 --pages 2 --markers markers"

// The second HDR crosses a spare area, and the third crosses into the next block. The only WW is
// partly in a spare area, so it isn't one.
const dump = "HDRH..DRHD..R..WW......."

const dump_census = """
  block 0 at 0x0: 3 markers
    header 3: 0x0 0x3 0x8
  block 1 at 0xc: 0 markers
  total: 3 markers in 2 blocks
    header 3
    wear 0

  """

fn with_tool(scene: fn()) {
  files = [("markers", "header 48 44 52\nwear 5757\n"), ("dump", dump), ("bad", "a 01\nb 1\n")]
  scenarios.run(main, autostart: false, files: files.map(x => (x.0, x.1.bytes)), scene)
}

test "a dump is read from a file or from standard input" with scenarios {
  with_tool(() => {
    expect run_command("{small} dump") == CommandResult { stdout: dump_census }
    expect run_command("{small} -", input: dump) == CommandResult { stdout: dump_census }
  })
}

test "a dump that ends inside a block is counted, with a warning" with scenarios {
  size = each(15, 18, 23)  // These end in a page's data, with a page, and in the last spare area.
  with_tool(() => {
    expect run_command("{small} -", input: dump[..size]) == CommandResult {
      exit_code: 1,
      stdout: dump_census,
      stderr: "census: the dump ends inside a block, at byte {size}, so it's cut short or the geometry is wrong\n",
    }
  })
}

test "an empty dump" with scenarios {
  with_tool(() => {
    expect run_command("{small} -")
      == CommandResult { stdout: "total: 0 markers in 0 blocks\n  header 0\n  wear 0\n" }
  })
}

test "the largest geometry doesn't overflow" with scenarios {
  huge = 1 << 56
  with_tool(() => {
    result = run_command("-d {huge} -s {huge} -p {huge} -m markers dump")
    expect result.exit_code == 1
    expect result.stdout.starts_with("block 0 at 0x0: 2 markers\n  header 1: 0x0\n  wear 1: 0xf\n")
  })
}

test "bad input is refused with 2, and no census" with scenarios {
  with_tool(() => {
    for (arguments, message) in [
      ("{small} absent", "\"absent\": no such file or folder"),
      ("-d 4 -s 2 -p 2 -m absent dump", "\"absent\": no such file or folder"),
      ("-d 4 -s 2 -p 2 -m bad dump", "bad: line 2: expected two hex digits for each byte"),
      ("-d 0 -s 2 -p 2 -m markers dump", "--data"),
      ("-d 4 -s -1 -p 2 -m markers dump", "--spare"),
      ("-d 4 -s 2 -p 0 -m markers dump", "--pages"),
      ("-d 4 -p 2 -m markers dump", "--spare is needed"),
    ] {
      result = run_command(arguments)
      expect result.exit_code == 2 and result.stdout == ""
      expect result.stderr.contains(message)
    }
  })
}

test "a reader that goes away ends the tool with 3" with scenarios {
  with_tool(() => {
    process = start_command("{small} dump")
    process.close_output()
    expect process.wait_for_exit(1m) == 3
  })
}

test "the command matches the model" (
  layout: Layout,
  first: Pattern,
  others: List<Pattern>,
  letters: List<Letter>,
) with scenarios {
  patterns = model.distinct_patterns(first, others)
  input = model.bytes_of(letters)
  is_whole = input.size % ((layout.data_size + layout.spare_size) * layout.pages) == 0
  with_tool(() => {
    scenarios.write_file("list", model.marker_list(patterns))
    arguments = "-d {layout.data_size} -s {layout.spare_size} -p {layout.pages} -m list -"
    result = run_command(arguments, input: input)
    expect result.stdout == model.expected_census(layout.geometry(), patterns, input)
    expect result.exit_code == if is_whole { 0 } else { 1 }
  })
}

test "if a read or a write fails, the census is whole or has no totals" with scenarios {
  with_tool(() => {
    result = simulate(only: [:error], () => run_command("{small} dump"))
    if result.exit_code == 0 {
      expect result.stdout == dump_census
    } else {
      expect result.exit_code == if result.stderr.contains("standard output") { 3 } else { 2 }
      expect dump_census.starts_with(result.stdout) and not result.stdout.contains("total")
    }
  })
}
