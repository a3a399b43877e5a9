import server/scenarios { run_command }
import ./markers
import ./model { Layout, Letter, OneToFive, Pattern }

// A real piece is far larger than a generated dump, so this is a main with smaller pieces. Its
// arguments are the geometry, the size of a piece, and the dump unless that's on standard input.
fn scan_in_small_pieces() -> u8 {
  arguments = Env.args()
  numbers = arguments[..4].map(argument => argument.to_int() else panic("it's a number"))
  listed = markers.parse(io.read("list") catch _ { return 2 }) catch _ { return 2 }
  job = Job {
    geometry: Geometry {
      data_size: numbers[0],
      spare_size: numbers[1],
      pages_per_block: numbers[2],
    },
    markers: listed,
    finder: Finder.compile(listed) else panic("a few short markers fit"),
    piece_size: numbers[3],
  }

  path: Path? = if arguments.size > 4 { "dump" } else { none }
  _ = run(job, path) catch failure {
    return if failure is :read_failed(_) { 2 } else { 3 }
  }

  0
}

fn with_dump(patterns: [List<u8>], dump: [u8], scene: fn()) {
  list = model.marker_list(patterns)
  files = [("list", list.bytes), ("dump", dump)]
  scenarios.run(scan_in_small_pieces, autostart: false, files: files, scene)
}

test "wherever the dump is cut, the census is the model's" (
  layout: Layout,
  first: Pattern,
  others: List<Pattern>,
  letters: List<Letter>,
  piece_size: OneToFive,
) with scenarios {
  patterns = model.distinct_patterns(first, others)
  dump = model.bytes_of(letters)
  expected = scenarios.CommandResult { stdout: model.expected_census(layout, patterns, dump) }
  arguments = "{layout.data_size} {layout.spare_size} {layout.pages} {piece_size}"
  with_dump(patterns, dump, () => {
    expect run_command("{arguments} dump") == expected
    expect run_command(arguments, input: dump) == expected
  })
}

const repeating_dump = "abbab".repeat(12)
const in_repeating_dump: List<List<u8>> = ["abba".bytes, "ab".bytes]

fn repeating_census() -> Text {
  layout = Layout { data_size: 4, spare_size: 1, pages: 3 }
  model.expected_census(layout, in_repeating_dump, repeating_dump)
}

test "in whatever order the cores run, the census is the same" with scenarios {
  with_dump(in_repeating_dump, repeating_dump, () => {
    expect simulate(only: [], () => run_command("4 1 3 7 dump")).stdout == repeating_census()
  })
}

test "if one of several cores can't read its piece, there are no totals" with scenarios {
  with_dump(in_repeating_dump, repeating_dump, () => {
    result = simulate(only: [:error], () => run_command("4 1 3 7 dump"))
    if result.exit_code == 0 {
      expect result.stdout == repeating_census()
    } else {
      expect repeating_census().starts_with(result.stdout) and not result.stdout.contains("total")
    }
  })
}
