import io
import random
import sim
import server/scenarios { run_command }
import ./fixtures { exact_marker, finder_for }
import ./geometry { Geometry }
import ./marker_list
import ./markers { Marker }
import ./model { Layout, Letter, OneToFive, Pattern }
import ./samples { Alphabet }

// A real piece is far larger than a generated dump, so this is a main with smaller pieces. Its
// arguments are the geometry, the size of a piece, -e for ends, and the dump unless that's on
// standard input.
fn scan_in_small_pieces() -> u8 {
  arguments = Env.args()
  numbers = arguments[..4].map(argument => argument.to_int() else panic("it's a number"))
  listed = marker_list.parse(io.read("list") catch _ { return 2 }) catch _ { return 2 }
  job = Job {
    geometry: Geometry {
      data_size: numbers[0],
      spare_size: numbers[1],
      pages_per_block: numbers[2],
    },
    finder: finder_for(listed),
    piece_size: numbers[3],
    shows_ends: arguments.any(argument => argument == "-e"),
  }

  path: Path? = if arguments.any(argument => argument == "dump") { "dump" } else { none }
  _ = run(job, path) catch failure {
    return if failure is :write_failed(_) { 3 } else { 2 }
  }

  0
}

fn with_dump(listed: [Marker], dump: [u8], scene: fn()) {
  list = model.marker_list(listed)
  files = [("list", list.bytes), ("dump", dump)]
  scenarios.run(scan_in_small_pieces, autostart: false, files: files, scene)
}

// Runs the census with and without ends, on a file and on standard input.
fn expect_model_census(geometry: Geometry, piece_size: Int, listed: [Marker], dump: [u8]) {
  sizes = "{geometry.data_size} {geometry.spare_size} {geometry.pages_per_block} {piece_size}"
  with_dump(listed, dump, () => {
    for shows_ends in [false, true] {
      arguments = if shows_ends { "{sizes} -e" } else { sizes }
      expected = scenarios.CommandResult {
        exit_code: if dump.is_empty() { 2 } else { 0 },
        stdout: model.expected_census(geometry, listed, dump, shows_ends),
      }

      expect run_command("{arguments} dump") == expected
      expect run_command(arguments, input: dump) == expected
    }
  })
}

test "wherever the dump is cut, the census is the model's" (
  layout: Layout,
  first: Pattern,
  others: List<Pattern>,
  letters: List<Letter>,
  piece_size: OneToFive,
) with scenarios {
  listed = model.distinct_markers(first, others)
  dump = model.bytes_of(letters)
  expect_model_census(layout.geometry(), piece_size, listed, dump)
}

test "wherever the dump is cut, its open bytes and flipped bits are the model's" (
  seed: u16,
  alphabet: Alphabet,
  layout: Layout,
) with scenarios {
  var rng = random.new(seed)
  (count, size, piece_size) = (1 + rng.below(5), 1 + rng.below(100), 1 + rng.below(60))
  patterns = samples.patterns(edit rng, alphabet, count, 1)
  listed = model.kept_apart(samples.loosened(edit rng, patterns))
  var dump = List<u8>()
  for page in samples.stream(edit rng, alphabet, patterns, size).chunks(layout.data_size) {
    dump.extend(page)
    dump.append(samples.bytes_from(edit rng, alphabet, layout.spare_size))
  }

  expect_model_census(layout.geometry(), piece_size, listed, dump)
}

// The pieces are whole pages, which are searched where they lie if the markers are exact. A last
// one that's cut short isn't.
test "with pages as large as a real chip's, the census is the model's" (
  seed: u16,
  alphabet: Alphabet,
  is_cut_short: Bool,
) with scenarios {
  is_exact = each(true, false)
  var rng = random.new(seed)
  (count, min_size) = (1 + rng.below(6), 1 + rng.below(6))
  patterns = samples.patterns(edit rng, alphabet, count, min_size)
  geometry = Geometry {
    data_size: 512,
    spare_size: rng.below(33),
    pages_per_block: 1 + rng.below(3),
  }

  page_count = 1 + rng.below(6)
  var dump = samples.pages(edit rng, alphabet, patterns, geometry, page_count)
  if is_cut_short { dump.truncate(dump.size - rng.below(geometry.page_size())) }

  piece_size = geometry.page_size() * (1 + rng.below(3))
  listed = if is_exact {
    model.exact_markers(patterns)
  } else {
    model.kept_apart(samples.loosened(edit rng, patterns))
  }

  expect_model_census(geometry, piece_size, listed, dump)
}

const repeating_dump = "abbab".repeat(12)

const in_repeating_dump: List<Marker> = [
  exact_marker("m0", "abba"),
  exact_marker("m1", "ab"),
  Marker { name: "m2", bytes: ['b', none, 'b'], allowance: 2 },
]

fn repeating_census() -> Text { model_census(repeating_dump) }

fn model_census(dump: [u8]) -> Text {
  geometry = Geometry { data_size: 4, spare_size: 1, pages_per_block: 3 }
  model.expected_census(geometry, in_repeating_dump, dump)
}

test "in whatever order the cores run, the census is the same" with scenarios {
  with_dump(in_repeating_dump, repeating_dump, () => {
    expect simulate(only: [], () => run_command("4 1 3 7 dump")).stdout == repeating_census()
  })
}

test "if one of several cores can't read its piece, there are no totals" with scenarios {
  with_dump(in_repeating_dump, repeating_dump, () => {
    result = simulate(only: [:error], () => run_command("4 1 3 7 dump"))
    if result.exit_code == 0 {
      expect result.stdout == repeating_census()
    } else {
      expect repeating_census().starts_with(result.stdout) and not result.stdout.contains("total")
    }
  })
}

// What another program may do to a dump. Each leaves it with a different census.
table Change | dump: Str {
  same_size  | "babba".repeat(12)
  longer     | "babba".repeat(15)
  shorter    | "babba".repeat(9)
  appended   | "abbab".repeat(15)
  cut        | "abbab".repeat(9)
  emptied    | ""
}

// Pieces of 7 bytes are read by several cores, and a dump that fits in one piece is read in order.
test "whenever the dump changes, totals come only with the old dump's census or the new one's"
    with scenarios {
  (change, piece_size, operation) = (each(Change.all), each(7, 100), each(1..=30))
  with_dump(in_repeating_dump, repeating_dump, () => {
    (result, written) = sim.pause_at_file_operation(
      operation,
      1m,
      () => run_command("4 1 3 {piece_size} dump"),
      _ => scenarios.write_file("dump", change.dump),
    )

    if operation == 30 { expect written is none }  // So no operation was left out.
    if result.exit_code == 0 {
      expect result.stdout != ""
      expect result.stdout == repeating_census() or result.stdout == model_census(change.dump)
    } else {
      expect written is not none and result.exit_code == 2 and not result.stdout.contains("total")
    }
  })
}
