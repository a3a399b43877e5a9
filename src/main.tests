// These tests run the real main on a simulated machine.
import server/scenarios { CommandResult, run_command, start_command }
import ./model { Layout, Letter, Pattern }

// A page has 4 data bytes and 2 spare bytes, and a block has 2 pages.
const small = "--data 4 --spare 2 --pages 2 --markers markers"

// The second HDR crosses a spare area, and the third crosses into the next block. The only WW is
// partly in a spare area, so it isn't one.
const dump = "HDRH..DRHD..R..WW......."

const dump_census = """
  block 0 at 0x0: 3 markers
    header 3: 0x0 0x3 0x8
  block 1 at 0xc: 0 markers
  total: 3 markers in 2 blocks
    header 3
    wear 0

  """

fn with_tool(scene: fn()) {
  files = [("markers", "header 48 44 52\nwear 5757\n"), ("dump", dump), ("bad", "a 01\nb 1\n")]
  scenarios.run(main, autostart: false, files: files.map(x => (x.0, x.1.bytes)), scene)
}

// Runs the census on a file, and checks that standard input gives the same.
fn census_of(geometry: Str, list: Str, input: Str) -> CommandResult {
  var result = CommandResult {}
  with_tool(() => {
    scenarios.write_file("list", list)
    scenarios.write_file("input", input)
    result = run_command("{geometry} -m list input")
    expect run_command("{geometry} -m list -", input: input) == result
  })

  result
}

// ---- A census of exact markers

test "a dump is read from a file or from standard input" with scenarios {
  with_tool(() => {
    expect run_command("{small} dump") == CommandResult { stdout: dump_census }
    expect run_command("{small} -", input: dump) == CommandResult { stdout: dump_census }
  })
}

test "a page may have no spare bytes" with scenarios {
  list = "header 484452\nwear 5757\n"
  result = census_of("--data 4 --spare 0 --pages 2", list, "HDR...HDRWW.....")
  expect result.exit_code == 0 and result.stdout == """
    block 0 at 0x0: 2 markers
      header 2: 0x0 0x6
    block 1 at 0x8: 1 marker
      wear 1: 0x9
    total: 3 markers in 2 blocks
      header 2
      wear 1

    """
}

// The first WEAR and the last BLKH each run into a spare area, so neither is one.
test "in pages much longer than the markers, spare bytes are still skipped" with scenarios {
  pages = [
    "BLKH{".".repeat(58)}WEAR",
    "xx{".".repeat(61)}Bzz",
    "LKH{".".repeat(57)}WEARBL",
    "KH{".".repeat(62)}zz",
  ]

  result = census_of("-d 64 -s 2 -p 2", "header 424c4b48\nwear 57454152\n", pages.join(""))
  expect result.exit_code == 0 and result.stdout == """
    block 0 at 0x0: 2 markers
      header 2: 0x0 0x81
    block 1 at 0x84: 1 marker
      wear 1: 0xc0
    total: 3 markers in 2 blocks
      header 2
      wear 1

    """
}

test "a dump that ends inside a block is counted, with a warning" with scenarios {
  size = each(15, 18, 23)  // These end in a page's data, with a page, and in the last spare area.
  with_tool(() => {
    expect run_command("{small} -", input: dump[..size]) == CommandResult {
      exit_code: 1,
      stdout: dump_census,
      stderr: "census: the dump ends inside a block, at byte {size}, so it's cut short or the geometry is wrong\n",
    }
  })
}

test "a dump of one byte isn't empty" with scenarios {
  result = census_of("-d 4 -s 2 -p 2", "tag 48\n", "H")
  expect result.exit_code == 1 and result.stdout == """
    block 0 at 0x0: 1 marker
      tag 1: 0x0
    total: 1 marker in 1 block
      tag 1

    """
}

test "the largest geometry doesn't overflow" with scenarios {
  huge = 1 << 56
  with_tool(() => {
    result = run_command("-d {huge} -s {huge} -p {huge} -m markers dump")
    expect result.exit_code == 1
    expect result.stdout.starts_with("block 0 at 0x0: 2 markers\n  header 1: 0x0\n  wear 1: 0xf\n")
  })
}

test "the command matches the model" (
  layout: Layout,
  first: Pattern,
  others: List<Pattern>,
  letters: List<Letter>,
) with scenarios {
  listed = model.distinct_markers(first, others)
  input = model.bytes_of(letters)
  is_whole = input.size % ((layout.data_size + layout.spare_size) * layout.pages) == 0
  with_tool(() => {
    scenarios.write_file("list", model.marker_list(listed))
    arguments = "-d {layout.data_size} -s {layout.spare_size} -p {layout.pages} -m list -"
    result = run_command(arguments, input: input)
    expect result.stdout == model.expected_census(layout.geometry(), listed, input)
    expect result.exit_code == if input.is_empty() { 2 } else if is_whole { 0 } else { 1 }

    with_ends = model.expected_census(layout.geometry(), listed, input, shows_ends: true)
    expect run_command("--ends {arguments}", input: input)
      == CommandResult { ..result, stdout: with_ends }
  })
}

// ---- Marker lists that are accepted

test "a list may have a byte order mark, tabs and any line ends" with scenarios {
  list = "\u{feff}# Rev. B\r\nlog\t4C4f 47  # LOG\rbad-block 42\r\n\r\n"
  result = census_of("-d 4 -s 2 -p 2", list, "B.LOxxG..Bxx")
  expect result.exit_code == 0 and result.stdout == """
    block 0 at 0x0: 3 markers
      log 1: 0x2
      bad-block 2: 0x0 0x9
    total: 3 markers in 1 block
      log 1
      bad-block 2

    """
}

test "a name that's only partly like bytes is good" with scenarios {
  result = census_of("-d 4 -s 2 -p 2", "bad 42\nec.1 5757\n484 48\nfeed_ 46\n", "BWW.xxH..Fxx")
  expect result.exit_code == 0 and result.stdout == """
    block 0 at 0x0: 4 markers
      bad 1: 0x0
      ec.1 1: 0x1
      484 1: 0x6
      feed_ 1: 0x9
    total: 4 markers in 1 block
      bad 1
      ec.1 1
      484 1
      feed_ 1

    """
}

// ---- Open bytes and flipped bits

test "a counter is read across a spare area" with scenarios {
  list = "wear 5757 ????\nheader 48 44 52\n"
  result = census_of("-d 4 -s 2 -p 2", list, ".WW1xx2HDRxxWWJKxx...\nxx")
  expect result.exit_code == 0 and result.stdout == """
    block 0 at 0x0: 2 markers
      wear 1: 0x1=3132
      header 1: 0x7
    block 1 at 0xc: 1 marker
      wear 1: 0xc=4a4b
    total: 3 markers in 2 blocks
      wear 2
      header 1

    """
}

test "open bytes need room in the data, at both ends" with scenarios {
  list = "seq ?? 53 51 ?? ??\n"
  result = census_of("-d 4 -s 2 -p 2", list, "SQ..xx...7xxSQ89xx.SQ1xx")
  expect result.exit_code == 0 and result.stdout == """
    block 0 at 0x0: 1 marker
      seq 1: 0x9=37,3839
    block 1 at 0xc: 0 markers
    total: 1 marker in 2 blocks
      seq 1

    """
}

test "markers of different shapes are both counted at one place" with scenarios {
  list = "any 41 ??\npair 41 41\n"
  result = census_of("-d 3 -s 1 -p 2", list, "AAAxB.AxC")
  expect result.exit_code == 1 and result.stdout == """
    block 0 at 0x0: 6 markers
      any 4: 0x0=41 0x1=41 0x2=42 0x6=43
      pair 2: 0x0 0x1
    block 1 at 0x8: 0 markers
    total: 6 markers in 2 blocks
      any 4
      pair 2

    """
}

test "damaged occurrences are listed and counted" with scenarios {
  list = "header 48 44 52 31 ~1  # HDR1\n"
  result = census_of("-d 6 -s 2 -p 2", list, "HDR1IDxxR1....xxIER1HDxxR0....xx")
  expect result.exit_code == 0 and result.stdout == """
    block 0 at 0x0: 2 markers
      header 2: 0x0 0x4~1
    block 1 at 0x10: 1 marker
      header 1: 0x14~1
    total: 3 markers in 2 blocks
      header 3 (2 damaged)

    """
}

test "open bytes come before flips, and a total may have none damaged" with scenarios {
  list = "header 48445231 ~2\nwear 57454152???? ~1\nbad 42414442 ~3\n"
  result = census_of("-d 6 -s 2 -p 2", list, "KDR1IDxxS1IES1xxVEAR\n\txxWEAR07xx")
  expect result.exit_code == 0 and result.stdout == """
    block 0 at 0x0: 2 markers
      header 2: 0x0~2 0x4~2
    block 1 at 0x10: 2 markers
      wear 2: 0x10=0a09~1 0x18=3037
    total: 4 markers in 2 blocks
      header 2 (2 damaged)
      wear 2 (1 damaged)
      bad 0 (0 damaged)

    """
}

test "markers that are just far enough apart are told apart" with scenarios {
  list = "good 54414730 ?? ~1\nworn 54414737 ?? ~1\n"
  result = census_of("-d 4 -s 2 -p 2", list, "TAG1xxaTAGxx3bTAxxG7c.xx")
  expect result.exit_code == 0 and result.stdout == """
    block 0 at 0x0: 2 markers
      good 1: 0x0=61~1
      worn 1: 0x7=62~1
    block 1 at 0xc: 1 marker
      worn 1: 0xe=63
    total: 3 markers in 2 blocks
      good 1 (1 damaged)
      worn 2 (1 damaged)

    """
}

// ---- Ends

test "an end skips the spare area that its marker straddles" with scenarios {
  list = "header 48 44 52\nwear 5757\n"
  result = census_of("--ends -d 4 -s 2 -p 2", list, "HDRH..DR....WW..........")
  expect result.exit_code == 0 and result.stdout == """
    block 0 at 0x0: 2 markers
      header 2: 0x0..0x3 0x3..0x8
    block 1 at 0xc: 1 marker
      wear 1: 0xc..0xe
    total: 3 markers in 2 blocks
      header 2
      wear 1

    """
}

// The last marker ends with the last page's data, and the dump may stop before that page's spare
// area.
test "a marker that ends with a page's data ends at the next page, not in the spare area"
    with scenarios {
  size = each(22, 24)
  list = "header 48 44 52\nwear 57 ??\n"
  result = census_of("-e -d 4 -s 2 -p 2", list, ".HDRxx..W1xx....xx.HDRxx"[..size])
  expect result.exit_code == Int(size < 24) and result.stdout == """
    block 0 at 0x0: 2 markers
      header 1: 0x1..0x6
      wear 1: 0x8..0xc=31
    block 1 at 0xc: 1 marker
      header 1: 0x13..0x18
    total: 3 markers in 2 blocks
      header 2
      wear 1

    """
}

test "an end may be several spare areas on, in a later block" with scenarios {
  list = "long 4c4f4e474d41524b\n"
  result = census_of("--ends -d 3 -s 2 -p 2", list, "..LxxONGxxMARxxK..xx")
  expect result.exit_code == 0 and result.stdout == """
    block 0 at 0x0: 1 marker
      long 1: 0x2..0x10
    block 1 at 0xa: 0 markers
    total: 1 marker in 2 blocks
      long 1

    """
}

test "occurrences that overlap each have their own end" with scenarios {
  list = "pair 4141\none 42\ntriple 414141\n"
  result = census_of("--ends -d 8 -s 3 -p 1", list, "AAAB...AxxxAB......xxx")
  expect result.exit_code == 0 and result.stdout == """
    block 0 at 0x0: 5 markers
      pair 3: 0x0..0x2 0x1..0x3 0x7..0xc
      one 1: 0x3..0x4
      triple 1: 0x0..0x3
    block 1 at 0xb: 1 marker
      one 1: 0xc..0xd
    total: 6 markers in 2 blocks
      pair 3
      one 2
      triple 1

    """
}

test "an end comes before open bytes and flips, and only with the option" with scenarios {
  list = "header 48445231 ~1\nwear 5757 ????\n"
  input = "IDR1.WxxW12...xx.HDR1.xx......xx"
  result = census_of("-e -d 6 -s 2 -p 2", list, input)
  expect result.exit_code == 0 and result.stdout == """
    block 0 at 0x0: 2 markers
      header 1: 0x0..0x4~1
      wear 1: 0x5..0xb=3132
    block 1 at 0x10: 1 marker
      header 1: 0x11..0x15
    total: 3 markers in 2 blocks
      header 2 (1 damaged)
      wear 1

    """

  plain = census_of("-d 6 -s 2 -p 2", list, input)
  expect plain.exit_code == 0 and plain.stdout == """
    block 0 at 0x0: 2 markers
      header 1: 0x0~1
      wear 1: 0x5=3132
    block 1 at 0x10: 1 marker
      header 1: 0x11
    total: 3 markers in 2 blocks
      header 2 (1 damaged)
      wear 1

    """
}

test "an end counts open bytes, and may be past the dump's last byte" with scenarios {
  list = "seq ?? 5351 ?? ~1\n"
  result = census_of("-e -d 5 -s 1 -p 2", list, "..7SQx8..9RxQ0")
  expect result.exit_code == 1 and result.stdout == """
    block 0 at 0x0: 2 markers
      seq 2: 0x2..0x7=37,38 0x9..0xe=39,30~1
    block 1 at 0xc: 0 markers
    total: 2 markers in 2 blocks
      seq 2 (1 damaged)

    """
}

test "an end doesn't overflow with the largest spare area" with scenarios {
  huge = 1 << 56
  result = census_of("-e -d 3 -s {huge} -p {huge}", "header 48 44 52\n", "HDR")
  expect result.exit_code == 1 and result.stdout.contains("  header 1: 0x0..0x100000000000003\n")
}

test "the help mentions --ends, which takes no value" with scenarios {
  with_tool(() => {
    expect run_command("--help").stdout.contains("-e, --ends")
    result = run_command("{small} --ends=1 dump")
    expect result.exit_code == 2 and result.stdout == ""
  })
}

// ---- Refusals

test "bad input is refused with 2, and no census" with scenarios {
  with_tool(() => {
    for (arguments, message) in [
      ("{small} absent", "\"absent\": no such file or folder"),
      ("-d 4 -s 2 -p 2 -m absent dump", "\"absent\": no such file or folder"),
      ("-d 4 -s 2 -p 2 -m bad dump", "bad: line 2: expected two hex digits for each byte"),
      ("-d 0 -s 2 -p 2 -m markers dump", "--data"),
      ("-d 4 -s -1 -p 2 -m markers dump", "--spare"),
      ("-d 4 -s 2 -p 0 -m markers dump", "--pages"),
      ("-d 4 -p 2 -m markers dump", "--spare is needed"),
    ] {
      result = run_command(arguments)
      expect result.exit_code == 2 and result.stdout == ""
      expect result.stderr.contains(message)
    }
  })
}

test "an empty dump is refused, as a file and on standard input" with scenarios {
  expect census_of("-d 4 -s 2 -p 2", "header 48 44 52\n", "")
    == CommandResult { exit_code: 2, stderr: "census: the dump is empty\n" }
}

test "a list is refused if it repeats itself, has no marker or has half an open byte"
    with scenarios {
  (list, message) = each(
    ("header 484452\nwear 5757\nheader 4c4f47\n", "line 3: an earlier marker has the same name"),
    ("header 484452\nagain 48 44 52\n", "line 2: an earlier marker has the same bytes: header"),
    ("# header 484452\n\n", "there are no markers"),
    (
      "header 484452\nwear 5757 4?\n",
      "line 2: expected two hex digits for each byte, or ?? for an open one",
    ),
  )

  expect census_of("-d 4 -s 2 -p 2", list, each("HDR.xx....xx", "HDR.xxWWA.xx"))
    == CommandResult { exit_code: 2, stderr: "census: list: {message}\n" }
}

test "a list is refused if two markers are too close, or one has no fixed byte" with scenarios {
  (list, message) = each(
    (
      "good 54414730 ?? ~1\nworn 54414733 ?? ~1\n",
      "one occurrence could count as both this marker and an earlier one: good",
    ),
    ("good 5441\nworn 5441\n", "an earlier marker has the same bytes: good"),
    ("header 48445231 ~1\nblank ?? ?? ~1\n", "a marker needs at least one byte that isn't ??"),
  )

  expect census_of("-d 4 -s 2 -p 2", list, "TAG1xxa...xx")
    == CommandResult { exit_code: 2, stderr: "census: list: line 2: {message}\n" }
}

test "a line with no name is refused" with scenarios {
  (list, line_number) = each(("48 44 52\n", 1), ("header 484452\n# pasted\n4C4f 4731 ?? ~1\n", 3))
  result = census_of("-d 4 -s 2 -p 2", list, each("HDR.xxADR.xx", "HDR.xxLOG1xx"))
  expect result.exit_code == 2 and result.stdout == ""
  expect result.stderr.starts_with(
    "census: list: line {line_number}: the name could be read as bytes"
  )
}

// ---- Reads and writes that fail

test "a reader that goes away ends the tool with 3" with scenarios {
  with_tool(() => {
    process = start_command("{small} dump")
    process.close_output()
    expect process.wait_for_exit(1m) == 3
  })
}

test "if a read or a write fails, the census is whole or has no totals" with scenarios {
  with_tool(() => {
    result = simulate(only: [:error], () => run_command("{small} dump"))
    if result.exit_code == 0 {
      expect result.stdout == dump_census
    } else {
      expect result.exit_code == if result.stderr.contains("standard output") { 3 } else { 2 }
      expect dump_census.starts_with(result.stdout) and not result.stdout.contains("total")
    }
  })
}
