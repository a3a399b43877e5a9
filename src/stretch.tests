import random
import ./fixtures { exact_finder, exact_marker, finder_for }
import ./markers { Marker }
import ./samples { Alphabet }

const tiny = Geometry { data_size: 3, spare_size: 2, pages_per_block: 2 }

// Its data is abcdefghijklmn.
const dump = "abc--def--ghi--jkl--mn"

fn stretch_of(finder: Finder, from: Size, to: Size) -> Stretch {
  Stretch.of(tiny, finder, from, dump.bytes[from..to])
}

test "a stretch keeps the bytes that a marker could share with its neighbors" {
  expect stretch_of(exact_finder(["efg"]), 5, 18) == Stretch {
    searched: 7,
    hits: [Hit { data_offset: 1, marker: 0 }],
    head: "de".bytes,
    pending: "kl".bytes,
  }
}

test "an empty dump has no hits" {
  var stretch = Stretch.new()
  stretch.finish(exact_finder(["a"]))
  expect stretch.take_batch() == Batch { hits: [], end: 0 }
}

test "each marker is found once, however three stretches are cut and joined" {
  size = each(1, 2, 5, 14)
  finder = exact_finder(List.filled_by(15 - size, at => "abcdefghijklmn"[at..at + size].bytes))
  hits = List.filled_by(15 - size, at => Hit { data_offset: at, marker: at })
  from_left = each(true, false)
  for first_cut in 0..=dump.size {
    for second_cut in first_cut..=dump.size {
      var left = stretch_of(finder, 0, first_cut)
      var middle = stretch_of(finder, first_cut, second_cut)
      right = stretch_of(finder, second_cut, dump.size)
      if not from_left { middle.append(finder, right) }
      left.append(finder, middle)
      if from_left { left.append(finder, right) }
      left.finish(finder)
      expect left.take_batch() == Batch { hits, end: 14 }
    }
  }
}

test "pages that are searched in place give what their stripped data does" (
  seed: u16,
  alphabet: Alphabet,
) {
  var rng = random.new(seed)
  (count, min_size) = (1 + rng.below(20), 1 + rng.below(6))
  patterns = samples.patterns(edit rng, alphabet, count, min_size)
  finder = exact_finder(patterns)
  data_size = 2 * finder.lookahead + 1 + rng.below(100)
  geometry = Geometry { data_size, spare_size: rng.below(20), pages_per_block: 1 }
  data_total = data_size * (1 + rng.below(8))

  // The spare areas hold markers too.
  var pages = List<u8>()
  for page in samples.stream(edit rng, alphabet, patterns, data_total).chunks(data_size) {
    pages.extend(page)
    pages.append(samples.stream(edit rng, alphabet, patterns, geometry.spare_size))
  }

  var stripped = Stretch.new()
  strip_spare(geometry, 0, pages, edit stripped.pending)
  stripped.search_if_worthwhile(finder)
  expect Stretch.of_pages(geometry, finder, pages) == stripped
}

test "markers of one byte leave no joints to search" {
  expect Stretch.of_pages(tiny, exact_finder(["a"]), "bbaaaabbaa") == Stretch {
    searched: 6,
    hits: [Hit { data_offset: 2, marker: 0 }, Hit { data_offset: 3, marker: 0 }],
  }
}

test "a reading has the data's bytes and flips, however two stretches are cut" {
  // One bit tells b from c, f from g, and h from i.
  inexact = Marker { name: "m", bytes: ['b', none, none, none, 'g', none, 'i'], allowance: 2 }
  finder = finder_for([inexact, exact_marker("n", "cd")])
  cut = each(0..=dump.size)
  var stretch = stretch_of(finder, 0, cut)
  stretch.append(finder, stretch_of(finder, cut, dump.size))
  stretch.finish(finder)
  expect stretch.take_batch() == Batch {
    hits: [(1, 0), (2, 0), (2, 1)].map(((data_offset, marker)) => Hit { data_offset, marker }),
    readings: [
      Reading { flips: 2, open_bytes: "cdeg".bytes },
      Reading { flips: 1, open_bytes: "defh".bytes },
      none,
    ],
    end: 14,
  }
}

test "open bytes count toward a stretch's memory until they're taken" {
  marker = Marker { name: "m", bytes: [some('a')] + List.filled(1000, none) }
  finder = finder_for([marker])
  var stretch = Stretch.of(tiny, finder, 0, "a".repeat(5000))
  stretch.append(finder, Stretch.of(tiny, finder, 5000, "a".repeat(5000)))
  expect stretch.memory_size() > 5000 * 1000
  _ = stretch.take_batch()
  expect stretch.memory_size() == 2 * finder.lookahead
}
