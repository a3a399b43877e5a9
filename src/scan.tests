import ./markers
import ./model { Layout, Letter, OneToFive, Pattern }

// A real window is far larger than a generated dump, so this joins the stages as `run` does, but
// with windows and pieces of a few bytes.
test "wherever the dump is cut, the census is the model's" (
  layout: Layout,
  first: Pattern,
  others: List<Pattern>,
  letters: List<Letter>,
  piece_size: OneToFive,
  min_owned: OneToFive,
) {
  patterns = model.distinct_patterns(first, others)
  dump = model.bytes_of(letters)
  listed = markers.parse(model.marker_list(patterns))
  finder = Finder.compile(listed) else panic("a few short markers fit")
  geometry = Geometry {
    data_size: layout.data_size,
    spare_size: layout.spare_size,
    pages_per_block: layout.pages,
  }

  var splitter = Splitter.new(geometry, min_owned, finder.lookahead), windows = List<Window>()
  for piece in dump.chunks(piece_size) {
    splitter.push(piece)
    if splitter.next() is some(window) { windows.push(window) }
  }

  if splitter.last() is some(window) { windows.push(window) }

  var census = Census.new(geometry, listed.size), out = ""
  for window in windows {
    out.add(report.blocks(geometry, listed, census.add(finder.search(window))))
  }

  (last_blocks, totals) = census.finish()
  out.add(report.blocks(geometry, listed, last_blocks))
  expect out + report.summary(listed, totals) == model.expected_census(layout, patterns, dump)
}
