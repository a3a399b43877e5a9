// A slow and obvious census, for other tests to compare with. It calls none of the program's code.
import ./geometry { Geometry }

// A marker has one to six bytes out of only two values, so markers often occur, overlap and nest.
pub type Letter = a | b
pub type Pattern = List<Letter> where 1 <= it.size <= 6
pub type OneToFive = Int where 1 <= it <= 5
pub type ZeroToThree = Int where 0 <= it <= 3

pub data Layout { data_size: OneToFive, spare_size: ZeroToThree, pages: OneToFive }

pub fn Layout.geometry(self) -> Geometry {
  Geometry { data_size: @data_size, spare_size: @spare_size, pages_per_block: @pages }
}

pub fn bytes_of(letters: [Letter]) -> List<u8> { letters.map(letter => letter.name[0]) }

pub fn distinct_patterns(first: Pattern, others: [Pattern]) -> List<List<u8>> {
  var patterns: List<List<u8>> = [bytes_of(first)]
  for other in others { patterns.push_unique(bytes_of(other)) }
  patterns
}

// Returns a marker list that calls the patterns m0, m1 and so on.
pub fn marker_list(patterns: [List<u8>]) -> Text {
  var list = ""
  for i, pattern in patterns {
    list.add("m{i} {pattern.map(byte => Int(byte).hex(2)).join(" ")}\n")
  }

  list
}

pub fn expected_census(geometry: Geometry, patterns: [List<u8>], dump: [u8]) -> Text {
  block_size = (geometry.data_size + geometry.spare_size) * geometry.pages_per_block
  var out = "", totals = List.filled(patterns.size, 0), block_count = 0
  for start in 0..dump.size by block_size {
    var lines = "", count = 0
    for i, pattern in patterns {
      var offsets = List<Text>()
      for at in start..min(start + block_size, dump.size) {
        if occurs_at(geometry, pattern, dump, at) { offsets.push("0x{at.to_radix(16, 1)}") }
      }

      if offsets.size > 0 { lines.add("  m{i} {offsets.size}: {offsets.join(" ")}\n") }
      count += offsets.size
      totals[i] += offsets.size
    }

    out.add("block {block_count} at 0x{start.to_radix(16, 1)}: {count} marker{plural(count)}\n")
    out.add(lines)
    block_count += 1
  }

  total = totals.sum()
  out.add("total: {total} marker{plural(total)} in {block_count} block{plural(block_count)}\n")
  for i, marker_total in totals { out.add("  m{i} {marker_total}\n") }
  out
}

fn occurs_at(geometry: Geometry, pattern: [u8], dump: [u8], start: Int) -> Bool {
  if is_spare(geometry, start) { return false }
  var at = start
  for byte in pattern {
    while is_spare(geometry, at) { at += 1 }
    if at >= dump.size or dump[at] != byte { return false }
    at += 1
  }

  true
}

fn is_spare(geometry: Geometry, at: Int) -> Bool {
  at % (geometry.data_size + geometry.spare_size) >= geometry.data_size
}

fn plural(count: Int) -> Str {
  if count == 1 { "" } else { "s" }
}
