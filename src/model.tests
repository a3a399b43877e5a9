// A slow and obvious census, for other tests to compare with. It calls none of the program's code.
import ./geometry { Geometry }
import ./markers { Marker }

// A marker has one to six bytes out of only two values, so markers often occur, overlap and nest.
pub type Letter = a | b
pub type Pattern = List<Letter> where 1 <= it.size <= 6
pub type OneToFive = Int where 1 <= it <= 5
pub type ZeroToThree = Int where 0 <= it <= 3

pub data Layout { data_size: OneToFive, spare_size: ZeroToThree, pages: OneToFive }

pub fn Layout.geometry(self) -> Geometry {
  Geometry { data_size: @data_size, spare_size: @spare_size, pages_per_block: @pages }
}

pub fn bytes_of(letters: [Letter]) -> List<u8> { letters.map(letter => letter.name[0]) }

pub fn distinct_markers(first: Pattern, others: [Pattern]) -> List<Marker> {
  var patterns: List<List<u8>> = [bytes_of(first)]
  for other in others { patterns.push_unique(bytes_of(other)) }
  exact_markers(patterns)
}

// Calls the patterns m0, m1 and so on.
pub fn exact_markers(patterns: [List<u8>]) -> List<Marker> {
  List.filled_by(patterns.size, i => Marker {
    name: "m{i}",
    bytes: patterns[i].map(byte => some(byte)),
  })
}

pub fn are_too_close(a: Marker, b: Marker) -> Bool {
  if a.bytes.map(byte => byte is none) != b.bytes.map(byte => byte is none) { return false }
  flips(a, b.bytes.map(byte => byte else 0)) <= a.allowance + b.allowance
}

// Leaves out each marker that a list would be refused for.
pub fn kept_apart(markers: [Marker]) -> List<Marker> {
  var kept = List<Marker>()
  for marker in markers {
    if not kept.any(earlier => are_too_close(earlier, marker)) { kept.push(marker) }
  }

  kept
}

pub fn marker_list(markers: [Marker]) -> Text {
  var list = ""
  for marker in markers {
    list.add(marker.name)
    for byte in marker.bytes {
      list.add(if byte is some(fixed) { " {Int(fixed).hex(2)}" } else { " ??" })
    }

    list.add(if marker.allowance > 0 { " ~{marker.allowance}\n" } else { "\n" })
  }

  list
}

pub fn expected_census(
  geometry: Geometry,
  markers: [Marker],
  dump: [u8],
  shows_ends: Bool = false,
) -> Text {
  if dump.is_empty() { return "" }  // It's refused.
  block_size = (geometry.data_size + geometry.spare_size) * geometry.pages_per_block
  var out = "", block_count = 0
  var totals = List.filled(markers.size, 0), damaged = List.filled(markers.size, 0)
  for start in 0..dump.size by block_size {
    var lines = "", count = 0
    for i, marker in markers {
      var offsets = List<Text>()
      for at in start..min(start + block_size, dump.size) {
        found = data_at(geometry, dump, at, marker.bytes.size) else continue
        flipped = flips(marker, found)
        if flipped > marker.allowance { continue }
        damage = if flipped > 0 { "~{flipped}" } else { "" }
        end = if shows_ends {
          "..0x{walk_past(geometry, at, found.size).to_radix(16, 1)}"
        } else {
          ""
        }

        offsets.push("0x{at.to_radix(16, 1)}{end}{open_bytes(marker, found)}{damage}")
        if flipped > 0 { damaged[i] += 1 }
      }

      if offsets.size > 0 {
        lines.add("  {marker.name} {offsets.size}: {offsets.join(" ")}\n")
      }

      count += offsets.size
      totals[i] += offsets.size
    }

    out.add("block {block_count} at 0x{start.to_radix(16, 1)}: {count} marker{plural(count)}\n")
    out.add(lines)
    block_count += 1
  }

  total = totals.sum()
  out.add("total: {total} marker{plural(total)} in {block_count} block{plural(block_count)}\n")
  for i, marker in markers {
    damage = if marker.allowance > 0 { " ({damaged[i]} damaged)" } else { "" }
    out.add("  {marker.name} {totals[i]}{damage}\n")
  }

  out
}

// Returns the data bytes from a raw offset on, if it's that of a data byte and there are enough.
fn data_at(geometry: Geometry, dump: [u8], start: Int, size: Size) -> List<u8>? {
  if is_spare(geometry, start) { return none }
  var at = start, found = List<u8>()
  while found.size < size {
    if not is_spare(geometry, at) { found.push(try dump.get(at)) }
    at += 1
  }

  found
}

// Steps past this many data bytes, and never stops in a spare area.
fn walk_past(geometry: Geometry, start: Int, size: Size) -> Int {
  var at = start
  for _ in 0..size {
    at += 1
    while is_spare(geometry, at) { at += 1 }
  }

  at
}

fn flips(marker: Marker, found: [u8]) -> Int {
  var count = 0
  for at, byte in found { count += (byte ^ (marker.bytes[at] else byte)).count_ones() }
  count
}

fn open_bytes(marker: Marker, found: [u8]) -> Text {
  var spaced = ""
  for at, byte in found {
    spaced.add(if marker.bytes[at] is none { Int(byte).hex(2) } else { " " })
  }

  if spaced.is_blank() { "" } else { "={spaced.words().list().join(",")}" }
}

fn is_spare(geometry: Geometry, at: Int) -> Bool {
  at % (geometry.data_size + geometry.spare_size) >= geometry.data_size
}

fn plural(count: Int) -> Str {
  if count == 1 { "" } else { "s" }
}
