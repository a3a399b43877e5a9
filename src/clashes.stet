// Keeps a list's markers apart, so that no two share a name and no occurrence is counted twice.
part proofs/clashes

import ./markers { Marker, flips_in }

// The cases with a text have the earlier marker's name.
pub type Clash = repeated_name | repeated_bytes(Text) | too_close(Text)

// Markers that don't clash, in order. Each of the other fields finds one kind of clash quickly.
pub type Roster {
  pub readonly markers: List<Marker> = [],
  names: Set<Text> = Set(),                     // For a repeated name.
  name_by_bytes: Map<List<u8?>, Text> = Map(),  // For repeated bytes.
  with_allowance: List<Marker> = [],            // For a marker that's too close.
}
  claim @markers.all_distinct(marker => marker.name)
  claim @markers.all_distinct(marker => marker.bytes) and are_apart(@markers)
  claim every marker in @markers { @names.has(marker.name) and @name_by_bytes.has(marker.bytes) }
  claim every marker in @markers { marker.allowance == 0 or @with_allowance.has(marker) }

pub fn Roster.new() -> Roster { Roster {} }

pub fn Roster.add(edit self, take marker: Marker) fails Clash {
  claim @markers == if succeeds { old @markers + [old marker] } else { old @markers }

  if @names.has(marker.name) { fail :repeated_name }

  // Two markers with no allowance are only too close if they're the same, so a long list of those
  // isn't compared pair by pair.
  rivals = if marker.allowance > 0 { @markers[..] } else { @with_allowance[..] }
  if rivals.first_where(rival => is_too_close(rival, marker)) is some(rival) {
    fail :too_close(rival.name)
  }

  if @name_by_bytes.get(marker.bytes) is some(name) { fail :repeated_bytes(name) }

  prove every earlier in @markers { not are_too_close(earlier, marker) } by {
    close_is_same(earlier, marker)
  }

  @names.add(marker.name)
  @name_by_bytes[marker.bytes] = marker.name
  if marker.allowance > 0 { @with_allowance.push(marker) }
  @markers.push(marker)
}

spec fn have_same_shape(first: [u8?], second: [u8?]) -> Bool {
  first.size == second.size and every at, byte in first { (byte is none) == (second[at] is none) }
}

// In how many bits the fixed bytes of two markers differ.
spec fn bits_apart(first: [u8?], second: [u8?]) -> Int {
  claim result >= 0

  last = first.last() else return 0
  at = first.size - 1
  bits_apart(first[..at], second)
    + if last is some(a) and second.get(at) is some(some(b)) { (a ^ b).count_ones() } else { 0 }
}

pub spec fn are_apart(markers: [Marker]) -> Bool {
  every i, later in markers {
    every j in 0..i { not are_too_close(markers[j], later) }
  }
}

// Whatever the data is, no place in it counts as two markers with one length and the same open
// places.
pub proof fn never_counted_as_two(markers: [Marker], i: Int, j: Int, text: [u8], start: Int) {
  require are_apart(markers), 0 <= j < i < markers.size
  require have_same_shape(markers[j].bytes, markers[i].bytes)
  claim not (markers[j].occurs_at(text, start) and markers[i].occurs_at(text, start))

  size = markers[i].bytes.size
  if 0 <= start <= text.size - size {
    triangle(markers[j].bytes, markers[i].bytes, text[start..start + size], size)
  }
}

spec fn are_too_close(first: Marker, second: Marker) -> Bool {
  have_same_shape(first.bytes, second.bytes)
    and bits_apart(first.bytes, second.bytes) <= first.allowance + second.allowance
}

// Returns whether they have one shape, and an occurrence could count as both.
fn is_too_close(first: Marker, second: Marker) -> Bool {
  claim result == are_too_close(first, second)

  if first.bytes.size != second.bytes.size { return false }
  var count = 0
  for at, byte in first.bytes {
    match (byte, second.bytes[at]) {
      (some(a), some(b)) => count += (a ^ b).count_ones()
      (none, none) => {}
      else => return false
    }

    if count > first.allowance + second.allowance { return false }
  }

  true
}
