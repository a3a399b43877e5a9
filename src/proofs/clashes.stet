// Lemmas about how far apart markers are.
part of clashes

// Two markers are no further from each other than their distances from the data, added together.
proof fn triangle(first: [u8?], second: [u8?], found: [u8], count: Int) {
  require 0 <= count <= first.size, first.size == second.size, first.size == found.size
  decreases count
  claim bits_apart(first[..count], second)
    <= flips_in(first[..count], found) + flips_in(second[..count], found)

  if count > 0 { triangle(first, second, found, count - 1) }
}

proof fn none_apart(first: [u8?], second: [u8?], count: Int) {
  require have_same_shape(first, second), 0 <= count <= first.size
  decreases count
  claim if bits_apart(first[..count], second) == 0 {
    every at in 0..count { first[at] == second[at] }
  }

  if count > 0 { none_apart(first, second, count - 1) }
}

// Two markers with no allowance are only too close if they have the same bytes.
proof fn close_is_same(first: Marker, second: Marker) {
  claim if are_too_close(first, second) and first.allowance + second.allowance == 0 {
    first.bytes == second.bytes
  }

  if are_too_close(first, second) { none_apart(first.bytes, second.bytes, first.bytes.size) }
}
