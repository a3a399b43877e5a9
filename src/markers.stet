// What a marker is, and when it occurs.

pub type Flips = Int where 0 <= it <= 3  // A number of flipped bits.

// An open byte is none, and matches anything. The allowance is how many bits may be flipped in the
// fixed ones.
pub data Marker { name: Text, bytes: List<u8?>, allowance: Flips = 0 }
  where bytes.any(byte => byte is not none)

pub fn Marker.is_exact(self) -> Bool { @allowance == 0 and not @bytes.has(none) }

// In how many bits the fixed bytes differ from those that were found in their places.
pub spec fn flips_in(bytes: [u8?], found: [u8]) -> Int {
  claim result >= 0

  last = bytes.last() else return 0
  at = bytes.size - 1
  flips_in(bytes[..at], found)
    + if last is some(fixed) and at < found.size { (fixed ^ found[at]).count_ones() } else { 0 }
}

pub proof fn no_flips(bytes: [u8?], found: [u8]) {
  require bytes.size <= found.size
  claim (flips_in(bytes, found) == 0)
    == every at, byte in bytes { (byte else found[at]) == found[at] }

  if bytes.size > 0 { no_flips(bytes[..bytes.size - 1], found) }
}

pub spec fn Marker.occurs_at(self, text: [u8], start: Int) -> Bool {
  0 <= start <= text.size - @bytes.size
    and flips_in(@bytes, text[start..start + @bytes.size]) <= @allowance
}

// Returns how many bits are flipped, or none if that's more than the allowance.
pub fn Marker.flips(self, found: [u8]) -> Flips? {
  require found.size == @bytes.size
  claim (result is not none) == (flips_in(@bytes, found) <= @allowance)
  claim if result is some(count) { count == flips_in(@bytes, found) }

  var count = 0
  for at, byte in @bytes {
    if byte is some(fixed) { count += (fixed ^ found[at]).count_ones() }
    if count > @allowance { return none }
  }

  count
}
