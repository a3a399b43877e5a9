// A reading is what the data has where an inexact marker occurs. Readings are kept beside the hits
// and not in them, since larger hits would slow down a list of exact markers.
import ./markers { Flips, Marker, flips_in }

pub data Reading { flips: Flips, open_bytes: List<u8> }

// The bytes that were found in the open places, in order.
pub spec fn open_bytes_in(bytes: [u8?], found: [u8]) -> [u8] {
  last = bytes.last() else return []
  at = bytes.size - 1
  earlier = open_bytes_in(bytes[..at], found)
  if last is none and at < found.size { earlier + [found[at]] } else { earlier }
}

// Whether it's what the text has at `start`. Only an exact marker has no reading.
pub spec fn is_reading_at(reading: Reading?, marker: Marker, text: [u8], start: Int) -> Bool {
  own = reading else return marker.is_exact()
  end = start + marker.bytes.size
  0 <= start
    and end <= text.size
    and own.flips == flips_in(marker.bytes, text[start..end])
    and own.open_bytes == open_bytes_in(marker.bytes, text[start..end])
}

pub fn Reading.at(marker: Marker, text: [u8], start: Size) -> Reading {
  claim is_reading_at(result, marker, text, start)

  found = text[start..start + marker.bytes.size]
  var open_bytes = List<u8>()
  for at, byte in marker.bytes {
    if byte is none { open_bytes.push(found[at]) }
  }

  Reading { flips: marker.flips(found) else panic("the marker occurs here"), open_bytes }
}
