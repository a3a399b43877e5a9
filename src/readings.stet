// A reading is what the data has where an inexact marker occurs. Readings are kept beside the hits
// and not in them, since larger hits would slow down a list of exact markers.
import ./census { Sighting }
import ./geometry { Geometry, block_start, to_raw }
import ./markers { Flips, Marker, flips_in }
import ./search { Batch }

pub data Reading { flips: Flips, open_bytes: List<u8> }

// The bytes that were found in the open places, in order.
pub spec fn open_bytes_in(bytes: [u8?], found: [u8]) -> [u8] {
  last = bytes.last() else return []
  at = bytes.size - 1
  earlier = open_bytes_in(bytes[..at], found)
  if last is none and at < found.size { earlier + [found[at]] } else { earlier }
}

// Whether it's what the text has at `start`. Only an exact marker has no reading.
pub spec fn is_reading_at(reading: Reading?, marker: Marker, text: [u8], start: Int) -> Bool {
  own = reading else return marker.is_exact()
  end = start + marker.bytes.size
  0 <= start
    and end <= text.size
    and own.flips == flips_in(marker.bytes, text[start..end])
    and own.open_bytes == open_bytes_in(marker.bytes, text[start..end])
}

pub proof fn reading_moves(
  reading: Reading?,
  marker: Marker,
  text: [u8],
  start: Int,
  data: [u8],
  distance: Int,
) {
  require 0 <= distance <= data.size - text.size, data[distance..distance + text.size] == text
  claim if is_reading_at(reading, marker, text, start) {
    is_reading_at(reading, marker, data, start + distance)
  }

  end = start + marker.bytes.size
  prove if 0 <= start and end <= text.size {
    data[start + distance..end + distance] == text[start..end]
  }
}

pub fn Reading.at(marker: Marker, text: [u8], start: Size) -> Reading {
  claim is_reading_at(result, marker, text, start)

  found = text[start..start + marker.bytes.size]
  var open_bytes = List<u8>()
  for at, byte in marker.bytes {
    if byte is none { open_bytes.push(found[at]) }
  }

  Reading { flips: marker.flips(found) else panic("the marker occurs here"), open_bytes }
}

pub type BySighting = Map<Sighting, Reading>

// Keeps the readings until their blocks have been printed, and counts the damaged ones.
pub type Readings {
  pub readonly by_sighting: BySighting = Map(),
  pub readonly damaged: List<Size>,    // For each marker.
  pub readonly first_block: Size = 0,  // The readings before this block have been forgotten.
}

pub fn Readings.new(marker_count: Size) -> Readings {
  Readings { damaged: List.filled(marker_count, 0) }
}

pub fn Readings.add(edit self, geometry: Geometry, take batch: Batch) {
  for i, found in take batch.readings {
    reading = take found else continue
    hit = batch.hits[i]
    @damaged[hit.marker] += Int(reading.flips > 0)
    sighting = Sighting { marker: hit.marker, raw_offset: to_raw(geometry, hit.data_offset) }
    @by_sighting[sighting] = reading
  }
}

pub fn Readings.forget_before(edit self, geometry: Geometry, block: Size) {
  // A block may take any number of batches, so this mustn't go through its readings for each.
  if block <= @first_block { return }
  start = block_start(geometry, block)
  @by_sighting.retain((sighting, _) => sighting.raw_offset >= start)
  @first_block = block
}
