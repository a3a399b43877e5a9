// A reading is what the data has where an inexact marker occurs. Readings are kept beside the hits
// and not in them, since larger hits would slow down a list of exact markers.
import ./census { Sighting }
import ./geometry { Geometry, block_start, keeps_order, raw_offset_of, raw_start_of, to_raw }
import ./markers { Flips, Marker, flips_in }
import ./search { Batch, Hit }

pub data Reading { flips: Flips, open_bytes: List<u8> }

// The bytes that were found in the open places, in order.
pub spec fn open_bytes_in(bytes: [u8?], found: [u8]) -> [u8] {
  last = bytes.last() else return []
  at = bytes.size - 1
  earlier = open_bytes_in(bytes[..at], found)
  if last is none and at < found.size { earlier + [found[at]] } else { earlier }
}

// Whether it's what the text has at `start`. Only an exact marker has no reading.
pub spec fn is_reading_at(reading: Reading?, marker: Marker, text: [u8], start: Int) -> Bool {
  own = reading else return marker.is_exact()
  end = start + marker.bytes.size
  0 <= start
    and end <= text.size
    and own.flips == flips_in(marker.bytes, text[start..end])
    and own.open_bytes == open_bytes_in(marker.bytes, text[start..end])
}

pub fn Reading.at(marker: Marker, text: [u8], start: Size) -> Reading {
  claim is_reading_at(result, marker, text, start)

  found = text[start..start + marker.bytes.size]
  var open_bytes = List<u8>()
  for at, byte in marker.bytes {
    if byte is none { open_bytes.push(found[at]) }
  }

  Reading { flips: marker.flips(found) else panic("the marker occurs here"), open_bytes }
}

pub type BySighting = Map<Sighting, Reading>

// Keeps the readings until their blocks have been printed, and counts the damaged ones.
pub type Readings {
  pub readonly geometry: Geometry,
  pub readonly by_sighting: BySighting = Map(),
  pub readonly damaged: List<Size>,  // For each marker.
  pub readonly first_block: Size = 0,  // The readings before this block have been forgotten.
  pub readonly searched: ProofOnly<Size> = proof_only(0),  // Where the last batch ended.
  // All the readings that `add` has been given, and their hits.
  pub readonly given: ProofOnly<List<Reading?>> = proof_only([]),
  pub readonly hits: ProofOnly<List<Hit>> = proof_only([]),
}
  claim @hits.size == @given.size
  claim are_kept(@geometry, @by_sighting, @first_block, @hits, @given)
  claim are_damaged_totals(@damaged, @hits, @given)
  claim every hit in @hits { hit.data_offset < @searched }
  claim every sighting, _ in @by_sighting {
    sighting.raw_offset < raw_offset_of(@geometry, @searched)
  }

// Whether looking up a hit's sighting gives that hit's own reading, from `first_block` on.
spec fn are_kept(
  geometry: Geometry,
  kept: BySighting,
  first_block: Int,
  hits: [Hit],
  given: [Reading?],
) -> Bool {
  hits.size == given.size and every i, hit in hits {
    every sighting: Sighting {
      if sighting.marker == hit.marker
          and sighting.raw_offset == raw_offset_of(geometry, hit.data_offset)
          and sighting.raw_offset >= raw_start_of(geometry, first_block) {
        kept.get(sighting) == given[i]
      }
    }
  }
}

// How many of the marker's hits have a flipped bit.
spec fn damaged_count(hits: [Hit], given: [Reading?], marker: Int) -> Int {
  hit = hits.last() else return 0
  reading = given.last() else return 0
  damaged_count(hits[..hits.size - 1], given[..given.size - 1], marker)
    + Int(hit.marker == marker and reading is some(own) and own.flips > 0)
}

spec fn are_damaged_totals(damaged: [Size], hits: [Hit], given: [Reading?]) -> Bool {
  every marker, total in damaged { total == damaged_count(hits, given, marker) }
}

pub fn Readings.new(geometry: Geometry, marker_count: Size) -> Readings {
  Readings { geometry, damaged: List.filled(marker_count, 0) }
}

pub fn Readings.add(edit self, take batch: Batch) {
  proved require @searched <= batch.end
  proved require every hit in batch.hits { @searched <= hit.data_offset < batch.end }
  proved require every i in 1..batch.hits.size { batch.hits[i - 1] < batch.hits[i] }
  claim @given == old @given + (old batch).readings
  claim (old batch).readings.size <= (old batch).hits.size
    and @hits == old @hits + (old batch).hits[..(old batch).readings.size]
  claim @searched == (old batch).end
    and @first_block == old @first_block
    and @geometry == old @geometry

  Batch { hits, readings, end } = take batch
  spec all = readings
  for i, found in take readings {
    invariant i <= hits.size and @hits == old @hits + hits[..i] and @given == old @given + all[..i]
    invariant are_kept(@geometry, @by_sighting, @first_block, @hits, @given)
    invariant are_damaged_totals(@damaged, @hits, @given)

    spec next = hits.get(i) else Hit { data_offset: end, marker: 0 }

    invariant every earlier in @hits { earlier < next }
    invariant every sighting, _ in @by_sighting {
      raw_offset = raw_offset_of(@geometry, next.data_offset)
      sighting.raw_offset < raw_offset
        or (sighting.raw_offset == raw_offset and sighting.marker < next.marker)
    }

    hit = hits[i]
    prove every earlier in @hits {
      earlier.data_offset == hit.data_offset
        or raw_offset_of(@geometry, earlier.data_offset) < raw_offset_of(@geometry, hit.data_offset)
    } by {
      keeps_order(@geometry, earlier.data_offset, hit.data_offset)
    }

    proof keeps_order(@geometry, hit.data_offset, hits.get(i + 1)?.data_offset else end)
    @hits = proof_only(@hits + [hit])
    @given = proof_only(@given + [found])
    reading = take found else continue
    @damaged[hit.marker] += Int(reading.flips > 0)
    sighting = Sighting { marker: hit.marker, raw_offset: to_raw(@geometry, hit.data_offset) }
    @by_sighting[sighting] = reading
  }

  @searched = proof_only(end)
}

pub fn Readings.forget_before(edit self, block: Size) {
  claim @first_block == max(old @first_block, block)

  // A block may take any number of batches, so this mustn't go through its readings for each.
  if block <= @first_block { return }
  start = block_start(@geometry, block)
  @by_sighting.retain((sighting, _) => sighting.raw_offset >= start)
  @first_block = block
}
