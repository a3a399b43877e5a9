// Generates markers and dumps that are large and varied enough to take every path of the search.
import random
import ./geometry { Geometry }
import ./markers { Marker }

// Few values make markers overlap and share their anchors, and many make the filters rule rows out.
pub type Alphabet = two_values | text | any_byte

pub fn bytes_from(edit rng: random.Rng, alphabet: Alphabet, size: Size) -> List<u8> {
  List.filled_by(size, _ => match alphabet {
    :two_values => u8(255 * rng.below(2))
    :text => "eta onAB"[rng.below(8)]
    :any_byte => u8(rng.below(256))
  })
}

// Returns up to `count` different markers, of `min_size` to 16 bytes.
pub fn patterns(
  edit rng: random.Rng,
  alphabet: Alphabet,
  count: Size,
  min_size: Size,
) -> List<List<u8>> {
  var all = List<List<u8>>()
  for _ in 0..count {
    size = min_size + rng.below(17 - min_size)
    all.push_unique(bytes_from(edit rng, alphabet, size))
  }

  all
}

// Returns a marker for each pattern. Most have open bytes, an allowance or both.
pub fn loosened(edit rng: random.Rng, originals: [List<u8>]) -> List<Marker> {
  var all = List<Marker>()
  for i, pattern in originals {
    (kept, open_in_four) = (rng.below(pattern.size), rng.below(3))
    var bytes = List<u8?>()
    for at, byte in pattern {
      bytes.push(if at != kept and rng.below(4) < open_in_four { none } else { byte })
    }

    all.push(Marker { name: "m{i}", bytes, allowance: max(rng.below(5) - 1, 0) })
  }

  all
}

// Returns markers, markers with up to four flipped bits, noise and runs of one byte, in any order.
pub fn stream(
  edit rng: random.Rng,
  alphabet: Alphabet,
  markers: [List<u8>],
  size: Size,
) -> List<u8> {
  var out = List<u8>()
  while out.size < size {
    marker = markers[rng.below(markers.size)]
    noise_size = rng.below(150)
    match rng.below(16) {
      0..=5 => out.extend(marker)
      6..=8 => {
        out.extend(marker)
        for _ in 0..max(rng.below(6) - 1, 1) {
          at = out.size - 1 - rng.below(marker.size)
          out[at] ^= u8(1) << rng.below(8)
        }
      }
      9 => out.grow_by(rng.below(size), marker[rng.below(marker.size)])
      else => out.append(bytes_from(edit rng, alphabet, noise_size))
    }
  }

  out.truncate(size)
  out
}

// Returns whole pages, with a marker at or across each joint. Some spare areas go on with that
// marker, or lead into it, so that it also lies in the raw bytes. A page has to hold any marker.
pub fn pages(
  edit rng: random.Rng,
  alphabet: Alphabet,
  markers: [List<u8>],
  geometry: Geometry,
  count: Size,
) -> List<u8> {
  (data_size, spare_size) = (geometry.data_size, geometry.spare_size)
  var data = stream(edit rng, alphabet, markers, count * data_size), out = List<u8>()
  for joint in data_size..=count * data_size by data_size {
    if joint < data.size {
      marker = markers[rng.below(markers.size)]
      at = joint - rng.below(marker.size + 1)
      data[at..at + marker.size].copy_from(marker)
    }

    out.extend(data[joint - data_size..joint])
    match rng.below(3) {
      0 if joint + spare_size <= data.size => out.extend(data[joint..joint + spare_size])
      1 if joint >= spare_size => out.extend(data[joint - spare_size..joint])
      else => out.append(stream(edit rng, alphabet, markers, spare_size))
    }
  }

  out
}
