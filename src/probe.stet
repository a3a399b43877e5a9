// Finds the markers that have open bytes or an allowance. Those needn't have four fixed bytes in a
// row, or any one byte that's sure to be intact, so neither the sieve nor the automaton can.
import ./markers { Marker }
import ./search { Hit, times_found }

// Each key is the marker's position in the list.
pub type Probes = Map<Size, Marker>

// Adds a hit, at its position in the text, for each occurrence, in no particular order.
pub fn find_all(probes: Probes, text: [u8], edit hits: List<Hit>) {
  claim every start: Int {
    every marker: Size {
      times_found(hits, start, marker)
        == times_found(old hits, start, marker)
          + Int(probes.get(marker) is some(probe) and probe.occurs_at(text, start))
    }
  }

  for number, marker in probes {
    for start in 0..text.size - marker.bytes.size + 1 {
      if marker.flips(text[start..start + marker.bytes.size]) is not none {
        hits.push(Hit { data_offset: start, marker: number })
      }
    }
  }
}
