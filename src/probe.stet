// Finds the markers that have open bytes or an allowance. Those needn't have four fixed bytes in a
// row, or any one byte that's sure to be intact, so neither the sieve nor the automaton can.
//
// Each marker is tried at a row of 64 starts at once. Four of its fixed bytes rule out nearly every
// row, and in the others all of its flipped bits are counted. So the time grows with the number of
// these markers, but hardly depends on their shapes.
import masks
import ./anchors { commonness }
import ./markers { Marker }
import ./search { Hit, times_found }
import ./sieve { group_rows, is_one_byte, row_size }

// Every marker is tried on one group of rows before the next, so that the group stays in the cache.
const group_size = group_rows * row_size

const sample_count = 4

// One of a marker's fixed bytes.
data Sample { at: Size, value: u8 }

pub type Probe { pub readonly marker: Marker, samples: [Sample; sample_count] }
  claim every sample in @samples {
    @marker.bytes.get(sample.at) is some(some(own)) and own == sample.value
  }

// Each key is the marker's position in the list.
pub type Probes = Map<Size, Probe>

// Samples the rarest bytes, with different values if it can. A short marker has some sampled twice.
pub fn Probe.new(marker: Marker) -> Probe {
  claim result.marker == marker

  var fixed = List<Sample>()
  for at, byte in marker.bytes {
    if byte is some(value) { fixed.push(Sample { at, value }) }
  }

  var samples = [fixed[0]; sample_count]
  for i in 0..sample_count {
    samples[i] =
      fixed.min_by(sample => cost_of(sample, samples[..i])) else panic("one byte is fixed")
  }

  Probe { marker, samples }
}

// This only affects the speed.
fn cost_of(sample: Sample, chosen: [Sample]) -> (Bool, Int) {
  (
    chosen.has(sample),
    commonness([sample.value]) + 2 * chosen.count(other => other.value == sample.value),
  )
}

// Adds a hit, at its position in the text, for each occurrence, in no particular order.
pub fn find_all(probes: Probes, text: [u8], edit hits: List<Hit>) {
  claim every start: Int {
    every marker: Size {
      times_found(hits, start, marker)
        == times_found(old hits, start, marker)
          + Int(probes.get(marker) is some(probe) and probe.marker.occurs_at(text, start))
    }
  }

  if probes.is_empty() { return }

  var from: Size = 0
  while from < text.size {
    to = min(from + group_size, text.size)
    is_blank = text.slice(from, to + row_size) is some(rows) and is_one_byte(rows)
    for number, probe in probes {
      // In erased flash, every start in the group gives the answer that the first one does.
      size = probe.marker.bytes.size
      if is_blank and size <= row_size and not probe.is_at(text, from) { continue }
      probe.find_in_group(number, text, from, to, edit hits)
    }

    from = to
  }
}

fn Probe.is_at(self, text: [u8], start: Size) -> Bool {
  claim result == @marker.occurs_at(text, start)

  text.slice(start, start + @marker.bytes.size) is some(found) and @marker.flips(found) is not none
}

// Adds the occurrences that start in `from..to`.
fn Probe.find_in_group(self, number: Size, text: [u8], from: Size, to: Size, edit hits: List<Hit>) {
  require from <= to <= from + group_size

  end = min(to, text.size - @marker.bytes.size + 1)
  if end <= from { return }

  row_count = (end - from) / row_size
  var rows = @pick_rows(text, from, row_count)
  while rows != 0 {
    row_start = from + masks.first_set_bit(rows) * row_size
    var starts = match_row(@marker, text, row_start)
    while starts != 0 {
      hits.push(Hit { data_offset: row_start + masks.first_set_bit(starts), marker: number })
      starts = masks.clear_first_set_bit(starts)
    }

    rows = masks.clear_first_set_bit(rows)
  }

  for start in from + row_count * row_size..end {
    if @is_at(text, start) { hits.push(Hit { data_offset: start, marker: number }) }
  }
}

// Returns a bit for each row, which is set if the marker may start in it. The samples' flipped bits
// are merged into one byte, so that one count does for all four. That can only count too few.
simd fn Probe.pick_rows(self, text: [u8], from: Size, row_count: Size) -> u64 {
  require row_count <= group_rows

  size = row_count * row_size
  (a, b, c, d) = (@samples[0], @samples[1], @samples[2], @samples[3])
  (at_a, at_b) = (text[from + a.at..][..size], text[from + b.at..][..size])
  (at_c, at_d) = (text[from + c.at..][..size], text[from + d.at..][..size])
  allowance = u8(@marker.allowance)
  var picked: u64 = 0, bit: u64 = 1, at: Size = 0
  while at + row_size <= size {
    var flipped = [u8(0); row_size], counts = [u8(0); row_size]
    for k in 0..row_size {
      flipped[k] = (at_a[at + k] ^ a.value)
        | (at_b[at + k] ^ b.value)
        | (at_c[at + k] ^ c.value)
        | (at_d[at + k] ^ d.value)
    }

    for k in 0..row_size { counts[k] = u8.wrap(flipped[k].count_ones()) }
    picked |= if masks.bitmask_x64(k => counts[k] <= allowance) != 0 { bit } else { 0 }
    bit <<%= 1
    at += row_size
  }

  picked
}

// Returns a bit for each of the row's starts, which is set if the marker occurs there.
simd fn match_row(marker: Marker, text: [u8], row_start: Size) -> u64 {
  allowance = u8(marker.allowance)
  var flips = [u8(0); row_size]
  for at, byte in marker.bytes {
    fixed = byte else continue
    found = text[row_start + at..][..row_size]

    // A count stops just past the allowance, so that it fits in a byte.
    for k in 0..row_size {
      flips[k] = min(flips[k] + u8.wrap((fixed ^ found[k]).count_ones()), allowance + 1)
    }

    if masks.bitmask_x64(k => flips[k] <= allowance) == 0 { return 0 }
  }

  masks.bitmask_x64(k => flips[k] <= allowance)
}
