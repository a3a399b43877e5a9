// Finds the markers that have open bytes or an allowance. Those needn't have four fixed bytes in a
// row, or any one byte that's sure to be intact, so neither the sieve nor the automaton can.
//
// Each marker is tried at a row of 64 starts at once. Four of its fixed bytes rule out nearly every
// row, and in the others all of its flipped bits are counted. So the time grows with the number of
// these markers, but hardly depends on their shapes.
part proofs/probe

import masks
import ./markers { Marker, flips_in }
import ./rarity { commonness }
import ./rows { group_rows, is_one_byte, row_size }
import ./search { Hit, times_found }

// Every marker is tried on one group of rows before the next, so that the group stays in the cache.
const group_size = group_rows * row_size

const sample_count = 4

// Samples that have one value all match in a run of that byte, so each earlier one makes a byte
// count as commoner by this much, which is half of a blank byte's `commonness`.
const same_value_cost = 2

// `at` is its position in the marker.
data FixedByte { at: Size, value: u8 }

pub type Probe {
  pub readonly marker: Marker,
  // The search goes through just these, so it takes no time over open bytes.
  fixed: List<FixedByte>,
  samples: [FixedByte; sample_count],  // The fixed bytes that rule rows out.
} where fixed.all(byte => byte.at < marker.bytes.size)
  claim are_all_fixed(@fixed, @marker.bytes)
  claim every sample in @samples { sample.is_of(@marker.bytes) }

// Each key is the marker's position in the list.
pub type Probes = Map<Size, Probe>

// Whether the marker has a probe, and is in the text at `start`.
spec fn is_probed_hit(probes: Probes, text: [u8], start: Int, marker: Size) -> Bool {
  probes.get(marker) is some(probe) and probe.marker.occurs_at(text, start)
}

// Samples the rarest bytes, with different values if it can. A short marker has some sampled twice.
pub fn Probe.new(marker: Marker) -> Probe {
  claim result.marker == marker

  var fixed = List<FixedByte>()
  for at, byte in marker.bytes {
    invariant every earlier in fixed { earlier.is_of(marker.bytes) }
    invariant are_all_fixed(fixed, marker.bytes[..at])

    if byte is some(value) { fixed.push(FixedByte { at, value }) }
  }

  var samples = [fixed[0]; sample_count]
  for i in 0..sample_count {
    samples[i] = fixed.min_by(byte => cost_of(byte, samples[..i])) else panic("one byte is fixed")
  }

  Probe { marker, fixed, samples }
}

// A byte that's been chosen already comes after all others. This only affects the speed.
fn cost_of(byte: FixedByte, chosen: [FixedByte]) -> (Bool, Int) {
  (
    chosen.has(byte),
    commonness([byte.value]) + same_value_cost * chosen.count(other => other.value == byte.value),
  )
}

// Adds a hit, at its position in the text, for each occurrence, in no particular order.
pub fn find_all(probes: Probes, text: [u8], edit hits: List<Hit>) {
  claim every start: Int {
    every marker: Size {
      times_found(hits, start, marker)
        == times_found(old hits, start, marker) + Int(is_probed_hit(probes, text, start, marker))
    }
  }

  if probes.is_empty() { return }

  var from: Size = 0
  while from < text.size {
    to = min(from + group_size, text.size)
    is_blank = text.slice(from, to + row_size) is some(rows) and is_one_byte(rows)
    for number, probe in probes {
      invariant every start: Int {
        every marker: Size {
          times_found(hits, start, marker)
            == times_found(old hits, start, marker) + Int(
              start < (if _rest.has(marker) { from } else { to })
                and is_probed_hit(probes, text, start, marker)
            )
        }
      }

      // In erased flash, every start in the group gives the answer that the first one does.
      size = probe.marker.bytes.size
      if is_blank and size <= row_size and not probe.is_at(text, from) { continue }

      probe.find_in_group(number, text, from, to, edit hits)
    }

    from = to
  }
}

// This counts the same bits as `Marker.flips`, but that goes through the open bytes too, and a
// marker may have thousands. That's fine for a hit, but too slow for trying one start after
// another.
fn Probe.is_at(self, text: [u8], start: Size) -> Bool {
  claim result == @marker.occurs_at(text, start)

  found = text.slice(start, start + @marker.bytes.size) else return false
  var flips = 0
  for i, byte in @fixed {
    invariant flips == flips_at(@fixed[..i], text, start) and flips <= @marker.allowance

    flips += (byte.value ^ found[byte.at]).count_ones()
    if flips > @marker.allowance { return false }
  }

  true
}

// Adds the occurrences that start in `from..to`.
fn Probe.find_in_group(self, number: Size, text: [u8], from: Size, to: Size, edit hits: List<Hit>) {
  require from <= to <= from + group_size
  claim every start: Int {
    every marker: Size {
      times_found(hits, start, marker)
        == times_found(old hits, start, marker)
          + Int(marker == number and from <= start < to and @marker.occurs_at(text, start))
    }
  }

  end = min(to, text.size - @marker.bytes.size + 1)
  if end <= from { return }

  row_count = (end - from) / row_size
  var rows = @pick_rows(text, from, row_count)
  prove every start in from..from + row_count * row_size {
    has_bit(rows, (start - from) / row_size) or not @marker.occurs_at(text, start)
  } by {
    is_safe_to_skip(self, text, start)
  }

  while rows != 0 {
    invariant every row in row_count..group_rows { not has_bit(rows, row) }
    invariant every start: Int {
      is_done =
        from <= start < from + row_count * row_size and not has_bit(rows, (start - from) / row_size)
      every marker: Size {
        times_found(hits, start, marker)
          == times_found(old hits, start, marker)
            + Int(marker == number and is_done and @marker.occurs_at(text, start))
      }
    }

    row_start = from + masks.first_set_bit(rows) * row_size
    add_hits(edit hits, number, row_start, @match_row(text, row_start))
    rows = masks.clear_first_set_bit(rows)
  }

  for at in from + row_count * row_size..end {
    invariant every start: Int {
      every marker: Size {
        times_found(hits, start, marker)
          == times_found(old hits, start, marker)
            + Int(marker == number and from <= start < at and @marker.occurs_at(text, start))
      }
    }

    if @is_at(text, at) { hits.push(Hit { data_offset: at, marker: number }) }
  }
}

// Adds a hit for each of the row's starts whose bit is set.
fn add_hits(edit hits: List<Hit>, number: Size, row_start: Size, starts: u64) {
  claim every start: Int {
    every marker: Size {
      times_found(hits, start, marker)
        == times_found(old hits, start, marker)
          + Int(marker == number and has_bit(starts, start - row_start))
    }
  }

  var left = starts
  while left != 0 {
    invariant every k in 0..row_size {
      if has_bit(left, k) { has_bit(starts, k) }
    }

    invariant every start: Int {
      is_done = has_bit(starts, start - row_start) and not has_bit(left, start - row_start)
      every marker: Size {
        times_found(hits, start, marker)
          == times_found(old hits, start, marker) + Int(marker == number and is_done)
      }
    }

    hits.push(Hit { data_offset: row_start + masks.first_set_bit(left), marker: number })
    left = masks.clear_first_set_bit(left)
  }
}

// Returns a bit for each row, which is set if the marker may start in it. The samples' flipped bits
// are merged into one byte, so that one count does for all four. That can only count too few.
simd fn Probe.pick_rows(self, text: [u8], from: Size, row_count: Size) -> u64 {
  require row_count <= group_rows
  claim every row in row_count..group_rows { not has_bit(result, row) }
  claim every start in from..from + row_count * row_size {
    has_bit(result, (start - from) / row_size) or @rules_out(text, start)
  }

  size = row_count * row_size
  (a, b, c, d) = (@samples[0], @samples[1], @samples[2], @samples[3])
  (at_a, at_b) = (text[from + a.at..][..size], text[from + b.at..][..size])
  (at_c, at_d) = (text[from + c.at..][..size], text[from + d.at..][..size])
  allowance = u8(@marker.allowance)
  var picked: u64 = 0, bit: u64 = 1, at: Size = 0
  while at + row_size <= size {
    invariant at % row_size == 0 and at <= size
    invariant at >= group_size or bit == 1 << (at / row_size)
    invariant every start in from..from + at {
      has_bit(picked, (start - from) / row_size) or @rules_out(text, start)
    }

    var flipped = [u8(0); row_size], counts = [u8(0); row_size]
    for k in 0..row_size {
      flipped[k] = (at_a[at + k] ^ a.value)
        | (at_b[at + k] ^ b.value)
        | (at_c[at + k] ^ c.value)
        | (at_d[at + k] ^ d.value)
    }

    for k in 0..row_size { counts[k] = u8.wrap(flipped[k].count_ones()) }
    prove every start in from + at..from + at + row_size {
      @rules_out(text, start) == (counts[start - from - at] > allowance)
    }

    picked |= if masks.bitmask_x64(k => counts[k] <= allowance) != 0 { bit } else { 0 }
    bit <<%= 1
    at += row_size
  }

  picked
}

// Returns a bit for each of the row's starts, which is set if the marker occurs there.
simd fn Probe.match_row(self, text: [u8], row_start: Size) -> u64 {
  require row_start + row_size - 1 + @marker.bytes.size <= text.size
  claim every k in 0..row_size { has_bit(result, k) == @marker.occurs_at(text, row_start + k) }

  allowance = u8(@marker.allowance)
  var flips = [u8(0); row_size]
  for i, byte in @fixed {
    invariant every k in 0..row_size {
      flips[k] == min(flips_at(@fixed[..i], text, row_start + k), @marker.allowance + 1)
    }

    prove every k in 0..row_size {
      flips_at(@fixed[..i + 1], text, row_start + k)
        == flips_at(@fixed[..i], text, row_start + k)
          + (byte.value ^ text[row_start + byte.at + k]).count_ones()
    }

    found = text[row_start + byte.at..][..row_size]

    // A count stops just past the allowance, so that it fits in a byte.
    for k in 0..row_size {
      flips[k] = min(flips[k] + u8.wrap((byte.value ^ found[k]).count_ones()), allowance + 1)
    }

    // It's hard for the processor to guess when to give up, so trying after each byte is slower.
    if i % 4 == 3 and masks.bitmask_x64(k => flips[k] <= allowance) == 0 {
      prove every k in 0..row_size { not @marker.occurs_at(text, row_start + k) } by {
        flips_only_grow(self, i + 1, text, row_start + k)
      }

      return 0
    }
  }

  prove every k in 0..row_size {
    @marker.occurs_at(text, row_start + k) == (flips[k] <= allowance)
  }

  masks.bitmask_x64(k => flips[k] <= allowance)
}
