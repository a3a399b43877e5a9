// The terms and lemmas that show why a probe finds just its marker's occurrences.
part of probe

spec fn FixedByte.is_of(self, bytes: [u8?]) -> Bool {
  bytes.get(@at) is some(some(own)) and own == @value
}

// The byte's flipped bits, or none of them if it isn't in the marker's first `count` bytes.
spec fn FixedByte.flipped(self, found: [u8], count: Int) -> u8 {
  if @at < min(count, found.size) { found[@at] ^ @value } else { 0 }
}

spec fn Probe.sampled(self, found: [u8], count: Int) -> [u8; sample_count] {
  [
    @samples[0].flipped(found, count),
    @samples[1].flipped(found, count),
    @samples[2].flipped(found, count),
    @samples[3].flipped(found, count),
  ]
}

spec fn merged_count(flipped: [u8; sample_count]) -> Int {
  (flipped[0] | flipped[1] | flipped[2] | flipped[3]).count_ones()
}

// Whether the samples have more flipped bits than the allowance, with the marker at `start`.
spec fn Probe.rules_out(self, text: [u8], start: Int) -> Bool {
  opaque
  start >= 0
    and start <= text.size
    and merged_count(@sampled(text[start..], @marker.bytes.size)) > @marker.allowance
}

proof fn merging_adds_no_bits(earlier: [u8; sample_count], later: [u8; sample_count], flipped: u8) {
  require every i in 0..sample_count { later[i] == earlier[i] or later[i] == flipped }
  claim merged_count(later) <= merged_count(earlier) + flipped.count_ones() by bits
}

proof fn samples_count_too_few(probe: Probe, found: [u8], count: Int) {
  bytes = probe.marker.bytes

  require 0 <= count <= bytes.size <= found.size
  decreases count

  claim merged_count(probe.sampled(found, count)) <= flips_in(bytes[..count], found)

  if count > 0 {
    samples_count_too_few(probe, found, count - 1)
    flipped = (bytes[count - 1] else found[count - 1]) ^ found[count - 1]
    merging_adds_no_bits(probe.sampled(found, count - 1), probe.sampled(found, count), flipped)
  }
}

proof fn is_safe_to_skip(probe: Probe, text: [u8], start: Int) {
  claim if probe.rules_out(text, start) { not probe.marker.occurs_at(text, start) }

  size = probe.marker.bytes.size
  if 0 <= start <= text.size - size {
    samples_count_too_few(probe, text[start..start + size], size)
  }
}

// The flipped bits in these of a marker's fixed bytes, if it's at `start`.
spec fn flips_at(fixed: [FixedByte], text: [u8], start: Int) -> Int {
  claim result >= 0

  last = fixed.last() else return 0
  flips_at(fixed[..fixed.size - 1], text, start)
    + if text.get(start + last.at) is some(found) { (last.value ^ found).count_ones() } else { 0 }
}

// Whether they have just the flipped bits that the whole marker has, wherever it's placed.
spec fn are_all_fixed(fixed: [FixedByte], bytes: [u8?]) -> Bool {
  every text: List<u8> {
    every start in 0..=text.size - bytes.size {
      flips_at(fixed, text, start) == flips_in(bytes, text[start..start + bytes.size])
    }
  }
}

proof fn flips_only_grow(probe: Probe, count: Int, text: [u8], start: Int) {
  bytes = probe.marker.bytes

  require 0 <= count <= probe.fixed.size, 0 <= start <= text.size - bytes.size
  decreases probe.fixed.size - count

  claim flips_at(probe.fixed[..count], text, start)
    <= flips_in(bytes, text[start..start + bytes.size])

  if count < probe.fixed.size { flips_only_grow(probe, count + 1, text, start) }
}
