// Looks markers up by their anchors. A marker's anchor is four of its bytes in a row, chosen to be
// rare in a dump, so that the whole marker is compared only where those four occur.
part proofs/anchors

import ./geometry { Positive }
import ./rarity { commonness }
import ./rows { row_size }
import ./search { Hit, times_found }

// Four bytes in a row, with the first as the lowest.
pub type Gram = u32

pub const gram_size = 4
pub const row_reach = row_size + gram_size - 1  // The bytes that a row's grams are made of.

// These limit the work at one position of a dump. A marker that would go past them isn't added.
const max_marker_size = 256
const max_sharing = 4

// These are added to an anchor's `commonness`, in which a blank byte counts 4, and only affect the
// speed. Each marker that has the anchor already is one more to compare at every lookup. And if no
// byte follows the anchor, the sieve knows only three bytes of its next gram, so more grams pass.
const sharing_cost = 4
const at_end_cost = 3

// An odd number whose product with a gram has well mixed high bits.
const mixer: u32 = 0x9e37_79b1

type Link = u32  // A position in `entries` plus 1, or 0 for none.

type Entry {
  gram: Gram,
  next: Link,  // The next entry that has the same slot.
  marker: Size,
  bytes_at: Size,  // Where the marker is in `bytes`.
  size: u16,
  anchor_at: u8,
}

// Each anchor in a slot sets one bit of its `signs`, so nearly every lookup that would find nothing
// ends there. A table with many more slots would do that too, but wouldn't stay in the cache.
type Slot { signs: u32 = 0, first: Link = 0 }

// A marker that's in the table. `entry` is its position in `entries`.
pub spec data Anchored { bytes: List<u8>, anchor_at: Int, entry: Int }
  where 0 <= anchor_at and anchor_at + gram_size <= bytes.size

pub type Added = SpecMap<Size, Anchored>

pub type Anchors {
  slots: List<Slot>,
  entries: List<Entry> = [],
  bytes: List<u8> = [],
  pub readonly added: ProofOnly<Added> = proof_only(SpecMap()),  // The key is the marker.
}
  // There's one entry for each marker that was added, and it describes that marker.
  claim every marker, anchored in @added {
    @entries.get(anchored.entry) is some(entry) and entry.marker == marker
  }
  claim every i, entry in @entries {
    @added.get(entry.marker) is some(anchored)
      and anchored.entry == i
      and describes(entry, @bytes, anchored)
  }
  claim is_linked(@slots, @entries)

// The gram that starts at `at`, with 0 for any byte that's outside.
pub spec fn gram_at(bytes: [u8], at: Int) -> Gram {
  gram_of(
    bytes.get(at) else 0,
    bytes.get(at + 1) else 0,
    bytes.get(at + 2) else 0,
    bytes.get(at + 3) else 0,
  )
}

pub spec fn gram_of(a: u8, b: u8, c: u8, d: u8) -> Gram {
  u32(a) | (u32(b) << 8) | (u32(c) << 16) | (u32(d) << 24)
}

// Whether the marker was added, and is in the text at `start` with its anchor before `end`.
pub spec fn is_anchored_before(
  added: Added,
  text: [u8],
  start: Int,
  marker: Size,
  end: Int,
) -> Bool {
  added.get(marker) is some(anchored)
    and appears_at(text, anchored.bytes, start)
    and start + anchored.anchor_at < end
}

// Whether the hits are just the occurrences whose anchors start before `end`, once each.
pub spec fn is_found_to(added: Added, text: [u8], hits: [Hit], end: Int) -> Bool {
  opaque
  every start: Int {
    every marker: Size {
      times_found(hits, start, marker) == Int(is_anchored_before(added, text, start, marker, end))
    }
  }
}

// Whether an added marker is in the text with its anchor at `at`.
pub spec fn has_anchor_at(added: Added, text: [u8], at: Int) -> Bool {
  opaque
  any _, anchored in added { appears_at(text, anchored.bytes, at - anchored.anchor_at) }
}

pub spec fn has_no_anchor(added: Added, text: [u8], from: Int, to: Int) -> Bool {
  every at in from..to { not has_anchor_at(added, text, at) }
}

pub fn Anchors.new(marker_count: Size) -> Anchors {
  claim every marker: Size { not result.added.has(marker) }

  var anchors = Anchors { slots: List.filled(marker_count + 64, Slot {}) }
  anchors.entries.reserve(marker_count)
  anchors
}

pub fn Anchors.is_empty(self) -> Bool {
  claim if result {
    every marker: Size { not @added.has(marker) }
  }

  @entries.is_empty()
}

// Returns whether many of the markers had to share an anchor. They're then made of a few common
// parts, as phrases are, and a dump that's made of those too would have anchors almost everywhere.
//
// The limit is a quarter of the markers, and 16 more so that a short list never reaches it. It's
// meant to pass the lists that bench/make_load.py writes, but not 3,000 phrases of that dump's own
// words, which the automaton searches four times as fast.
pub fn Anchors.is_crowded(self) -> Bool {
  @entries.count(entry => @count_with(entry.gram) > 1) > 16 + @entries.size / 4
}

fn slot_of(gram: Gram, slot_count: Size) -> Int {
  claim slot_count == 0 or 0 <= result < slot_count

  Int((u64(gram *% mixer) << 32).mul_high(u64(slot_count)))
}

fn sign_of(gram: Gram) -> u32 { u32(1) << (((gram *% mixer) >> 11) & 31) }

// Returns where the marker's anchor starts, or none if it has to be searched for in another way.
pub fn Anchors.add(edit self, marker: Size, bytes: [u8]) -> Size? {
  proved require not @added.has(marker)
  claim if result is some(at) {
    @added.get(marker) is some(anchored) and anchored.bytes == bytes and anchored.anchor_at == at
  } else {
    not @added.has(marker)
  }

  claim every other: Size {
    other == marker or @added.get(other) == (old @added).get(other)
  }

  if not (gram_size <= bytes.size <= max_marker_size) { return none }

  var best: Size? = none, least_cost = Int.max_value()
  is_one_byte = bytes.all(byte => byte == bytes[0])
  for at in 0..=bytes.size - gram_size {
    // Erased and zeroed flash would match such an anchor everywhere, and the marker nowhere.
    candidate = bytes.load_le32(at)
    if candidate == candidate.rotate_left(8) and not is_one_byte { continue }

    sharing = @count_with(candidate)
    cost = commonness(bytes[at..at + gram_size])
      + sharing_cost * sharing
      + at_end_cost * Int(at + gram_size == bytes.size)
    if sharing < max_sharing and cost < least_cost { (best, least_cost) = (at, cost) }
  }

  anchor_at = try best
  link = try Link.of(@entries.size + 1)
  gram = bytes.load_le32(anchor_at)
  proof loads_gram(bytes, anchor_at)
  @added =
    proof_only(@added.with_entry(marker, Anchored { bytes, anchor_at, entry: @entries.size }))
  edit slot = @slots[slot_of(gram, @slots.size)]
  slot.signs |= sign_of(gram)
  @entries.push(Entry {
    gram,
    next: replace(edit slot.first, link),
    marker,
    bytes_at: @bytes.size,
    size: u16(bytes.size),
    anchor_at: u8(anchor_at),
  })

  @bytes.extend(bytes)
  anchor_at
}

// Returns how many markers have this anchor.
pub fn Anchors.count_with(self, gram: Gram) -> Int {
  claim if result == 0 {
    every _, anchored in @added { gram_at(anchored.bytes, anchored.anchor_at) != gram }
  }

  var count = 0, link = @slots[slot_of(gram, @slots.size)].first
  while link != 0 {
    invariant link <= @entries.size and count >= 0
    invariant link == 0
      or slot_of(@entries[link - 1].gram, @slots.size) == slot_of(gram, @slots.size)
    invariant count > 0 or every i in Int(link)..@entries.size { @entries[i].gram != gram }

    entry = @entries[link - 1]
    count += Int(entry.gram == gram)
    link = entry.next
  }

  count
}

// Adds a hit for each marker that's in the text with its anchor at `at`.
pub inline fn Anchors.find_at(self, text: [u8], at: Size, edit hits: List<Hit>) {
  proved require is_found_to(@added, text, hits, at)
  claim is_found_to(@added, text, hits, at + 1)

  gram = text.le32(at) else return
  prove every _, anchored in @added {
    if appears_at(text, anchored.bytes, at - anchored.anchor_at) {
      @entries[anchored.entry].gram == gram
    }
  }

  slot = @slots[slot_of(gram, @slots.size)]
  if (slot.signs & sign_of(gram)) == 0 { return }

  var link = slot.first
  while link != 0 {
    invariant link == 0
      or slot_of(@entries[link - 1].gram, @slots.size) == slot_of(gram, @slots.size)
    invariant is_found_to_link(@added, text, hits, at, link)

    entry = @entries[link - 1]
    prove every i in Int(entry.next)..link - 1 { @entries[i].gram != gram }
    start = at - entry.anchor_at
    if entry.gram == gram
        and text.slice(start, start + entry.size) is some(found)
        and found == @bytes[entry.bytes_at..entry.bytes_at + entry.size] {
      hits.push(Hit { data_offset: start, marker: entry.marker })
    }

    link = entry.next
  }
}
