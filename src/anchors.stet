// Looks markers up by their anchors. A marker's anchor is four of its bytes in a row, chosen to be
// rare in a dump, so that the whole marker is compared only where those four occur.
import ./search { Hit }

// Four bytes in a row, with the first as the lowest.
pub type Gram = u32

pub const gram_size = 4

// These limit the work at one position of a dump. A marker that would go past them isn't added.
const max_marker_size = 256
const max_sharing = 4

// An odd number whose product with a gram has well mixed high bits.
const mixer: u32 = 0x9e37_79b1

type Link = u32  // A position in `entries` plus 1, or 0 for none.

type Entry {
  gram: Gram,
  next: Link,  // The next entry that has the same slot.
  marker: Size,
  bytes_at: Size,  // Where the marker is in `bytes`.
  size: u16,
  anchor_at: u8,
}

// Each anchor in a slot sets one bit of its `signs`, so nearly every lookup that would find nothing
// ends there. A table with many more slots would do that too, but wouldn't stay in the cache.
type Slot { signs: u32 = 0, first: Link = 0 }

pub type Anchors { slots: List<Slot>, entries: List<Entry> = [], bytes: List<u8> = [] }

pub fn Anchors.new(marker_count: Size) -> Anchors {
  var anchors = Anchors { slots: List.filled(marker_count + 64, Slot {}) }
  anchors.entries.reserve(marker_count)
  anchors
}

pub fn Anchors.is_empty(self) -> Bool { @entries.is_empty() }

// Returns whether many of the markers had to share an anchor. They're then made of a few common
// parts, as phrases are, and a dump that's made of those too would have anchors almost everywhere.
pub fn Anchors.is_crowded(self) -> Bool {
  @entries.count(entry => @count_with(entry.gram) > 1) > 16 + @entries.size / 4
}

fn Anchors.slot_of(self, gram: Gram) -> Int {
  Int((u64(gram *% mixer) << 32).mul_high(u64(@slots.size)))
}

fn sign_of(gram: Gram) -> u32 { u32(1) << (((gram *% mixer) >> 11) & 31) }

// Returns where the marker's anchor starts, or none if it has to be searched for in another way.
pub fn Anchors.add(edit self, marker: Size, bytes: [u8]) -> Size? {
  if not (gram_size <= bytes.size <= max_marker_size) { return none }

  var best: Size? = none, least_cost = Int.max_value()
  is_one_byte = bytes.all(byte => byte == bytes[0])
  for at in 0..=bytes.size - gram_size {
    // Erased and zeroed flash would match such an anchor everywhere, and the marker nowhere.
    candidate = bytes.load_le32(at)
    if candidate == candidate.rotate_left(8) and not is_one_byte { continue }

    sharing = @count_with(candidate)
    cost =
      commonness(bytes[at..at + gram_size]) + 4 * sharing + 3 * Int(at + gram_size == bytes.size)
    if sharing < max_sharing and cost < least_cost { (best, least_cost) = (at, cost) }
  }

  anchor_at = try best
  link = try Link.of(@entries.size + 1)
  gram = bytes.load_le32(anchor_at)
  edit slot = @slots[@slot_of(gram)]
  slot.signs |= sign_of(gram)
  @entries.push(Entry {
    gram,
    next: replace(edit slot.first, link),
    marker,
    bytes_at: @bytes.size,
    size: u16(bytes.size),
    anchor_at: u8(anchor_at),
  })

  @bytes.extend(bytes)
  anchor_at
}

// A guess at how often these bytes occur in a dump. It only affects the speed.
fn commonness(bytes: [u8]) -> Int {
  bytes.sum(byte => match byte {
    0 | 0xff => 4
    ' ' | 'a'..='z' => 2
    '!'..='`' => 1
    else => 0
  })
}

// Returns how many markers have this anchor.
pub fn Anchors.count_with(self, gram: Gram) -> Int {
  var count = 0, link = @slots[@slot_of(gram)].first
  while link != 0 {
    entry = @entries[link - 1]
    count += Int(entry.gram == gram)
    link = entry.next
  }

  count
}

// Adds a hit for each marker that's in the text with its anchor at `at`.
pub inline fn Anchors.find_at(self, text: [u8], at: Size, edit hits: List<Hit>) {
  gram = text.le32(at) else return
  slot = @slots[@slot_of(gram)]
  if (slot.signs & sign_of(gram)) == 0 { return }

  var link = slot.first
  while link != 0 {
    entry = @entries[link - 1]
    start = at - entry.anchor_at
    if entry.gram == gram
        and text.slice(start, start + entry.size) is some(found)
        and found == @bytes[entry.bytes_at..entry.bytes_at + entry.size] {
      hits.push(Hit { data_offset: start, marker: entry.marker })
    }

    link = entry.next
  }
}
