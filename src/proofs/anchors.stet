// The terms and lemmas that show why a lookup finds just the markers that are there.
part of anchors

spec fn describes(entry: Entry, bytes: [u8], anchored: Anchored) -> Bool {
  entry.size == anchored.bytes.size
    and appears_at(bytes, anchored.bytes, entry.bytes_at)
    and entry.anchor_at == anchored.anchor_at
    and entry.gram == gram_at(anchored.bytes, anchored.anchor_at)
}

// Whether each slot has the signs of its entries, and its links lead through them all, newest
// first.
spec fn is_linked(slots: [Slot], entries: [Entry]) -> Bool {
  slots.size > 0
    and slots.size <= 1 << 56
    and (every s, slot in slots {
      leads_to_newest(slot.first, s, slots.size, entries, entries.size)
    })
    and every i, entry in entries {
      s = slot_of(entry.gram, slots.size)
      leads_to_newest(entry.next, s, slots.size, entries, i)
        and (slots[s].signs & sign_of(entry.gram)) != 0
    }
}

// Whether the link is to the last entry before `end` that has the slot `s`, or is 0 if none has.
spec fn leads_to_newest(
  link: Link,
  s: Int,
  slot_count: Positive,
  entries: [Entry],
  end: Int,
) -> Bool {
  link <= end <= entries.size
    and (link == 0 or slot_of(entries[link - 1].gram, slot_count) == s)
    and every i in Int(link)..end { slot_of(entries[i].gram, slot_count) != s }
}

// Like `is_found_to`, but the hits also have the anchors at `at` whose entries are past the link.
spec fn is_found_to_link(added: Added, text: [u8], hits: [Hit], at: Int, link: Link) -> Bool {
  every start: Int {
    every marker: Size {
      is_past_link = added.get(marker) is some(anchored) and anchored.entry >= link
      times_found(hits, start, marker) == Int(
        is_anchored_before(added, text, start, marker, if is_past_link { at + 1 } else { at })
      )
    }
  }
}

pub proof fn loads_gram(bytes: [u8], at: Int) {
  require 0 <= at, at + gram_size <= bytes.size
  claim bytes.load_le32(at) == gram_at(bytes, at)
}

// A search may skip positions that have no anchor.
pub proof fn can_skip(added: Added, text: [u8], hits: [Hit], from: Int, to: Int) {
  require from <= to, has_no_anchor(added, text, from, to)
  claim is_found_to(added, text, hits, from) == is_found_to(added, text, hits, to)

  prove every start: Int {
    every marker: Size {
      is_anchored_before(added, text, start, marker, from)
        == is_anchored_before(added, text, start, marker, to)
    }
  } by {
    if added.get(marker) is some(anchored) {
      prove if appears_at(text, anchored.bytes, start) {
        has_anchor_at(added, text, start + anchored.anchor_at)
      }
    }
  }
}
