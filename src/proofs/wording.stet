// Lemmas that show why taking the ends out of the census takes nothing else.
part of wording

// Whether none of the bytes can start an end or a line.
spec fn is_plain(text: [u8]) -> Bool {
  every byte in text { byte != '.' and byte != '\n' }
}

proof fn only_hex(number: Int) {
  claim every byte in in_hex(number) { byte is '0'..='9' | 'a'..='f' }

  if number >= 16 { only_hex(number / 16) }
}

proof fn open_text_is_plain(bytes: [u8?], open_bytes: [u8]) {
  text = open_text(bytes, open_bytes)
  claim is_plain(text)
  claim if bytes.count(byte => byte is none) == 0 { text.is_empty() } else { text.first() == '=' }

  if bytes.size > 0 { open_text_is_plain(bytes[..bytes.size - 1], open_bytes) }
}

proof fn keeps_name(earlier: [u8], text: [u8]) {
  require place_after(earlier) is :before_colon, not text.has(':')
  decreases text.size
  claim differ_by_ends(earlier + text, without_ends(earlier) + text)

  if text.size > 0 { keeps_name(earlier, text[..text.size - 1]) }
}

proof fn keeps_plain(earlier: [u8], text: [u8]) {
  require is_plain(text)
  require if place_after(earlier) is :in_end { text.first() is none | some(' ' | '=' | '~') }
  decreases text.size
  claim without_ends(earlier + text) == without_ends(earlier) + text
  claim if text.size > 0 { place_after(earlier + text) is not :in_end }
  claim if place_after(earlier) is not :before_colon {
    place_after(earlier + text) is not :before_colon
  }

  if text.size > 0 { keeps_plain(earlier, text[..text.size - 1]) }
}

proof fn keeps_line(earlier: [u8], line: [u8]) {
  require place_after(earlier) is :before_colon, is_plain(line)
  claim differ_by_ends(earlier + line + "\n", without_ends(earlier) + line + "\n")

  keeps_plain(earlier, line)
}

proof fn drops_end(earlier: [u8], end: [u8]) {
  require place_after(earlier) is :after_colon, end.first() == '.'
  require every byte in end { byte is '.' | 'x' | '0'..='9' | 'a'..='f' }
  decreases end.size
  claim without_ends(earlier + end) == without_ends(earlier)
    and place_after(earlier + end) is :in_end

  if end.size > 1 { drops_end(earlier, end[..end.size - 1]) }
}

proof fn occurrence_differs(
  earlier: [u8],
  geometry: Geometry,
  marker: Marker,
  start: Int,
  reading: Reading?,
) {
  (offset, end, rest) =
    (offset_text(start), end_text(geometry, marker, start), reading_text(marker, reading))

  require place_after(earlier) is not :before_colon

  claim without_ends(earlier + offset + end + rest) == without_ends(earlier) + offset + rest
  claim place_after(earlier + offset + end + rest) is not :before_colon

  only_hex(start)
  keeps_plain(earlier, offset)
  drops_end(earlier + offset, end)
  if reading is some(own) { open_text_is_plain(marker.bytes, own.open_bytes) }

  keeps_plain(earlier + offset + end, rest)
}

proof fn offsets_differ(earlier: [u8], context: Context, marker: Marker, own: [Sighting]) {
  text = earlier + offsets_text(ends_shown(context), marker, own)

  require place_after(earlier) is :after_colon
  decreases own.size

  claim without_ends(text)
    == without_ends(earlier) + offsets_text(ends_hidden(context), marker, own)
  claim place_after(text) is not :before_colon

  if own.last() is some(last) {
    others = own[..own.size - 1]
    offsets_differ(earlier, context, marker, others)
    so_far = earlier + offsets_text(ends_shown(context), marker, others)
    occurrence_differs(
      so_far,
      context.geometry,
      marker,
      last.raw_offset,
      context.readings.get(last),
    )
  }
}

proof fn line_differs(earlier: [u8], context: Context, marker: Marker, own: [Sighting]) {
  require place_after(earlier) is :before_colon, not marker.name.has(':')
  claim differ_by_ends(
    earlier + marker_line(ends_shown(context), marker, own),
    without_ends(earlier) + marker_line(ends_hidden(context), marker, own),
  )

  label = "  " + marker.name + " " + signed_decimal(own.size)
  keeps_name(earlier, label)
  offsets_differ(earlier + label + ":", context, marker, own)
}

proof fn lines_differ(earlier: [u8], context: Context, sightings: [Sighting], count: Int) {
  require place_after(earlier) is :before_colon,
    every marker in context.markers { not marker.name.has(':') }
  decreases count
  claim differ_by_ends(
    earlier + marker_lines(ends_shown(context), sightings, count),
    without_ends(earlier) + marker_lines(ends_hidden(context), sightings, count),
  )

  if context.markers.get(count - 1) is some(listed) {
    lines_differ(earlier, context, sightings, count - 1)
    so_far = earlier + marker_lines(ends_shown(context), sightings, count - 1)
    line_differs(so_far, context, listed, sightings_of(sightings, count - 1))
  }
}

proof fn keeps_totals(
  earlier: [u8],
  markers: [Marker],
  totals: [Size],
  damaged: [Size],
  count: Int,
) {
  lines = total_lines(markers, totals, damaged, count)

  require place_after(earlier) is :before_colon,
    every marker in markers { not marker.name.has(':') }

  claim differ_by_ends(earlier + lines, without_ends(earlier) + lines)

  keeps_name(earlier, lines)
}
