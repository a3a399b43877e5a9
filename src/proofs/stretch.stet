// Lemmas that show why a stretch's hits are those of its data.
part of stretch

// With a full lookahead, no byte that comes later can complete a marker in the part that's
// searched.
proof fn more_data_keeps_hits(
  finder: Finder,
  hits: [Hit],
  data: [u8],
  more: [u8],
  from: Int,
  to: Int,
) {
  require to == 0 or to + finder.lookahead <= data.size
  require are_all_hits(hits, finder.markers, data, from, to)
  claim are_all_hits(hits, finder.markers, data + more, from, to)
}

// `later` counts its offsets from `joint`, and `all` has the hits of both lists.
proof fn hits_join(
  markers: [Marker],
  data: [u8],
  earlier: [Hit],
  later: [Hit],
  all: [Hit],
  from: Size,
  joint: Size,
  count: Size,
) {
  require from <= joint <= data.size
  require every start: Int {
    every marker: Size {
      times_found(all, start, marker)
        == times_found(earlier, start, marker) + times_found(later, start - joint, marker)
    }
  }

  claim if are_all_hits(earlier, markers, data, from, joint)
      and are_all_hits(later, markers, data[joint..], 0, count) {
    are_all_hits(all, markers, data, from, joint + count)
  }
}

proof fn whole_pages(geometry: Geometry, pages: [u8]) {
  page_size = geometry.data_size + geometry.spare_size
  count = pages.size / page_size

  require pages.size > 0, pages.size % page_size == 0

  claim count > 0
    and pages.size == count * page_size
    and (pages.size - page_size) / page_size == count - 1
  claim data_in(geometry, 0, pages).size == count * geometry.data_size

  size_by_page(geometry, 0, pages, count, 0)
}

// These columns of a page have the same bytes in the dump and in its data.
proof fn data_of_page(geometry: Geometry, pages: [u8], page: Int, from: Int, to: Int) {
  page_size = geometry.data_size + geometry.spare_size
  (raw_start, data_start) = (page * page_size, page * geometry.data_size)
  data = data_in(geometry, 0, pages)

  require pages.size % page_size == 0, 0 <= page < pages.size / page_size
  require 0 <= from <= to <= geometry.data_size

  claim raw_start + page_size <= pages.size and data_start + geometry.data_size <= data.size
  claim data[data_start + from..data_start + to] == pages[raw_start + from..raw_start + to]

  whole_pages(geometry, pages)
  prove every k in 0..to - from {
    data.get(data_start + from + k) == pages.get(raw_start + from + k)
  } by {
    data_by_page(geometry, 0, pages, page, from + k)
  }
}

// Where the byte with this data offset is in the text that `keep_columns` describes, or -1 if it's
// in another column.
spec fn text_offset(start: Int, stride: Int, first: Int, width: Int, data_size: Int) -> Int {
  opaque
  if start < 0 or data_size <= 0 or not (first <= start % data_size < first + width) { return -1 }
  start / data_size * stride + start % data_size - first
}

spec fn are_moved(
  hits: [Hit],
  found: [Hit],
  stride: Int,
  first: Int,
  width: Int,
  data_size: Int,
) -> Bool {
  every start: Int {
    every marker: Size {
      times_found(hits, start, marker)
        == times_found(found, text_offset(start, stride, first, width, data_size), marker)
    }
  }
}

// Whether `joints` has the data on both sides of each of the first `count` joints between pages.
spec fn are_joints(joints: [u8], data: [u8], data_size: Int, lookahead: Int, count: Int) -> Bool {
  opaque
  joints.size == count * 2 * lookahead and every page in 0..count {
    is_joint(joints, data, page * 2 * lookahead, (page + 1) * data_size - lookahead, 2 * lookahead)
  }
}

spec fn is_joint(joints: [u8], data: [u8], at: Int, from: Int, size: Int) -> Bool {
  0 <= at <= at + size <= joints.size
    and 0 <= from
    and from + size <= data.size
    and joints[at..at + size] == data[from..from + size]
}

// Whether any marker that starts at this data offset would end in the same page.
spec fn is_inside(start: Int, geometry: Geometry, lookahead: Int, pages: [u8]) -> Bool {
  opaque
  start >= 0
    and start / geometry.data_size < pages.size / (geometry.data_size + geometry.spare_size)
    and start % geometry.data_size < geometry.data_size - lookahead
}

// Whether one could run into the next page instead, and there is one.
spec fn is_at_joint(start: Int, geometry: Geometry, lookahead: Int, pages: [u8]) -> Bool {
  opaque
  start >= 0
    and start / geometry.data_size < pages.size / (geometry.data_size + geometry.spare_size) - 1
    and start % geometry.data_size >= geometry.data_size - lookahead
}

// `are_all_hits` also holds of a start that's too large for an Int.
proof fn times_at(hits: [Hit], markers: [Marker], text: [u8], start: Int, marker: Size) {
  require text.size <= 1 << 56, are_all_hits(hits, markers, text, 0, text.size)
  claim times_found(hits, start, marker) == Int(occurs(markers, text, start, marker))
}

proof fn inside_pages(geometry: Geometry, finder: Finder, pages: [u8], found: [Hit], kept: [Hit]) {
  (data_size, page_size) = (geometry.data_size, geometry.data_size + geometry.spare_size)
  width = data_size - finder.lookahead
  data = data_in(geometry, 0, pages)

  require width > 0, 0 < pages.size <= 1 << 56, pages.size % page_size == 0
  require are_moved(kept, found, page_size, 0, width, data_size)
  require are_all_hits(found, finder.markers, pages, 0, pages.size)

  claim every start: Int {
    every marker: Size {
      times_found(kept, start, marker) == Int(
        is_inside(start, geometry, finder.lookahead, pages)
          and occurs(finder.markers, data, start, marker)
      )
    }
  } by {
    at = text_offset(start, page_size, 0, width, data_size)
    times_at(found, finder.markers, pages, at, marker)
    if is_inside(start, geometry, finder.lookahead, pages) {
      data_of_page(
        geometry,
        pages,
        start / data_size,
        start % data_size,
        start % data_size + finder.lookahead + 1,
      )
    }
  }
}

proof fn across_joints(
  geometry: Geometry,
  finder: Finder,
  pages: [u8],
  joints: [u8],
  found: [Hit],
  kept: [Hit],
) {
  (data_size, lookahead) = (geometry.data_size, finder.lookahead)
  count = pages.size / (geometry.data_size + geometry.spare_size) - 1
  data = data_in(geometry, 0, pages)

  require 0 < lookahead < data_size, joints.size <= 1 << 56
  require are_joints(joints, data, data_size, lookahead, count)
  require are_moved(kept, found, 2 * lookahead, data_size - lookahead, lookahead, data_size)
  require are_all_hits(found, finder.markers, joints, 0, joints.size)

  claim every start: Int {
    every marker: Size {
      times_found(kept, start, marker) == Int(
        is_at_joint(start, geometry, lookahead, pages)
          and occurs(finder.markers, data, start, marker)
      )
    }
  } by {
    // As inside a page, a start was kept just if it was found at its place in the searched text.
    at = text_offset(start, 2 * lookahead, data_size - lookahead, lookahead, data_size)
    times_at(found, finder.markers, joints, at, marker)
    if is_at_joint(start, geometry, lookahead, pages) {
      page = start / data_size
      prove is_joint(
        joints,
        data,
        page * 2 * lookahead,
        (page + 1) * data_size - lookahead,
        2 * lookahead,
      )
    }
  }
}

// A reading stays right in a longer text, if its hit moves with it.
proof fn readings_move(
  finder: Finder,
  readings: [Reading?],
  hits: [Hit],
  text: [u8],
  moved: [Hit],
  data: [u8],
  distance: Int,
) {
  require 0 <= distance <= data.size - text.size, data[distance..distance + text.size] == text
  require is_shifted(moved, hits, distance)
  claim if finder.are_readings(readings, hits, text) { finder.are_readings(readings, moved, data) }
}

spec fn is_shifted(moved: [Hit], hits: [Hit], distance: Int) -> Bool {
  moved.size == hits.size and every i, hit in hits {
    moved[i].marker == hit.marker and moved[i].data_offset == hit.data_offset + distance
  }
}
