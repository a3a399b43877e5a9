// Lemmas that show why a stretch's hits are those of its data.
part of stretch

// With a full lookahead, no byte that comes later can complete a marker in the part that's
// searched.
proof fn more_data_keeps_hits(
  finder: Finder,
  hits: [Hit],
  data: [u8],
  more: [u8],
  from: Int,
  to: Int,
) {
  require to == 0 or to + finder.lookahead <= data.size
  require are_all_hits(hits, finder.markers, data, from, to)
  claim are_all_hits(hits, finder.markers, data + more, from, to)

  prove every start in 0..to {
    every marker in finder.markers {
      appears_at(data + more, marker.bytes, start) == appears_at(data, marker.bytes, start)
    }
  }
}

// `later` counts its offsets from `joint`, and `all` has the hits of both lists.
proof fn hits_join(
  markers: [Marker],
  data: [u8],
  earlier: [Hit],
  later: [Hit],
  all: [Hit],
  from: Size,
  joint: Size,
  count: Size,
) {
  require from <= joint <= data.size
  require every start: Int {
    every marker: Size {
      times_found(all, start, marker)
        == times_found(earlier, start, marker) + times_found(later, start - joint, marker)
    }
  }

  claim if are_all_hits(earlier, markers, data, from, joint)
      and are_all_hits(later, markers, data[joint..], 0, count) {
    are_all_hits(all, markers, data, from, joint + count)
  }

  prove every start in joint..joint + count {
    every marker in markers {
      appears_at(data, marker.bytes, start)
        == appears_at(data[joint..], marker.bytes, start - joint)
    }
  }

  prove every start: Int {
    every marker: Size {
      start >= joint or times_found(later, start - joint, marker) == 0
    }
  }
}

proof fn whole_pages(geometry: Geometry, pages: [u8]) {
  page_size = geometry.data_size + geometry.spare_size
  count = pages.size / page_size

  require pages.size > 0, pages.size % page_size == 0

  claim count > 0
    and pages.size == count * page_size
    and (pages.size - page_size) / page_size == count - 1
  claim data_in(geometry, 0, pages).size == count * geometry.data_size

  splits(count - 1, page_size, 0)
  size_by_page(geometry, 0, pages, count, 0)
}

// These columns of a page have the same bytes in the dump and in its data.
proof fn data_of_page(geometry: Geometry, pages: [u8], page: Int, from: Int, to: Int) {
  page_size = geometry.data_size + geometry.spare_size
  (raw_start, data_start) = (page * page_size, page * geometry.data_size)
  data = data_in(geometry, 0, pages)

  require pages.size % page_size == 0, 0 <= page < pages.size / page_size
  require 0 <= from <= to <= geometry.data_size

  claim raw_start + page_size <= pages.size and data_start + geometry.data_size <= data.size
  claim data[data_start + from..data_start + to] == pages[raw_start + from..raw_start + to]

  whole_pages(geometry, pages)
  prove every k in 0..to - from {
    data.get(data_start + from + k) == pages.get(raw_start + from + k)
  } by {
    data_by_page(geometry, 0, pages, page, from + k)
  }
}
