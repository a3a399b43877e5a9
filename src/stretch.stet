// A stretch of the dump, searched as far as it can be without the bytes around it. Cores search
// stretches separately, and appending one to another finds the markers that lie across the joint.
// So no byte of the dump has to be read twice.
import ./geometry { Geometry, strip_spare }
import ./search { Batch, Finder, Hit }

// Data offsets here count from the stretch's start.
pub type Stretch {
  searched: Size = 0,  // Every marker that starts before this has been found.
  hits: List<Hit> = [],  // Those markers, in order, unless they've been taken.
  head: List<u8> = [],  // If any were searched, the first bytes, for the stretch before this one.
  pending: List<u8> = [],  // The data from `searched` on.
}

// Returns whether it has kept all the bytes that a marker could share with a neighboring stretch.
pub fn Stretch.has_margins(self, finder: Finder) -> Bool {
  @searched == 0 or (@head.size == finder.lookahead and @pending.size >= finder.lookahead)
}

pub fn Stretch.new() -> Stretch { Stretch {} }

// Searches a piece of the dump, which starts at `raw_offset`.
pub fn Stretch.of(geometry: Geometry, finder: Finder, raw_offset: Size, piece: [u8]) -> Stretch {
  claim result.has_margins(finder) and result.pending.size <= 2 * finder.lookahead

  page_size = geometry.page_size()
  is_whole_pages = raw_offset % page_size == 0 and piece.size % page_size == 0 and piece.size > 0
  if is_whole_pages and has_large_pages(geometry, finder) {
    return Stretch.of_pages(geometry, finder, piece)
  }

  var stretch = Stretch {}
  stretch.pending.reserve(piece.size)
  strip_spare(geometry, raw_offset, piece, edit stretch.pending)
  stretch.search_if_worthwhile(finder)
  stretch.pending = copy stretch.pending[..]  // This frees the room that the whole piece took.
  stretch
}

// Returns roughly how many bytes its lists take.
pub fn Stretch.memory_size(self) -> Size { 16 * @hits.size + @head.size + @pending.size }

// Returns whether searching the spare bytes and the pages' joints is less work than moving the
// data.
fn has_large_pages(geometry: Geometry, finder: Finder) -> Bool {
  geometry.data_size >= 8 * (geometry.spare_size + 2 * finder.lookahead)
}

// Searches whole pages where they lie, spare bytes and all, and keeps the hits that start too early
// in a page to reach its spare area. The others are found in a copy of the bytes around each joint.
fn Stretch.of_pages(geometry: Geometry, finder: Finder, pages: [u8]) -> Stretch {
  require geometry.data_size > finder.lookahead
  require pages.size > 0, pages.size % geometry.page_size() == 0
  claim result.head.size == finder.lookahead and result.pending.size == finder.lookahead

  (data_size, page_size, lookahead) = (geometry.data_size, geometry.page_size(), finder.lookahead)
  tail_start = data_size - lookahead
  last_page = pages.size - page_size
  var joints = List<u8>()
  joints.reserve(last_page / page_size * 2 * lookahead)
  for page in 0..last_page by page_size {
    joints.extend(pages[page + tail_start..page + data_size])
    joints.extend(pages[page + page_size..page + page_size + lookahead])
  }

  var hits = finder.find_all(pages), kept: Size = 0
  for i in 0..hits.size {
    (page, column) = (hits[i].data_offset / page_size, hits[i].data_offset % page_size)
    if column < tail_start {
      hits[kept] = Hit { ..hits[i], data_offset: page * data_size + column }
      kept += 1
    }
  }

  hits.truncate(kept)
  for hit in finder.find_all(joints) {
    (page, at) = (hit.data_offset / (2 * lookahead), hit.data_offset % (2 * lookahead))
    if at < lookahead {
      hits.push(Hit { ..hit, data_offset: page * data_size + tail_start + at })
    }
  }

  hits.sort()
  Stretch {
    searched: last_page / page_size * data_size + tail_start,
    hits,
    head: pages[..lookahead],
    pending: pages[last_page + tail_start..last_page + data_size],
  }
}

// Adds the stretch that comes right after this one.
pub fn Stretch.append(edit self, finder: Finder, take next: Stretch) {
  // Proofs don't follow a stretch from one core to another, so this is tested again here.
  require next.has_margins(finder)

  claim if old @has_margins(finder) { @has_margins(finder) }

  // The data that's kept doesn't pile up, however long the dump is.
  claim @pending.size <= max(2 * finder.lookahead, next.pending.size)

  if next.searched == 0 {
    @pending.extend(next.pending)
    @search_if_worthwhile(finder)
    return
  }

  own_size = @pending.size
  @pending.extend(next.head)
  @search(finder, own_size)
  for edit hit in next.hits { hit.data_offset += @searched }
  @hits.append(take next.hits)
  @searched += next.searched
  @pending = take next.pending
}

// Searches all that's left. Call it once the dump has ended.
pub fn Stretch.finish(edit self, finder: Finder) {
  claim @pending.is_empty()

  @search(finder, @pending.size, is_at_end: true)
}

// Removes and returns the hits that have been found so far.
pub fn Stretch.take_batch(edit self) -> Batch {
  Batch { hits: replace(edit @hits, []), end: @searched }
}

// The last bytes have to wait, since a marker that starts there may end in the next piece. They're
// gone through again then, so this waits until they're less than half of the work.
fn Stretch.search_if_worthwhile(edit self, finder: Finder) {
  if @pending.size > 2 * finder.lookahead { @search(finder, @pending.size - finder.lookahead) }
}

// Finds the markers that start in the first `count` pending bytes, and drops those bytes.
fn Stretch.search(edit self, finder: Finder, count: Size, is_at_end: Bool = false) {
  require count <= @pending.size

  // Unless the dump has ended, there's room after those bytes for the longest marker.
  proved require is_at_end or count + finder.lookahead <= @pending.size

  // The next search starts just where this one ends.
  claim @searched == old @searched + count and @pending == (old @pending)[count..]

  if @searched == 0 { @head = @pending.first_items(finder.lookahead) }
  for hit in finder.search(@pending, count) {
    @hits.push(Hit { ..hit, data_offset: @searched + hit.data_offset })
  }

  @pending.remove_range(0, count)
  @searched += count
}
