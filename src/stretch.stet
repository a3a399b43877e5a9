// A stretch of the dump, searched as far as it can be without the bytes around it. Cores search
// stretches separately, and appending one to another finds the markers that lie across the joint.
// So no byte of the dump has to be read twice.
part proofs/stretch

import ./geometry { Geometry, data_by_page, data_in, size_by_page, starts_any_page, strip_spare }
import ./markers { Marker }
import ./readings { Reading }
import ./search { Batch, Finder, Hit, are_all_hits, occurs, times_found }

// The bytes that each item takes in a stretch's lists.
pub const hit_size = 16  // Two numbers.
const reading_size = 32  // A number and a list, whose open bytes are counted apart.

// Data offsets here count from the stretch's start.
pub type Stretch {
  pub readonly searched: Size = 0,  // Every marker that starts before this has been found.
  hits: List<Hit> = [],  // Those markers, in order, unless they've been taken.
  readings: List<Reading?> = [],  // What the data has at those hits.
  open_size: Size = 0,  // How many open bytes those have.
  head: List<u8> = [],  // If any were searched, the first bytes, for the stretch before this one.
  pending: List<u8> = [],  // The data from `searched` on.
  pub readonly data: ProofOnly<List<u8>> = proof_only([]),  // All of its data.
  pub readonly taken: ProofOnly<Size> = proof_only(0),  // The hits before this have been taken.
}
  claim @taken <= @searched <= @data.size and @pending == @data[@searched..]
  claim @head.is_prefix_of(@data)

// This leaves out the proof-only fields, which a test can't compare.
pub Stretch is Equal {
  fn equals(self, other: Stretch) -> Bool {
    @searched == other.searched
      and @hits == other.hits
      and @readings == other.readings
      and @head == other.head
      and @pending == other.pending
  }
}

// Whether its hits are just the occurrences in the part that's been searched and not taken, and
// their readings are those of its data.
pub spec fn Stretch.has_all_hits(self, finder: Finder) -> Bool {
  are_all_hits(@hits, finder.markers, @data, @taken, @searched)
    and finder.are_readings(@readings, @hits, @data)
}

// Whether it's right so far, and can be joined to another.
pub spec fn Stretch.is_right(self, finder: Finder) -> Bool {
  finder.automaton_is_right() and @has_margins(finder) and @has_all_hits(finder)
}

// Returns whether it has kept all the bytes that a marker could share with a neighboring stretch.
pub fn Stretch.has_margins(self, finder: Finder) -> Bool {
  @searched == 0 or (@head.size == finder.lookahead and @pending.size >= finder.lookahead)
}

pub fn Stretch.new() -> Stretch { Stretch {} }

pub fn Stretch.is_empty(self) -> Bool {
  claim result == @data.is_empty()

  @searched == 0 and @pending.is_empty()
}

// Searches a piece of the dump, which starts at `raw_offset`.
pub fn Stretch.of(geometry: Geometry, finder: Finder, raw_offset: Size, piece: [u8]) -> Stretch {
  claim result.has_margins(finder) and result.pending.size <= 2 * finder.lookahead
  claim result.data == data_in(geometry, raw_offset, piece) and result.taken == 0
  claim if finder.automaton_is_right() { result.is_right(finder) }

  page_size = geometry.page_size()
  is_whole_pages = raw_offset % page_size == 0 and piece.size % page_size == 0 and piece.size > 0

  // Readings are only ever taken from stripped data.
  if is_whole_pages and finder.is_exact() and has_large_pages(geometry, finder) {
    proof starts_any_page(geometry, raw_offset, piece)
    return Stretch.of_pages(geometry, finder, piece)
  }

  var stretch = Stretch {}
  stretch.pending.reserve(piece.size)
  strip_spare(geometry, raw_offset, piece, edit stretch.pending)
  stretch.data = proof_only(stretch.pending)
  stretch.search_if_worthwhile(finder)
  stretch.pending = copy stretch.pending[..]  // This frees the room that the whole piece took.
  stretch
}

// Returns roughly how many bytes its lists take.
pub fn Stretch.memory_size(self) -> Int {
  hit_size * @hits.size + reading_size * @readings.size + @open_size + @head.size + @pending.size
}

// Returns whether searching the spare bytes and the pages' joints is less work than moving the
// data.
fn has_large_pages(geometry: Geometry, finder: Finder) -> Bool {
  geometry.data_size >= 8 * (geometry.spare_size + 2 * finder.lookahead)
}

// Searches whole pages where they lie, spare bytes and all, and keeps the hits that start too early
// in a page to reach its spare area. The others are found in a copy of the bytes around each joint.
fn Stretch.of_pages(geometry: Geometry, finder: Finder, pages: [u8]) -> Stretch {
  require finder.is_exact(), geometry.data_size > finder.lookahead
  require pages.size > 0, pages.size % geometry.page_size() == 0
  claim result.head.size == finder.lookahead and result.pending.size == finder.lookahead
  claim result.data == data_in(geometry, 0, pages) and result.taken == 0
  claim if finder.automaton_is_right() { result.has_all_hits(finder) }

  (data_size, page_size, lookahead) = (geometry.data_size, geometry.page_size(), finder.lookahead)
  tail_start = data_size - lookahead
  last_page = pages.size - page_size
  var hits = finder.find_all(pages)
  spec in_pages = hits
  keep_columns(edit hits, page_size, 0, tail_start, data_size)
  proof if finder.automaton_is_right() { inside_pages(geometry, finder, pages, in_pages, hits) }
  if lookahead > 0 {
    joints = copy_joints(geometry, lookahead, pages)
    var at_joints = finder.find_all(joints)
    spec in_joints = at_joints
    keep_columns(edit at_joints, 2 * lookahead, tail_start, lookahead, data_size)
    proof if finder.automaton_is_right() {
      across_joints(geometry, finder, pages, joints, in_joints, at_joints)
    }

    hits.append(at_joints)
  }

  hits.sort()
  proof whole_pages(geometry, pages)
  spec searched = last_page / page_size * data_size + tail_start
  prove every start: Int {
    (0 <= start < searched)
        == (is_inside(start, geometry, lookahead, pages)
          or is_at_joint(start, geometry, lookahead, pages))
      and not (is_inside(start, geometry, lookahead, pages)
        and is_at_joint(start, geometry, lookahead, pages))
  }

  proof data_of_page(geometry, pages, 0, 0, lookahead)
  proof data_of_page(geometry, pages, last_page / page_size, tail_start, data_size)
  Stretch {
    searched: last_page / page_size * data_size + tail_start,
    hits,
    head: pages[..lookahead],
    pending: pages[last_page + tail_start..last_page + data_size],
    data: proof_only(data_in(geometry, 0, pages)),
  }
}

// Returns the last `lookahead` data bytes of each page but the last, each followed by the first
// `lookahead` of the next page.
fn copy_joints(geometry: Geometry, lookahead: Size, pages: [u8]) -> List<u8> {
  proved require 0 < lookahead < geometry.data_size
  proved require pages.size > 0 and pages.size % geometry.page_size() == 0
  claim are_joints(
    result,
    data_in(geometry, 0, pages),
    geometry.data_size,
    lookahead,
    pages.size / geometry.page_size() - 1,
  )

  (data_size, page_size) = (geometry.data_size, geometry.page_size())
  count = pages.size / page_size - 1
  var joints = List<u8>()
  joints.reserve(count * 2 * lookahead)
  for number in 0..count {
    invariant are_joints(joints, data_in(geometry, 0, pages), data_size, lookahead, number)

    page = number * page_size
    proof data_of_page(geometry, pages, number, data_size - lookahead, data_size)
    proof data_of_page(geometry, pages, number + 1, 0, lookahead)
    joints.extend(pages[page + data_size - lookahead..page + data_size])
    joints.extend(pages[page + page_size..page + page_size + lookahead])
  }

  joints
}

// The hits are in a text that has `stride` bytes for each page, from its column `first` on. This
// keeps those in the first `width` of these bytes, and gives them their data offsets.
fn keep_columns(edit hits: List<Hit>, stride: Int, first: Size, width: Size, data_size: Size) {
  proved require 0 < width <= stride and first + width <= data_size
  claim are_moved(hits, old hits, stride, first, width, data_size)

  var kept: Size = 0
  for i in 0..hits.size {
    invariant kept <= i and hits.size == old hits.size and hits[i..] == (old hits)[i..]
    invariant are_moved(hits[..kept], (old hits)[..i], stride, first, width, data_size)

    (page, at) = (hits[i].data_offset / stride, hits[i].data_offset % stride)
    spec (hit, earlier) = (hits[i], hits[..kept])
    prove hit == (old hits)[i] and (old hits)[..i + 1] == (old hits)[..i] + [hit]
    if at < width {
      hits[kept] = Hit { ..hits[i], data_offset: page * data_size + first + at }
      kept += 1
      prove hits[..kept] == earlier + [hits[kept - 1]]
    }
  }

  hits.truncate(kept)
}

// Adds the stretch that comes right after this one.
pub fn Stretch.append(edit self, finder: Finder, take next: Stretch) {
  // Proofs don't follow a stretch from one core to another, so this is tested again here.
  require next.has_margins(finder)

  claim if old @has_margins(finder) { @has_margins(finder) }
  claim @data == old @data + next.data and @taken == old @taken and @searched >= old @searched
  claim if old @is_right(finder) and next.is_right(finder) and next.taken == 0 { @is_right(finder) }

  // The data that's kept doesn't pile up, however long the dump is.
  claim @pending.size <= max(2 * finder.lookahead, next.pending.size)

  spec added = if next.searched == 0 { next.pending } else { next.head }
  proof if @is_right(finder) {
    more_data_keeps_hits(finder, @hits, @data, added, @taken, @searched)
  }

  @data = proof_only(@data + added)
  if next.searched == 0 {
    @pending.extend(next.pending)
    @search_if_worthwhile(finder)
    return
  }

  own_size = @pending.size
  @pending.extend(next.head)
  @search(finder, own_size)
  spec (own_hits, next_hits) = (@hits, next.hits)
  proof if @has_all_hits(finder) and next.has_margins(finder) {
    more_data_keeps_hits(finder, @hits, @data, next.data[next.head.size..], @taken, @searched)
  }

  @data = proof_only(old @data + next.data)
  shift(edit next.hits, @searched)
  @hits.append(take next.hits)
  @readings.append(take next.readings)
  @open_size += next.open_size
  proof hits_join(
    finder.markers,
    @data,
    own_hits,
    next_hits,
    @hits,
    @taken,
    @searched,
    (old next).searched,
  )
  @searched += next.searched
  @pending = take next.pending
}

fn shift(edit hits: [Hit], distance: Size) {
  claim is_shifted(hits, old hits, distance)
  claim every start: Int {
    every marker: Size {
      times_found(hits, start, marker) == times_found(old hits, start - distance, marker)
    }
  }

  for edit hit in hits { hit.data_offset += distance }
}

// Searches all that's left. Call it once the dump has ended.
pub fn Stretch.finish(edit self, finder: Finder) {
  claim @searched == @data.size and @data == old @data and @taken == old @taken
  claim if old @is_right(finder) { @has_all_hits(finder) }

  @search(finder, @pending.size, is_at_end: true)
}

// Removes and returns the hits that have been found so far.
pub fn Stretch.take_batch(edit self) -> Batch {
  claim result.end == @searched and @taken == @searched
  claim @searched == old @searched and @data == old @data
  claim result.hits == old @hits and @hits.is_empty()
  claim result.readings == old @readings and @readings.is_empty()

  @taken = proof_only(@searched)
  @open_size = 0
  Batch { hits: replace(edit @hits, []), readings: replace(edit @readings, []), end: @searched }
}

// The last bytes have to wait, since a marker that starts there may end in the next piece. They're
// gone through again then, so this waits until they're less than half of the work.
fn Stretch.search_if_worthwhile(edit self, finder: Finder) {
  if @pending.size > 2 * finder.lookahead { @search(finder, @pending.size - finder.lookahead) }
}

// Finds the markers that start in the first `count` pending bytes, and drops those bytes.
fn Stretch.search(edit self, finder: Finder, count: Size, is_at_end: Bool = false) {
  require count <= @pending.size

  // Unless the dump has ended, there's room after those bytes for the longest marker.
  proved require is_at_end or count + finder.lookahead <= @pending.size

  // The next search starts just where this one ends.
  claim @searched == old @searched + count and @pending == (old @pending)[count..]
  claim @data == old @data and @taken == old @taken
  claim @head
    == if old @searched == 0 { (old @pending).first_items(finder.lookahead) } else { old @head }
  claim if finder.automaton_is_right() and old @has_all_hits(finder) { @has_all_hits(finder) }

  if @searched == 0 { @head = @pending.first_items(finder.lookahead) }
  var found = finder.search(@pending, count)
  readings = finder.read(found, @pending)
  spec unshifted = found
  shift(edit found, @searched)
  proof readings_move(finder, readings, unshifted, @pending, found, @data, @searched)
  @open_size += readings.sum(reading => reading?.open_bytes.size else 0)
  @readings.append(readings)
  @hits.append(found)

  // The new hits start just where the old ones end, so together they leave no gap.
  proof hits_join(finder.markers, @data, old @hits, unshifted, @hits, @taken, @searched, count)
  @pending.remove_range(0, count)
  @searched += count
}
