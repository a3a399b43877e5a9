// A stretch of the dump, searched as far as it can be without the bytes around it. Cores search
// stretches separately, and appending one to another finds the markers that lie across the joint.
// So no byte of the dump has to be read twice.
import ./geometry { Geometry, strip_spare }
import ./search { Batch, Finder, Hit }

// Data offsets here count from the stretch's start.
pub type Stretch {
  searched: Size = 0,  // Every marker that starts before this has been found.
  hits: List<Hit> = [],  // Those markers, in order, unless they've been taken.
  head: List<u8> = [],  // If any were searched, the first bytes, for the stretch before this one.
  pending: List<u8> = [],  // The data from `searched` on.
}

pub fn Stretch.new() -> Stretch { Stretch {} }

// Adds the next piece of the dump, which starts at `raw_offset`.
pub fn Stretch.push(edit self, geometry: Geometry, finder: Finder, raw_offset: Size, piece: [u8]) {
  strip_spare(geometry, raw_offset, piece, edit @pending)
  @search_if_worthwhile(finder)
}

// Adds the stretch that comes right after this one.
pub fn Stretch.append(edit self, finder: Finder, take next: Stretch) {
  if next.searched == 0 {
    @pending.extend(next.pending)
    @search_if_worthwhile(finder)
    return
  }

  own_size = @pending.size
  @pending.extend(next.head)
  @search(finder, own_size)
  for edit hit in next.hits { hit.data_offset += @searched }
  @hits.append(take next.hits)
  @searched += next.searched
  @pending = take next.pending
}

// Searches all that's left. Call it once the dump has ended.
pub fn Stretch.finish(edit self, finder: Finder) {
  claim @pending.is_empty()

  @search(finder, @pending.size)
}

// Removes and returns the hits that have been found so far.
pub fn Stretch.take_batch(edit self) -> Batch {
  Batch { hits: replace(edit @hits, []), end: @searched }
}

// The last bytes have to wait, since a marker that starts there may end in the next piece. They're
// gone through again then, so this waits until they're less than half of the work.
fn Stretch.search_if_worthwhile(edit self, finder: Finder) {
  if @pending.size > 2 * finder.lookahead { @search(finder, @pending.size - finder.lookahead) }
}

// Finds the markers that start in the first `count` pending bytes, and drops those bytes.
fn Stretch.search(edit self, finder: Finder, count: Size) {
  require count <= @pending.size

  // The next search starts just where this one ends.
  claim @searched == old @searched + count and @pending == (old @pending)[count..]

  if @searched == 0 { @head = @pending.first_items(finder.lookahead) }
  for hit in finder.search(@pending, count) {
    @hits.push(Hit { ..hit, data_offset: @searched + hit.data_offset })
  }

  @pending.remove_range(0, count)
  @searched += count
}
