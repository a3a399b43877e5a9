// Finds every occurrence of every marker that starts in a window's own bytes.
//
// multi_search's own stream search skips a match that overlaps an earlier one, so it would leave
// markers out of the census. Its search for overlapping matches needs the text in one piece, which
// is what the windows are for.
import extra/multi_search
import ./markers { Marker }
import ./windows { Window }

// One occurrence. The marker is given by its position in the marker list.
pub data Hit { data_offset: Size, marker: Size }

Hit is Ordered

// A window's hits, in order. No later window has a hit before the data offset `end`.
pub data Batch { hits: List<Hit>, end: Size }

pub type Finder {
  searcher: multi_search.Searcher,
  pub readonly lookahead: Size,  // How far a marker can reach past its first byte.
}

// Returns none if the markers are too long for the search's tables.
pub fn Finder.compile(markers: [Marker]) -> Finder? {
  needles = markers.map(marker => marker.bytes[..])
  searcher = try multi_search.compile(needles, :overlapping, ignore_case: false)
  var lookahead: Size = 0
  for marker in markers { lookahead = max(lookahead, marker.bytes.size - 1) }
  Finder { searcher, lookahead }
}

pub fn Finder.search(self, window: Window) -> Batch {
  var hits = List<Hit>()
  @searcher.each_end(window.bytes, (end, marker) => {
    start = end - @searcher.needle_size(marker)
    if start < window.owned { hits.push(Hit { data_offset: window.start + start, marker }) }
  })

  hits.sort()  // They were found in the order in which they end.
  Batch { hits, end: window.start + window.owned }
}
