// Finds every occurrence of every marker in a text.
//
// The sieve takes nearly all markers. Those that don't suit it go to an Aho-Corasick automaton,
// which is several times slower, but takes time in proportion to the text whatever the markers are.
import extra/multi_search
import ./markers { Marker }
import ./sieve { Sieve }

// One occurrence. The marker is given by its position in the marker list.
pub data Hit { data_offset: Size, marker: Size }

Hit is Ordered

pub spec fn times_found(hits: [Hit], start: Int, marker: Int) -> Int {
  hits.count(hit => hit.data_offset == start and hit.marker == marker)
}

// Hits, in order. No later batch has a hit before the data offset `end`.
pub data Batch { hits: List<Hit>, end: Size }

// `markers` has each needle's position in the marker list.
type Automaton { searcher: multi_search.Searcher, markers: List<Size> }

pub type Finder {
  sieve: Sieve,
  automaton: Automaton?,
  pub readonly lookahead: Size,  // How far a marker can reach past its first byte.
}

// Returns none if the markers are too long for the search's tables.
pub fn Finder.compile(markers: [Marker]) -> Finder? {
  claim if result is some(finder) {
    every marker in markers { marker.bytes.size <= finder.lookahead + 1 }
  }

  var sieve = Sieve.new(markers.size), others = List<Size>(), lookahead: Size = 0
  for i, marker in markers {
    invariant every later: Size { later < i or not sieve.added().has(later) }

    if not sieve.add(i, marker.bytes) { others.push(i) }
    lookahead = max(lookahead, marker.bytes.size - 1)
  }

  if sieve.is_crowded() {
    (sieve, others) = (Sieve.new(0), List.filled_by(markers.size, i => i))
  }

  if others.is_empty() { return Finder { sieve, automaton: none, lookahead } }
  needles = others.map(i => markers[i].bytes[..])
  searcher = try multi_search.compile(needles, :overlapping, ignore_case: false)
  Finder { sieve, automaton: Automaton { searcher, markers: others }, lookahead }
}

// Returns a hit, at its position in the text, for each occurrence, in no particular order.
pub fn Finder.find_all(self, text: [u8]) -> List<Hit> {
  var hits = List<Hit>()

  // Another core frees this, and its allocator keeps blocks of each size it sees.
  hits.reserve(128)
  @sieve.find_all(text, edit hits)
  if @automaton is some(automaton) {
    automaton.searcher.each_end(text, (end, needle) => {
      start = end - automaton.searcher.needle_size(needle)
      hits.push(Hit { data_offset: start, marker: automaton.markers[needle] })
    })
  }

  hits
}

// Returns the hits that start in the text's first `count` bytes, in order.
pub fn Finder.search(self, text: [u8], count: Size) -> List<Hit> {
  var hits = @find_all(text)
  hits.retain(hit => hit.data_offset < count)
  hits.sort()
  hits
}
