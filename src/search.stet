// Finds every occurrence of every marker in a text.
//
// The sieve takes nearly all exact markers. Those that don't suit it go to an Aho-Corasick
// automaton, which is several times slower, but takes time in proportion to the text whatever the
// markers are. A marker with open bytes or an allowance gets a probe of its own.
import extra/multi_search
import ./markers { Marker, no_flips }
import ./probe { Probe, Probes }
import ./readings { Reading, is_reading_at }
import ./sieve { Sieve }

// One occurrence. The marker is given by its position in the marker list.
pub data Hit { data_offset: Size, marker: Size }

Hit is Ordered

pub spec fn times_found(hits: [Hit], start: Int, marker: Int) -> Int {
  hits.count(hit => hit.data_offset == start and hit.marker == marker)
}

// Whether the marker that has this position in the list is in the text at `start`.
pub spec fn occurs(markers: [Marker], text: [u8], start: Int, marker: Int) -> Bool {
  0 <= marker < markers.size and markers[marker].occurs_at(text, start)
}

// Whether the hits have each occurrence that starts in `from..to` exactly once, and nothing else.
pub spec fn are_all_hits(hits: [Hit], markers: [Marker], text: [u8], from: Int, to: Int) -> Bool {
  every start: Int {
    every marker: Size {
      times_found(hits, start, marker)
        == Int(from <= start < to and occurs(markers, text, start, marker))
    }
  }
}

// Hits, in order, and their readings. No later batch has a hit before the data offset `end`.
pub data Batch { hits: List<Hit>, readings: List<Reading?> = [], end: Size }

// Whether the marker is exact, and these are its bytes.
spec fn is_just(marker: Marker, bytes: [u8]) -> Bool {
  marker.allowance == 0
    and marker.bytes.size == bytes.size
    and every at, byte in bytes { marker.bytes[at] == byte }
}

proof fn exact_occurs(marker: Marker, bytes: [u8], text: [u8], start: Int) {
  require is_just(marker, bytes)
  claim marker.occurs_at(text, start) == appears_at(text, bytes, start)

  if 0 <= start <= text.size - bytes.size {
    no_flips(marker.bytes, text[start..start + bytes.size])
  }
}

// `markers` has each needle's position in the marker list.
type Automaton { searcher: multi_search.Searcher, markers: List<Size> }

pub type Finder {
  sieve: Sieve,
  automaton: Automaton?,
  probes: Probes,
  pub readonly lookahead: Size,  // How far a marker can reach past its first byte.
  pub readonly markers: List<Marker>,
}
  claim every marker in @markers { marker.bytes.size <= @lookahead + 1 }
  // The sieve has the right bytes for its markers.
  claim every i, anchored in @sieve.added() {
    i < @markers.size and is_just(@markers[i], anchored.bytes)
  }
  claim every i, probe in @probes { i < @markers.size and probe.marker == @markers[i] }
  claim every i, marker in @markers { @probes.has(i) or marker.is_exact() }
  // Each marker is with just one of the three.
  claim every i: Size {
    Int(@sieve.added().has(i))
        + Int(@automaton is some(automaton) and automaton.markers.has(i))
        + Int(@probes.has(i))
      == Int(i < @markers.size)
  }

// Whether the automaton, if there is one, finds just the occurrences of its own markers in any
// text. That's only tested, here and in multi_search, so the claims that rely on it have this
// condition.
pub spec fn Finder.automaton_is_right(self) -> Bool {
  opaque
  if @automaton is some(automaton) {
    every text: List<u8> {
      every hits: List<Hit> {
        if automaton.add_hits(text, hits) returns all {
          every start: Int {
            every marker: Size {
              times_found(all, start, marker)
                == times_found(hits, start, marker)
                  + Int(automaton.markers.has(marker) and occurs(@markers, text, start, marker))
            }
          }
        }
      }
    }
  }
}

// A list that suits the sieve needs no such condition.
pub proof fn sieve_alone_is_right(finder: Finder) {
  claim if finder.automaton is none { finder.automaton_is_right() }
}

// Returns none if the markers are too long for the search's tables.
pub fn Finder.compile(take markers: List<Marker>) -> Finder? {
  claim if result is some(finder) { finder.markers == old markers }

  var sieve = Sieve.new(markers.size), others = List<Size>(), lookahead: Size = 0
  var probes = Probes()
  for i, marker in markers {
    invariant every j in 0..i {
      markers[j].bytes.size <= lookahead + 1
        and Int(sieve.added().has(j)) + Int(others.has(j)) + Int(probes.has(j)) == 1
        and (probes.has(j) or markers[j].is_exact())
    }

    invariant every j, anchored in sieve.added() { j < i and is_just(markers[j], anchored.bytes) }
    invariant every j, probe in probes { j < i and probe.marker == markers[j] }
    invariant every j in others { j < i }

    if not marker.is_exact() {
      probes[i] = Probe.new(marker)
    } else if not sieve.add(i, exact_bytes(marker)) {
      others.push(i)
    }

    lookahead = max(lookahead, marker.bytes.size - 1)
  }

  if sieve.is_crowded() {
    (sieve, others) = (Sieve.new(0), List.filled_by(markers.size, i => i))
    others.retain(i => not probes.has(i))
  }

  if others.is_empty() {
    return Finder { sieve, automaton: none, probes, lookahead, markers }
  }

  needles = others.map(i => exact_bytes(markers[i]))
  searcher =
    try multi_search.compile(needles.map(needle => needle[..]), :overlapping, ignore_case: false)
  Finder { sieve, automaton: Automaton { searcher, markers: others }, probes, lookahead, markers }
}

fn exact_bytes(marker: Marker) -> List<u8> {
  marker.bytes.map(byte => byte else panic("an exact marker has no open bytes"))
}

// Returns a hit, at its position in the text, for each occurrence, in no particular order.
pub fn Finder.find_all(self, text: [u8]) -> List<Hit> {
  claim if @automaton_is_right() { are_all_hits(result, @markers, text, 0, text.size) }

  var hits = List<Hit>()

  // Another core frees this, and its allocator keeps blocks of each size it sees.
  hits.reserve(128)
  @sieve.find_all(text, edit hits)
  prove every start: Int {
    every marker: Size {
      times_found(hits, start, marker)
        == Int(@sieve.added().has(marker) and occurs(@markers, text, start, marker))
    }
  } by {
    if @sieve.added().get(marker) is some(anchored) {
      exact_occurs(@markers[marker], anchored.bytes, text, start)
    }
  }

  probe.find_all(@probes, text, edit hits)
  if @automaton is some(automaton) { automaton.add_hits(text, hits) } else { hits }
}

fn Automaton.add_hits(self, text: [u8], take hits: List<Hit>) -> List<Hit> {
  @searcher.each_end(text, (end, needle) => {
    start = end - @searcher.needle_size(needle)
    hits.push(Hit { data_offset: start, marker: @markers[needle] })
  })

  hits
}

// Returns the hits that start in the text's first `count` bytes, in order.
pub fn Finder.search(self, text: [u8], count: Size) -> List<Hit> {
  claim if @automaton_is_right() { are_all_hits(result, @markers, text, 0, count) }

  var hits = @find_all(text)
  hits.retain(hit => hit.data_offset < count)
  hits.sort()
  hits
}

pub fn Finder.is_exact(self) -> Bool { @probes.is_empty() }

// Whether each hit has the reading at its own place. If all markers are exact, there's no list.
pub spec fn Finder.are_readings(self, readings: [Reading?], hits: [Hit], text: [u8]) -> Bool {
  readings.size == (if @is_exact() { 0 } else { hits.size }) and every i, reading in readings {
    if @markers.get(hits[i].marker) is some(marker) {
      is_reading_at(reading, marker, text, hits[i].data_offset)
    }
  }
}

pub fn Finder.read(self, hits: [Hit], text: [u8]) -> List<Reading?> {
  claim @are_readings(result, hits, text)

  if @is_exact() { return [] }
  hits.map(hit => Reading.at((try @probes.get(hit.marker)).marker, text, hit.data_offset))
}
