// What a scan is asked to do, and the ways that it can fail.
import io
import ./context { Context }
import ./geometry { Geometry, Positive }
import ./readings { Readings }
import ./search { Finder }

pub data Job { geometry: Geometry, finder: Finder, piece_size: Positive, shows_ends: Bool }

pub fn Job.context(self, readings: Readings) -> Context {
  claim result.geometry == @geometry and result.shows_ends == @shows_ends
  claim result.markers == @finder.markers and identical(result.readings, readings.by_sighting)

  Context {
    geometry: @geometry,
    markers: @finder.markers,
    readings: readings.by_sighting,
    shows_ends: @shows_ends,
  }
}

pub type ScanError = empty_dump | read_failed(io.Error) | write_failed(io.Error)

// A piece has to be worth handing to another core, and should still fit in its cache. It's searched
// fastest if it's whole pages, and much longer than any marker.
pub fn piece_size_for(geometry: Geometry, finder: Finder) -> Positive {
  target = max(256 * 1024, 4 * finder.lookahead)
  if geometry.page_size() > target { target } else { target.round_up(geometry.page_size()) }
}
