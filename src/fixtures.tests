// Builds markers and finders for other tests.
import ./markers { Marker }
import ./search { Finder }

pub fn exact_marker(name: Str, bytes: [u8]) -> Marker {
  Marker { name, bytes: bytes.map(byte => some(byte)) }
}

pub fn finder_for(markers: [Marker]) -> Finder {
  Finder.compile(markers) else panic("a test's markers fit")
}

pub fn exact_finder(patterns: [List<u8>]) -> Finder {
  finder_for(patterns.map(bytes => exact_marker("m", bytes)))
}
