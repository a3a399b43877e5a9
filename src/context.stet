// What a block's text depends on, besides the block itself. An option that changes the text goes
// here.
import ./geometry { Geometry }
import ./markers { Marker }
import ./readings { BySighting }

pub data Context {
  geometry: Geometry,
  markers: [Marker],
  readings: read BySighting,
  shows_ends: Bool,
}
