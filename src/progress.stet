// Joins the dump's stretches in order, and counts their hits into blocks.
import ./census { Block, Census, Totals }
import ./geometry { Geometry, block_of }
import ./readings { Readings }
import ./search { Finder, are_all_hits }
import ./stretch { Stretch }

// The dump from its start, as far as its stretches have been joined.
pub type Progress { so_far: Stretch, pub readonly census: Census, pub readonly readings: Readings }
  claim @readings.searched == @census.searched and @readings.geometry == @census.geometry
  claim @readings.first_block <= @census.returned.size

// Whether the census has been given just the occurrences that start in the data that's been
// searched.
spec fn Progress.has_counted_all(self, finder: Finder) -> Bool {
  are_all_hits(@census.hits, finder.markers, @so_far.data, 0, @so_far.searched)
    and @so_far.taken == @so_far.searched
    and @has_read_all(finder)
}

// Whether each hit that the census has been given came with what the data has at its place.
spec fn Progress.has_read_all(self, finder: Finder) -> Bool {
  finder.are_readings(@readings.given, @census.hits, @so_far.data)
    and (finder.is_exact() or @readings.hits == @census.hits)
}

spec fn Progress.is_right(self, finder: Finder) -> Bool {
  @so_far.is_right(finder) and @has_counted_all(finder)
}

pub fn Progress.new(geometry: Geometry, finder: Finder) -> Progress {
  claim result.so_far.data.is_empty() and result.census.geometry == geometry
  claim if finder.automaton_is_right() { result.is_right(finder) }

  Progress {
    so_far: Stretch.new(),
    census: Census.new(geometry, finder.markers.size),
    readings: Readings.new(geometry, finder.markers.size),
  }
}

pub fn Progress.is_empty(self) -> Bool { @so_far.is_empty() }

// Joins the next stretch, and returns the blocks that it completes.
pub fn Progress.add(edit self, finder: Finder, take next: Stretch) -> List<Block> {
  claim @so_far.data == old @so_far.data + next.data
  claim if old @is_right(finder) and next.is_right(finder) and next.taken == 0 { @is_right(finder) }

  @so_far.append(finder, next)
  @count_hits()
}

// Searches the last bytes once the dump has ended, and returns the blocks that they complete.
pub fn Progress.add_the_rest(edit self, finder: Finder) -> List<Block> {
  spec data = old @so_far.data
  claim if old @is_right(finder) {
    are_all_hits(@census.hits, finder.markers, data, 0, data.size) and @has_read_all(finder)
  }

  claim @census.searched == data.size

  @so_far.finish(finder)
  @count_hits()
}

fn Progress.count_hits(edit self) -> List<Block> {
  claim @census.returned == old @census.returned + result

  batch = @so_far.take_batch()
  complete = @census.add(batch)
  @readings.add(batch)
  complete
}

// Forgets the readings of the blocks that have been returned.
pub fn Progress.forget_old_readings(edit self) {
  claim every finder: Finder {
    if old @is_right(finder) { @is_right(finder) }
  }

  @readings.forget_before(block_of(@census.geometry, @census.searched))
}

// Returns the block that the dump ended in, unless it's been returned already, with the totals and
// the readings.
pub fn Progress.finish(take self) -> (List<Block>, Totals, Readings) {
  (last_blocks, totals) = @census.finish()
  (last_blocks, totals, @readings)
}
