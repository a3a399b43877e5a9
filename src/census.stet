// Sorts the hits into blocks, and counts them. A block is handed back as soon as it's complete, so
// only one is ever kept here.
import ./geometry { Geometry, block_of, to_raw }
import ./search { Batch, Hit }

pub data Sighting { marker: Size, raw_offset: Int }

// The sightings are in order of their offsets.
pub data Block { number: Size, sightings: List<Sighting> }

pub type Census {
  geometry: Geometry,
  searched: Size = 0,  // Every hit before this data offset has been added.
  open: Block = Block { number: 0, sightings: [] },
  pub readonly total: Size = 0,
  pub readonly marker_totals: List<Size>,
}

pub fn Census.new(geometry: Geometry, marker_count: Size) -> Census {
  Census { geometry, marker_totals: List.filled(marker_count, 0) }
}

// Returns how many blocks have been handed back.
pub fn Census.block_count(self) -> Size { @open.number }

// Counts the next batch, and returns the blocks that it completes, even those with no markers.
pub fn Census.add(edit self, batch: Batch) -> List<Block> {
  // A hit that came twice, in one batch or in two, would stop the program here.
  require @searched <= batch.end
  require every hit in batch.hits { @searched <= hit.data_offset < batch.end }
  require every i in 1..batch.hits.size { batch.hits[i - 1] < batch.hits[i] }

  var complete = List<Block>()
  for hit in batch.hits {
    @close_blocks_before(block_of(@geometry, hit.data_offset), edit complete)
    @count(hit)
  }

  @close_blocks_before(block_of(@geometry, batch.end), edit complete)
  @searched = batch.end
  complete
}

// Returns the block that the dump ended in, unless `add` has already returned it.
pub fn Census.finish(edit self) -> List<Block> {
  var complete = List<Block>()
  if @searched > 0 {
    @close_blocks_before(block_of(@geometry, @searched - 1) + 1, edit complete)
  }

  complete
}

fn Census.count(edit self, hit: Hit) {
  raw_offset = to_raw(@geometry, hit.data_offset)
  @open.sightings.push(Sighting { marker: hit.marker, raw_offset })
  @marker_totals[hit.marker] += 1
  @total += 1
}

fn Census.close_blocks_before(edit self, number: Size, edit complete: List<Block>) {
  while @open.number < number {
    next = Block { number: @open.number + 1, sightings: [] }
    complete.push(replace(edit @open, next))
  }
}
