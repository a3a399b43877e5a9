// Sorts the hits into blocks, and counts them. A block is handed back as soon as it's complete, so
// only one is ever kept here.
import ./geometry { Geometry, block_of, is_in_block, is_spare, keeps_order, raw_offset_of, to_raw }
import ./search { Batch, Hit }

pub data Sighting { marker: Size, raw_offset: Int }

// The sightings are in order of their offsets.
pub data Block { number: Size, sightings: List<Sighting> }

pub data Totals { hits: Size, by_marker: List<Size>, blocks: Size }

spec fn count_in(blocks: [Block]) -> Int { blocks.sum(block => block.sightings.size) }

pub spec fn sightings_in(blocks: [Block]) -> [Sighting] {
  blocks.flat_map(block => block.sightings)
}

// Whether there's one sighting for each hit, in order, with that hit's marker and raw offset.
pub spec fn are_sightings_of(geometry: Geometry, sightings: [Sighting], hits: [Hit]) -> Bool {
  sightings.size == hits.size and every i, hit in hits {
    sightings[i].marker == hit.marker
      and sightings[i].raw_offset == raw_offset_of(geometry, hit.data_offset)
  }
}

// Whether each marker's total is the number of its own sightings.
pub spec fn are_totals_of(by_marker: [Size], sightings: [Sighting]) -> Bool {
  every marker, total in by_marker {
    total == sightings.count(sighting => sighting.marker == marker)
  }
}

pub spec fn is_in_order(sightings: [Sighting]) -> Bool {
  sightings.sorted((a, b) => a.raw_offset < b.raw_offset)
}

// Whether the block's offsets are in order, and each is that of one of its own data bytes.
spec fn is_well_placed(geometry: Geometry, block: Block) -> Bool {
  is_in_order(block.sightings) and every sighting in block.sightings {
    is_in_block(geometry, sighting.raw_offset, block.number)
      and not is_spare(geometry, sighting.raw_offset)
  }
}

// Whether the blocks are well placed, and are numbered from `first` with no gaps.
spec fn is_run(geometry: Geometry, blocks: [Block], first: Int) -> Bool {
  every i, block in blocks {
    block.number == first + i and is_well_placed(geometry, block)
  }
}

pub type Census {
  pub readonly geometry: Geometry,
  pub readonly searched: Size = 0,  // Every hit before this data offset has been added.
  current: Block = Block { number: 0, sightings: [] },  // The block that `searched` is in.
  total: Size = 0,
  by_marker: List<Size>,
  // All that `add` has handed back.
  pub readonly returned: ProofOnly<List<Block>> = proof_only([]),
  pub readonly hits: ProofOnly<List<Hit>> = proof_only([]),  // All that `add` has been given.
}
  claim are_sightings_of(@geometry, sightings_in(@returned) + @current.sightings, @hits)
  claim are_totals_of(@by_marker, sightings_in(@returned) + @current.sightings)
  claim @total == count_in(@returned) + @current.sightings.size and @total == @by_marker.sum()
  claim is_run(@geometry, @returned, 0) and is_well_placed(@geometry, @current)
  claim @current.number == @returned.size and @current.number == block_of(@geometry, @searched)
  claim every sighting in @current.sightings {
    sighting.raw_offset <= raw_offset_of(@geometry, @searched)
  }
  claim @current.sightings.is_empty()
    or (@searched > 0 and block_of(@geometry, @searched - 1) == @current.number)

pub fn Census.new(geometry: Geometry, marker_count: Size) -> Census {
  claim result.geometry == geometry and result.by_marker.size == marker_count
  claim result.hits.is_empty() and result.returned.is_empty()

  Census { geometry, by_marker: List.filled(marker_count, 0) }
}

// Counts the next batch, and returns the blocks that it completes, even those with no markers.
pub fn Census.add(edit self, batch: Batch) -> List<Block> {
  // A hit that came twice, in one batch or in two, would stop the program here.
  require @searched <= batch.end
  require every hit in batch.hits { @searched <= hit.data_offset < batch.end }
  require every i in 1..batch.hits.size { batch.hits[i - 1] < batch.hits[i] }

  claim @total == old @total + batch.hits.size
  claim @returned == old @returned + result and @hits == old @hits + batch.hits
  claim @by_marker.size == old @by_marker.size
  claim @searched == batch.end and @geometry == old @geometry

  var complete = List<Block>()
  for i, hit in batch.hits {
    spec listed = sightings_in(old @returned) + sightings_in(complete) + @current.sightings

    invariant are_sightings_of(@geometry, listed, old @hits + batch.hits[..i])
    invariant @total == old @total + i and @total == @by_marker.sum()
    invariant count_in(complete) + @current.sightings.size == old @current.sightings.size + i
    invariant is_run(@geometry, complete, old @current.number)
      and is_well_placed(@geometry, @current)
    invariant @current.number == old @current.number + complete.size

    spec reached = if i == 0 { @searched } else { batch.hits[i - 1].data_offset }

    invariant every sighting in @current.sightings {
      sighting.raw_offset <= raw_offset_of(@geometry, reached)
    }

    invariant if i == 0 {
      @current == old @current
    } else {
      @current.number == block_of(@geometry, batch.hits[i - 1].data_offset)
    }

    advance(edit @current, block_of(@geometry, hit.data_offset), edit complete)
    proof keeps_order(@geometry, reached, hit.data_offset)
    raw_offset = to_raw(@geometry, hit.data_offset)
    @current.sightings.push(Sighting { marker: hit.marker, raw_offset })
    @by_marker[hit.marker] += 1
    @total += 1
  }

  // If the current block has a hit and isn't complete, the last byte that was searched is in it.
  prove if not @current.sightings.is_empty() {
    batch.end > 0
      and @current.number <= block_of(@geometry, batch.end - 1) <= block_of(@geometry, batch.end)
  }

  advance(edit @current, block_of(@geometry, batch.end), edit complete)
  proof keeps_order(@geometry, batch.hits.last()?.data_offset else @searched, batch.end)
  @searched = batch.end
  @returned = proof_only(@returned + complete)
  @hits = proof_only(@hits + batch.hits)
  complete
}

// Returns the block that the dump ended in, unless `add` has already returned it, and the totals.
pub fn Census.finish(take self) -> (List<Block>, Totals) {
  spec all = (old @returned) + result.0
  claim result.1.hits == old @total and result.1.hits == count_in(all)
  claim result.1.hits == result.1.by_marker.sum()
  claim are_sightings_of(old @geometry, sightings_in(all), old @hits)
  claim are_totals_of(result.1.by_marker, sightings_in(all))
    and result.1.by_marker.size == old @by_marker.size
  claim is_run(old @geometry, all, 0) and result.1.blocks == all.size
  claim result.1.blocks
    == old (if @searched == 0 { 0 } else { block_of(@geometry, @searched - 1) + 1 })

  block_count = if @searched == 0 { 0 } else { block_of(@geometry, @searched - 1) + 1 }
  last: List<Block> = if @current.number < block_count { [@current] } else { [] }
  (last, Totals { hits: @total, by_marker: @by_marker, blocks: block_count })
}

// Moves blocks from `current` to `complete`, until the current one has this number.
fn advance(edit current: Block, number: Size, edit complete: List<Block>) {
  claim if old current.number < number {
    current.sightings.is_empty()
  } else {
    current == old current
  }

  claim sightings_in(complete) + current.sightings
    == old (sightings_in(complete) + current.sightings)

  while current.number < number {
    next = Block { number: current.number + 1, sightings: [] }
    complete.push(replace(edit current, next))
  }
}
