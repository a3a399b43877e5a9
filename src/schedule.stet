// Deals out a file's pieces to the cores in order, and puts what they find back in that order. One
// core, the leader, also collects the results and prints them.
//
// cores.fold would do that too, but it can't keep a buffer for each core, and it stops them all
// once one is a few items behind. Here the limit is on the memory that the waiting results take, so
// it's far off unless the dump is dense with markers.
import io
import ./stretch { Stretch }

const max_held_bytes = 512 * 1024

pub type Outcome = searched(Stretch) | unreadable(io.Error)

pub type Turn =
  | search(Size)            // Read and search the piece with this number, and hand it in.
  | collect(List<Outcome>)  // These are next in order.
  | stop

pub port type Schedule {
  piece_count: Size,
  collected: Size = 0,
  outcomes: Deque<Outcome?> = Deque(),  // For each piece that's been dealt and not yet collected.
  held_bytes: Size = 0,
  // For each piece that's been dealt, by its number, what was handed in for it.
  handed_in: ProofOnly<List<Outcome?>> = proof_only([]),
}
  claim @collected <= @handed_in.size <= @piece_count
  claim identical(@outcomes.items(), @handed_in[@collected..])
  claim @held_bytes == @outcomes.items().sum(held => held_size(held))

spec fn held_size(held: Outcome?) -> Int {
  if held is some(outcome) { memory_size(outcome) } else { 0 }
}

// Whether these are the outcomes of the pieces from `first` on, in order.
spec fn are_outcomes(ready: [Outcome], handed_in: [Outcome?], first: Int) -> Bool {
  first >= 0 and every i, outcome in ready {
    handed_in.get(first + i) is some(some(own)) and identical(own, outcome)
  }
}

pub fn Schedule.new(piece_count: Size) -> Schedule {
  claim result.piece_count == piece_count and result.handed_in.is_empty()

  Schedule { piece_count }
}

// Returns what a core should do next, or none if it has to wait for another.
pub fn Schedule.next_turn(edit self, is_leader: Bool) -> Turn? {
  spec dealt = old @handed_in.size
  claim @piece_count == old @piece_count

  // The pieces are dealt once each, from the first to the last.
  claim if result is some(:search(number)) {
    number == dealt and identical(@handed_in, old @handed_in + [none])
  } else {
    identical(@handed_in, old @handed_in)
  }

  // The leader gets each piece's own outcome, once, and in the same order.
  claim if result is some(:collect(ready)) {
    is_leader
      and not ready.is_empty()
      and are_outcomes(ready, @handed_in, old @collected)
      and @collected == old @collected + ready.size
  } else {
    @collected == old @collected
  }

  // No core stops while a piece is left to deal, and the leader not until it has them all.
  claim if result is some(:stop) {
    dealt == @piece_count and (not is_leader or @collected == dealt)
  }

  // A core only waits for a piece that's been dealt, and the leader for one that's being searched.
  claim if result is none {
    @collected < dealt and (not is_leader or @handed_in[@collected] is none)
  }

  if is_leader and @outcomes.first() is some(some(_)) { return :collect(@collect()) }

  number = @collected + @outcomes.size
  if number == @piece_count {
    return if is_leader and not @outcomes.is_empty() { none } else { :stop }
  }

  if @held_bytes >= max_held_bytes { return none }
  @outcomes.push_back(none)
  @handed_in = proof_only(@handed_in + [none])
  :search(number)
}

pub fn Schedule.hand_in(edit self, number: Size, take outcome: Outcome) {
  // It was dealt, and hasn't come back yet.
  require @outcomes.get(number - @collected) is some(none)
  claim identical(@handed_in, (old @handed_in).with_item_at(number, outcome))
  claim @collected == old @collected and @piece_count == old @piece_count

  @handed_in = proof_only(@handed_in.with_item_at(number, outcome))
  @held_bytes += memory_size(outcome)
  @outcomes[number - @collected] = outcome
}

fn Schedule.collect(edit self) -> List<Outcome> {
  var ready = List<Outcome>()
  while @outcomes.first() is some(some(_)) {
    invariant @collected == old @collected + ready.size
      and are_outcomes(ready, @handed_in, old @collected)
    invariant @collected <= @handed_in.size
      and identical(@outcomes.items(), @handed_in[@collected..])
    invariant @held_bytes == @outcomes.items().sum(held => held_size(held))

    some(some(outcome)) = @outcomes.pop_front() else panic("it was just seen")
    @held_bytes -= memory_size(outcome)
    @collected += 1
    ready.push(outcome)
  }

  ready
}

// Even a piece with no hits has room for some.
fn memory_size(outcome: Outcome) -> Int {
  2048 + if outcome is :searched(stretch) { stretch.memory_size() } else { 0 }
}
