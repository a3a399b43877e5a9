// Deals out a file's pieces to the cores in order, and puts what they find back in that order. One
// core, the leader, also collects the results and prints them.
//
// cores.fold would do that too, but it can't keep a buffer for each core, and it stops them all
// once one is a few items behind. Here the limit is on the memory that the waiting results take, so
// it's far off unless the dump is dense with markers.
import io
import ./stretch { Stretch }

const max_held_bytes = 512 * 1024

pub type Outcome = searched(Stretch) | unreadable(io.Error)

pub type Turn =
  | search(Size)            // Read and search the piece with this number, and hand it in.
  | collect(List<Outcome>)  // These are next in order.
  | stop

pub port type Schedule {
  piece_count: Size,
  collected: Size = 0,
  outcomes: Deque<Outcome?> = Deque(),  // For each piece that's been dealt and not yet collected.
  held_bytes: Size = 0,
}

pub fn Schedule.new(piece_count: Size) -> Schedule { Schedule { piece_count } }

// Returns what a core should do next, or none if it has to wait for another.
pub fn Schedule.next_turn(edit self, is_leader: Bool) -> Turn? {
  if is_leader and @outcomes.first() is some(some(_)) { return :collect(@collect()) }

  number = @collected + @outcomes.size
  if number == @piece_count {
    return if is_leader and not @outcomes.is_empty() { none } else { :stop }
  }

  if @held_bytes >= max_held_bytes { return none }
  @outcomes.push_back(none)
  :search(number)
}

pub fn Schedule.hand_in(edit self, number: Size, take outcome: Outcome) {
  @held_bytes += memory_size(outcome)
  @outcomes[number - @collected] = outcome
}

fn Schedule.collect(edit self) -> List<Outcome> {
  var ready = List<Outcome>()
  while @outcomes.first() is some(some(_)) {
    some(some(outcome)) = @outcomes.pop_front() else panic("it was just seen")
    @held_bytes -= memory_size(outcome)
    @collected += 1
    ready.push(outcome)
  }

  ready
}

// Even a piece with no hits has room for some.
fn memory_size(outcome: Outcome) -> Size {
  2048 + if outcome is :searched(stretch) { stretch.memory_size() } else { 0 }
}
