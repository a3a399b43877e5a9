import ./fixtures { exact_finder }
import ./geometry { Geometry }

// Returns the outcome for a piece that has this many hits.
fn with_hits(count: Size) -> Outcome {
  geometry = Geometry { data_size: 1, spare_size: 0, pages_per_block: 1 }
  :searched(Stretch.of(geometry, exact_finder(["a"]), 0, "a".repeat(count)))
}

test "the leader collects results in order, whichever is ready first" {
  var schedule = Schedule.new(3)
  for number in 0..3 { expect schedule.next_turn(false) == Turn.search(number) }
  expect schedule.next_turn(false) == Turn.stop

  schedule.hand_in(1, with_hits(1))
  expect schedule.next_turn(true) is none
  schedule.hand_in(0, with_hits(0))
  expect schedule.next_turn(true) == Turn.collect([with_hits(0), with_hits(1)])
  expect schedule.next_turn(true) is none
  schedule.hand_in(2, with_hits(2))
  expect schedule.next_turn(true) == Turn.collect([with_hits(2)])
  expect schedule.next_turn(true) == Turn.stop
}

test "no piece is dealt while the results that wait take too much memory" {
  var schedule = Schedule.new(3)
  expect schedule.next_turn(true) == Turn.search(0)
  expect schedule.next_turn(false) == Turn.search(1)
  schedule.hand_in(1, with_hits(max_held_bytes / stretch.hit_size))
  expect schedule.next_turn(false) is none

  schedule.hand_in(0, with_hits(0))
  expect schedule.next_turn(false) is none
  expect schedule.next_turn(true) is some(:collect(_))
  expect schedule.next_turn(false) == Turn.search(2)
}
