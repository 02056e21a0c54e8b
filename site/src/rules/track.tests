import ./helpers { small_town }
import ./run { runs_of }
import ./schedule { Schedule }

test "a paired bus goes to one end, rests, goes to the other, and rests again" {
  pair = Schedule(runs_of(small_town())).busiest().circuits[0]
  journey = [0, 20, 40, 44, 55, 65, 85, 90].map(after => places_at(pair, 120 + after)[0])
  expect journey.map(place => "{place.across.to_fixed(0)} {place.lane.name}") == [
    "50 leftward", "0 rightward", "50 resting", "50 resting", "75 rightward", "100 leftward",
    "50 resting", "50 leftward",
  ]
}
