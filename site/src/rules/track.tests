import ./circuit { circuits_at }
import ./helpers { schedule_of, small_town }

test "a paired bus goes to one end, rests, goes to the other, and rests again" {
  schedule = schedule_of(small_town())

  // The pair begins at 06:40, as its fifth bus leaves.
  journey = [0, 20, 40, 44, 55, 65, 85, 90].map(after => {
    places_at(circuits_at(schedule, :weekday, 160 + after)[0])[4]
  })

  expect journey.map(place => "{place.across.to_fixed(0)} {place.lane.name}") == [
    "50 leftward", "0 rightward", "50 resting", "50 resting", "75 rightward", "100 leftward",
    "50 resting", "50 leftward",
  ]
}
