import ./circuit { circuits_at }
import ./helpers { Piece, plan_in_pieces, schedule_of }
import ./track { places_at }

test "the chart and the tracks have each bus once, at every minute" (
  pieces: [Piece; 20],
  day: Day,
) {
  schedule = schedule_of(plan_in_pieces(pieces))
  steps = blocks_of(schedule, day).flat_map(block => block.steps)
  for minute in 0..minutes_a_day {
    var height = 0
    for step in steps.filter(it => it.start <= minute < it.end) {
      expect step.bottom == height
      height = step.top
    }

    expect height == schedule.buses_at(day, minute)
    circuits = circuits_at(schedule, day, minute)
    expect circuits.sum(circuit => circuit.buses()) == height
    for circuit in circuits {
      expect Set.of(places_at(circuit).map(place => place.bus)).size == circuit.buses()
      expect circuit.runs().size == circuit.rosters.size
      expect circuit.ended_lines().all(line => not line.busy_at(circuit.minute).is_empty())
    }
  }
}
