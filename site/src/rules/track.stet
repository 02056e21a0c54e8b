// A sketch of a circuit: its terminals in a row, and where each of its buses is.
import ./chart { percent }
import ./circuit { Circuit }
import ./pair { Pair }
import ./route { Route, name_key }

pub type Lane = rightward | leftward | resting

// `across` is a percentage of the track's width. `bus` tells it from the circuit's other buses.
pub data Place { across: F64, lane: Lane, bus: Int = -1 }

// From left to right. A pair has its shared terminal in the middle.
pub fn terminals_of(circuit: Circuit) -> List<Text> {
  route = circuit.rosters[0].route()
  pair = circuit.pair else return [route.from, route.to]
  shared = pair.first.shared_terminal(pair.second) else panic("a pair shares a terminal")
  [far_end(route, shared), shared, far_end(pair.second.route, shared)]
}

fn far_end(route: Route, terminal: Str) -> Text {
  if name_key(route.from) == name_key(terminal) { route.to } else { route.from }
}

pub fn places_at(circuit: Circuit) -> List<Place> {
  (roster, minute) = (circuit.rosters[0], circuit.minute)
  if circuit.pair is some(pair) {
    return places_round(pair, minute - roster.departures_of(pair.first).first)
  }

  var places = roster.lines.flat_map(line => line.busy_at(minute).map(trip => Place {
    ..there_and_back(0.0, 100.0, minute - trip.leaves, line.run.line.round_trip),
    bus: trip.leaves,
  }))

  // One more may be waiting to leave.
  if places.size < circuit.buses() { places.push(Place { across: 0.0, lane: :resting }) }
  places
}

// A pair's departures may need moving, so its buses are just drawn one gap apart. A lap takes one
// gap for each of them, and whatever is left of that after driving is spent at the terminal.
fn places_round(pair: Pair, minutes: Int) -> List<Place> {
  gap = pair.first.line.gap
  List.filled_by(pair.buses(), bus => Place {
    ..place_after(pair, (minutes - bus * gap).floor_mod(pair.buses() * gap)),
    bus,
  })
}

fn place_after(pair: Pair, minutes: Int) -> Place {
  (first, second) = (pair.first, pair.second)
  if minutes < first.cycle() {
    return there_and_back(50.0, 0.0, minutes, first.line.round_trip)
  }

  there_and_back(50.0, 100.0, minutes - first.cycle(), second.line.round_trip)
}

fn there_and_back(home: F64, far: F64, minutes: Int, round_trip: Int) -> Place {
  if minutes >= round_trip { return Place { across: home, lane: :resting } }
  is_outbound = minutes * 2 < round_trip
  reach = percent(2 * min(minutes, round_trip - minutes), round_trip)
  Place {
    across: home + (far - home) * reach / 100.0,
    lane: if is_outbound == (far > home) { :rightward } else { :leftward },
  }
}
