// A sketch of a circuit: its terminals in a row, and where each of its buses is.
import ./chart { percent }
import ./circuit { Circuit }
import ./route { Route, name_key }

pub type Lane = rightward | leftward | resting

// `across` is a percentage of the track's width.
pub data Place { across: F64, lane: Lane }

// From left to right. A pair has its shared terminal in the middle.
pub fn terminals_of(circuit: Circuit) -> List<Text> {
  route = circuit.first.route
  second = circuit.second else return [route.from, route.to]
  shared = circuit.first.shared_terminal(second) else panic("a pair shares a terminal")
  [far_end(route, shared), shared, far_end(second.route, shared)]
}

fn far_end(route: Route, terminal: Str) -> Text {
  if name_key(route.from) == name_key(terminal) { route.to } else { route.from }
}

// The buses are one gap apart, so a lap takes one gap for each of them. Whatever is left of that
// after driving is spent at the terminal.
pub fn places_at(circuit: Circuit, minute: Int) -> List<Place> {
  line = circuit.first.line
  List.filled_by(circuit.buses, bus => {
    since_leaving = minute - line.period.start - bus * line.gap
    place_after(circuit, since_leaving.floor_mod(circuit.buses * line.gap))
  })
}

fn place_after(circuit: Circuit, minutes: Int) -> Place {
  first = circuit.first
  second = circuit.second else return there_and_back(0.0, 100.0, minutes, first.line.round_trip)
  if minutes < first.cycle() {
    return there_and_back(50.0, 0.0, minutes, first.line.round_trip)
  }

  there_and_back(50.0, 100.0, minutes - first.cycle(), second.line.round_trip)
}

fn there_and_back(home: F64, far: F64, minutes: Int, round_trip: Int) -> Place {
  if minutes >= round_trip { return Place { across: home, lane: :resting } }
  is_outbound = minutes * 2 < round_trip
  reach = percent(2 * min(minutes, round_trip - minutes), round_trip)
  Place {
    across: home + (far - home) * reach / 100.0,
    lane: if is_outbound == (far > home) { :rightward } else { :leftward },
  }
}
