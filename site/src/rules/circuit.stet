// A circuit is a group of buses that follow one another round one route, or round two in turn.
import graph
import ./line { buses_for }
import ./run { Run, share_a_terminal }

pub type Circuit { pub readonly first: Run, pub readonly second: Run?, pub readonly buses: Int }
  // It has just enough buses to keep the frequency, with a full rest after each round trip.
  claim (@buses - 1) * @first.line.gap < lap(@first, @second) <= @buses * @first.line.gap
  // Routes are paired only when they share a terminal and a frequency, and that saves a bus.
  claim if @second is some(second) {
    share_a_terminal(@first.route, second.route)
      and @first.line.gap == second.line.gap
      and @buses == @first.buses_alone() + second.buses_alone() - 1
  }

spec fn lap(first: Run, second: Run?) -> Int {
  trip_and_rest(first) + (if second is some(run) { trip_and_rest(run) } else { 0 })
}

spec fn trip_and_rest(run: Run) -> Int {
  run.line.round_trip + run.rest_rule.after(run.line.round_trip)
}

pub fn Circuit.alone(run: Run) -> Circuit {
  Circuit { first: run, second: none, buses: run.buses_alone() }
}

// Each route by itself is rounded up to whole buses. A pair is rounded up only once.
pub fn Circuit.paired(first: Run, second: Run) -> Circuit? {
  spec one_fewer = first.buses_alone() + second.buses_alone() - 1
  claim (result is not none)
    == (first.line.gap == second.line.gap
      and share_a_terminal(first.route, second.route)
      and lap(first, second) <= one_fewer * first.line.gap)

  if first.line.gap != second.line.gap or first.shared_terminal(second) is none { return none }
  buses = buses_for(first.cycle() + second.cycle(), first.line.gap)
  if buses >= first.buses_alone() + second.buses_alone() { return none }
  Circuit { first, second, buses }
}

pub fn Circuit.runs(self) -> List<Run> {
  claim result.size <= 2 and result.get(0) == @first and result.get(1) == @second

  if @second is some(second) { [@first, second] } else { [@first] }
}

// Puts the runs of one moment in circuits, with as many pairs as there can be.
pub fn circuits_for(runs: [Run]) -> List<Circuit> {
  // Every run is in exactly one circuit.
  claim is_permutation(result.flat_map(circuit => circuit.runs()), runs)

  partners = propose_partners(runs)
  var waiting = runs.reversed(), circuits = List<Circuit>()
  while waiting.pop() is some(run) {
    invariant is_permutation(circuits.flat_map(circuit => circuit.runs()) + waiting, runs)

    if partners.get(run.route.name) is some(name)
        and waiting.find_where(other => other.route.name == name) is some(position)
        and Circuit.paired(run, waiting[position]) is some(pair) {
      _ = waiting.remove(position)
      circuits.push(pair)
    } else {
      circuits.push(Circuit.alone(run))
    }
  }

  circuits
}

// Maps a route's name to its partner's. Taking the first pair that fits can block two others, so
// this asks for a maximum matching. It needs no proof, since Circuit.paired has the last word.
fn propose_partners(runs: [Run]) -> Map<Text, Text> {
  var possible = List<(Int, Int)>()
  for later in 0..runs.size {
    for earlier in 0..later {
      if Circuit.paired(runs[earlier], runs[later]) is not none { possible.push((earlier, later)) }
    }
  }

  network = graph.Network.undirected(runs.size, possible) else panic("each edge joins two runs")
  var partners = Map<Text, Text>()
  for position, partner in network.maximum_matching() {
    if partner is some(other) { partners[runs[position].route.name] = runs[other].route.name }
  }

  partners
}
