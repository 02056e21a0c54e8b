// The buses that one route has at each minute of one kind of day, before any pairing.
import ./departures { Departures, Trip, departures_of }
import ./period { Stretch }
import ./route { Route }
import ./run { Run }

// A stretch in which a route can be paired, by any one of these lines. The latest comes first.
pub data Window { route: Text, runs: List<Run>, stretch: Stretch }

// `buses` has a count for each minute, until the route has finished.
pub type Roster {
  pub readonly runs: List<Run>,
  pub readonly lines: List<Departures>,
  pub readonly buses: List<i32>,
  pub readonly windows: List<Frozen<Window>>,
}

// Takes one route's lines on one kind of day.
pub fn Roster.new(runs: [Run]) -> Roster {
  lines = departures_of(runs)
  buses = count_buses(lines)
  Roster { runs, windows: windows_of(lines, buses), lines, buses }
}

pub fn Roster.route(self) -> read Route { @runs[0].route }

pub fn Roster.buses_at(self, minute: Size) -> Int {
  if minute < @buses.size { @buses[minute] } else { 0 }
}

pub fn Roster.is_in_period(self, minute: Int) -> Bool {
  @lines.any(line => line.is_in_period(minute))
}

pub fn Roster.departures_of(self, run: Run) -> read Departures {
  @lines.first_where(line => line.run.line == run.line) else panic("it's one of the route's lines")
}

// A short line may end before it has its full number.
pub fn Roster.buses_shown(self, run: Run) -> Int {
  period = run.line.period
  most = @buses[period.start..period.end].max() else panic("a period has a minute")
  min(run.buses_alone(), Int(most))
}

fn count_buses(lines: [Departures]) -> List<i32> {
  finish = lines.map(line => line.finish()).max() else 0
  var leaving = List.filled(finish + 1, i32(0)), rested = List.filled(finish + 1, i32(0))
  for trip in lines.flat_map(line => line.trips()) {
    leaving[trip.leaves] += 1
    rested[trip.rested] += 1
  }

  var buses = List.filled(finish, i32(0)), busy: i32 = 0, has_rested = false
  for minute in 0..finish {
    busy += leaving[minute] - rested[minute]
    has_rested = leaving[minute] == 0 and (has_rested or rested[minute] > 0)
    is_waiting = has_rested and lines.any(line => line.is_in_period(minute))
    buses[minute] = if is_waiting { busy + 1 } else { busy }
  }

  buses
}

fn windows_of(lines: [Departures], buses: [i32]) -> List<Frozen<Window>> {
  var is_edge = List.filled(buses.size + 1, false)
  for line in lines {
    is_edge[line.run.line.period.start] = true
    is_edge[line.finish()] = true
  }

  full_numbers = lines.map(line => line.run.buses_alone())
  var windows = List<Window>(), start = 0
  for end in 1..=buses.size {
    if not is_edge[end] and buses[end] == buses[start] { continue }
    var runs = List<Run>()
    for at, line in reverse lines {
      if full_numbers[at] == buses[start] and line.is_under_way(start) { runs.push(line.run) }
    }

    if edit windows.last() is some(last) and last.stretch.end == start and last.runs == runs {
      last.stretch.end = end
    } else if not runs.is_empty() {
      windows.push(Window { route: runs[0].route.name, runs, stretch: Stretch { start, end } })
    }

    start = end
  }

  windows.map(window => Frozen.of(window))
}
