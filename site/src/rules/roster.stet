// The buses that one route has at each minute of one kind of day, before any pairing.
import ./departures { Departures, Trip, departures_of }
import ./line { Line }
import ./period { Stretch }
import ./route { Route }
import ./run { Run }

// A stretch in which a route can be paired, by any one of these lines. The latest comes first.
pub data Window { route: Text, runs: List<Run>, stretch: Stretch }

// `buses` has a count for each minute, until the route has finished.
pub type Roster {
  pub readonly runs: List<Run>,
  pub readonly lines: List<Departures>,
  pub readonly buses: List<i32>,
  pub readonly windows: List<Frozen<Window>>,
}

// Takes one route's lines on one kind of day.
pub fn Roster.new(runs: [Run]) -> Roster {
  lines = departures_of(runs)
  buses = count_buses(lines)
  Roster { runs, windows: windows_of(lines, buses), lines, buses }
}

pub fn Roster.route(self) -> read Route { @runs[0].route }

pub fn Roster.buses_at(self, minute: Size) -> Int {
  if minute < @buses.size { @buses[minute] } else { 0 }
}

pub fn Roster.is_in_period(self, minute: Int) -> Bool {
  @lines.any(line => line.is_in_period(minute))
}

pub fn Roster.departures_of(self, run: Run) -> read Departures {
  @lines.first_where(line => line.run.line == run.line) else panic("it's one of the route's lines")
}

// A short line may end before it has its full number.
pub fn Roster.buses_shown(self, run: Run) -> Int {
  period = run.line.period
  most = @buses[period.start..period.end].max() else panic("a period has a minute")
  min(run.buses_alone(), Int(most))
}

fn count_buses(lines: [Departures]) -> List<i32> {
  finish = lines.map(line => line.finish()).max() else 0
  var leaving = List.filled(finish + 1, i32(0)), rested = List.filled(finish + 1, i32(0))
  for trip in lines.flat_map(line => line.trips()) {
    leaving[trip.leaves] += 1
    rested[trip.rested] += 1
  }

  var may_wait = List.filled(finish, u8(0))
  for line in lines {
    for minute in line.run.line.period.start..line.run.line.period.end { may_wait[minute] = 1 }
  }

  var buses = List.filled(finish, i32(0)), busy: i32 = 0, has_rested = false
  for minute in 0..finish {
    busy += leaving[minute] - rested[minute]
    has_rested = leaving[minute] == 0 and (has_rested or rested[minute] > 0)
    buses[minute] = if has_rested { busy + may_wait[minute] } else { busy }
  }

  buses
}

fn windows_of(lines: [Departures], buses: [i32]) -> List<Frozen<Window>> {
  edges = lines.flat_map(line => [line.run.line.period.start, line.finish()]).sorted()
  full_numbers = lines.map(line => line.run.buses_alone())
  var windows = List<Window>(), start = 0
  for edge in edges {
    while start < edge {
      count = buses[start]
      var end = start + 1
      while end < edge and buses[end] == count { end += 1 }

      var runs = List<Run>()
      for at, line in reverse lines {
        if full_numbers[at] != count or not line.is_under_way(start) { continue }
        if not runs.any(later => pairs_as_well(later.line, line.run.line)) { runs.push(line.run) }
      }

      if edit windows.last() is some(last) and last.stretch.end == start and last.runs == runs {
        last.stretch.end = end
      } else if not runs.is_empty() {
        windows.push(Window { route: runs[0].route.name, runs, stretch: Stretch { start, end } })
      }

      start = end
    }
  }

  windows.map(window => Frozen.of(window))
}

// Of two lines with the same full number, the first can pair with any line that the second can.
fn pairs_as_well(line: Line, other: Line) -> Bool {
  line.gap == other.gap and line.round_trip <= other.round_trip
}
