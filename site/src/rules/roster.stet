// The buses that one route has at each minute of one kind of day, before any pairing.
import ./departures {
  Departures, Trip, departures_of, follow_one_another, has_a_frequency, without_lone_trips,
}
import ./line { Line }
import ./period { Stretch, minutes_counted }
import ./route { Route }
import ./run { Run }

// A stretch in which a route can be paired, by any one of these lines. The latest comes first.
pub data Window { route: Text, runs: List<Run>, stretch: Stretch }

// `buses` has a count for each minute, until the route has finished.
pub type Roster {
  pub readonly runs: List<Run>,
  pub readonly lines: List<Departures>,
  pub readonly trips: List<Trip>,
  pub readonly buses: List<i32>,
  pub readonly windows: List<Frozen<Window>>,
}
  claim is_permutation(@lines.map(line => line.run), @runs) and follow_one_another(@lines)
  claim @trips == @lines.flat_map(line => line.trips())
  claim is_the_count(@buses, @lines, @trips)
  claim every window in @windows { is_open(window.value, @lines, @buses) }
  claim every window in @windows { window.runs.all(run => has_a_frequency(run, @lines)) }

// A route has each bus that's on a trip or resting, and during its periods one more may be waiting.
spec fn is_the_count(buses: [i32], lines: [Departures], trips: [Trip]) -> Bool {
  buses.size <= minutes_counted
    and lines.all(line => line.finish() <= buses.size)
    and trips.all(trip => 0 <= trip.leaves and trip.rested <= buses.size)
    and every minute in 0..buses.size { buses[minute] == count_at(lines, trips, minute) }
}

spec fn count_at(lines: [Departures], trips: [Trip], minute: Int) -> Int {
  is_waiting = lines.any(line => line.is_in_period(minute)) and one_has_rested(trips, minute)
  busy_at(trips, minute) + Int(is_waiting)
}

pub spec fn busy_at(trips: [Trip], minute: Int) -> Int {
  trips.count(trip => trip.leaves <= minute < trip.rested)
}

// Some bus has finished resting since the minute of the latest departure.
spec fn one_has_rested(trips: [Trip], minute: Int) -> Bool {
  any trip in trips {
    trip.rested <= minute and every other in trips { not (trip.rested <= other.leaves <= minute) }
  }
}

spec fn is_open(window: Window, lines: [Departures], buses: [i32]) -> Bool {
  every run in window.runs { is_free_to_pair(run, window.stretch, lines, buses) }
}

// All through the stretch, the line is under way and its route has exactly its full number.
pub spec fn is_free_to_pair(run: Run, stretch: Stretch, lines: [Departures], buses: [i32]) -> Bool {
  stretch.end <= buses.size
    and lines.any(line => {
      line.run == run and run.line.period.start <= stretch.start and stretch.end <= line.finish()
    })
    and every minute in stretch.start..stretch.end { buses[minute] == run.buses_alone() }
}

// Takes one route's lines on one kind of day.
pub fn Roster.new(runs: [Run]) -> Roster {
  claim result.runs == runs

  lines = departures_of(runs)
  trips = lines.flat_map(line => line.trips())
  buses = count_buses(lines, trips)
  Roster { runs, windows: windows_of(without_lone_trips(lines), buses), lines, trips, buses }
}

pub fn Roster.route(self) -> read Route { @runs[0].route }

pub fn Roster.buses_at(self, minute: Size) -> Int {
  if minute < @buses.size { @buses[minute] } else { 0 }
}

pub fn Roster.is_in_period(self, minute: Int) -> Bool {
  @lines.any(line => line.is_in_period(minute))
}

pub fn Roster.departures_of(self, run: Run) -> read Departures {
  @lines.first_where(line => line.run.line == run.line) else panic("it's one of the route's lines")
}

// A short line may end before it has its full number.
pub fn Roster.buses_shown(self, run: Run) -> Int {
  period = run.line.period
  most = @buses[period.start..period.end].max() else panic("a period has a minute")
  min(run.buses_alone(), Int(most))
}

fn count_buses(lines: [Departures], trips: [Trip]) -> List<i32> {
  claim is_the_count(result, lines, trips)

  finish = lines.map(line => line.finish()).max() else 0
  (leaving, rested) = tally(trips, finish)
  may_wait = periods_marked(lines, finish)
  var buses = List.filled(finish, i32(0)), busy: i32 = 0, has_rested = false
  for minute in 0..finish {
    invariant busy == busy_at(trips, minute - 1) and has_rested == one_has_rested(trips, minute - 1)
    invariant every earlier in 0..minute { buses[earlier] == count_at(lines, trips, earlier) }

    proof busy_changes_by_the_tally(trips, minute)
    busy += leaving[minute] - rested[minute]
    has_rested = leaving[minute] == 0 and (has_rested or rested[minute] > 0)
    prove has_rested == one_has_rested(trips, minute)
    buses[minute] = if has_rested { busy + may_wait[minute] } else { busy }
  }

  buses
}

// What a roster of these lines would have, without counting all the other minutes.
pub fn buses_at_one_minute(lines: [Departures], minute: Int) -> Int {
  busy = lines.sum(line => line.count_busy(minute))
  if not lines.any(line => line.is_in_period(minute)) { return busy }
  latest =
    lines.last_where(line => line.left_by(minute) > 0) else panic("service starts with a bus")
  left = latest.first + (latest.left_by(minute) - 1) * latest.run.line.gap
  busy + Int(busy < lines.sum(line => line.count_busy(left)))
}

// How many buses leave at each minute, and how many finish resting.
fn tally(trips: [Trip], finish: Size) -> (List<i32>, List<i32>) {
  claim result.0.size == finish + 1 and result.1.size == finish + 1
  claim every trip in trips { 0 <= trip.leaves and trip.rested <= finish }
  claim every minute in 0..=finish {
    result.0[minute] == trips.count(trip => trip.leaves == minute)
      and result.1[minute] == trips.count(trip => trip.rested == minute)
  }

  var leaving = List.filled(finish + 1, i32(0)), rested = List.filled(finish + 1, i32(0))
  for trip in trips {
    leaving[trip.leaves] += 1
    rested[trip.rested] += 1
  }

  (leaving, rested)
}

proof fn busy_changes_by_the_tally(trips: [Trip], minute: Int) {
  claim busy_at(trips, minute) - busy_at(trips, minute - 1)
    == trips.count(trip => trip.leaves == minute) - trips.count(trip => trip.rested == minute)

  if trips.size > 0 { busy_changes_by_the_tally(trips[..trips.size - 1], minute) }
}

// 1 for each minute of a period, and 0 for the rest.
fn periods_marked(lines: [Departures], finish: Size) -> List<u8> {
  claim result.size == finish
  claim every minute in 0..finish {
    result[minute] == Int(lines.any(line => line.is_in_period(minute)))
  }

  var marks = List.filled(finish, u8(0))
  for line in lines {
    for minute in line.run.line.period.start..line.run.line.period.end { marks[minute] = 1 }
  }

  marks
}

fn windows_of(lines: [Departures], buses: [i32]) -> List<Frozen<Window>> {
  claim every window in result { is_open(window.value, lines, buses) }

  edges = lines.flat_map(line => [line.run.line.period.start, line.finish()]).sorted()
  full_numbers = lines.map(line => line.run.buses_alone())
  var windows = List<Window>(), start = 0, oldest = 0, begun = 0
  for at, edge in edges {
    invariant every window in windows { is_open(window, lines, buses) }
    invariant every earlier in 0..at { edges[earlier] <= start }

    while start < edge {
      stretch = level_from(start, edge, buses)
      while lines[oldest].finish() <= start { oldest += 1 }
      while begun < lines.size and lines[begun].run.line.period.start <= start { begun += 1 }

      runs = free_to_pair(stretch, lines[oldest..begun], full_numbers[oldest..begun], buses)
      if edit windows.last() is some(last) and last.stretch.end == start and last.runs == runs {
        last.stretch.end = stretch.end
      } else if not runs.is_empty() {
        windows.push(Window { route: runs[0].route.name, runs, stretch })
      }

      start = stretch.end
    }
  }

  windows.map(window => Frozen.of(window))
}

// For as long as the count stays the same, up to `limit`.
fn level_from(start: Size, limit: Int, buses: [i32]) -> Stretch {
  require start < limit
  claim result.start == start and result.end <= min(limit, buses.size)
  claim every minute in start..result.end { buses[minute] == buses[start] }

  count = buses[start]
  var end = start + 1
  while end < limit and buses[end] == count { end += 1 }

  Stretch { start, end }
}

// The count is level all through the stretch, and no line finishes in the middle of it.
fn free_to_pair(
  stretch: Stretch,
  lines: [Departures],
  full_numbers: [Int],
  buses: [i32],
) -> List<Run> {
  proved require full_numbers.size == lines.size
    and every at, line in lines { full_numbers[at] == line.run.buses_alone() }
  proved require stretch.end <= buses.size
    and every minute in stretch.start..stretch.end { buses[minute] == buses[stretch.start] }
  proved require every line in lines { not (stretch.start < line.finish() < stretch.end) }
  claim every run in result { is_free_to_pair(run, stretch, lines, buses) }

  var runs = List<Run>()
  for at, line in reverse lines {
    if full_numbers[at] != buses[stretch.start] { continue }
    if runs.any(later => pairs_as_well(later.line, line.run.line)) { continue }
    if line.is_under_way(stretch.start) { runs.push(line.run) }
  }

  runs
}

// Of two lines with the same full number, the first can pair with any line that the second can.
fn pairs_as_well(line: Line, other: Line) -> Bool {
  line.gap == other.gap and line.round_trip <= other.round_trip
}
