// The buses that one kind of day sends out, until the last of them has rested.
import ./pair { Pair, pairs_among }
import ./period { minutes_counted }
import ./roster { Roster }
import ./run { Run }

// `buses` has a count for each minute, and `unpaired` what that would be with no pairs.
pub type Workday {
  pub readonly runs: List<Run>,
  pub readonly rosters: List<Frozen<Roster>>,
  pub readonly pairs: List<Pair>,
  pub readonly unpaired: List<i32>,
  pub readonly buses: List<i32>,
  pub readonly counted_minutes: Int,
}

// Takes every route's lines on one kind of day.
pub fn Workday.new(runs: [Run]) -> Workday {
  rosters = by_route(runs).map(group => Frozen.of(Roster(group)))
  var unpaired = List.filled(minutes_counted, i32(0))
  for roster in rosters { add(edit unpaired, roster.value, 1) }

  pair_up(runs, rosters, unpaired)
}

// The same as Workday(runs), but it only counts again the routes that have changed.
pub fn Workday.with_runs(self, runs: [Run]) -> Workday {
  groups = by_route(runs)
  if groups.size != @rosters.size { return Workday(runs) }
  var rosters = copy @rosters, unpaired = copy @unpaired
  for at, group in groups {
    if rosters[at].runs == group { continue }
    add(edit unpaired, rosters[at].value, -1)
    rosters[at] = Frozen.of(Roster(group))
    add(edit unpaired, rosters[at].value, 1)
  }

  pair_up(runs, rosters, unpaired)
}

fn by_route(runs: [Run]) -> List<List<Run>> { runs.group_by(run => run.route.name).values() }

fn add(edit totals: List<i32>, roster: Roster, times: i32) {
  for minute, count in roster.buses { totals[minute] += times * count }
}

fn pair_up(runs: [Run], take rosters: List<Frozen<Roster>>, take unpaired: List<i32>) -> Workday {
  pairs = pairs_among(rosters.flat_map(roster => roster.windows))
  var buses = copy unpaired
  for pair in pairs {
    for minute in pair.stretch.start..pair.stretch.end { buses[minute] -= 1 }
  }

  Workday { runs, rosters, pairs, unpaired, counted_minutes: buses.sum(count => Int(count)), buses }
}

pub fn Workday.roster_of(self, run: Run) -> Frozen<Roster> {
  @rosters.first_where(roster => roster.route().name == run.route.name)
    else panic("each of the day's lines is in a roster")
}

// One route's own buses at each minute, which are none if it doesn't run.
pub fn Workday.buses_of(self, route: Str) -> List<i32> {
  var buses =
    @rosters.filter(roster => roster.route().name == route).flat_map(roster => roster.buses)
  buses.grow_to(minutes_counted, 0)
  buses
}

// A pair can be counted for fewer minutes than its trips take, and those are still paid in full.
pub fn Workday.paid_minutes(self) -> Int {
  max(@counted_minutes, @rosters.sum(roster => roster.lines.sum(line => line.busy_minutes())))
}

pub fn Workday.tenths_of_km(self) -> Int {
  @rosters.sum(roster => roster.lines.sum(line => line.tenths_of_km()))
}
