// The buses that one kind of day sends out, until the last of them has rested.
import ./pair { Pair, pairs_among }
import ./period { minutes_counted }
import ./roster { Roster }
import ./run { Run }

// `buses` has a count for each minute, and `unpaired` what that would be with no pairs.
pub type Workday {
  pub readonly runs: List<Run>,
  pub readonly rosters: List<Frozen<Roster>>,
  pub readonly pairs: List<Pair>,
  pub readonly unpaired: List<i32>,
  pub readonly buses: List<i32>,
}

// Takes every route's lines on one kind of day.
pub fn Workday.new(runs: [Run]) -> Workday {
  add_up(runs, by_route(runs).map(group => Frozen.of(Roster(group))))
}

// The same as Workday(runs), but it keeps the rosters of the routes that haven't changed.
pub fn Workday.with_runs(self, runs: [Run]) -> Workday {
  groups = by_route(runs)
  add_up(runs, List.filled_by(groups.size, at => {
    is_kept = at < @rosters.size and @rosters[at].runs == groups[at]
    if is_kept { @rosters[at] } else { Frozen.of(Roster(groups[at])) }
  }))
}

fn by_route(runs: [Run]) -> List<List<Run>> { runs.group_by(run => run.route.name).values() }

fn add_up(runs: [Run], take rosters: List<Frozen<Roster>>) -> Workday {
  var unpaired = List.filled(minutes_counted, i32(0))
  for roster in rosters {
    for minute, count in roster.buses { unpaired[minute] += count }
  }

  pairs = pairs_among(rosters.flat_map(roster => roster.windows))
  var buses = copy unpaired
  for pair in pairs {
    for minute in pair.stretch.start..pair.stretch.end { buses[minute] -= 1 }
  }

  Workday { runs, rosters, pairs, unpaired, buses }
}

pub fn Workday.roster_of(self, run: Run) -> Frozen<Roster> {
  @rosters.first_where(roster => roster.route().name == run.route.name)
    else panic("each of the day's lines is in a roster")
}

// One route's own buses at each minute, which are none if it doesn't run.
pub fn Workday.buses_of(self, route: Str) -> List<i32> {
  var buses =
    @rosters.filter(roster => roster.route().name == route).flat_map(roster => roster.buses)
  buses.grow_to(minutes_counted, 0)
  buses
}

pub fn Workday.counted_minutes(self) -> Int { @buses.sum(count => Int(count)) }

// A pair can be counted for fewer minutes than its trips take, and those are still paid in full.
pub fn Workday.paid_minutes(self) -> Int {
  max(@counted_minutes(), @rosters.sum(roster => roster.lines.sum(line => line.busy_minutes())))
}

pub fn Workday.tenths_of_km(self) -> Int {
  @rosters.sum(roster => roster.lines.sum(line => line.tenths_of_km()))
}
