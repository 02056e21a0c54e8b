// The buses that one kind of day sends out, until the last of them has rested.
import ./departures { has_a_frequency }
import ./district { Districts, windows_in }
import ./pair { Pair, are_one_at_a_time, pairs_among }
import ./period { Stretch, minutes_counted }
import ./roster { Roster, busy_at, is_free_to_pair }
import ./run { Run }

// `buses` has a count for each minute, and `unpaired` what that would be with no pairs.
pub type Workday {
  pub readonly runs: List<Run>,
  pub readonly rosters: List<Frozen<Roster>>,
  pub readonly pairs: List<Pair>,
  pub readonly unpaired: List<i32>,
  pub readonly buses: List<i32>,
  pub readonly counted_minutes: Int,
  pub readonly paid_minutes: Size,
  pub readonly tenths_of_km: Size,
  pub readonly districts: Districts,
}
  claim are_the_rosters(@rosters, @runs) and is_the_sum(@unpaired, @rosters)
  // Each pair saves exactly one bus, and only while both of its routes are free to pair.
  claim is_less_pairs(@buses, @unpaired, @pairs)
  claim are_allowed(@pairs, @rosters) and are_one_at_a_time(@pairs)
  claim @districts.rosters == @rosters and known_pairs(@districts) == @pairs
  // A pair can be counted for fewer minutes than its trips take, and those are still paid in full.
  claim @counted_minutes == @buses.sum(count => Int(count))
  claim @paid_minutes == max(@counted_minutes, trips_and_rests(@rosters))
  claim @tenths_of_km == tenths_driven(@rosters)

spec fn are_the_rosters(rosters: [Frozen<Roster>], runs: [Run]) -> Bool {
  known_groups(runs) is some(groups)
    and rosters.size == groups.size
    and every at, group in groups { known_roster(group) == rosters[at].value }
}

// To a proof, these are none if the call doesn't return. That lets it compare two kept answers.
fn known_groups(runs: [Run]) -> List<List<Run>>? { by_route(runs) }

fn known_roster(runs: [Run]) -> Roster? { Roster(runs) }

fn known_pairs(districts: Districts) -> List<Pair>? { pairs_of(districts) }

spec fn is_less_pairs(buses: [i32], unpaired: [i32], pairs: [Pair]) -> Bool {
  buses.size == unpaired.size and every minute in 0..buses.size {
    buses[minute] == unpaired[minute] - pairs.count(pair => pair.stretch.has(minute))
  }
}

spec fn are_allowed(pairs: [Pair], rosters: [Frozen<Roster>]) -> Bool {
  every pair in pairs {
    rosters.any(it => may_pair(pair.first, pair.stretch, it.value))
      and rosters.any(it => may_pair(pair.second, pair.stretch, it.value))
  }
}

// A lone trip is never paired.
spec fn may_pair(run: Run, stretch: Stretch, roster: Roster) -> Bool {
  is_free_to_pair(run, stretch, roster.lines, roster.buses) and has_a_frequency(run, roster.lines)
}

pub spec fn trips_and_rests(rosters: [Frozen<Roster>]) -> Int {
  rosters.sum(roster => roster.lines.sum(it => {
    it.count * (it.run.line.round_trip + it.run.rest_rule.after(it.run.line.round_trip))
  }))
}

spec fn tenths_driven(rosters: [Frozen<Roster>]) -> Int {
  rosters.sum(roster => roster.lines.sum(it => it.count * it.run.route.distance.units))
}

spec fn is_the_sum(totals: [i32], rosters: [Frozen<Roster>]) -> Bool {
  totals.size == minutes_counted and every minute in 0..minutes_counted {
    totals[minute] == rosters.sum(roster => roster.buses_at(minute))
  }
}

// Takes every route's lines on one kind of day.
pub fn Workday.new(runs: [Run]) -> Workday {
  claim result.runs == runs

  rosters = by_route(runs).map(group => Frozen.of(Roster(group)))
  var unpaired = List.filled(minutes_counted, i32(0))
  for roster in rosters { add(edit unpaired, roster.value, 1) }

  pair_up(runs, Districts(rosters, none), unpaired)
}

// The same as Workday(runs), but it only counts again the routes that have changed.
pub fn Workday.with_runs(self, runs: [Run]) -> Workday {
  claim result.runs == runs

  groups = by_route(runs)
  if groups.size != @rosters.size { return Workday(runs) }
  var rosters = copy @rosters, unpaired = copy @unpaired
  for at, group in groups {
    invariant rosters.size == groups.size and is_the_sum(unpaired, rosters)
    invariant every roster in rosters { known_roster(roster.runs) == roster.value }
    invariant every earlier in 0..at { rosters[earlier].runs == groups[earlier] }

    if rosters[at].runs == group { continue }
    add(edit unpaired, rosters[at].value, -1)
    rosters[at] = Frozen.of(Roster(group))
    add(edit unpaired, rosters[at].value, 1)
  }

  pair_up(runs, Districts(rosters, @districts), unpaired)
}

fn by_route(runs: [Run]) -> List<List<Run>> {
  // Each route has one group, with just its own lines, so each line is counted once.
  claim every run in runs {
    any group in result { group.has(run) }
  }

  claim every group in result {
    group.size > 0 and group == runs.filter(run => run.route.name == group[0].route.name)
  }

  claim every later in 0..result.size {
    every earlier in 0..later { result[earlier][0].route.name != result[later][0].route.name }
  }

  runs.group_by(run => run.route.name).values()
}

fn add(edit totals: List<i32>, roster: Roster, times: i32) {
  claim totals.size == old totals.size and every minute in 0..totals.size {
    totals[minute] == (old totals)[minute] + times * roster.buses_at(minute)
  }

  for minute, count in roster.buses { totals[minute] += times * count }
}

fn pair_up(runs: [Run], take districts: Districts, take unpaired: List<i32>) -> Workday {
  proved require are_the_rosters(districts.rosters, runs)
    and is_the_sum(unpaired, districts.rosters)
  claim result.runs == runs

  rosters = copy districts.rosters
  pairs = pairs_of(districts)
  buses = less_pairs(unpaired, pairs)
  var counted_minutes = 0
  for count in buses { counted_minutes += count }

  paid_minutes =
    max(counted_minutes, rosters.sum(roster => roster.lines.sum(line => line.busy_minutes())))
  tenths_of_km = rosters.sum(roster => roster.lines.sum(line => line.tenths_of_km()))
  Workday {
    runs,
    rosters,
    pairs,
    unpaired,
    buses,
    counted_minutes,
    paid_minutes,
    tenths_of_km,
    districts,
  }
}

fn pairs_of(districts: Districts) -> List<Pair> {
  claim are_allowed(result, districts.rosters) and are_one_at_a_time(result)

  rosters = districts.rosters
  windows = windows_in(rosters)
  prove every window in windows {
    every run in window.runs { rosters.any(it => may_pair(run, window.stretch, it.value)) }
  }

  pairs_among(windows, districts.matches())
}

fn less_pairs(unpaired: List<i32>, pairs: [Pair]) -> List<i32> {
  claim is_less_pairs(result, unpaired, pairs)

  var buses = copy unpaired
  for pair in pairs {
    for minute in pair.stretch.start..pair.stretch.end { buses[minute] -= 1 }
  }

  buses
}

// However a workday was made, its lines settle all the rest.
pub proof fn lines_settle_the_day(one: Workday, other: Workday) {
  require one.runs == other.runs
  claim one == other
}

// Nobody pays for buses on a line that isn't in the plan, or saves any by pairing with one.
pub proof fn no_line_is_invented(workday: Workday) {
  claim every roster in workday.rosters {
    every line in roster.lines { workday.runs.has(line.run) }
  }

  claim every pair in workday.pairs {
    workday.runs.has(pair.first) and workday.runs.has(pair.second)
  }

  prove every roster in workday.rosters {
    every run in roster.runs { workday.runs.has(run) }
  }

  prove every roster in workday.rosters {
    every line in roster.lines {
      roster.lines.map(it => it.run).has(line.run) and roster.runs.has(line.run)
    }
  }
}

// Every line sends its buses.
pub proof fn no_line_is_stranded(workday: Workday, run: Run) {
  require workday.runs.has(run)
  claim any roster in workday.rosters { roster.lines.map(line => line.run).has(run) }

  prove any roster in workday.rosters { roster.runs.has(run) }
}

// Apart from what pairs save, no bus counts as free while it's on a trip or resting. Nor does a
// route keep more than one that could be free.
pub proof fn no_busy_bus_is_free(workday: Workday, minute: Size) {
  spec busy = workday.rosters.sum(roster => busy_at(roster.trips, minute))
  spec saved = workday.pairs.count(pair => pair.stretch.has(minute))

  require minute < minutes_counted

  claim busy
    <= workday.buses[minute] + saved
    <= workday.rosters.sum(roster => busy_at(roster.trips, minute) + 1)

  prove every roster in workday.rosters {
    0 <= roster.buses_at(minute) - busy_at(roster.trips, minute) <= 1
  }
}

// The pairs in the order that they end, across all districts. No count depends on it. No extra bus
// lists its pairs in this order, which shows wherever their rows tie in the column that's sorted.
pub fn Workday.pairs_as_they_end(self) -> List<Pair> {
  claim every pair in result { @pairs.has(pair) }

  // Each pair was made of the match at the same position.
  matches = @districts.matches()
  List
    .filled_by(@pairs.size, at => Size(at))
    .sorted_by(at => matches[at].ending())
    .map(at => @pairs[at])
}

pub fn Workday.roster_of(self, run: Run) -> Frozen<Roster> {
  @rosters.first_where(roster => roster.route().name == run.route.name)
    else panic("each of the day's lines is in a roster")
}

// One route's own buses at each minute, which are none if it doesn't run.
pub fn Workday.buses_of(self, route: Str) -> List<i32> {
  var buses =
    @rosters.filter(roster => roster.route().name == route).flat_map(roster => roster.buses)
  buses.grow_to(minutes_counted, 0)
  buses
}
