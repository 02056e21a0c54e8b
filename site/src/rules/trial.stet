// Finds where the buses for a shorter gap would come from.
//
// The plain way is to count the whole week again, as trial.tests does. But a gap changes only its
// own route's buses and its district's pairs, on one day, so `Trials.count` counts just those.
import ./line { Gap }
import ./pair { can_pair }
import ./period { Day, Minute, Period, minutes_a_day }
import ./quick_refusal { is_short_as_a_bus_leaves, is_short_at }
import ./recount { Recount, Snapshots }
import ./roster { Roster, Window }
import ./run { Run }
import ./schedule { Schedule, most_at }
import ./tried_line { TriedLine }

// Where the buses for a shorter gap come from, cheapest first. A new pair leaves a bus over.
pub type Source = new_pair | same_buses | parked_buses | new_buses

// What all the trials on one kind of day start from.
pub type Trials {
  schedule: read Schedule,
  day: Day,
  fleet: Int,

  // Each district has its snapshots, and each route's name leads to their position.
  snapshots: List<Snapshots>,
  districts: Map<Text, Size>,

  // The minute at which a trial last found the fleet short. The next one often fails there too.
  last_shortage: Size = 0,
}

pub fn Trials.new(schedule: Schedule, day: Day) -> Trials {
  districts = schedule.workday(day).districts
  snapshots = districts.all.map(district => Snapshots(district))
  Trials { schedule, day, fleet: schedule.fleet(), snapshots, districts: districts.by_route() }
}

// The gaps at which some line of the group might find a partner outside it.
pub fn Trials.gaps_with_partners(self, group: [Run]) -> Set<Int> {
  var gaps = Set<Int>()
  for run in group {
    var tried = copy run
    for other in @schedule.workday(@day).runs {
      if other.line.gap >= run.line.gap or other.line.period.start >= run.line.period.end {
        continue
      }

      tried.line.gap = other.line.gap
      if can_pair(tried, other) { _ = gaps.add(other.line.gap) }
    }
  }

  gaps
}

// The group's lines are on this day and in one district, and each is on a different route.
pub fn Trials.source_for(edit self, group: [Run], gap: Gap) -> Source {
  (workday, district) = (@schedule.workday(@day), @districts[group[0].route.name])
  tried = group.map(run => TriedLine(run, gap, workday))

  // These two only save time. `count` would refuse whatever they do.
  if is_short_at(@last_shortage, tried, workday, @fleet, edit @snapshots[district])
      or is_short_as_a_bus_leaves(tried, workday, @fleet) {
    return :new_buses
  }

  @count(tried, district)
}

// The real count. It has the day's buses with the routes' new rosters in place of their old ones,
// and with the district's pairs made again.
fn Trials.count(edit self, tried: [TriedLine], district: Size) -> Source {
  workday = @schedule.workday(@day)
  routes = tried.map(it => TriedRoute(it))
  var buses = copy workday.buses
  for route in routes {
    for minute, count in route.before.buses { buses[minute] -= count }
    for minute, count in route.after.buses { buses[minute] += count }
  }

  gone = routes.flat_map(it => windows_only_in(it.before.value, it.after))
  added = routes.flat_map(it => windows_only_in(it.after, it.before.value))
  var recount = Recount(buses, gone, added)
  if @find_shortage(edit recount, district, routes.size) is some(minute) {
    @last_shortage = minute
    return :new_buses
  }

  source_of(routes, minute => {
    @snapshots[district].mend(edit recount, minute)
    recount.buses[minute] - workday.buses[minute]
  })
}

// The first minute at which the fleet is short. Each changed route can lose one pair at that minute
// and one on the night before, so pairs needn't be made again where there's room to lose them all.
fn Trials.find_shortage(edit self, edit recount: Recount, district: Size, routes: Size) -> Size? {
  for minute in 0..minutes_a_day {
    if @most_with(recount.buses, minute) + 2 * routes <= @fleet { continue }
    @snapshots[district].mend(edit recount, minute)
    @snapshots[district].mend(edit recount, minutes_a_day + minute)
    if @most_with(recount.buses, minute) > @fleet { return minute }
  }

  none
}

// The most at one time of day in the week, if this day had these buses.
fn Trials.most_with(self, buses: [i32], minute: Minute) -> Int {
  most_at(
    minute,
    if @day is :weekday { buses } else { @schedule.workday(:weekday).buses[..] },
    if @day is :saturday { buses } else { @schedule.workday(:saturday).buses[..] },
    if @day is :sunday { buses } else { @schedule.workday(:sunday).buses[..] },
  )
}

fn windows_only_in(one: Roster, other: Roster) -> List<Frozen<Window>> {
  one.windows.filter(window => {
    at = other.windows.partition_point(it => it.stretch.start < window.stretch.start)
    at == other.windows.size or other.windows[at] != window
  })
}

// A tried line's route, before and after, and the buses that the line shows in each.
data TriedRoute {
  period: Period,
  before: Frozen<Roster>,
  after: Roster,
  shown_before: Int,
  shown_after: Int,
}

fn TriedRoute.new(line: TriedLine) -> TriedRoute {
  after = Roster(line.route_runs())
  TriedRoute {
    period: line.before.line.period,
    before: line.roster,
    shown_before: line.roster.buses_shown(line.before),
    shown_after: after.buses_shown(line.after),
    after,
  }
}

// Takes some routes that fit the fleet, and how many more buses the day then has at a minute.
fn source_of(routes: [TriedRoute], more_at: fn(Size) -> Int) -> Source {
  var source = Source.same_buses
  for route in routes {
    var has_settled = false
    for minute in route.period.start..route.period.end {
      if not routes.all(it => it.is_settled(minute)) { continue }
      has_settled = true
      more = more_at(minute)
      if more > 0 { return :parked_buses }
      if more < 0 { source = :new_pair }
    }

    if not has_settled and route.shown_after > route.shown_before { return :parked_buses }
  }

  source
}

// A shorter gap sends out the same buses sooner, which isn't a call on parked ones. So a line is
// only judged while its route has just the buses that it shows, both before and after.
fn TriedRoute.is_settled(self, minute: Size) -> Bool {
  (before, after) = (@before.buses_at(minute), @after.buses_at(minute))
  if @period.start <= minute < @period.end {
    before == @shown_before and after == @shown_after
  } else {
    before == after
  }
}
