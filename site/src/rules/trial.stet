// Finds where the buses for a shorter gap would come from, without working out the whole week
// again.
import ./departures { Departures, departures_of }
import ./line { Gap }
import ./pair { can_pair }
import ./period { Day, Minute, Stretch, minutes_a_day }
import ./recount { Recount, Snapshots }
import ./roster { Roster, Window, buses_at_one_minute }
import ./run { Run }
import ./schedule { Schedule, most_at }
import ./workday { Workday }

// Where the buses for a shorter gap come from, cheapest first. A new pair leaves a bus over.
pub type Source = new_pair | same_buses | parked_buses | new_buses

// What all the trials on one kind of day start from.
pub type Trials {
  schedule: read Schedule,
  day: Day,
  fleet: Int,

  // Each district has its snapshots, and each route's name leads to their position.
  snapshots: List<Snapshots>,
  districts: Map<Text, Size>,

  // The minute at which a trial last found the fleet short.
  last_shortage: Size = 0,
}

pub fn Trials.new(schedule: Schedule, day: Day) -> Trials {
  districts = schedule.workday(day).districts
  snapshots = districts.all.map(district => Snapshots(district))
  Trials { schedule, day, fleet: schedule.fleet(), snapshots, districts: districts.by_route() }
}

// The gaps at which some line of the group might find a partner outside it.
pub fn Trials.gaps_with_partners(self, group: [Run]) -> Set<Int> {
  var gaps = Set<Int>()
  for run in group {
    var tried = copy run
    for other in @schedule.workday(@day).runs {
      if other.line.gap >= run.line.gap or other.line.period.start >= run.line.period.end {
        continue
      }

      tried.line.gap = other.line.gap
      if can_pair(tried, other) { _ = gaps.add(other.line.gap) }
    }
  }

  gaps
}

// One of the lines that are tried, and its route before and after.
data Change { run: Run, before: Frozen<Roster>, after: Roster, shown_before: Int, shown_after: Int }

fn changes_for(group: [Run], gap: Gap, workday: Workday) -> List<Change> {
  group.map(run => {
    before = workday.roster_of(run)
    after = Roster(runs_after(before.value, run, gap))
    shown_after = after.buses_shown(run.with_gap(gap))
    Change { run, shown_before: before.buses_shown(run), shown_after, before, after }
  })
}

fn runs_after(roster: Roster, run: Run, gap: Gap) -> List<Run> {
  roster.runs.map(it => if it.line == run.line { it.with_gap(gap) } else { it })
}

// The group's lines are on this day and in one district, and each is on a different route.
pub fn Trials.source_for(edit self, group: [Run], gap: Gap) -> Source {
  district = @districts[group[0].route.name]
  if @is_short_again(group, gap, district) or @is_plainly_too_much(group, gap) { return :new_buses }

  workday = @schedule.workday(@day)
  changes = changes_for(group, gap, workday)
  var buses = copy workday.buses
  for change in changes {
    for minute, count in change.before.buses { buses[minute] -= count }
    for minute, count in change.after.buses { buses[minute] += count }
  }

  gone = changes.flat_map(it => windows_only_in(it.before.value, it.after))
  added = changes.flat_map(it => windows_only_in(it.after, it.before.value))
  var recount = Recount(buses, gone, added)
  if @find_shortage(edit recount, district, changes.size) is some(minute) {
    @last_shortage = minute
    return :new_buses
  }

  source_of(changes, minute => {
    @snapshots[district].mend(edit recount, minute)
    recount.buses[minute] - workday.buses[minute]
  })
}

// Most gaps fail as one of their own buses leaves, which shows without counting the whole route.
fn Trials.is_plainly_too_much(self, group: [Run], gap: Gap) -> Bool {
  workday = @schedule.workday(@day)
  sketches = group.map(run => sketch_of(run.with_gap(gap), group, workday))
  for sketch in sketches {
    for index in 0..sketch.line.count {
      minute = sketch.line.first + index * gap
      more = sketches.sum(it => it.fewest_buses(minute) - it.before.buses_at(minute))
      if workday.buses[minute] + more > @fleet { return true }
    }
  }

  false
}

// A line at its new gap, and the earlier ones that are still under way as it starts.
data Sketch {
  before: Frozen<Roster>,
  earlier: List<Departures>,
  line: Departures,
  has_partner: Bool,
}

fn sketch_of(run: Run, group: [Run], workday: Workday) -> Sketch {
  (before, start) = (workday.roster_of(run), run.line.period.start)
  earlier = before.lines[..before.lines.partition_point(it => it.run.line.period.start < start)]
  Sketch {
    earlier: earlier.filter(it => it.is_under_way(start)),
    line: Departures(run, earlier.last()),
    has_partner: group.size > 1 or workday.runs.any(other => can_pair(run, other)),
    before,
  }
}

// The buses that are sure to be busy, less one if the route could be paired with just those.
fn Sketch.fewest_buses(self, minute: Int) -> Int {
  busy = @line.count_busy(minute) + @earlier.sum(it => it.count_busy(minute))
  could_save = not @line.is_in_period(minute)
    or (@has_partner and busy == @line.run.buses_alone())
    or @earlier.any(it => busy == it.run.buses_alone())
  busy - Int(could_save)
}

// A gap often fails at the same minute as the last one did, and one minute is quick to count.
// This lets a lone trip pair, so it may find too few buses, but never too many.
fn Trials.is_short_again(edit self, group: [Run], gap: Gap, district: Size) -> Bool {
  (workday, minute) = (@schedule.workday(@day), @last_shortage)
  stretch = Stretch { start: minute, end: minute + 1 }
  var buses: Int = workday.buses[minute]
  var gone = List<Frozen<Window>>(), added = List<Frozen<Window>>()
  for run in group {
    before = workday.roster_of(run)
    lines = departures_of(runs_after(before.value, run, gap))
    count = buses_at_one_minute(lines, minute)
    buses += count - before.buses_at(minute)
    free = lines.filter(line => line.is_under_way(minute) and line.run.buses_alone() == count)
    gone.extend(before.windows)
    added.push(Frozen.of(Window {
      route: run.route.name,
      runs: free.map(line => line.run),
      stretch,
    }))
  }

  buses - @snapshots[district].gain_at(minute, gone, added) > @fleet
}

// Takes some changes that fit the fleet, and how many more buses the day then has at a minute.
fn source_of(changes: [Change], more_at: fn(Size) -> Int) -> Source {
  var source = Source.same_buses
  for change in changes {
    var has_settled = false
    for minute in change.run.line.period.start..change.run.line.period.end {
      if not changes.all(it => it.is_settled(minute)) { continue }
      has_settled = true
      more = more_at(minute)
      if more > 0 { return :parked_buses }
      if more < 0 { source = :new_pair }
    }

    if not has_settled and change.shown_after > change.shown_before { return :parked_buses }
  }

  source
}

// A shorter gap sends out the same buses sooner, which isn't a call on parked ones. So a line is
// only judged while its route has just the buses that it shows, both before and after.
fn Change.is_settled(self, minute: Size) -> Bool {
  (before, after) = (@before.buses_at(minute), @after.buses_at(minute))
  if @run.line.period.start <= minute < @run.line.period.end {
    before == @shown_before and after == @shown_after
  } else {
    before == after
  }
}

// Pairs are only made again where the fleet would be short if each of the changed routes lost one,
// both at that minute and on the night before.
fn Trials.find_shortage(edit self, edit recount: Recount, district: Size, routes: Size) -> Size? {
  for minute in 0..minutes_a_day {
    if @most_with(recount.buses, minute) + 2 * routes <= @fleet { continue }
    @snapshots[district].mend(edit recount, minute)
    @snapshots[district].mend(edit recount, minutes_a_day + minute)
    if @most_with(recount.buses, minute) > @fleet { return minute }
  }

  none
}

// The most at one time of day in the week, if this day had these buses.
fn Trials.most_with(self, buses: [i32], minute: Minute) -> Int {
  most_at(
    minute,
    if @day is :weekday { buses } else { @schedule.workday(:weekday).buses[..] },
    if @day is :saturday { buses } else { @schedule.workday(:saturday).buses[..] },
    if @day is :sunday { buses } else { @schedule.workday(:sunday).buses[..] },
  )
}

fn windows_only_in(one: Roster, other: Roster) -> List<Frozen<Window>> {
  one.windows.filter(window => {
    at = other.windows.partition_point(it => it.stretch.start < window.stretch.start)
    at == other.windows.size or other.windows[at] != window
  })
}
