// Finds where a proposal's buses would come from, without working out the whole week again.
import graph
import ./departures { Departures }
import ./pair { Pair, can_pair, links_among, pairs_among }
import ./period { Day, minutes_a_day }
import ./proposal { Proposal }
import ./roster { Roster, Window }
import ./run { Run }
import ./schedule { Schedule, most_at }
import ./workday { Workday }

// Where the buses for a shorter gap come from, cheapest first. A new pair leaves a bus over.
pub type Source = new_pair | same_buses | parked_buses | new_buses

// Windows that are linked to one another, and their pairs. No other window has any effect on those.
data Cluster { windows: List<Frozen<Window>>, pairs: List<Pair> }

// What all the trials on one kind of day start from.
pub type Trials { schedule: read Schedule, day: Day, fleet: Int, clusters: List<Cluster> }

pub fn Trials.new(schedule: Schedule, day: Day) -> Trials {
  all = schedule.workday(day).rosters.flat_map(roster => roster.windows)
  linked = graph.Graph.of(links_among(all), (edges, links) => for link in links { edges.add(link) })
  clusters = linked.connected_components().to_lists().map(members => {
    windows = members.map(at => all[at])
    Cluster { pairs: pairs_among(windows), windows }
  })

  Trials { schedule, day, fleet: schedule.fleet(), clusters }
}

// The gaps at which some line of the group might find a partner outside it.
pub fn Trials.gaps_with_partners(self, group: [Run]) -> Set<Int> {
  var gaps = Set<Int>()
  for run in group {
    var tried = copy run
    for other in @schedule.workday(@day).runs {
      if other.line.gap >= run.line.gap or other.line.period.start >= run.line.period.end {
        continue
      }

      tried.line.gap = other.line.gap
      if can_pair(tried, other) { _ = gaps.add(other.line.gap) }
    }
  }

  gaps
}

// One of a proposal's lines, and its route before and after.
data Change { run: Run, before: Frozen<Roster>, after: Roster, shown_before: Int, shown_after: Int }

fn changes_for(proposal: Proposal, workday: Workday) -> List<Change> {
  proposal.runs.map(run => {
    before = workday.roster_of(run)
    after = Roster(proposal.applied_to(before.runs))
    shown_after = after.buses_shown(proposal.applied_to([run])[0])
    Change { run, shown_before: before.buses_shown(run), shown_after, before, after }
  })
}

// The proposal's lines are on this day, and each is on a different route.
pub fn Trials.source_for(self, proposal: Proposal) -> Source {
  if @is_plainly_too_much(proposal) { return :new_buses }
  workday = @schedule.workday(@day)
  changes = changes_for(proposal, workday)
  var buses = copy workday.buses
  for change in changes {
    for minute, count in change.before.buses { buses[minute] -= count }
  }

  // A new pair saves each route one bus at most.
  limit = i32(@fleet + changes.size)
  for change in changes {
    for minute, count in change.after.buses {
      buses[minute] += count
      if buses[minute] > limit { return :new_buses }
    }
  }

  @pair_again(edit buses, changes)
  if @fits_the_fleet(buses) { source_of(changes, workday.buses, buses) } else { :new_buses }
}

// Most gaps fail as one of their own buses leaves, which shows without counting the whole route.
fn Trials.is_plainly_too_much(self, proposal: Proposal) -> Bool {
  workday = @schedule.workday(@day)
  sketches = proposal.applied_to(proposal.runs).map(run => sketch_of(run, proposal, workday))
  for sketch in sketches {
    for index in 0..sketch.line.count {
      minute = sketch.line.first + index * proposal.gap
      more = sketches.sum(it => it.fewest_buses(minute) - it.before.buses_at(minute))
      if workday.buses[minute] + more > @fleet { return true }
    }
  }

  false
}

// A line at its new gap, and the earlier ones that are still under way as it starts.
data Sketch {
  before: Frozen<Roster>,
  earlier: List<Departures>,
  line: Departures,
  has_partner: Bool,
}

fn sketch_of(run: Run, proposal: Proposal, workday: Workday) -> Sketch {
  (before, start) = (workday.roster_of(run), run.line.period.start)
  earlier = before.lines[..before.lines.partition_point(it => it.run.line.period.start < start)]
  Sketch {
    earlier: earlier.filter(it => it.is_under_way(start)),
    line: Departures(run, earlier.last()),
    has_partner: proposal.runs.size > 1 or workday.runs.any(other => can_pair(run, other)),
    before,
  }
}

// The buses that are sure to be busy, less one if the route could be paired with just those.
fn Sketch.fewest_buses(self, minute: Int) -> Int {
  busy = @line.count_busy(minute) + @earlier.sum(it => it.count_busy(minute))
  could_save = not @line.is_in_period(minute)
    or (@has_partner and busy == @line.run.buses_alone())
    or @earlier.any(it => busy == it.run.buses_alone())
  busy - Int(could_save)
}

// Takes the day's buses before and after some changes that fit the fleet.
fn source_of(changes: [Change], before: [i32], after: [i32]) -> Source {
  var source = Source.same_buses
  for change in changes {
    var has_settled = false
    for minute in change.run.line.period.start..change.run.line.period.end {
      if not changes.all(it => it.is_settled(minute)) { continue }
      has_settled = true
      if after[minute] > before[minute] { return :parked_buses }
      if after[minute] < before[minute] { source = :new_pair }
    }

    if not has_settled and change.shown_after > change.shown_before { return :parked_buses }
  }

  source
}

// A shorter gap sends out the same buses sooner, which isn't a call on parked ones. So a line is
// only judged while its route has just the buses that it shows, both before and after.
fn Change.is_settled(self, minute: Size) -> Bool {
  (before, after) = (@before.buses_at(minute), @after.buses_at(minute))
  if @run.line.period.start <= minute < @run.line.period.end {
    before == @shown_before and after == @shown_after
  } else {
    before == after
  }
}

// The fleet can only be short at a minute that has more buses than it had.
fn Trials.fits_the_fleet(self, buses: [i32]) -> Bool {
  days = Day.all.map(day => if day == @day { buses } else { @schedule.workday(day).buses[..] })
  for minute, before in @schedule.workday(@day).buses {
    if buses[minute] <= before { continue }
    if most_at(minute % minutes_a_day, days[0], days[1], days[2]) > @fleet { return false }
  }

  true
}

// Only the clusters that the changed routes leave or join can gain or lose a pair.
fn Trials.pair_again(self, edit buses: List<i32>, changes: [Change]) {
  gone = changes.flat_map(it => windows_only_in(it.before.value, it.after))
  added = changes.flat_map(it => windows_only_in(it.after, it.before.value))
  var affected = copy added
  for cluster in @clusters {
    is_affected = cluster.windows.any(window => {
      is_among(window.value, gone) or added.any(it => could_pair(it.value, window.value))
    })

    if not is_affected { continue }
    add_for_each(edit buses, cluster.pairs, 1)
    affected.append(cluster.windows.filter(window => not is_among(window.value, gone)))
  }

  add_for_each(edit buses, pairs_among(affected), -1)
}

fn windows_only_in(one: Roster, other: Roster) -> List<Frozen<Window>> {
  one.windows.filter(window => {
    at = other.windows.partition_point(it => it.stretch.start < window.stretch.start)
    at == other.windows.size or other.windows[at] != window
  })
}

// A route has one window at a time.
fn is_among(window: Window, windows: [Frozen<Window>]) -> Bool {
  windows.any(it => it.stretch.start == window.stretch.start and it.route == window.route)
}

fn could_pair(one: Window, other: Window) -> Bool {
  one.stretch.overlaps(other.stretch)
    and one.runs.any(first => other.runs.any(second => can_pair(first, second)))
}

fn add_for_each(edit buses: List<i32>, pairs: [Pair], more: i32) {
  for pair in pairs {
    for minute in pair.stretch.start..pair.stretch.end { buses[minute] += more }
  }
}
