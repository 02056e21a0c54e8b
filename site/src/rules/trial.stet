// Finds where a proposal's buses would come from, without working out the whole week again.
import graph
import ./line { Gap, buses_for }
import ./pair { Pair, can_pair, links_among, pairs_among }
import ./period { Day, Stretch, minutes_a_day }
import ./proposal { Proposal }
import ./roster { Roster, Window }
import ./run { Run }
import ./schedule { Schedule, most_at }
import ./workday { Workday }

// Where the buses for a shorter gap come from, cheapest first. A new pair leaves a bus over.
pub type Source = new_pair | same_buses | parked_buses | new_buses

// Windows that are linked to one another, and their pairs. No other window has any effect on those.
data Cluster { windows: List<Frozen<Window>>, pairs: List<Pair> }

// What all the trials on one kind of day start from.
pub type Trials { schedule: read Schedule, day: Day, fleet: Int, clusters: List<Cluster> }

pub fn Trials.new(schedule: Schedule, day: Day) -> Trials {
  all = schedule.workday(day).rosters.flat_map(roster => roster.windows)
  linked = graph.Graph.of(links_among(all), (edges, links) => for link in links { edges.add(link) })
  clusters = linked.connected_components().to_lists().map(members => {
    windows = members.map(at => all[at])
    Cluster { pairs: pairs_among(windows), windows }
  })

  Trials { schedule, day, fleet: schedule.fleet(), clusters }
}

// A quick bound, which saves trying each gap below it. At one of those, the group's routes would
// take more than the fleet can spare at some minute, even with a new pair each.
pub fn Trials.shortest_to_try(self, group: [Run]) -> Gap {
  workday = @schedule.workday(@day)
  rosters = group.map(run => workday.roster_of(run))
  others = rosters.flat_map(roster => roster.runs.filter(run => not group.has(run)))
  var shortest: Gap = 1
  for run in group {
    reach = reach_of(run)
    neighbors = others.filter(other => reach_of(other).overlaps(reach))

    // Any of the minutes would give a true bound, and these give nearly the best.
    for minute in reach.start..reach.end by 7 {
      room = @fleet
        - workday.buses[minute]
        + rosters.sum(roster => roster.buses_at(minute) + 1)
        - neighbors.sum(other => fewest_buses(other, other.line.gap, minute))
      while group.sum(it => fewest_buses(it, shortest, minute)) > room { shortest += 1 }
    }
  }

  shortest
}

// When a line could have a bus out, at any gap.
fn reach_of(run: Run) -> Stretch {
  Stretch { start: run.line.period.start, end: run.line.period.end + run.cycle() - 1 }
}

// At this gap a line has at least this many buses, however the lines before it run.
fn fewest_buses(run: Run, gap: Gap, minute: Size) -> Int {
  (period, cycle) = (run.line.period, run.cycle())
  if period.start + gap + cycle <= minute < period.end { return buses_for(cycle, gap) }

  // Each whole gap in this many minutes has a departure whose bus is still busy.
  max(0, min(minute + 1, period.end) - max(minute + 1 - cycle, period.start)) / gap
}

// The gaps at which some line of the group might find a partner outside it.
pub fn Trials.gaps_with_partners(self, group: [Run]) -> Set<Int> {
  var gaps = Set<Int>()
  for run in group {
    var tried = copy run
    for other in @schedule.workday(@day).runs {
      if other.line.gap >= run.line.gap or other.line.period.start >= run.line.period.end {
        continue
      }

      tried.line.gap = other.line.gap
      if can_pair(tried, other) { _ = gaps.add(other.line.gap) }
    }
  }

  gaps
}

// One of a proposal's lines, and its route before and after.
data Change { run: Run, before: Frozen<Roster>, after: Roster, shown_before: Int, shown_after: Int }

fn changes_for(proposal: Proposal, workday: Workday) -> List<Change> {
  proposal.runs.map(run => {
    before = workday.roster_of(run)
    after = Roster(proposal.applied_to(before.runs))
    shown_after = after.buses_shown(proposal.applied_to([run])[0])
    Change { run, shown_before: before.buses_shown(run), shown_after, before, after }
  })
}

// The proposal's lines are on this day, and each is on a different route.
pub fn Trials.source_for(self, proposal: Proposal) -> Source {
  workday = @schedule.workday(@day)
  changes = changes_for(proposal, workday)
  var buses = copy workday.buses
  for change in changes {
    for minute, count in change.before.buses { buses[minute] -= count }
  }

  // A new pair saves each route one bus at most.
  limit = i32(@fleet + changes.size)
  for change in changes {
    for minute, count in change.after.buses {
      buses[minute] += count
      if buses[minute] > limit { return :new_buses }
    }
  }

  @pair_again(edit buses, changes)
  if @fits_the_fleet(buses) { source_of(changes, workday.buses, buses) } else { :new_buses }
}

// Takes the day's buses before and after some changes that fit the fleet.
fn source_of(changes: [Change], before: [i32], after: [i32]) -> Source {
  var source = Source.same_buses
  for change in changes {
    var has_settled = false
    for minute in change.run.line.period.start..change.run.line.period.end {
      if not changes.all(it => it.is_settled(minute)) { continue }
      has_settled = true
      if after[minute] > before[minute] { return :parked_buses }
      if after[minute] < before[minute] { source = :new_pair }
    }

    if not has_settled and change.shown_after > change.shown_before { return :parked_buses }
  }

  source
}

// A shorter gap sends out the same buses sooner, which isn't a call on parked ones. So a line is
// only judged while its route has just the buses that it shows, both before and after.
fn Change.is_settled(self, minute: Size) -> Bool {
  (before, after) = (@before.buses_at(minute), @after.buses_at(minute))
  if @run.line.period.start <= minute < @run.line.period.end {
    before == @shown_before and after == @shown_after
  } else {
    before == after
  }
}

// The fleet can only be short at a minute that has more buses than it had.
fn Trials.fits_the_fleet(self, buses: [i32]) -> Bool {
  days = Day.all.map(day => if day == @day { buses } else { @schedule.workday(day).buses[..] })
  for minute, before in @schedule.workday(@day).buses {
    if buses[minute] <= before { continue }
    if most_at(minute % minutes_a_day, days[0], days[1], days[2]) > @fleet { return false }
  }

  true
}

// Only the clusters that the changed routes leave or join can gain or lose a pair.
fn Trials.pair_again(self, edit buses: List<i32>, changes: [Change]) {
  (before, after) =
    (changes.flat_map(it => it.before.windows), changes.flat_map(it => it.after.windows))
  gone = before.filter(window => not after.has(window))
  added = after.filter(window => not before.has(window))
  var affected = copy added
  for cluster in @clusters {
    is_affected = cluster.windows.any(window => {
      is_among(window.value, gone) or added.any(it => could_pair(it.value, window.value))
    })

    if not is_affected { continue }
    add_for_each(edit buses, cluster.pairs, 1)
    affected.append(cluster.windows.filter(window => not is_among(window.value, gone)))
  }

  add_for_each(edit buses, pairs_among(affected), -1)
}

// A route has one window at a time.
fn is_among(window: Window, windows: [Frozen<Window>]) -> Bool {
  windows.any(it => it.stretch.start == window.stretch.start and it.route == window.route)
}

fn could_pair(one: Window, other: Window) -> Bool {
  one.stretch.overlaps(other.stretch)
    and one.runs.any(first => other.runs.any(second => can_pair(first, second)))
}

fn add_for_each(edit buses: List<i32>, pairs: [Pair], more: i32) {
  for pair in pairs {
    for minute in pair.stretch.start..pair.stretch.end { buses[minute] += more }
  }
}
