// Finds where a proposal's buses would come from, without working out the whole week again.
import graph
import ./pair { Pair, can_pair, links_among, pairs_among }
import ./period { Day, minutes_counted }
import ./proposal { Proposal }
import ./roster { Roster, Window }
import ./run { Run }
import ./schedule { Schedule, most_at_once }
import ./workday { Workday }

// Where the buses for a shorter gap come from, cheapest first. A new pair leaves a bus over.
pub type Source = new_pair | same_buses | parked_buses | new_buses

// What all the trials on one kind of day start from. `clusters` has a number for each window, and
// windows with different numbers have no effect on each other's pairs.
pub type Trials {
  schedule: read Schedule,
  day: Day,
  fleet: Int,
  windows: List<Frozen<Window>>,
  clusters: List<Size>,
}

pub fn Trials.new(schedule: Schedule, day: Day) -> Trials {
  windows = schedule.workday(day).rosters.flat_map(roster => roster.windows)
  var clusters = graph.UnionFind()
  for at, linked in links_among(windows) {
    for other in linked { _ = clusters.union(at, other) }
  }

  Trials {
    schedule,
    day,
    fleet: schedule.fleet(),
    clusters: clusters.labels(windows.size),
    windows,
  }
}

// One of a proposal's lines, and its route before and after.
data Change { run: Run, before: Frozen<Roster>, after: Roster, shown_before: Int, shown_after: Int }

fn changes_for(proposal: Proposal, workday: Workday) -> List<Change> {
  proposal.runs.map(run => {
    before = workday.roster_of(run)
    after = Roster(proposal.applied_to(before.runs))
    shown_after = after.buses_shown(proposal.applied_to([run])[0])
    Change { run, shown_before: before.buses_shown(run), shown_after, before, after }
  })
}

// The proposal's lines are on this day, and each is on a different route.
pub fn Trials.source_for(self, proposal: Proposal) -> Source {
  workday = @schedule.workday(@day)
  changes = changes_for(proposal, workday)
  var buses = copy workday.buses
  for change in changes {
    for minute, count in change.before.buses { buses[minute] -= count }
    for minute, count in change.after.buses { buses[minute] += count }
  }

  // A new pair saves each route one bus at most, and one more from the night before.
  if @fleet_with(buses) - 2 * changes.size > @fleet { return :new_buses }
  @pair_again(edit buses, changes)
  if @fleet_with(buses) > @fleet { :new_buses } else { source_of(changes, workday.buses, buses) }
}

// Takes the day's buses before and after some changes that fit the fleet.
fn source_of(changes: [Change], before: [i32], after: [i32]) -> Source {
  var source = Source.same_buses
  for change in changes {
    var has_settled = false
    for minute in change.run.line.period.start..change.run.line.period.end {
      if not changes.all(it => it.is_settled(minute)) { continue }
      has_settled = true
      if after[minute] > before[minute] { return :parked_buses }
      if after[minute] < before[minute] { source = :new_pair }
    }

    if not has_settled and change.shown_after > change.shown_before { return :parked_buses }
  }

  source
}

// A shorter gap sends out the same buses sooner, which isn't a call on parked ones. So a line is
// only judged while its route has just the buses that it shows, both before and after.
fn Change.is_settled(self, minute: Size) -> Bool {
  (before, after) = (@before.buses_at(minute), @after.buses_at(minute))
  if @run.line.period.start <= minute < @run.line.period.end {
    before == @shown_before and after == @shown_after
  } else {
    before == after
  }
}

fn Trials.fleet_with(self, buses: [i32]) -> Int {
  days = Day.all.map(day => if day == @day { buses } else { @schedule.workday(day).buses[..] })
  most_at_once(days[0], days[1], days[2])
}

// Only the clusters that the changed routes leave or join can gain or lose a pair.
fn Trials.pair_again(self, edit buses: List<i32>, changes: [Change]) {
  (before, after) =
    (changes.flat_map(it => it.before.windows), changes.flat_map(it => it.after.windows))
  gone = before.filter(window => not after.has(window))
  added = after.filter(window => not before.has(window))
  var is_affected = List.filled(@windows.size, false)
  for at, window in @windows {
    if gone.has(window) or added.any(it => could_pair(it.value, window.value)) {
      is_affected[@clusters[at]] = true
    }
  }

  var affected = List<Frozen<Window>>()
  for at, window in @windows {
    if is_affected[@clusters[at]] { affected.push(window) }
  }

  add_for_each(edit buses, pairs_among(affected), 1)
  add_for_each(edit buses, pairs_among(affected.filter(it => not gone.has(it)) + added), -1)
}

fn could_pair(one: Window, other: Window) -> Bool {
  one.stretch.overlaps(other.stretch)
    and one.runs.any(first => other.runs.any(second => can_pair(first, second)))
}

fn add_for_each(edit buses: List<i32>, pairs: [Pair], more: i32) {
  for pair in pairs {
    for minute in pair.stretch.start..pair.stretch.end { buses[minute] += more }
  }
}
