// Finds the lines that could run more often with no extra bus.
import ./assumptions { Assumptions }
import ./budget { Budget, Difference }
import ./line { Gap, buses_for }
import ./period { Day }
import ./plan { Plan }
import ./proposal { Proposal }
import ./run { Run, runs_of }
import ./schedule { Schedule }
import ./trial { Source, Trials }
import ./workday { no_line_is_invented }

// A row of No extra bus: one line, or the two of a pair, at a shorter gap.
pub data Improvement { runs: List<Run>, gap: Gap, source: Source, adds: Difference }

pub fn Improvement.proposal(self) -> Proposal { Proposal(@runs, @gap) }

// Each is priced by itself, since two may want the same parked bus.
pub fn improvements_on(day: Day, schedule: Schedule, assumed: Assumptions) -> List<Improvement> {
  claim every found in result {
    if Schedule(found.proposal().applied_to(schedule.runs)) returns after {
      found.adds == Budget(after, assumed).minus(Budget(schedule, assumed))
        and Budget(after, assumed).fleet <= Budget(schedule, assumed).fleet
    }
  }

  // Each is about some of the schedule's own lines, and its gap is shorter than they have now.
  claim every found in result {
    not found.runs.is_empty()
      and found.runs.all(run => schedule.runs.has(run) and found.gap < run.line.gap)
  }

  before = Budget(schedule, assumed)
  var improvements = List<Improvement>()
  for (runs, gap, source) in shorter_gaps_on(day, schedule) {
    after = Proposal(runs, gap).budget(schedule, assumed)
    if after.fleet > before.fleet { panic("the search counts every bus that a proposal takes") }
    improvements.push(Improvement { runs, gap, source, adds: after.minus(before) })
  }

  improvements
}

// The page doesn't call this. It follows a planner from the list to the new budget, so that the
// promise is proved from end to end. It can't be a lemma, since adopting edits the plan.
pub fn adopting_keeps_the_promise(take plan: Plan, day: Day, position: Int) -> Bool {
  claim if succeeds { result }

  before = Budget.of_plan(plan)
  listed = improvements_on(day, Schedule(runs_of(plan)), plan.assumptions)
  chosen = listed.get(position) else return true
  chosen.proposal().adopt(edit plan)
  after = Budget.of_plan(plan)
  after.fleet <= before.fleet
    and chosen.adds == Difference {
      fleet: after.fleet - before.fleet,
      paid_hours: after.paid_hours - before.paid_hours,
      kilometers: after.kilometers - before.kilometers,
      total: after.total - before.total,
    }
}

fn shorter_gaps_on(day: Day, schedule: Schedule) -> List<(List<Run>, Gap, Source)> {
  claim every it in result {
    not it.0.is_empty() and it.0.all(run => schedule.runs.has(run) and it.1 < run.line.gap)
  }

  var trials = Trials(schedule, day), found = List<(List<Run>, Gap, Source)>()
  for group in groups_on(day, schedule) {
    found.append(search(group, edit trials).map(((gap, source)) => (group, gap, source)))
  }

  found
}

// Each line, and also each pair, since a pair only lasts if both of its lines change together.
fn groups_on(day: Day, schedule: Schedule) -> List<List<Run>> {
  claim every group in result {
    not group.is_empty()
      and group.all(run => schedule.runs.has(run) and run.line.gap == group[0].line.gap)
  }

  var groups = List<List<Run>>()
  for run in schedule.runs {
    if run.line.period.day == day { groups.push([run]) }
  }

  proof no_line_is_invented(schedule.workday(day))
  for pair in schedule.workday(day).pairs_as_they_end() {
    groups.push_unique([pair.first, pair.second])
  }

  groups
}

// A shorter gap can need fewer buses, if it makes a new pair. So gaps are tried one by one.
fn search(group: [Run], edit trials: Trials) -> List<(Gap, Source)> {
  claim every it in result { it.0 < group[0].line.gap }

  with_partners = trials.gaps_with_partners(group)
  var found = List<(Gap, Source)>(), best = group[0].line.gap, tried = Map<Int, Source>()
  for source in [Source.new_pair, :same_buses, :parked_buses] {
    invariant best <= group[0].line.gap

    gaps = match source {
      :new_pair =>
        gaps_within_reach(group, best, with_partners).filter(gap => with_partners.has(gap))
      :same_buses => {
        // If the mildest of the gaps with no new partner takes another bus, the rest are left
        // to the last pass, which skips none.
        within = gaps_within_reach(group, best, with_partners)
        is_hopeless = within.last_where(gap => not with_partners.has(gap)) is some(mildest)
          and Int(try_gap(mildest, group, edit trials, edit tried)) > Int(source)
        within.filter(gap => with_partners.has(gap) or not is_hopeless)
      }
      else => next_gaps_below(best)
    }

    for gap in gaps {
      needed = try_gap(gap, group, edit trials, edit tried)
      if Int(needed) > Int(source) { continue }
      is_needless_pair =
        group.size > 1 and group.all(run => Int(trials.source_for([run], gap)) <= Int(needed))
      if not is_needless_pair { found.push((gap, needed)) }
      best = gap
      break
    }
  }

  found
}

fn try_gap(gap: Gap, group: [Run], edit trials: Trials, edit tried: Map<Int, Source>) -> Source {
  if not tried.has(gap) { tried[gap] = trials.source_for(group, gap) }
  tried[gap]
}

// Shortest first. Each line that finds a new partner can save one bus, and no more.
fn gaps_within_reach(group: [Run], limit: Gap, with_partners: Set<Int>) -> List<Gap> {
  claim every gap in result { gap < limit }

  gaps_below(limit).filter(gap => {
    more = group.sum(run => buses_for(run.cycle(), gap) - run.buses_alone())
    more <= if with_partners.has(gap) { group.size } else { 0 }
  })
}

// A Sunday's parked buses might run one route every two minutes, which nobody wants. So this begins
// with the next gap that divides the hour, then the longer ones, and only then the shorter ones.
fn next_gaps_below(limit: Gap) -> List<Gap> {
  claim every gap in result { gap < limit }

  gaps = gaps_below(limit)
  round = gaps.find_last_where(gap => 60 % gap == 0) else return []
  gaps[round..] + gaps[..round].reversed()
}

fn gaps_below(limit: Gap) -> List<Gap> { List.filled_by(limit - 1, index => Gap(index + 1)) }
