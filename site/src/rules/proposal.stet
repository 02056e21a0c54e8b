// Shorter gaps for some lines: one row of No extra bus, or all the rows that are ticked.
import ./assumptions { Assumptions }
import ./budget { Budget }
import ./line { Gap, Line, RestRule, RouteLine }
import ./plan { Plan, Refusal, Service }
import ./route { Timetable }
import ./run { Run, Terms, runs_of, terms_of }
import ./schedule { Schedule }

// The gap that each line is to have. Nobody waits longer for a bus because of one.
pub type Proposal { gaps: Map<RouteLine, Gap> }
  claim every it, gap in @gaps { gap < it.line.gap }

// Lines that already run that often are left alone.
pub fn Proposal.new(runs: [Run], gap: Gap) -> Proposal {
  claim every it: RouteLine {
    is_chosen = gap < it.line.gap and runs.any(run => run.route_line() == it)
    result.gaps.get(it) == if is_chosen { some(gap) } else { none }
  }

  var gaps = Map<RouteLine, Gap>()
  for run in runs {
    if gap < run.line.gap { gaps[run.route_line()] = gap }
  }

  Proposal { gaps }
}

// A line that's in several of the proposals gets the shortest of their gaps.
pub fn Proposal.together(proposals: [Proposal]) -> Proposal {
  claim every it: RouteLine { is_shortest(gap_in(result.gaps, it), proposals, it) }

  var gaps = Map<RouteLine, Gap>()
  for proposal in proposals {
    for it, gap in proposal.gaps { gaps[it] = min(gap, gaps.get(it) else gap) }
  }

  Proposal { gaps }
}

pub fn Proposal.line_count(self) -> Size { @gaps.size }

pub fn Proposal.applied_to(self, runs: [Run]) -> List<Run> {
  claim result.size == runs.size
  claim every at in 0..runs.size {
    result[at].line == outcome(@gaps, runs[at].route.name, runs[at].line)
      and result[at].route == runs[at].route
      and result[at].rest_rule == runs[at].rest_rule
  }

  var changed: List<Run> = runs
  for edit run in changed {
    if @gaps.get(run.route_line()) is some(gap) { run.line.gap = gap }
  }

  changed
}

pub fn Proposal.budget(self, schedule: Schedule, assumed: Assumptions) -> Budget {
  claim if Schedule(@applied_to(schedule.runs)) returns after { result == Budget(after, assumed) }

  Budget(schedule.with_runs(@applied_to(schedule.runs)), assumed)
}

// The two ways to adopt a proposal do the same to the plan, and differ in what they refuse.

// For one row, which the search has already fitted to the fleet. It changes all of the lines, or
// none if one of them has gone.
pub fn Proposal.adopt(self, edit plan: Plan) {
  claim succeeds == every it, _ in @gaps { (old plan).has_line(it.route, it.line) }
  claim if succeeds { @turns(old plan, plan) } else { identical(plan, old plan) }
  claim if succeeds { runs_of(plan) == @applied_to(runs_of(old plan)) }

  for it, _ in @gaps {
    is_there = plan.services.any(
      service => service.route.name == it.route and service.timetable.lines.has(it.line)
    )
    if not is_there { fail Refusal.gone }
  }

  @put_in(edit plan)
}

// Rows that each fit the fleet may want the same parked bus.
pub data NeedsBuses { more: Int }

// For several rows together. `known` only saves time, and saves the most if it's the plan's own.
pub fn Proposal.adopt_within_fleet(self, edit plan: Plan, known: Schedule) {
  claim if Schedule(runs_of(old plan)) returns now
      and Schedule(@applied_to(runs_of(old plan))) returns after {
    fails == (after.fleet() > now.fleet())
  }

  claim if succeeds { @turns(old plan, plan) } else { identical(plan, old plan) }
  claim if succeeds { runs_of(plan) == @applied_to(runs_of(old plan)) }

  now = known.with_runs(runs_of(plan))
  more = @budget(now, plan.assumptions).fleet - now.fleet()
  if more > 0 { fail NeedsBuses { more } }
  @put_in(edit plan)
}

fn Proposal.put_in(self, edit plan: Plan) {
  claim @turns(old plan, plan)

  // The plan that's adopted is the one that was priced.
  claim runs_of(plan) == @applied_to(runs_of(old plan))

  adopted = plan.with_timetables(plan.services.map(service => @timetable_of(service)))
  proof terms_follow(@gaps, plan.services, adopted.services, plan.assumptions.rest)
  plan = adopted
}

fn Proposal.timetable_of(self, service: Service) -> Timetable {
  claim result.lines
    == service.timetable.lines.map(line => outcome(@gaps, service.route.name, line))

  Timetable.of(service.timetable.lines.map(line => Line {
    ..line,
    gap: @gaps.get(RouteLine { route: service.route.name, line }) else line.gap,
  }))
}

// The page doesn't call this. It follows a planner from the ticks and the bar to the new plan and
// its budget, which is counted afresh. It can't be a lemma, since adopting edits the plan.
pub fn adopting_gives_what_the_bar_showed(
  edit plan: Plan,
  ticked: [Proposal],
  known: Schedule,
) -> Bool {
  claim if succeeds { result }
  claim if succeeds {
    every at, service in old plan.services {
      every index, line in service.timetable.lines {
        gap = plan.services[at].timetable.lines[index].gap
        is_shortest(gap, ticked, RouteLine { route: service.route.name, line })
      }
    }
  }

  (before, proposal) = (Budget.of_plan(plan), Proposal.together(ticked))
  shown = proposal.budget(Schedule(runs_of(plan)), plan.assumptions).minus(before)
  proposal.adopt_within_fleet(edit plan, known)
  after = Budget.of_plan(plan)
  after.fleet <= before.fleet
    and shown.paid_hours == after.paid_hours - before.paid_hours
    and shown.total == after.total - before.total
}

// The rest says what a proposal should do, for the claims above.

spec fn gap_in(gaps: Map<RouteLine, Gap>, it: RouteLine) -> Gap { gaps.get(it) else it.line.gap }

// No row that has the line offers a shorter gap, and this is one of theirs, or else the line's own.
spec fn is_shortest(gap: Gap, ticked: [Proposal], it: RouteLine) -> Bool {
  ticked.all(row => gap <= gap_in(row.gaps, it))
    and (gap == it.line.gap or ticked.any(row => row.gaps.get(it) == gap))
}

// What's to become of a line of the named route. Pricing and adopting are both held to this.
spec fn outcome(gaps: Map<RouteLine, Gap>, route: Text, line: Line) -> Line {
  Line { ..line, gap: gap_in(gaps, RouteLine { route, line }) }
}

// Nothing is touched but the lines, each of which has its outcome.
spec fn Proposal.turns(self, before: Plan, after: Plan) -> Bool {
  after.differs_only_in_lines(before)
    and have_gaps(@gaps, before.services, after.services)
    and nobody_waits_longer(before.services, after.services)
}

// No gap gets longer, and no line changes in any other way.
spec fn nobody_waits_longer(before: [Service], after: [Service]) -> Bool {
  after.size == before.size and every at, service in before {
    lines = after[at].timetable.lines
    lines.size == service.timetable.lines.size and every index, line in service.timetable.lines {
      lines[index].gap <= line.gap and Line { ..lines[index], gap: line.gap } == line
    }
  }
}

spec fn have_gaps(gaps: Map<RouteLine, Gap>, before: [Service], after: [Service]) -> Bool {
  after.size == before.size and every at in 0..before.size {
    (route, lines) = (before[at].route, before[at].timetable.lines)
    after[at].route == route
      and after[at].timetable.lines.size == lines.size
      and every index in 0..lines.size {
        after[at].timetable.lines[index] == outcome(gaps, route.name, lines[index])
      }
  }
}

// Changing the lines route by route is the same as changing them all in one list.
proof fn terms_follow(
  gaps: Map<RouteLine, Gap>,
  before: [Service],
  after: [Service],
  rest: RestRule,
) {
  require have_gaps(gaps, before, after)
  claim terms_of(after, rest)
    == terms_of(before, rest).map(it => Terms { ..it, line: outcome(gaps, it.route.name, it.line) })

  if before.size > 0 {
    terms_follow(gaps, before[..before.size - 1], after[..after.size - 1], rest)
  }
}
