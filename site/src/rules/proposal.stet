// A proposal to run some lines more often.
import ./assumptions { Assumptions }
import ./budget { Budget }
import ./line { Gap, Line, RestRule }
import ./plan { Plan, Service }
import ./run { Run, Terms, runs_of, terms_of }
import ./schedule { Schedule }

// Nobody waits longer for a bus because of one.
pub type Proposal { pub readonly runs: List<Run>, pub readonly gap: Gap }
  claim every run in @runs { @gap < run.line.gap }

// Lines that already run that often are left alone.
pub fn Proposal.new(runs: [Run], gap: Gap) -> Proposal {
  claim result.gap == gap
  claim every run in runs { result.runs.has(run) == (gap < run.line.gap) }
  claim every run in result.runs { runs.has(run) }

  Proposal { runs: runs.filter(run => gap < run.line.gap), gap }
}

// What's to become of a line of the named route. Pricing and adopting are both held to this.
spec fn outcome(chosen: [Run], gap: Gap, name: Str, line: Line) -> Line {
  is_chosen = any run in chosen { run.route.name == name and run.line == line }
  if is_chosen { Line { ..line, gap } } else { line }
}

pub fn Proposal.applied_to(self, runs: [Run]) -> List<Run> {
  claim result.size == runs.size
  claim every at in 0..runs.size {
    result[at].line == outcome(@runs, @gap, runs[at].route.name, runs[at].line)
      and result[at].route == runs[at].route
      and result[at].rest_rule == runs[at].rest_rule
  }

  var changed: List<Run> = runs
  for edit run in changed {
    if @runs.any(chosen => chosen.route_line() == run.route_line()) { run.line.gap = @gap }
  }

  changed
}

pub fn Proposal.budget(self, schedule: Schedule, assumed: Assumptions) -> Budget {
  claim if Schedule(@applied_to(schedule.runs)) returns after { result == Budget(after, assumed) }

  Budget(schedule.with_runs(@applied_to(schedule.runs)), assumed)
}

// Each of its lines is in the plan, and is named only once.
pub spec fn Proposal.fits(self, plan: Plan) -> Bool {
  @runs.all(run => plan.has_line(run.route.name, run.line))
    and @runs.all_distinct(run => run.route_line())
}

// It changes all of the lines, or none if one of them has gone.
pub fn Proposal.adopt(self, edit plan: Plan) {
  claim if succeeds {
    have_gap(@runs, @gap, old plan.services, plan.services)
  } else {
    identical(plan, old plan)
  }

  claim plan.title == old plan.title and plan.assumptions == old plan.assumptions
  claim plan.scenarios == old plan.scenarios

  // The plan that's adopted is the one that was priced.
  claim if succeeds { runs_of(plan) == @applied_to(runs_of(old plan)) }

  // It isn't refused without cause.
  claim if @fits(old plan) { succeeds }

  var adopted = plan
  for at, run in @runs {
    invariant have_gap(@runs[..at], @gap, plan.services, adopted.services)

    adopted.set_gap(run.route.name, run.line, @gap)
  }

  proof terms_follow(@runs, @gap, plan.services, adopted.services, plan.assumptions.rest)
  plan = adopted
}

spec fn have_gap(chosen: [Run], gap: Gap, before: [Service], after: [Service]) -> Bool {
  after.size == before.size and every at in 0..before.size {
    (route, lines) = (before[at].route, before[at].timetable.lines)
    after[at].route == route
      and after[at].timetable.lines.size == lines.size
      and every index in 0..lines.size {
        after[at].timetable.lines[index] == outcome(chosen, gap, route.name, lines[index])
      }
  }
}

// Changing the lines route by route is the same as changing them all in one list.
proof fn terms_follow(
  chosen: [Run],
  gap: Gap,
  before: [Service],
  after: [Service],
  rest: RestRule,
) {
  require have_gap(chosen, gap, before, after)
  claim terms_of(after, rest) == terms_of(before, rest)
    .map(it => Terms { ..it, line: outcome(chosen, gap, it.route.name, it.line) })

  if before.size > 0 {
    terms_follow(chosen, gap, before[..before.size - 1], after[..after.size - 1], rest)
  }
}
