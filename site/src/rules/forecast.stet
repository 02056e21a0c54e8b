// What a list of changes would do to a plan and its budget.
import ./budget { Budget, Difference }
import ./change { Change }
import ./line { RouteLine }
import ./plan { Plan }
import ./run { runs_of }
import ./scenario { Scenario }
import ./schedule { Schedule }
import ./stages { adopt_scenario, plan_after, stages_of }

// What one change adds, given those above it. `skipped` names the routes that it can't extend.
pub data Effect { adds: Difference, alters: Bool, skipped: List<Text> }

// `effects` has one for each change, and `schedule` is the result's.
pub data Forecast {
  before: Budget,
  after: Budget,
  effects: List<Effect>,
  schedule: Schedule,
  going: List<RouteLine>,
  coming: List<RouteLine>,
}

// Just the result's budget. `known` only saves time, and saves the most if it's the plan's own.
pub fn budget_after(plan: Plan, changes: [Change], known: Schedule) -> Budget {
  claim if succeeds and Budget.of_plan(plan_after(plan, changes)) returns fresh { result == fresh }

  Budget(known.with_runs(runs_of(plan_after(plan, changes))), plan.assumptions)
}

pub fn Forecast.new(plan: Plan, changes: [Change], known: Schedule) -> Forecast {
  claim if succeeds {
    result.effects.size == changes.size and add_up(result.effects, result.before, result.after)
  }

  claim if succeeds and Budget.of_plan(plan) returns fresh { result.before == fresh }
  claim if succeeds and Budget.of_plan(plan_after(plan, changes)) returns fresh {
    result.after == fresh
  }

  claim if succeeds and stages_of(plan, changes) returns each_stage {
    every at, effect in result.effects { is_between(effect, each_stage[at], each_stage[at + 1]) }
  }

  stages = stages_of(plan, changes)
  var schedule = known.with_runs(runs_of(plan))
  before = Budget(schedule, plan.assumptions)
  var after = copy before, effects = List<Effect>()
  for at, change in changes {
    invariant effects.size == at and add_up(effects, before, after)
    invariant every done, effect in effects { is_between(effect, stages[done], stages[done + 1]) }
    invariant if Budget.of_plan(stages[at]) returns fresh { after == fresh }

    (above, below) = (stages[at], stages[at + 1])
    schedule = schedule.with_runs(runs_of(below))
    budget = Budget(schedule, plan.assumptions)
    alters = below.services != above.services
    effects.push(Effect { adds: budget.minus(after), alters, skipped: skipped_by(change, above) })
    after = budget
  }

  outcome = stages[changes.size]
  (going, coming) = (lines_only_in(plan, outcome), lines_only_in(outcome, plan))
  Forecast { before, after, effects, schedule, going, coming }
}

// A row is the difference between two fresh counts.
spec fn is_between(effect: Effect, above: Plan, below: Plan) -> Bool {
  effect.alters == (above.services != below.services)
    and if Budget.of_plan(above) returns before and Budget.of_plan(below) returns after {
      effect.adds == after.minus(before)
    }
}

spec fn add_up(effects: [Effect], before: Budget, after: Budget) -> Bool {
  effects.sum(it => it.adds.fleet) == after.fleet - before.fleet
    and effects.sum(it => it.adds.paid_hours) == after.paid_hours - before.paid_hours
    and effects.sum(it => it.adds.kilometers) == after.kilometers - before.kilometers
    and effects.sum(it => it.adds.total) == after.total - before.total
}

// The page doesn't call this. It follows a planner from the table and the sheet to the new budget,
// which is counted afresh. It can't be a lemma, since adopting edits the plan.
pub fn adopting_gives_what_was_shown(take plan: Plan, scenario: Scenario, known: Schedule) -> Bool {
  claim if succeeds { result }

  before = Budget.of_plan(plan)
  compared = budget_after(plan, scenario.changes, known)
  shown = Forecast(plan, scenario.changes, known)
  adopt_scenario(edit plan, scenario)
  after = Budget.of_plan(plan)
  shown.before == before and shown.after == after and compared == after
}

fn skipped_by(change: Change, plan: Plan) -> List<Text> {
  if change.action is not :extend(_) { return [] }
  idle = plan.services.filter(service => service.timetable.lines.is_empty())
  idle.map(service => service.route.name).filter(name => change.has_route(name))
}

// The two plans have the same routes. The lines are by route, and then by day and time.
fn lines_only_in(one: Plan, other: Plan) -> List<RouteLine> {
  claim every it: RouteLine {
    result.has(it) == any at, service in one.services {
      service.route.name == it.route
        and service.timetable.lines.has(it.line)
        and not other.services[at].timetable.lines.has(it.line)
    }
  }

  var found = List<RouteLine>()
  for at, service in one.services {
    lines = service.timetable.lines.filter(line => not other.services[at].timetable.lines.has(line))
    for line in lines.sorted_by(it => (Int(it.period.day), it.period.start)) {
      found.push(RouteLine { route: service.route.name, line })
    }
  }

  found
}
