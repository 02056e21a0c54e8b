// What a list of changes would do to a plan and its budget.
import ./budget { Budget, Difference }
import ./change { Change }
import ./plan { Plan, RouteLine }
import ./run { runs_of }
import ./schedule { Schedule }

// What one change adds, given those above it. `skipped` names the routes that it can't extend.
pub data Effect { adds: Difference, alters: Bool, skipped: List<Text> }

// `effects` has one for each change, and `schedule` is the result's.
pub data Forecast {
  before: Budget,
  after: Budget,
  effects: List<Effect>,
  schedule: Schedule,
  going: List<RouteLine>,
  coming: List<RouteLine>,
}

// Just the result's budget. `known` only saves time, and saves the most if it's the plan's own.
pub fn budget_after(plan: Plan, changes: [Change], known: Schedule) -> Budget {
  Budget(known.with_runs(runs_of(plan.after(changes))), plan.assumptions)
}

pub fn Forecast.new(plan: Plan, changes: [Change], known: Schedule) -> Forecast {
  stages = plan.stages(changes)
  var schedule = known.with_runs(runs_of(plan))
  before = Budget(schedule, plan.assumptions)
  var after = copy before, effects = List<Effect>()
  for at, change in changes {
    (above, below) = (stages[at], stages[at + 1])
    schedule = schedule.with_runs(runs_of(below))
    budget = Budget(schedule, plan.assumptions)
    alters = below.services != above.services
    effects.push(Effect { adds: budget.minus(after), alters, skipped: skipped_by(change, above) })
    after = budget
  }

  outcome = stages[changes.size]
  (going, coming) = (lines_only_in(plan, outcome), lines_only_in(outcome, plan))
  Forecast { before, after, effects, schedule, going, coming }
}

fn skipped_by(change: Change, plan: Plan) -> List<Text> {
  if change.action is not :extend(_) { return [] }
  idle = plan.services.filter(service => service.timetable.lines.is_empty())
  idle.map(service => service.route.name).filter(name => change.has_route(name))
}

// The two plans have the same routes. The lines are by route, and then by day and time.
fn lines_only_in(one: Plan, other: Plan) -> List<RouteLine> {
  var found = List<RouteLine>()
  for at, service in one.services {
    lines = service.timetable.lines.filter(line => not other.services[at].timetable.lines.has(line))
    for line in lines.sorted_by(it => (Int(it.period.day), it.period.start)) {
      found.push(RouteLine { route: service.route, line })
    }
  }

  found
}
