import ./helpers { Entry, OneOfFour, a_line, plan_from, small_town }
import ./plan { Refusal }

test "any gap on any routes is adopted at the price that was quoted" (
  entries: [Entry; 10],
  assumed: Assumptions,
  routes: List<OneOfFour>,
) {
  var plan = plan_from(entries)
  plan.assumptions = assumed
  (runs, gap) = (runs_of(plan), Gap(each(5, 10, 12)))
  names = routes.map(route => "{route}")
  proposal = Proposal(runs.filter(run => names.has(run.route.name)), gap)
  proposal.adopt(edit plan)
  expect Budget.of_plan(plan) == proposal.budget(Schedule(runs), assumed)
  expect runs_of(plan).map(run => run.line.gap) == runs.map(run => if names.has(run.route.name) {
    min(gap, run.line.gap)
  } else {
    run.line.gap
  })
}

test "if one of its lines has changed since it was priced, none is adopted" {
  var plan = small_town()
  proposal = Proposal(runs_of(plan), 5)
  plan.set_gap("S", a_line("06:00-09:00", 40, 10), 4)
  before = copy plan
  expect proposal.adopt(edit plan) fails Refusal.gone
  expect plan == before
}
