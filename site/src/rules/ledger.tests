import ./assumptions { Holidays }
import ./helpers { Entry, a_line, a_route, own_assumptions, plan_from, small_town }
import ./plan { Plan }
import ./run { runs_of }

fn shares(plan: Plan) -> List<Share> {
  shares_of(Schedule(runs_of(plan)), Budget.of_plan(plan), plan.assumptions)
}

test "each line of a pair is charged for four and a half buses" {
  // That's 4.5 buses × 3 hours × 254 days × 1.12.
  expect shares(small_town()).map(share => share.paid_hours) == [3_841, 7_965, 3_840, 1_322]
  expect shares(small_town()).map(share => share.kilometers) == [60_008, 70_009, 48_006, 12_390]
}

test "a pairing is told once, though another route starts and stops during it" {
  var plan = small_town()
  plan.add_route(a_route("E", "Este", "Oeste"))
  plan.put_lines("E", [a_line("07:00-08:00", 30, 30)])
  pairings = shares(plan)[0].pairings
  expect pairings.map(it => "{it.partner.name} {it.period.hours()}") == ["S 06:00–09:00"]
}

test "the shares add up to the budget" (entries: List<Entry>, assumptions: Assumptions) {
  var plan = plan_from(entries)
  plan.assumptions = assumptions
  (budget, all) = (Budget.of_plan(plan), shares(plan))
  expect all.sum(share => share.paid_hours) == budget.paid_hours
  expect all.sum(share => share.kilometers) == budget.kilometers
  expect all.sum(share => share.cost) + cost_of(budget, [:buses, :spares]) + budget.overhead
    == budget.total
}

// True if `share` is `weight / whole` of `total`, rounded one way or the other.
fn is_in_proportion(share: Int, total: Int, weight: Int, whole: Int) -> Bool {
  if whole == 0 { share == 0 } else { (share * whole - total * weight).abs() < whole }
}

test "each line's hours follow its buses, and its kilometers its trips" (
  entries: [Entry; 12],
  holidays: Holidays,
) {
  var plan = plan_from(entries)
  plan.assumptions = Assumptions { ..own_assumptions, holidays }
  (budget, all) = (Budget.of_plan(plan), shares(plan))
  var times = List<Int>(), distances = List<Int>()
  for share in all {
    line = share.run.line
    days = [261 - holidays, 52, 52 + holidays][Int(line.period.day)]
    paired = share.pairings.sum(pairing => pairing.period.minutes())
    times.push((2 * share.run.buses_alone() * line.period.minutes() - paired) * days)
    distances.push(line.departures() * share.run.route.distance.units * days)
  }

  // The pairings that are told account for all the hours that the budget saves.
  expect times.sum().ceil_div(120) == budget.charges[0].quantity
  for at, share in all {
    expect is_in_proportion(share.paid_hours, budget.paid_hours, times[at], times.sum())
    expect is_in_proportion(share.kilometers, budget.kilometers, distances[at], distances.sum())

    // In cents. Rounding is worth at most an hour, a kilometer and four pesos.
    priced = share.paid_hours * 12_345 + share.kilometers * 1_638
    expect (share.cost * 100 - priced).abs() <= 12_345 + 1_638 + 400
  }
}
