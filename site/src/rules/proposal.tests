import ./budget { Difference }
import ./example { example_plan }
import ./helpers {
  Entry, OneOfFour, Piece, a_line, figures, plan_from, plan_in_pieces, rivals_for_a_bus,
  schedule_of, small_town,
}
import ./improvements { Improvement, improvements_on }
import ./period { Day }

test "any gap on any routes is adopted at the price that was quoted" (
  entries: [Entry; 10],
  assumed: Assumptions,
  routes: List<OneOfFour>,
) {
  var plan = plan_from(entries)
  plan.assumptions = assumed
  (runs, gap) = (runs_of(plan), Gap(each(5, 10, 12)))
  names = routes.map(route => "{route}")
  proposal = Proposal(runs.filter(run => names.has(run.route.name)), gap)
  proposal.adopt(edit plan)
  expect Budget.of_plan(plan) == proposal.budget(Schedule(runs), assumed)
  expect runs_of(plan).map(run => run.line.gap) == runs.map(run => if names.has(run.route.name) {
    min(gap, run.line.gap)
  } else {
    run.line.gap
  })
}

test "if one of its lines has changed since it was priced, none is adopted" {
  var plan = small_town()
  proposal = Proposal(runs_of(plan), 5)
  plan.set_gap("S", a_line("06:00-09:00", 40, 10), 4)
  before = copy plan
  expect proposal.adopt(edit plan) fails Refusal.gone
  expect plan == before
}

fn listed(plan: Plan, day: Day) -> List<Improvement> {
  improvements_on(day, schedule_of(plan), plan.assumptions)
}

fn told(runs: [Run], gap: Gap) -> Text {
  "{runs.map(run => "{run.route.name} {run.line.period.hours()}").join(" + ")} {gap}"
}

// Some of the example city's rows, in the order that they're named.
fn rows(day: Day, names: [Str]) -> List<Improvement> {
  all = listed(example_plan(), day)
  names.map(name => all.first_where(it => told(it.runs, it.gap) == name) else panic("not listed"))
}

fn together(ticked: [Improvement]) -> Proposal {
  Proposal.together(ticked.map(it => it.proposal()))
}

fn added_to(plan: Plan, ticked: [Improvement]) -> Difference {
  together(ticked).budget(schedule_of(plan), plan.assumptions).minus(Budget.of_plan(plan))
}

// The paid hours and the cost that the rows add to the example city.
fn added_by(ticked: [Improvement]) -> (Int, Int) {
  adds = added_to(example_plan(), ticked)
  (adds.paid_hours, adds.total)
}

// The example city's lines that change, and its four figures.
fn adopted(ticked: [Improvement]) -> (List<Text>, List<Int>) {
  var plan = example_plan()
  before = runs_of(plan)
  together(ticked).adopt_within_fleet(edit plan, Schedule(before))
  (changed, budget) = (runs_of(plan).filter(run => not before.has(run)), Budget.of_plan(plan))
  (changed.map(run => told([run], run.line.gap)), figures(budget))
}

test "one row adds what it lists, and two change two lines" {
  ticked = rows(:weekday, ["R2 09:00–16:00 18", "R4 09:30–17:00 21"])
  expect added_by(ticked[..1]) == (-57, 105_934) and added_by(ticked) == (-134, 494_347)
  expect adopted(ticked)
    == (["R2 09:00–16:00 18", "R4 09:30–17:00 21"], [27, 112_896, 1_492_287, 48_882_679])
}

test "two lines that keep their pair cost less than their rows" {
  ticked = rows(:weekday, ["R1 19:30–22:30 15", "R2 19:30–23:00 15"])
  expect ticked.map(row => added_by([row]).1) == [368_953, 316_026]
  expect added_by(ticked) == (1_796, 585_662)
  expect adopted(ticked).1 == [27, 114_826, 1_485_566, 48_973_994]
}

test "a line that's ticked twice gets the shorter gap, in either order" {
  both = rows(:weekday, ["R2 09:00–16:00 18", "R2 09:00–16:00 15"])
  ticked = each(both, both.reversed())
  expect added_by(ticked) == (1_900, 586_171) and together(ticked).line_count() == 1
  expect adopted(ticked).0 == ["R2 09:00–16:00 15"]
}

test "one line of a ticked pair can have a shorter gap of its own" {
  ticked = rows(:sunday, ["R1 07:00–21:00 + R2 07:00–22:00 28", "R1 07:00–21:00 20"])
  expect added_by(ticked) == (1_835, 480_564)
  expect adopted(ticked)
    == (["R1 07:00–21:00 20", "R2 07:00–22:00 28"], [27, 114_865, 1_478_694, 48_868_896])
}

test "all five of Saturday's rows change four lines" {
  ticked = listed(example_plan(), :saturday)
  expect ticked.size == 5 and added_by(ticked) == (3_393, 1_069_320)
  expect adopted(ticked)
    == (
      ["R1 06:00–22:00 12", "R2 07:00–20:00 12", "R3 05:00–15:00 15", "R4 08:00–18:00 20"],
      [27, 116_423, 1_505_710, 49_457_652],
    )
}

test "two rows that want the same parked bus are priced, but not adopted" {
  var plan = rivals_for_a_bus()
  (known, ticked) = (schedule_of(plan), listed(plan, :sunday))
  expect ticked.map(row => added_to(plan, [row]).fleet) == [0, 0]
  expect added_to(plan, ticked).fleet == 1
  expect together(ticked).adopt_within_fleet(edit plan, known) fails NeedsBuses { more: 1 }
  expect plan == rivals_for_a_bus()
}

test "the promise is about something, since ticked rows can be adopted" {
  var plan = example_plan()
  (ticked, known) = (listed(plan, :saturday).map(it => it.proposal()), schedule_of(plan))
  expect adopting_gives_what_the_bar_showed(edit plan, ticked, known) and plan != example_plan()
}

// The plain way, which looks through all the ticks for each line.
fn improved_line_by_line(plan: Plan, ticked: [Improvement]) -> Plan {
  var improved = copy plan
  for run in runs_of(plan) {
    gap = ticked.filter(row => row.runs.has(run)).map(row => row.gap).min() else continue
    improved.set_gap(run.route.name, run.line, gap)
  }

  improved
}

test "any ticks are priced and adopted as if each line were changed by hand" (
  entries: [Entry; 10],
  pieces: [Piece; 10],
  assumed: Assumptions,
  picks: [u8; 6],
) {
  var plan = each(plan_from(entries), plan_in_pieces(pieces))
  plan.assumptions = assumed
  (known, all) = (schedule_of(plan), listed(plan, :weekday))
  if all.is_empty() { return }
  ticked = picks.map(pick => all[Int(pick) % all.size])
  (proposal, expected) = (together(ticked), improved_line_by_line(plan, ticked))
  adds = Budget.of_plan(expected).minus(Budget.of_plan(plan))
  expect added_to(plan, ticked) == adds
  expect proposal.line_count() == runs_of(expected).count(run => not known.runs.has(run))
  if adds.fleet > 0 {
    expect proposal.adopt_within_fleet(edit plan, known) fails NeedsBuses { .. }
  } else {
    proposal.adopt_within_fleet(edit plan, known)
    expect plan == expected
  }
}
