import ./helpers {
  Entry, Piece, a_line, a_plan, a_route, plan_from, plan_in_pieces, schedule_of, small_town,
}
import ./line { Line }
import ./plan { Plan }
import ./run { runs_of }

fn improvements(plan: Plan, day: Day = :weekday) -> List<Improvement> {
  improvements_on(day, schedule_of(plan), plan.assumptions)
}

fn told(plan: Plan, day: Day = :weekday) -> List<Text> {
  improvements(plan, day: day).map(it => {
    "{it.runs.map(run => run.route.name).join("+")} {it.gap} {it.source.name}"
  })
}

fn north_and_south(north: Line, south: Line) -> Plan {
  a_plan([(a_route("N", "Centro", "Norte"), [north]), (a_route("S", "Centro", "Sur"), [south])])
}

test "slack is used up, and then parked buses reach the next round gap" {
  expect told(small_town()) == ["N 17 same_buses", "N 15 parked_buses"]
  expect told(small_town(), day: :sunday) == ["S 28 same_buses", "S 20 parked_buses"]
  expect told(small_town(), day: :saturday) == []
}

test "a pair is improved together, where either line alone would lose the bus that they save" {
  line = a_line("06:00-09:00", 40, 20)
  expect told(north_and_south(line, line)) == ["N+S 18 same_buses"]
}

test "matching a neighbor's gap can free a bus" {
  plan = north_and_south(a_line("06:00-09:00", 40, 10), a_line("06:00-09:00", 40, 11))
  expect improvements(plan).any(it => it.gap == 10 and it.adds.fleet == -1)
}

// At 19 minutes, N would have the same 7 buses, but 5 would still be out at 09:40, and not 4.
test "slack isn't offered if the last trips would then need another bus" {
  plan = north_and_south(a_line("06:00-09:00", 120, 21), a_line("09:00-12:00", 40, 5))
  expect told(plan) == ["N 20 same_buses"]
}

test "a short line's extra departure takes a parked bus, though its full number is the same" {
  plan = north_and_south(a_line("06:00-06:30", 45, 30), a_line("12:00-15:00", 40, 5))
  expect told(plan) == ["N 20 parked_buses"]
}

test "the promise is about something, since a listed improvement can be adopted" {
  expect improvements(small_town()).size == 2
  expect adopting_keeps_the_promise(small_town(), :weekday, each(0, 1))
}

test "a bus every minute can't be improved" {
  line = a_line("06:00-09:00", 40, 1)
  expect told(north_and_south(line, line)) == []
}

test "adopting an improvement does just what it said" (
  entries: [Entry; 10],
  pieces: [Piece; 10],
  assumed: Assumptions,
) {
  var plan = each(plan_from(entries), plan_in_pieces(pieces))
  plan.assumptions = each(Assumptions {}, assumed)
  for found in Day.all.flat_map(day => improvements(plan, day: day)) {
    var improved = copy plan
    found.proposal().adopt(edit improved)
    expect improved != plan and found.adds.fleet <= 0
    expect Budget.of_plan(improved).minus(Budget.of_plan(plan)) == found.adds
  }
}

test "every line that could run more often with no extra bus is listed" (
  entries: [Entry; 8],
  pieces: [Piece; 12],
) {
  plan = each(plan_from(entries), plan_in_pieces(pieces))
  fleet = Budget.of_plan(plan).fleet
  listed = Day.all.flat_map(day => improvements(plan, day: day))
  for run in runs_of(plan) {
    if listed.any(it => it.runs == [run]) { continue }
    for gap in 1..run.line.gap {
      var changed = copy plan
      changed.set_gap(run.route.name, run.line, gap)
      expect Budget.of_plan(changed).fleet > fleet
    }
  }
}
