// A slow, plain scenario, which looks at each minute of a route's week by itself. It's written from
// README.md, and calls none of the code that it checks.
import json
import ./budget { Budget }
import ./change { Action, Change, Traffic }
import ./forecast { Forecast, budget_after }
import ./helpers { Entry, OneOfFour, Piece, a_change, plan_from, plan_in_pieces }
import ./line { Line }
import ./period { Day, Hours, Minute }
import ./plan { Plan }
import ./run { runs_of }
import ./saved { read_plan }
import ./scenario { Scenario }
import ./schedule { Schedule }
import ./stages { TooLong, adopt_scenario, plan_after }

type OneOfFive = Int where 0 <= it <= 4

// A change to generate. Its hours and gaps often meet those of the generated lines.
data Wish {
  routes: OneOfFour,
  day: OneOfFour,
  hours: OneOfFive,
  minute: Minute,
  action: OneOfFive,
  gap: OneOfFour,
  percent: Traffic,
}

fn change_for(wish: Wish) -> Change {
  (gap, start) = ([10, 12, 20, 30][wish.gap], wish.minute % 400)
  (from, to) = [(0, 1440), (150, 605), (300, 1400), (start, start + 9), (start, 1440)][wish.hours]
  actions: List<Action> = [
    :more_often(gap),
    :less_often(gap),
    :stop,
    :extend(gap),
    :traffic(wish.percent),
  ]
  routes: List<List<Text>?> = [none, ["0"], ["3", "1", "2"], []]
  Change {
    routes: routes[wish.routes],
    day: Day.all.get(wish.day),
    hours: Hours { start: from, end: to },
    action: actions[wish.action],
  }
}

// Minutes that follow one another with equal slots are one line. `line` tells the lines apart.
data Slot { round_trip: Int, gap: Int, line: Int }

fn slots_of(lines: [Line], day: Day) -> List<Slot?> {
  var slots = List<Slot?>.filled(1440, none)
  for at, line in lines {
    if line.period.day != day { continue }
    for minute in line.period.start..line.period.end {
      expect slots[minute] is none
      slots[minute] = Slot { round_trip: line.round_trip, gap: line.gap, line: at }
    }
  }

  slots
}

fn slot_after(action: Action, slots: [Slot?], minute: Int, longest: Int?) -> Slot? {
  slot = slots[minute] else {
    :extend(gap) = action else return none
    lender = slots[..minute].last_where(it => it is not none)
      else slots[minute..].first_where(it => it is not none)
      else none
    return Slot { round_trip: lender?.round_trip else try longest, gap, line: -1 }
  }

  match action {
    :more_often(gap) if slot.gap > gap => Slot { ..slot, gap }
    :less_often(gap) if slot.gap < gap => Slot { ..slot, gap }
    :stop => none
    :traffic(percent) => Slot { ..slot, round_trip: (slot.round_trip * (100 + percent) + 99) / 100 }
    else => slot
  }
}

// Each line's start, end, round trip and gap.
fn lines_in(slots: [Slot?]) -> List<(Int, Int, Int, Int)> {
  var lines = List<(Int, Int, Int, Int)>()
  for minute, it in slots {
    slot = it else continue
    if minute > 0 and slots[minute - 1] == slot {
      lines[lines.size - 1].1 += 1
    } else {
      lines.push((minute, minute + 1, slot.round_trip, slot.gap))
    }
  }

  lines
}

fn expected_lines(
  change: Change,
  route: Str,
  lines: [Line],
  day: Day,
) -> List<(Int, Int, Int, Int)> {
  (before, longest) = (slots_of(lines, day), lines.map(line => Int(line.round_trip)).max())
  is_chosen =
    (change.routes.map(names => names.has(route)) else true) and (change.day else day) == day
  lines_in(List.filled_by(1440, minute => {
    is_inside = is_chosen and change.hours.start <= minute < change.hours.end
    if is_inside { slot_after(change.action, before, minute, longest) } else { before[minute] }
  }))
}

fn expect_the_same_lines(take plan: Plan, wishes: [Wish]) {
  for change in wishes.map(change_for) {
    expected = plan.services.flat_map(it => {
      Day.all.map(day => expected_lines(change, it.route.name, it.timetable.lines, day))
    })

    if expected.flatten().any(line => line.2 > 720) {
      expect plan_after(plan, [change]) fails TooLong { .. }
      continue
    }

    plan = plan_after(plan, [change])
    expect expected == plan.services.flat_map(
      it => Day.all.map(day => lines_in(slots_of(it.timetable.lines, day)))
    )
  }
}

// Its round trips are up to 720 minutes, so that traffic often takes one over that.
fn with_long_trips(plan: Plan) -> Plan {
  plan_after(plan, [100, 100, 80].map(percent => a_change(:traffic(percent), day: none)))
}

test "any changes leave the lines that a walk through each minute does" (
  entries: [Entry; 10],
  wishes: [Wish; 5],
) {
  set_time_limit(120s)
  plan = plan_from(entries)
  expect_the_same_lines(each(plan, with_long_trips(plan)), wishes)
}

test "changes to short lines with breaks between them leave what a walk through each minute does" (
  pieces: [Piece; 20],
  wishes: [Wish; 5],
) {
  set_time_limit(120s)
  expect_the_same_lines(plan_in_pieces(pieces), wishes)
}

test "any scenario is adopted at the totals that it showed, and can be saved before and after" (
  pieces: [Piece; 12],
  wishes: [Wish; 4],
) {
  var plan = each(plan_in_pieces(pieces), with_long_trips(plan_in_pieces(pieces)))
  (known, before) = (Schedule(runs_of(plan)), Budget.of_plan(plan))
  scenario = Scenario { name: "Any", changes: wishes.map(change_for) }
  plan.put_scenario(scenario)
  expect read_plan(json.encode(plan)) == plan and runs_of(plan) == known.runs

  forecast = Forecast(plan, scenario.changes, known) catch TooLong(_) {
    expect adopt_scenario(edit plan, scenario) fails TooLong { .. }
    return
  }

  expect budget_after(plan, scenario.changes, known) == forecast.after
  adopt_scenario(edit plan, scenario)
  (after, rows) = (Budget.of_plan(plan), forecast.effects.map(it => it.adds))
  expect (forecast.before, forecast.after) == (before, after)
  expect rows.sum(it => it.fleet) == after.fleet - before.fleet
  expect rows.sum(it => it.paid_hours) == after.paid_hours - before.paid_hours
  expect rows.sum(it => it.kilometers) == after.kilometers - before.kilometers
  expect rows.sum(it => it.total) == after.total - before.total
  expect read_plan(json.encode(plan)) == plan
}
