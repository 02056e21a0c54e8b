// Several improvements that are priced and adopted together.
import ./budget { Budget, Difference }
import ./line { Gap, Line, RouteLine }
import ./plan { Plan }
import ./proposal { Proposal }
import ./run { Run, runs_of }
import ./schedule { Schedule }

// The gap that each ticked line is to have, by its route's name and the line as it is now.
pub type Bundle { gaps: Map<RouteLine, Gap> }
  claim every ticked, gap in @gaps { gap < ticked.line.gap }

// Improvements that each fit the fleet may want the same parked bus.
pub data NeedsBuses { more: Int }

// A line that's in several of the proposals gets the shortest of their gaps.
pub fn Bundle.new(proposals: [Proposal]) -> Bundle {
  claim every name: Text {
    every line: Line {
      is_shortest(gap_in(result.gaps, name, line), proposals, name, line)
    }
  }

  var gaps = Map<RouteLine, Gap>()
  for proposal in proposals {
    spec earlier = gaps
    for done, run in proposal.runs {
      invariant every name: Text {
        every line: Line {
          had = gap_in(earlier, name, line)
          is_done = is_among(proposal.runs[..done], name, line)
          gap_in(gaps, name, line) == if is_done { min(proposal.gap, had) } else { had }
        }
      }

      ticked = run.route_line()
      gaps[ticked] = min(proposal.gap, gaps.get(ticked) else run.line.gap)
    }
  }

  Bundle { gaps }
}

spec fn gap_in(gaps: Map<RouteLine, Gap>, name: Text, line: Line) -> Gap {
  gaps.get(RouteLine { route: name, line }) else line.gap
}

// No row that has the line offers a shorter gap, and this is one of theirs, or else the line's own.
spec fn is_shortest(gap: Gap, ticked: [Proposal], name: Text, line: Line) -> Bool {
  ticked.all(row => not is_among(row.runs, name, line) or gap <= row.gap)
    and (gap == line.gap or ticked.any(row => is_among(row.runs, name, line) and gap == row.gap))
}

spec fn is_among(runs: [Run], name: Text, line: Line) -> Bool {
  runs.any(run => run.route.name == name and run.line == line)
}

pub fn Bundle.line_count(self) -> Size { @gaps.size }

// `known` only saves time, and saves the most if it's the plan's own.
pub fn Bundle.adds_to(self, plan: Plan, known: Schedule) -> Difference {
  claim if Budget.of_plan(plan) returns now and Budget.of_plan(plan.with_gaps(@gaps)) returns then {
    result == then.minus(now)
  }

  before = Budget(known.with_runs(runs_of(plan)), plan.assumptions)
  Budget(known.with_runs(runs_of(plan.with_gaps(@gaps))), plan.assumptions).minus(before)
}

pub fn Bundle.adopt(self, edit plan: Plan, known: Schedule) {
  claim fails == (@adds_to(old plan, known).fleet > 0)
  claim if fails { identical(plan, old plan) } else { plan == (old plan).with_gaps(@gaps) }

  // No passenger loses a bus, and nothing is touched but the lines.
  claim plan.differs_only_in_lines(old plan)
  claim every at, service in old plan.services {
    (before, after) = (service.timetable.lines, plan.services[at].timetable.lines)
    after.size == before.size and every index, line in before {
      after[index].gap <= line.gap and Line { ..after[index], gap: line.gap } == line
    }
  }

  more = @adds_to(plan, known).fleet
  if more > 0 { fail NeedsBuses { more } }
  plan = plan.with_gaps(@gaps)
}

// The page doesn't call this. It follows a planner from the ticks and the bar to the new plan and
// its budget, which is counted afresh. It can't be a lemma, since adopting edits the plan.
pub fn adopting_gives_what_the_bar_showed(
  edit plan: Plan,
  ticked: [Proposal],
  known: Schedule,
) -> Bool {
  claim if succeeds { result }
  claim if succeeds {
    every at, service in old plan.services {
      every index, line in service.timetable.lines {
        is_shortest(plan.services[at].timetable.lines[index].gap, ticked, service.route.name, line)
      }
    }
  }

  (before, bundle) = (Budget.of_plan(plan), Bundle(ticked))
  shown = bundle.adds_to(plan, known)
  bundle.adopt(edit plan, known)
  after = Budget.of_plan(plan)
  after.fleet <= before.fleet
    and shown.paid_hours == after.paid_hours - before.paid_hours
    and shown.total == after.total - before.total
}
