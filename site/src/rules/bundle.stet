// Several improvements that are priced and adopted together.
import ./budget { Budget, Difference }
import ./line { Gap, Line }
import ./plan { Plan }
import ./proposal { Proposal }
import ./run { runs_of }
import ./schedule { Schedule }

// The gap that each ticked line is to have, by its route's name and the line as it is now.
pub type Bundle { gaps: Map<(Text, Line), Gap> }
  claim every ticked, gap in @gaps { gap < ticked.1.gap }

// Improvements that each fit the fleet may want the same parked bus.
pub data NeedsBuses { more: Int }

// A line that's in several of the proposals gets the shortest of their gaps.
pub fn Bundle.new(proposals: [Proposal]) -> Bundle {
  var gaps = Map<(Text, Line), Gap>()
  for proposal in proposals {
    for run in proposal.runs {
      ticked = (run.route.name, run.line)
      gaps[ticked] = min(proposal.gap, gaps.get(ticked) else run.line.gap)
    }
  }

  Bundle { gaps }
}

pub fn Bundle.line_count(self) -> Size { @gaps.size }

// `known` only saves time, and saves the most if it's the plan's own.
pub fn Bundle.adds_to(self, plan: Plan, known: Schedule) -> Difference {
  before = Budget(known.with_runs(runs_of(plan)), plan.assumptions)
  Budget(known.with_runs(runs_of(plan.with_gaps(@gaps))), plan.assumptions).minus(before)
}

pub fn Bundle.adopt(self, edit plan: Plan, known: Schedule) {
  more = @adds_to(plan, known).fleet
  if more > 0 { fail NeedsBuses { more } }
  plan = plan.with_gaps(@gaps)
}
