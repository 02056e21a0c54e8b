// A proposal to run some lines more often.
import ./assumptions { Assumptions }
import ./budget { Budget }
import ./line { Gap }
import ./plan { Plan }
import ./run { Run }
import ./schedule { Schedule }

// Nobody waits longer for a bus because of one.
pub type Proposal { pub readonly runs: List<Run>, pub readonly gap: Gap }
  claim every run in @runs { @gap < run.line.gap }

// Lines that already run that often are left alone.
pub fn Proposal.new(runs: [Run], gap: Gap) -> Proposal {
  Proposal { runs: runs.filter(run => gap < run.line.gap), gap }
}

pub fn Proposal.applied_to(self, runs: [Run]) -> List<Run> {
  var changed: List<Run> = runs
  for edit run in changed {
    if @runs.any(chosen => chosen.id() == run.id()) { run.line.gap = @gap }
  }

  changed
}

pub fn Proposal.budget(self, runs: [Run], assumed: Assumptions) -> Budget {
  Budget(Schedule(@applied_to(runs)), assumed)
}

pub fn Proposal.adopt(self, edit plan: Plan) {
  for run in @runs { plan.set_gap(run.route.name, run.line, @gap) }
}
