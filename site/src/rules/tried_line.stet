// A line that the search is trying at a shorter gap.
import ./line { Gap }
import ./roster { Roster }
import ./run { Run }
import ./workday { Workday }

// `roster` is its route's, with the line as it was.
pub data TriedLine { before: Run, after: Run, roster: Frozen<Roster> }

pub fn TriedLine.new(run: Run, gap: Gap, workday: Workday) -> TriedLine {
  TriedLine { before: run, after: run.with_gap(gap), roster: workday.roster_of(run) }
}

// All of its route's lines that day, with this one at its new gap.
pub fn TriedLine.route_runs(self) -> List<Run> {
  @roster.runs.map(run => if run.line == @before.line { @after } else { run })
}
