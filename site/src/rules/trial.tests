import ./helpers { Entry, Piece, plan_from, plan_in_pieces }
import ./proposal { Proposal }
import ./run { runs_of }
import ./workday { Workday }

fn groups_of(workday: Workday) -> List<List<Run>> {
  var groups = List<List<Run>>()
  for run in workday.runs { groups.push([run]) }
  for pair in workday.pairs { groups.push([pair.first, pair.second]) }

  groups
}

test "a trial finds a proposal's buses where the whole week does" (
  entries: [Entry; 12],
  pieces: [Piece; 16],
  day: Day,
) {
  schedule = Schedule(runs_of(each(plan_from(entries), plan_in_pieces(pieces))))
  workday = schedule.workday(day)
  var trials = Trials(schedule, day)
  for group in groups_of(workday) {
    for gap in [3, 9, 10, 12, 15, 18, 19, 20, 24, 40] {
      shorter = min(gap, group[0].line.gap)
      after = Schedule(Proposal(group, shorter).applied_to(schedule.runs))
      tried = group.map(run => TriedLine(run, shorter, workday))
      expected = if after.fleet() > schedule.fleet() {
        Source.new_buses
      } else {
        source_of(
          tried.map(it => TriedRoute(it)),
          minute => after.workday(day).buses[minute] - workday.buses[minute],
        )
      }

      expect trials.source_for(group, shorter) == expected

      // The real count needs neither shortcut.
      expect trials.count(tried, trials.districts[group[0].route.name]) == expected
    }
  }
}
