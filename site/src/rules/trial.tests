import ./helpers { Entry, Piece, groups_of, plan_from, plan_in_pieces, schedule_of }
import ./proposal { Proposal }

test "a trial finds a proposal's buses where the whole week does" (
  entries: [Entry; 12],
  pieces: [Piece; 16],
  day: Day,
) {
  schedule = schedule_of(each(plan_from(entries), plan_in_pieces(pieces)))
  workday = schedule.workday(day)
  var trials = Trials(schedule, day)
  for group in groups_of(workday) {
    for gap in [3, 9, 10, 12, 15, 18, 19, 20, 24, 40] {
      shorter = min(gap, group[0].line.gap)
      after = Schedule(Proposal(group, shorter).applied_to(schedule.runs))
      tried = group.map(run => TriedLine(run, shorter, workday))
      expected = if after.fleet() > schedule.fleet() {
        Source.new_buses
      } else {
        source_of(
          tried.map(it => TriedRoute(it)),
          minute => after.workday(day).buses[minute] - workday.buses[minute],
        )
      }

      expect trials.source_for(group, shorter) == expected

      // The real count needs neither shortcut.
      expect trials.count(tried, trials.districts[group[0].route.name]) == expected
    }
  }
}
