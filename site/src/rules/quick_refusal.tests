import ./helpers { Entry, Piece, groups_of, plan_from, plan_in_pieces, schedule_of }
import ./period { Day }
import ./proposal { Proposal }

// Each is given a fleet that's only just enough, so it fails if it finds one bus too many.
test "neither shortcut finds more buses than a fresh count does" (
  entries: [Entry; 12],
  pieces: [Piece; 16],
  day: Day,
) {
  schedule = schedule_of(each(plan_from(entries), plan_in_pieces(pieces)))
  workday = schedule.workday(day)
  districts = workday.districts.by_route()
  for group in groups_of(workday) {
    var snapshots = Snapshots(workday.districts.all[districts[group[0].route.name]])
    for gap in [9, 10, 12, 20].filter(it => it < group[0].line.gap) {
      tried = group.map(run => TriedLine(run, gap, workday))
      after = Workday(Proposal(group, gap).applied_to(workday.runs))
      expect not is_short_as_a_bus_leaves(tried, workday, after.buses.max() else 0)
      for minute in 0..1440 by 37 {
        expect not is_short_at(minute, tried, workday, after.buses[minute], edit snapshots)
      }
    }
  }
}
