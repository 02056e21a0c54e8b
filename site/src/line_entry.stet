// What has been typed in the form for a line, and what would come of saving it.
import time { TimeOfDay }
import ./rules/budget { Budget }
import ./rules/line { Gap, Line, RoundTrip }
import ./rules/period { Day, Period, time_of }
import ./rules/plan { Plan, Refusal }
import ./rules/route { Overlap }
import ./rules/run { runs_of }
import ./rules/schedule { Schedule }
import ./wording

pub data LineEntry {
  days: List<Day>,
  from: TimeOfDay? = none,
  to: TimeOfDay? = none,
  round_trip: RoundTrip? = none,
  gap: Gap? = none,
}

// `buses` is what the first of the lines would show.
pub type Outcome =
  | unfinished
  | refused(reason: Text)
  | ready(lines: List<Line>, buses: Int, budget: Budget)

pub fn LineEntry.of_line(line: Line) -> LineEntry {
  var entry = LineEntry { days: [line.period.day], round_trip: line.round_trip, gap: line.gap }
  entry.set_hours(line.period)
  entry
}

pub fn LineEntry.set_hours(edit self, period: Period) {
  (@from, @to) = (time_of(period.start), time_of(period.end))
}

pub fn LineEntry.set_day(edit self, day: Day, is_ticked: Bool) {
  @days = Day.all.filter(other => if other == day { is_ticked } else { @days.has(other) })
}

// Tries the entry on a copy of the plan.
pub fn LineEntry.outcome(self, take plan: Plan, route: Str, replaced: Line?) -> Outcome {
  if @days.is_empty() { return :refused("Tick at least one kind of day.") }
  (some(from), some(to), some(round_trip), some(gap)) =
    (@from, @to, @round_trip, @gap) else return :unfinished
  periods = @days.filter_map(day => Period.between(day, from, to))
  if periods.is_empty() { return :refused(wording.period_rule) }
  lines = periods.map(period => Line { period, round_trip, gap })
  plan.put_lines(route, lines, replaced: replaced) catch failure {
    return :refused(match failure {
      Overlap(overlap) => explain(route, overlap.other.period)
      Refusal(_) => wording.changed_elsewhere
    })
  }

  schedule = Schedule(runs_of(plan))
  run = schedule.runs.first_where(it => it.route.name == route and it.line == lines[0])
    else panic("the line has been added")
  buses = schedule.workday(run.line.period.day).roster_of(run).buses_shown(run)
  :ready(lines, buses, Budget(schedule, plan.assumptions))
}

fn explain(route: Str, taken: Period) -> Text {
  "{route} already has a line at {taken.hours()} {taken.day.phrase}, and the two would overlap."
}
