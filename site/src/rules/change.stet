// One change to the service, and what it does to a route's lines.
import ./line { Gap, Line, RoundTrip }
import ./period { Day, Hours, Period, all_day }
import ./route { Timetable }

pub type Traffic = Int where -50 <= it <= 100, "Give a whole number, from -50 to 100."

pub type Action = more_often(Gap) | less_often(Gap) | stop | extend(Gap) | traffic(Traffic)

// `routes` is none for all of them, and `day` is none for every day.
pub data Change { routes: List<Text>?, day: Day?, hours: Hours = all_day, action: Action }

pub fn Change.has_route(self, name: Str) -> Bool {
  names = @routes else return true
  names.has(name)
}

fn Change.has_day(self, day: Day) -> Bool { @day is none or @day == day }

// True if any of the line is in the change's days and hours.
pub fn Change.reaches(self, line: Line) -> Bool {
  @has_day(line.period.day) and line.period.overlaps(@hours.on(line.period.day))
}

pub fn Change.makes_too_long(self, line: Line) -> Bool {
  @action is :traffic(percent) and @reaches(line) and in_traffic(line.round_trip, percent) > 720
}

fn in_traffic(round_trip: RoundTrip, percent: Traffic) -> Int {
  (round_trip * (100 + percent)).ceil_div(100)
}

// Takes the lines of one of the change's routes.
pub fn Change.applied_to(self, timetable: Timetable) -> Timetable {
  require not timetable.lines.any(line => @makes_too_long(line))

  var lines = timetable.lines.flat_map(line => @pieces_of(line))
  if @action is :extend(gap) and not timetable.lines.is_empty() {
    for day in Day.all {
      if @has_day(day) {
        lines.append(lines_to_fill(@hours.on(day), gap, timetable.lines))
      }
    }
  }

  Timetable.of(lines)
}

// What's left in a line's place.
fn Change.pieces_of(self, line: Line) -> List<Line> {
  if not @reaches(line) { return [line] }
  altered = @action.applied_to(line)
  if altered == line { return [line] }

  period = line.period
  (start, end) = (max(period.start, @hours.start), min(period.end, @hours.end))
  var pieces = List<Line>()
  if period.start < start {
    pieces.push(Line { ..line, period: Period { ..period, end: start } })
  }

  if altered is some(it) {
    pieces.push(Line { ..it, period: Period { ..period, start, end } })
  }

  if end < period.end {
    pieces.push(Line { ..line, period: Period { ..period, start: end } })
  }

  pieces
}

// Returns none if the line stops.
fn Action.applied_to(self, line: Line) -> Line? {
  match self {
    :more_often(gap) => Line { ..line, gap: min(line.gap, gap) }
    :less_often(gap) => Line { ..line, gap: max(line.gap, gap) }
    :stop => none
    :extend(_) => line
    :traffic(percent) => Line { ..line, round_trip: in_traffic(line.round_trip, percent) }
  }
}

// A line for each stretch of the period in which none of `lines` runs.
fn lines_to_fill(period: Period, gap: Gap, lines: [Line]) -> List<Line> {
  var added = List<Line>(), start = period.start
  while start < period.end {
    if lines.first_where(line => line.period.has(period.day, start)) is some(running) {
      start = running.period.end
      continue
    }

    var end = period.end
    for line in lines {
      if line.period.day == period.day and start < line.period.start < end {
        end = line.period.start
      }
    }

    round_trip = round_trip_to_borrow(lines, period.day, start)
    added.push(Line { period: Period { ..period, start, end }, round_trip, gap })
    start = end
  }

  added
}

fn round_trip_to_borrow(lines: [Line], day: Day, minute: Int) -> RoundTrip {
  that_day = lines.filter(line => line.period.day == day)
  earlier = that_day.filter(line => line.period.start < minute)
  lender = earlier.max_by(line => line.period.start)
    else that_day.min_by(line => line.period.start)
    else lines.max_by(line => line.round_trip)
    else panic("a route with no lines is skipped")
  lender.round_trip
}
