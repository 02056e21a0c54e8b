// One change to the service, and what it does to a route's lines.
import ./line { Gap, Line, RoundTrip }
import ./period { Day, Hours, Period, all_day }
import ./route { Timetable, are_apart }

pub type Traffic = Int where -50 <= it <= 100, "Give a whole number, from -50 to 100."

pub type Action = more_often(Gap) | less_often(Gap) | stop | extend(Gap) | traffic(Traffic)

// `routes` is none for all of them, and `day` is none for every day.
pub data Change { routes: List<Text>?, day: Day?, hours: Hours = all_day, action: Action }

pub fn Change.has_route(self, name: Str) -> Bool {
  names = @routes else return true
  names.has(name)
}

fn Change.has_day(self, day: Day) -> Bool { @day is none or @day == day }

// True if any of the line is in the change's days and hours.
pub fn Change.reaches(self, line: Line) -> Bool {
  @has_day(line.period.day) and line.period.overlaps(@hours.on(line.period.day))
}

pub fn Change.makes_too_long(self, line: Line) -> Bool {
  claim result
    == (@action is :traffic(percent)
      and line.round_trip * (100 + percent) > 720 * 100
      and any minute in line.period.start..line.period.end { @covers(line.period.day, minute) })

  @action is :traffic(percent) and @reaches(line) and in_traffic(line.round_trip, percent) > 720
}

fn in_traffic(round_trip: RoundTrip, percent: Traffic) -> Int {
  (round_trip * (100 + percent)).ceil_div(100)
}

// Takes the lines of one of the change's routes.
pub fn Change.applied_to(self, timetable: Timetable) -> Timetable {
  require not timetable.lines.any(line => @makes_too_long(line))
  claim @turns(timetable.lines, result.lines)
  claim @spares_the_rest(timetable.lines, result.lines)

  (kept, added) = (@remains_of(timetable), @extensions_of(timetable.lines))
  prove every piece in kept {
    every it in added { not piece.period.overlaps(it.period) }
  }

  Timetable.of(kept + added)
}

// Each line, or the pieces that the action leaves of it.
fn Change.remains_of(self, timetable: Timetable) -> List<Line> {
  claim are_apart(result)
  claim every line in timetable.lines { @is_carried_over(line, result) }
  claim every it in result { timetable.lines.any(line => @is_piece_of(line, it)) }

  var kept = List<Line>()
  for at, line in timetable.lines {
    invariant every it in kept {
      timetable.lines[..at].any(earlier => @is_piece_of(earlier, it))
    }

    kept.append(@pieces_of(line))
  }

  kept
}

fn Change.extensions_of(self, lines: [Line]) -> List<Line> {
  claim are_apart(result) and every it in result { @is_extension(it, lines) }
  claim every day: Day { @fills(day, lines, lines + result) }

  :extend(gap) = @action else return []
  if lines.is_empty() { return [] }
  if @day is some(day) { return lines_to_fill(@hours.on(day), gap, lines) }
  lines_to_fill(@hours.on(:weekday), gap, lines)
    + lines_to_fill(@hours.on(:saturday), gap, lines)
    + lines_to_fill(@hours.on(:sunday), gap, lines)
}

// What's left in a line's place.
fn Change.pieces_of(self, line: Line) -> List<Line> {
  claim are_apart(result) and @is_carried_over(line, result)
  claim every piece in result { @is_piece_of(line, piece) }

  if not @reaches(line) { return [line] }
  altered = @action.applied_to(line)
  if altered == line { return [line] }

  period = line.period
  (start, end) = (max(period.start, @hours.start), min(period.end, @hours.end))
  var pieces = List<Line>()
  if period.start < start {
    pieces.push(Line { ..line, period: Period { ..period, end: start } })
  }

  if altered is some(it) {
    pieces.push(Line { ..it, period: Period { ..period, start, end } })
  }

  if end < period.end {
    pieces.push(Line { ..line, period: Period { ..period, start: end } })
  }

  pieces
}

// Returns none if the line stops.
fn Action.applied_to(self, line: Line) -> Line? {
  match self {
    :more_often(gap) => Line { ..line, gap: min(line.gap, gap) }
    :less_often(gap) => Line { ..line, gap: max(line.gap, gap) }
    :stop => none
    :extend(_) => line
    :traffic(percent) => Line { ..line, round_trip: in_traffic(line.round_trip, percent) }
  }
}

// A line for each stretch of the period in which none of `lines` runs.
fn lines_to_fill(period: Period, gap: Gap, lines: [Line]) -> List<Line> {
  claim are_apart(result) and every it in result { is_filler(it, period, gap, lines) }
  claim every minute in period.start..period.end {
    lines.any(it => it.period.has(period.day, minute))
      or result.any(it => it.period.has(period.day, minute))
  }

  var added = List<Line>(), start = period.start
  while start < period.end {
    invariant every it in added { it.period.end <= start and is_filler(it, period, gap, lines) }

    if lines.first_where(line => line.period.has(period.day, start)) is some(running) {
      start = running.period.end
      continue
    }

    var end = period.end
    for at, line in lines {
      invariant start < end <= period.end
      invariant every it in lines[..at] {
        not (it.period.day == period.day and start < it.period.start < end)
      }

      if line.period.day == period.day and start < line.period.start < end {
        end = line.period.start
      }
    }

    round_trip = round_trip_to_borrow(lines, period.day, start)
    added.push(Line { period: Period { ..period, start, end }, round_trip, gap })
    start = end
  }

  added
}

fn round_trip_to_borrow(lines: [Line], day: Day, minute: Int) -> RoundTrip {
  claim is_borrowed(result, lines, day, minute)

  that_day = lines.filter(line => line.period.day == day)
  earlier = that_day.filter(line => line.period.start < minute)
  lender = earlier.max_by(line => line.period.start)
    else that_day.min_by(line => line.period.start)
    else lines.max_by(line => line.round_trip)
    else panic("a route with no lines is skipped")
  lender.round_trip
}

// The rest says what a change should do, for the claims above.

spec fn Change.covers(self, day: Day, minute: Int) -> Bool {
  (@day is none or @day == day) and @hours.start <= minute < @hours.end
}

// Outside its days and hours, no minute gains service or loses it, or has another gap or trip.
pub spec fn Change.spares_the_rest(self, before: [Line], after: [Line]) -> Bool {
  @is_kept_outside(before, after) and @is_kept_outside(after, before)
}

spec fn Change.is_kept_outside(self, lines: [Line], others: [Line]) -> Bool {
  every line in lines {
    every minute in line.period.start..line.period.end {
      @covers(line.period.day, minute) or any it in others {
        it.period.has(line.period.day, minute)
          and it.gap == line.gap
          and it.round_trip == line.round_trip
      }
    }
  }
}

// No service is lost unless it's stopped, and none is made up unless it's extended.
pub spec fn Change.turns(self, before: [Line], after: [Line]) -> Bool {
  before.all(line => @is_carried_over(line, after))
    and after.all(it => before.any(line => @is_piece_of(line, it)) or @is_extension(it, before))
    and every day: Day { @fills(day, before, after) }
}

// A line that the action wouldn't alter stays whole.
spec fn Change.is_carried_over(self, line: Line, after: [Line]) -> Bool {
  (after.has(line) or not @is_piece_of(line, line))
    and every minute in line.period.start..line.period.end {
      (@action is :stop and @covers(line.period.day, minute)) or any it in after {
        it.period.has(line.period.day, minute) and @is_piece_of(line, it)
      }
    }
}

// `piece` lies within the line. It's as the action makes it wherever the change covers it, and as
// it was wherever the change doesn't.
spec fn Change.is_piece_of(self, line: Line, piece: Line) -> Bool {
  (period, part) = (line.period, piece.period)
  is_inside = @covers(part.day, max(part.start, @hours.start)) and @hours.start < part.end
  is_outside = not @covers(part.day, part.start) or not @covers(part.day, part.end - 1)
  part.day == period.day
    and period.start <= part.start
    and part.end <= period.end
    and (not is_inside or @action.gives(line, piece))
    and (not is_outside or (piece.gap == line.gap and piece.round_trip == line.round_trip))
}

spec fn Action.gives(self, line: Line, piece: Line) -> Bool {
  has_same_trip = piece.round_trip == line.round_trip
  match self {
    :more_often(gap) => has_same_trip and piece.gap == if line.gap > gap { gap } else { line.gap }
    :less_often(gap) => has_same_trip and piece.gap == if line.gap < gap { gap } else { line.gap }
    :stop => false
    :extend(_) => has_same_trip and piece.gap == line.gap
    :traffic(percent) => piece.gap == line.gap
      and (piece.round_trip - 1) * 100 < line.round_trip * (100 + percent) <= piece.round_trip * 100
  }
}

spec fn Change.is_extension(self, added: Line, before: [Line]) -> Bool {
  @action is :extend(gap)
    and (@day is none or @day == added.period.day)
    and is_filler(added, @hours.on(added.period.day), gap, before)
}

spec fn is_filler(added: Line, period: Period, gap: Gap, lines: [Line]) -> Bool {
  (day, start, end) = (added.period.day, added.period.start, added.period.end)
  added.gap == gap
    and day == period.day
    and period.start <= start
    and end <= period.end
    and lines.all(line => not line.period.overlaps(added.period))
    and is_borrowed(added.round_trip, lines, day, start)
}

spec fn is_borrowed(round_trip: Int, lines: [Line], day: Day, minute: Int) -> Bool {
  that_day = lines.filter(line => line.period.day == day)
  earlier = that_day.filter(line => line.period.start < minute)
  if earlier.size > 0 {
    earlier.any(
      it => it.round_trip == round_trip
        and earlier.all(other => other.period.start <= it.period.start)
    )
  } else if that_day.size > 0 {
    that_day.any(
      it => it.round_trip == round_trip
        and that_day.all(other => it.period.start <= other.period.start)
    )
  } else {
    lines.any(it => it.round_trip == round_trip) and lines.all(it => it.round_trip <= round_trip)
  }
}

// Extend leaves no minute of its hours without service, unless the route has no lines.
spec fn Change.fills(self, day: Day, before: [Line], after: [Line]) -> Bool {
  @action is not :extend(_) or before.is_empty() or every minute in @hours.start..@hours.end {
    not @covers(day, minute) or after.any(line => line.period.has(day, minute))
  }
}
