// When a line's buses leave.
import ./line { Gap, Line }
import ./period { minutes_counted }
import ./run { Run }

// A bus is busy from the minute that it leaves until it's back and has rested.
pub data Trip { leaves: Int, rested: Int } where leaves < rested

pub fn Trip.is_busy(self, minute: Int) -> Bool { @leaves <= minute < @rested }

data Departure { minute: Int, gap: Gap }

// `latest` is the route's last departure before the period ends. It's an earlier line's if this one
// is too short to send a bus.
pub type Departures {
  pub readonly run: Run,
  pub readonly first: Int,
  pub readonly count: Int,
  latest: Departure,
}
  // The line keeps its frequency from the start of its period to the end, and no further.
  claim @run.line.period.start <= @first < @run.line.period.start + @run.line.gap
  claim @count >= 0
  claim @first + (@count - 1) * @run.line.gap < @run.line.period.end
  claim @first + @count * @run.line.gap >= @run.line.period.end
  claim @latest.minute < @run.line.period.end

// `previous` is the route's line before this one, on the same day.
pub fn Departures.new(run: Run, previous: read Departures?) -> Departures {
  claim result.run == run
  claim result.first == first_due(run.line, previous)
  claim if result.count > 0 {
    result.latest.minute == result.first + (result.count - 1) * run.line.gap
      and result.latest.gap == run.line.gap
  } else {
    previous?.latest == result.latest
  }

  (period, gap) = (run.line.period, run.line.gap)
  var first: Int = period.start
  if previous is some(earlier) and earlier.run.line.period.end == period.start {
    first = max(first, earlier.latest.minute + min(gap, earlier.latest.gap))
    if first >= period.end {
      return Departures { run, first, count: 0, latest: earlier.latest }
    }
  }

  count = (period.end - first).ceil_div(gap)
  Departures { run, first, count, latest: Departure { minute: first + (count - 1) * gap, gap } }
}

// With no break, the first bus leaves as soon as either gap has passed.
spec fn first_due(line: Line, previous: read Departures?) -> Int {
  earlier = previous else return line.period.start
  if earlier.run.line.period.end != line.period.start { return line.period.start }
  left = earlier.latest.minute
  max(line.period.start, min(left + line.gap, left + earlier.latest.gap))
}

pub fn Departures.trips(self) -> List<Trip> {
  claim result.size == @count
  claim every at, trip in result {
    trip.leaves == @first + at * @run.line.gap
      and trip.rested
        == trip.leaves + @run.line.round_trip + @run.rest_rule.after(@run.line.round_trip)
  }

  cycle = @run.cycle()
  List.filled_by(@count, at => {
    leaves = @first + at * @run.line.gap
    Trip { leaves, rested: leaves + cycle }
  })
}

pub fn Departures.busy_at(self, minute: Int) -> List<Trip> {
  @trips().filter(trip => trip.is_busy(minute))
}

// The size of busy_at(minute), without making the list.
pub fn Departures.count_busy(self, minute: Int) -> Int {
  @left_by(minute) - @left_by(minute - @run.cycle())
}

pub fn Departures.left_by(self, minute: Int) -> Int {
  if minute < @first { 0 } else { min(@count, (minute - @first) / @run.line.gap + 1) }
}

pub fn Departures.busy_minutes(self) -> Int { @count * @run.cycle() }

pub fn Departures.tenths_of_km(self) -> Int { @count * @run.route.distance.units }

// The minute by which both its period and its last rest are over.
pub fn Departures.finish(self) -> Int {
  claim @run.line.period.end <= result <= minutes_counted
  claim every trip in @trips() { trip.rested <= result }
  claim result == @run.line.period.end or @trips().last()?.rested == result

  end = @run.line.period.end
  if @count == 0 {
    end
  } else {
    max(end, @first + (@count - 1) * @run.line.gap + @run.cycle())
  }
}

pub fn Departures.is_in_period(self, minute: Int) -> Bool {
  @run.line.period.start <= minute < @run.line.period.end
}

pub fn Departures.is_under_way(self, minute: Int) -> Bool {
  @run.line.period.start <= minute < @finish()
}

// One bus fewer wouldn't do, if the line lasts long enough for its first bus to come round: the
// last bus has a departure to make while the first is still away.
pub proof fn every_bus_is_needed(line: Departures) {
  spec run = line.run
  spec lap = run.line.round_trip + run.rest_rule.after(run.line.round_trip)
  spec last_leaves = line.first + (run.buses_alone() - 1) * run.line.gap

  require line.first + lap <= run.line.period.end

  claim run.buses_alone() <= line.count and last_leaves < line.first + lap
}

// Splitting a line in two moves none of its departures, and leaves the same one for the next line
// to follow.
pub proof fn splitting_moves_no_bus(previous: Departures?, whole: Run, early: Run, late: Run) {
  spec gap = whole.line.gap
  spec all = Departures(whole, previous)
  spec before = Departures(early, previous)
  spec after = Departures(late, before)

  require early.line.gap == gap and late.line.gap == gap
  require early.line.period.start == whole.line.period.start
  require early.line.period.end == late.line.period.start
  require late.line.period.end == whole.line.period.end

  claim before.first == all.first and after.first == all.first + before.count * gap
  claim before.count + after.count == all.count and after.latest == all.latest
}

// Takes one route's lines on one kind of day, and puts them in order of time.
pub fn departures_of(runs: [Run]) -> List<Departures> {
  claim is_permutation(result.map(line => line.run), runs)
  claim follow_one_another(result)

  var lines = List<Departures>()
  for run in runs.sorted_by(it => it.line.period.start) {
    lines.push(Departures(run, lines.last()))
  }

  lines
}

// Leaves out each unbroken stretch of service that sends just one bus.
pub fn without_lone_trips(lines: [Departures]) -> List<Departures> {
  claim every line in result { lines.has(line) and has_a_frequency(line.run, lines) }

  var kept = List<Departures>(), first = 0
  for last, line in lines {
    invariant 0 <= first <= last and is_unbroken(lines, first, min(last, lines.size - 1))

    if lines.get(last + 1)?.run.line.period.start == line.run.line.period.end { continue }
    stretch = lines[first..last + 1]
    if stretch.sum(it => it.count) > 1 { kept.extend(stretch) }
    first = last + 1
  }

  kept
}

// The line is in an unbroken stretch of its route's service that sends more than one bus.
pub spec fn has_a_frequency(run: Run, lines: [Departures]) -> Bool {
  any first in 0..lines.size {
    any last in first..lines.size {
      stretch = lines[first..last + 1]
      stretch.any(line => line.run == run)
        and stretch.sum(line => line.count) > 1
        and is_unbroken(lines, first, last)
    }
  }
}

spec fn is_unbroken(lines: [Departures], first: Int, last: Int) -> Bool {
  require 0 <= first and last < lines.size

  every at in first..last {
    lines[at].run.line.period.end == lines[at + 1].run.line.period.start
  }
}

pub spec fn follow_one_another(lines: [Departures]) -> Bool {
  every at, line in lines {
    line == Departures(line.run, lines.get(at - 1))
      and (at == 0 or lines[at - 1].run.line.period.start <= line.run.line.period.start)
  }
}
