// Which buses are out at each moment of the week, and the busiest of those moments.
import ./circuit { Circuit, circuits_for }
import ./period { Day, Minute, Period, minutes_a_day }
import ./run { Run }

// A stretch of a day in which no line starts or ends.
pub data Span { period: Period, circuits: List<Circuit> }

pub fn Span.buses(self) -> Int { @circuits.sum(circuit => circuit.buses) }

fn Span.pairs(self) -> Int { @circuits.count(circuit => circuit.second is not none) }

// Every minute of every kind of day is in exactly one span, so none is paid for twice.
pub type Schedule { pub readonly runs: List<Run>, pub readonly spans: List<Span> }
  claim every span in @spans { serves(span, @runs) }
  claim every day: Day {
    every minute in 0..minutes_a_day {
      any span in @spans { span.period.has(day, minute) }
    }
  }
  claim are_apart(@spans)

pub fn Schedule.new(runs: [Run]) -> Schedule {
  claim result.runs == runs

  spans = spans_of(runs, :weekday) + spans_of(runs, :saturday) + spans_of(runs, :sunday)
  Schedule { runs, spans }
}

pub fn Schedule.busiest(self) -> Span {
  @spans.max_by(span => span.buses()) else panic("every day has a span")
}

// A bus that's free after one period serves any route in another, so the fleet is sized by the
// busiest moment, and not by adding up each route's own.
pub fn Schedule.fleet(self) -> Int {
  claim every span in @spans { span.circuits.sum(circuit => circuit.buses) <= result }
  claim any span in @spans { span.circuits.sum(circuit => circuit.buses) == result }

  @busiest().buses()
}

// At any minute of any line, some circuit drives it, with enough buses that one is back and rested
// for each departure. This takes those buses to be back from any earlier period's trips.
pub proof fn no_line_is_stranded(schedule: Schedule, run: Run, span: Span, minute: Int) {
  require schedule.runs.has(run) and run.line.period.start <= minute < run.line.period.end
  require schedule.spans.has(span) and span.period.has(run.line.period.day, minute)
  claim any circuit in span.circuits {
    (circuit.first == run or circuit.second == run)
      and circuit.buses * run.line.gap >= run.line.round_trip + run.rest_rule.minimum
  }

  prove running(schedule.runs, span.period.day, minute).has(run)
  prove span.circuits.flat_map(circuit => circuit.runs()).has(run)
}

// Nobody pays for buses on a line that isn't in the plan.
pub proof fn no_line_is_invented(schedule: Schedule, span: Span, circuit: Circuit) {
  require schedule.spans.has(span) and span.circuits.has(circuit)
  claim every run in circuit.runs() { schedule.runs.has(run) }

  prove every run in circuit.runs() { span.circuits.flat_map(it => it.runs()).has(run) }
  prove every run in circuit.runs() {
    running(schedule.runs, span.period.day, span.period.start).has(run)
  }
}

pub fn span_over(runs: [Run], period: Period) -> Span {
  Span { period, circuits: circuits_for(running(runs, period.day, period.start)) }
}

fn running(runs: [Run], day: Day, minute: Int) -> List<Run> {
  claim every run in runs {
    result.has(run)
      == (run.line.period.day == day and run.line.period.start <= minute < run.line.period.end)
  }

  claim every run in result { result.count_of(run) == runs.count_of(run) }

  runs.filter(run => run.line.period.has(day, minute))
}

// Cuts a whole day into spans, in order.
fn spans_of(runs: [Run], day: Day) -> List<Span> {
  claim every span in result { span.period.day == day and serves(span, runs) }
  claim are_apart(result)
  claim every minute in 0..minutes_a_day {
    any span in result { span.period.has(day, minute) }
  }

  var spans = List<Span>(), start: Minute = 0
  while start < minutes_a_day {
    end = next_change(runs, day, start)

    // The same lines run all through a span, so its first minute speaks for the rest.
    prove every minute in start..end {
      identical(running(runs, day, minute), running(runs, day, start))
    } by {
      filter_same(
        runs,
        run => run.line.period.has(day, minute),
        run => run.line.period.has(day, start),
      )
    }

    spans.push(span_over(runs, Period { day, start, end }))
    start = end
  }

  spans
}

// At each of its minutes, the span has buses for just the lines that are running.
spec fn serves(span: Span, runs: [Run]) -> Bool {
  every minute in span.period.start..span.period.end {
    is_permutation(
      span.circuits.flat_map(circuit => circuit.runs()),
      running(runs, span.period.day, minute),
    )
  }
}

spec fn are_apart(spans: [Span]) -> Bool {
  every later in 0..spans.size {
    every earlier in 0..later { not spans[earlier].period.overlaps(spans[later].period) }
  }
}

fn next_change(runs: [Run], day: Day, after: Minute) -> Minute {
  proved require after < minutes_a_day
  claim result > after
  claim every run in runs {
    every minute in after..result {
      run.line.period.has(day, minute) == run.line.period.has(day, after)
    }
  }

  var next: Minute = minutes_a_day
  for run in runs {
    period = run.line.period
    if period.day != day { continue }
    if after < period.start < next { next = period.start }
    if after < period.end < next { next = period.end }
  }

  next
}

// The buses that it would take if each route kept its own all week.
pub fn Schedule.fleet_without_reuse(self) -> Int {
  var peaks = Map<Text, Int>()
  for run in @runs {
    peaks[run.route.name] = max(run.buses_alone(), peaks.get(run.route.name) else 0)
  }

  peaks.values().sum()
}

pub fn Schedule.fleet_without_pairs(self) -> Int {
  @spans.map(span => span.buses() + span.pairs()).max() else panic("every day has a span")
}
