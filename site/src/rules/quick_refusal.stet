// Two shortcuts, which refuse most gaps before trial.stet has to count them.
//
// Each looks at a few minutes, and may find fewer buses there than the real count would, but never
// more. Both leave out the night before, which could only add some. So a gap that they refuse does
// need another bus, and without them the search would find just the same, only slowly.
import ./departures { Departures, departures_of }
import ./pair { can_pair }
import ./period { Stretch }
import ./recount { Snapshots }
import ./roster { Roster, Window, buses_at_one_minute }
import ./tried_line { TriedLine }
import ./workday { Workday }

// One minute is quick to count. This lets a lone trip pair, which could only save a bus.
pub fn is_short_at(
  minute: Size,
  tried: [TriedLine],
  workday: Workday,
  fleet: Int,
  edit snapshots: Snapshots,
) -> Bool {
  stretch = Stretch { start: minute, end: minute + 1 }
  var buses: Int = workday.buses[minute]
  var gone = List<Frozen<Window>>(), added = List<Frozen<Window>>()
  for it in tried {
    lines = departures_of(it.route_runs())
    count = buses_at_one_minute(lines, minute)
    buses += count - it.roster.buses_at(minute)
    free = lines.filter(line => line.is_under_way(minute) and line.run.buses_alone() == count)
    gone.extend(it.roster.windows)
    added.push(Frozen.of(Window {
      route: it.after.route.name,
      runs: free.map(line => line.run),
      stretch,
    }))
  }

  buses - snapshots.gain_at(minute, gone, added) > fleet
}

// Most gaps fail as one of their own buses leaves. This counts no waiting bus, and makes no pairs:
// it supposes that none is lost, and that each route which might gain one does.
pub fn is_short_as_a_bus_leaves(tried: [TriedLine], workday: Workday, fleet: Int) -> Bool {
  sketches = tried.map(it => {
    has_partner = tried.size > 1 or workday.runs.any(other => can_pair(it.after, other))
    Sketch(it, has_partner)
  })

  for sketch in sketches {
    for index in 0..sketch.line.count {
      minute = sketch.line.first + index * sketch.line.run.line.gap
      more = sketches.sum(it => it.fewest_buses(minute) - it.roster.buses_at(minute))
      if workday.buses[minute] + more > fleet { return true }
    }
  }

  false
}

// A line at its new gap, and the earlier ones that are still under way as it starts.
data Sketch {
  roster: Frozen<Roster>,
  earlier: List<Departures>,
  line: Departures,
  has_partner: Bool,
}

fn Sketch.new(tried: TriedLine, has_partner: Bool) -> Sketch {
  (lines, start) = (tried.roster.lines, tried.after.line.period.start)
  earlier = lines[..lines.partition_point(it => it.run.line.period.start < start)]
  Sketch {
    roster: tried.roster,
    earlier: earlier.filter(it => it.is_under_way(start)),
    line: Departures(tried.after, earlier.last()),
    has_partner,
  }
}

// The buses that are sure to be busy, less one if the route could be paired with just those. If it
// has more than those, its pair would save no more than the one that's left out here.
fn Sketch.fewest_buses(self, minute: Int) -> Int {
  busy = @line.count_busy(minute) + @earlier.sum(it => it.count_busy(minute))
  could_save = not @line.is_in_period(minute)
    or (@has_partner and busy == @line.run.buses_alone())
    or @earlier.any(it => busy == it.run.buses_alone())
  busy - Int(could_save)
}
