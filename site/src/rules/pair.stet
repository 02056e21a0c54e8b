// Two routes that share their buses for a while, and need one fewer.
import ./line { buses_for }
import ./period { Stretch }
import ./roster { Window }
import ./run { Run, share_a_terminal }
import ./sweep { Match }

pub type Pair { pub readonly first: Run, pub readonly second: Run, pub readonly stretch: Stretch }
  claim save_a_bus(@first, @second)

// Lines are paired only when they share a terminal and a frequency, and one bus fewer is just
// enough to keep that frequency, with a full rest after each round trip.
spec fn save_a_bus(first: Run, second: Run) -> Bool {
  (buses, gap) = (first.buses_alone() + second.buses_alone() - 1, first.line.gap)
  share_a_terminal(first.route, second.route)
    and second.line.gap == gap
    and (buses - 1) * gap < trip_and_rest(first) + trip_and_rest(second) <= buses * gap
}

spec fn trip_and_rest(run: Run) -> Int {
  run.line.round_trip + run.rest_rule.after(run.line.round_trip)
}

// Each line by itself is rounded up to whole buses. A pair is rounded up only once.
pub fn can_pair(first: Run, second: Run) -> Bool {
  claim result == save_a_bus(first, second)

  if first.line.gap != second.line.gap or first.shared_terminal(second) is none { return false }
  together = buses_for(first.cycle() + second.cycle(), first.line.gap)
  together < first.buses_alone() + second.buses_alone()
}

pub fn Pair.buses(self) -> Int { @first.buses_alone() + @second.buses_alone() - 1 }

pub fn Pair.has_route(self, name: Str) -> Bool {
  @first.route.name == name or @second.route.name == name
}

// Checks each match between two of the windows, and makes it a pair.
pub fn pairs_among(windows: [Frozen<Window>], matches: [Match]) -> List<Pair> {
  claim every pair in result {
    is_offered(pair.first, pair.stretch, windows) and is_offered(pair.second, pair.stretch, windows)
  }

  claim are_one_at_a_time(result)

  var pairs = List<Pair>(), paired_until = Map<Text, Int>()
  for found in matches {
    invariant are_one_at_a_time(pairs)
    invariant every it in pairs {
      it.stretch.end <= (paired_until.get(it.first.route.name) else 0)
        and it.stretch.end <= (paired_until.get(it.second.route.name) else 0)
    }

    pair = pair_in(windows[found.one].value, windows[found.other].value, found.stretch)
      else panic("a match is between linked windows, while both are open")
    (one, other) = (pair.first.route.name, pair.second.route.name)
    free_from = max(paired_until.get(one) else 0, paired_until.get(other) else 0)
    if one == other or pair.stretch.start < free_from { panic("a route has one window at a time") }
    paired_until[one] = pair.stretch.end
    paired_until[other] = pair.stretch.end
    pairs.push(pair)
  }

  pairs
}

pub spec fn is_offered(run: Run, stretch: Stretch, windows: [Frozen<Window>]) -> Bool {
  any window in windows { window.runs.has(run) and window.stretch.covers(stretch) }
}

// No route is paired with itself, or with two others at once.
pub spec fn are_one_at_a_time(pairs: [Pair]) -> Bool {
  every later, pair in pairs {
    pair.first.route.name != pair.second.route.name and every earlier in 0..later {
      other = pairs[earlier]
      if other.has_route(pair.first.route.name) or other.has_route(pair.second.route.name) {
        other.stretch.end <= pair.stretch.start
      }
    }
  }
}

fn pair_in(one: Window, other: Window, stretch: Stretch) -> Pair? {
  if not one.stretch.covers(stretch) or not other.stretch.covers(stretch) { return none }
  for first in one.runs {
    for second in other.runs {
      if can_pair(first, second) { return Pair { first, second, stretch } }
    }
  }

  none
}
