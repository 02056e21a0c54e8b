// Finds which of a district's windows could pair with which.
//
// The rule is `can_pair`, but a busy terminal would ask it millions of times. This is the same rule
// in a form that's quicker, since each line's part of it is worked out just once.
import ./links { Links, Weight, full_weight }
import ./pair { can_pair }
import ./roster { Window }
import ./run { Run, share_a_terminal }
import ./sweep { by_start }

// A line in a window. Its terminals are numbered, since they're compared very many times.
data Offer { window: Size, end: Int, slack: i32, from: Int, to: Int }

// Links each window with the others that it could pair with at some minute.
pub fn links_among(windows: [Frozen<Window>]) -> Links {
  arrivals = by_start(windows.map(window => window.stretch))
  var links = Links(windows.map(window => weight_of(window.value)), arrivals)
  var by_gap = Map<Int, List<Offer>>(), terminals = Map<Text, Int>()
  for at in arrivals {
    window = windows[at]
    for run in window.runs {
      gap = run.line.gap
      slack = i32(slack_of(run))
      (from, to) = run.number_terminals(edit terminals)
      edit earlier = by_gap.get_or_insert(gap, [])
      earlier.retain(other => other.end > window.stretch.start)
      for other in earlier {
        do_meet = from == other.from or from == other.to or to == other.from or to == other.to
        if do_meet and slack + other.slack >= gap { links.link(at, other.window) }
      }

      earlier.push(Offer { window: at, end: window.stretch.end, slack, from, to })
    }
  }

  links
}

// The minutes of a lap that the line's buses have to spare.
fn slack_of(run: Run) -> Int { run.buses_alone() * run.line.gap - run.cycle() }

// Two lines save a bus just when their slack adds up to a whole gap.
pub proof fn slack_decides_a_pair(one: Run, other: Run) {
  claim can_pair(one, other)
    == (share_a_terminal(one.route, other.route)
      and one.line.gap == other.line.gap
      and slack_of(one) + slack_of(other) >= one.line.gap)
}

// The largest part of a gap that one of its lines has as slack. It's rounded up, so the weights of
// two windows that can pair always reach `full_weight`.
pub fn weight_of(window: Window) -> Weight {
  var most = 0
  for run in window.runs {
    most = max(most, (slack_of(run) * full_weight).ceil_div(run.line.gap))
  }

  most
}
