// Finds how many pairs there would be at one minute, if a route or two had other windows.
import ./district { links_among, share_of }
import ./matching { Matching, Moment, Newcomer }
import ./pair { can_pair }
import ./period { minutes_counted }
import ./roster { Window }

// A district's windows, and how they're matched from each minute at which one opens or closes.
pub type Pairing {
  windows: List<Frozen<Window>>,
  matching: Matching,
  edges: List<Int>,
  moments: List<Moment>,
}

pub fn Pairing.new(take windows: List<Frozen<Window>>) -> Pairing {
  var matching = links_among(windows)
  matches = matching.matches()
  edges = Set.of([0] + windows.flat_map(it => [it.stretch.start, it.stretch.end])).keys().sorted()
  moments = edges.map(minute => matching.moment_at(minute, matches))
  Pairing { windows, matching, edges, moments }
}

// A day's buses once some windows have gone and others have been added. Until a minute is mended,
// its count allows for the pairs that there were before.
pub type Recount {
  pub readonly buses: List<i32>,
  gone: List<Frozen<Window>>,
  added: List<Frozen<Window>>,
  is_mended: List<Bool>,
}

pub fn Recount.new(
  take buses: List<i32>,
  take gone: List<Frozen<Window>>,
  take added: List<Frozen<Window>>,
) -> Recount {
  Recount { buses, gone, added, is_mended: List.filled(minutes_counted, false) }
}

// Mends this minute, and those after it that have the same windows.
pub fn Pairing.mend(edit self, edit recount: Recount, minute: Size) {
  if recount.is_mended[minute] { return }
  var end = @edges.get(@moment_of(minute) + 1) else minutes_counted
  for window in recount.gone + recount.added {
    if minute < window.stretch.start { end = min(end, window.stretch.start) }
    if minute < window.stretch.end { end = min(end, window.stretch.end) }
  }

  gain = i32(@gain_at(minute, recount.gone, recount.added))
  for later in minute..end {
    if not replace(edit recount.is_mended[later], true) { recount.buses[later] -= gain }
  }
}

fn Pairing.moment_of(self, minute: Size) -> Size {
  @edges.partition_point(edge => edge <= minute) - 1
}

// How many more pairs there would be. Windows that aren't open at that minute are passed over.
pub fn Pairing.gain_at(
  edit self,
  minute: Size,
  gone: [Frozen<Window>],
  added: [Frozen<Window>],
) -> Int {
  closing = gone.filter(window => window.stretch.has(minute))
  opening = added.filter(window => window.stretch.has(minute))
  if closing.is_empty() and opening.is_empty() { return 0 }
  moment = @moments[@moment_of(minute)]

  // A route has one window at a time.
  leaving = moment.present.filter(member => closing.any(it => it.route == @windows[member].route))
  var newcomers = List<Newcomer>()
  for at, window in opening {
    var links = moment.present.filter(member => could_pair(window.value, @windows[member].value))
    for earlier in 0..at {
      if could_pair(window.value, opening[earlier].value) { links.push(@windows.size + earlier) }
    }

    newcomers.push(Newcomer { share: share_of(window.value), links })
  }

  @matching.gain(moment, leaving, newcomers)
}

fn could_pair(one: Window, other: Window) -> Bool {
  one.runs.any(first => other.runs.any(second => can_pair(first, second)))
}
