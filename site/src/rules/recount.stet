// Finds how many pairs there would be at one minute, if a route or two had other windows.
import ./chain_search { ChainSearch }
import ./district { District }
import ./links { Links, Newcomer }
import ./matching { Matching }
import ./offer { links_among, weight_of }
import ./pair { can_pair }
import ./period { minutes_counted }
import ./roster { Window }

// The windows that are open at some minute, and their matching, which numbers them in this order.
data Snapshot { windows: List<Frozen<Window>>, links: Links, matching: Matching }

// The district has been matched already, so this only picks out that minute's part.
fn Snapshot.new(district: District, minute: Int) -> Snapshot {
  var windows = List<Frozen<Window>>(), numbers = Map<Size, Size>()
  for at, window in district.windows {
    if not window.stretch.has(minute) { continue }
    numbers[at] = windows.size
    windows.push(window)
  }

  matches = district.matches.filter(it => it.stretch.has(minute))
  links = links_among(windows)
  matching = Matching.of(links, matches.map(it => (numbers[it.one], numbers[it.other])))
  Snapshot { windows, links, matching }
}

// How many more pairs there would be.
fn Snapshot.gain(
  edit self,
  closing: [Frozen<Window>],
  opening: [Frozen<Window>],
  edit search: ChainSearch,
) -> Int {
  // A route has one window at a time.
  leaving = positions_where(@windows, window => closing.any(it => it.route == window.route))
  all = @windows + opening
  newcomers = List.filled_by(opening.size, at => Newcomer {
    weight: weight_of(opening[at].value),
    others: positions_where(
      all[..@windows.size + at],
      other => could_pair(opening[at].value, other),
    ),
  })

  @matching.gain(leaving, newcomers, edit @links, edit search)
}

fn positions_where(windows: [Frozen<Window>], is_wanted: fn(Window) -> Bool) -> List<Size> {
  var positions = List<Size>()
  for at, window in windows {
    if is_wanted(window.value) { positions.push(at) }
  }

  positions
}

fn could_pair(one: Window, other: Window) -> Bool {
  one.runs.any(first => other.runs.any(second => can_pair(first, second)))
}

// A district through the day. Nothing changes between the edges, where a window opens or closes, so
// there's one snapshot for each edge, which is taken when it's first needed.
pub type Snapshots {
  district: Frozen<District>,
  edges: List<Int>,
  taken: Map<Size, Snapshot>,
  search: ChainSearch,
}

pub fn Snapshots.new(take district: Frozen<District>) -> Snapshots {
  edges = [0] + district.windows.flat_map(it => [it.stretch.start, it.stretch.end])
  Snapshots { district, edges: Set.of(edges).keys().sorted(), taken: Map(), search: ChainSearch() }
}

fn Snapshots.edge_before(self, minute: Size) -> Size {
  @edges.partition_point(edge => edge <= minute) - 1
}

// How many more pairs there would be. Windows that aren't open at that minute are passed over.
pub fn Snapshots.gain_at(
  edit self,
  minute: Size,
  gone: [Frozen<Window>],
  added: [Frozen<Window>],
) -> Int {
  closing = gone.filter(window => window.stretch.has(minute))
  opening = added.filter(window => window.stretch.has(minute))
  if closing.is_empty() and opening.is_empty() { return 0 }
  edge = @edge_before(minute)
  if not @taken.has(edge) { @taken[edge] = Snapshot(@district.value, minute) }
  @taken[edge].gain(closing, opening, edit @search)
}

// A day's buses once some windows have gone and others have been added. Until a minute is mended,
// its count allows for the pairs that there were before.
pub type Recount {
  pub readonly buses: List<i32>,
  gone: List<Frozen<Window>>,
  added: List<Frozen<Window>>,
  is_mended: List<Bool>,
}

pub fn Recount.new(
  take buses: List<i32>,
  take gone: List<Frozen<Window>>,
  take added: List<Frozen<Window>>,
) -> Recount {
  Recount { buses, gone, added, is_mended: List.filled(minutes_counted, false) }
}

// Mends this minute, and those after it that have the same windows.
pub fn Snapshots.mend(edit self, edit recount: Recount, minute: Size) {
  if recount.is_mended[minute] { return }
  var end = @edges.get(@edge_before(minute) + 1) else minutes_counted
  for window in recount.gone + recount.added {
    if minute < window.stretch.start { end = min(end, window.stretch.start) }
    if minute < window.stretch.end { end = min(end, window.stretch.end) }
  }

  gain = i32(@gain_at(minute, recount.gone, recount.added))
  for later in minute..end {
    if not replace(edit recount.is_mended[later], true) { recount.buses[later] -= gain }
  }
}
