// Finds how many pairs there would be at one minute, if a route or two had other windows.
import ./chain_search { ChainSearch }
import ./district { District }
import ./links { Links, Newcomer }
import ./matching { Matching }
import ./offer { links_among, weight_of }
import ./pair { can_pair }
import ./period { minutes_counted }
import ./roster { Window }

// The positions of the windows that are open at some minute, and how they're matched.
data Snapshot { open: List<Size>, matching: Matching }

// The district has been matched already, so this only picks out that minute's part.
fn Snapshot.new(district: District, links: Links, minute: Int) -> Snapshot {
  positions = List.filled_by(district.windows.size, at => Size(at))
  open = positions.filter(at => district.windows[at].stretch.has(minute))
  matches = district.matches.filter(it => it.stretch.has(minute))
  Snapshot { open, matching: Matching.of(links, open, matches.map(it => (it.one, it.other))) }
}

// A district through the day. Nothing changes between the edges, where a window opens or closes, so
// there's one snapshot for each edge, which is taken when it's first needed.
pub type Snapshots {
  district: Frozen<District>,
  links: Links,
  search: ChainSearch,
  edges: List<Int>,
  taken: Map<Size, Snapshot>,
}

pub fn Snapshots.new(take district: Frozen<District>) -> Snapshots {
  edges = [0] + district.windows.flat_map(it => [it.stretch.start, it.stretch.end])
  Snapshots {
    links: links_among(district.windows),
    search: ChainSearch(),
    edges: Set.of(edges).keys().sorted(),
    taken: Map(),
    district,
  }
}

fn Snapshots.edge_before(self, minute: Size) -> Size {
  @edges.partition_point(edge => edge <= minute) - 1
}

// How many more pairs there would be. Windows that aren't open at that minute are passed over.
pub fn Snapshots.gain_at(
  edit self,
  minute: Size,
  gone: [Frozen<Window>],
  added: [Frozen<Window>],
) -> Int {
  closing = gone.filter(window => window.stretch.has(minute))
  opening = added.filter(window => window.stretch.has(minute))
  if closing.is_empty() and opening.is_empty() { return 0 }
  edge = @edge_before(minute)
  if not @taken.has(edge) { @taken[edge] = Snapshot(@district.value, @links, minute) }
  (snapshot, windows) = (@taken[edge], @district.windows)

  // A route has one window at a time.
  leaving = snapshot.open.filter(at => closing.any(it => it.route == windows[at].route))
  var newcomers = List<Newcomer>()
  for at, window in opening {
    var others = snapshot.open.filter(other => could_pair(window.value, windows[other].value))
    for earlier in 0..at {
      if could_pair(window.value, opening[earlier].value) { others.push(windows.size + earlier) }
    }

    newcomers.push(Newcomer { weight: weight_of(window.value), others })
  }

  snapshot.matching.gain(leaving, newcomers, edit @links, edit @search)
}

fn could_pair(one: Window, other: Window) -> Bool {
  one.runs.any(first => other.runs.any(second => can_pair(first, second)))
}

// A day's buses once some windows have gone and others have been added. Until a minute is mended,
// its count allows for the pairs that there were before.
pub type Recount {
  pub readonly buses: List<i32>,
  gone: List<Frozen<Window>>,
  added: List<Frozen<Window>>,
  is_mended: List<Bool>,
}

pub fn Recount.new(
  take buses: List<i32>,
  take gone: List<Frozen<Window>>,
  take added: List<Frozen<Window>>,
) -> Recount {
  Recount { buses, gone, added, is_mended: List.filled(minutes_counted, false) }
}

// Mends this minute, and those after it that have the same windows.
pub fn Snapshots.mend(edit self, edit recount: Recount, minute: Size) {
  if recount.is_mended[minute] { return }
  var end = @edges.get(@edge_before(minute) + 1) else minutes_counted
  for window in recount.gone + recount.added {
    if minute < window.stretch.start { end = min(end, window.stretch.start) }
    if minute < window.stretch.end { end = min(end, window.stretch.end) }
  }

  gain = i32(@gain_at(minute, recount.gone, recount.added))
  for later in minute..end {
    if not replace(edit recount.is_mended[later], true) { recount.buses[later] -= gain }
  }
}
