// Makes as many pairs as there can be, at each minute. Taking the first that fits can block two
// others, so this asks for a maximum matching.
//
// A district is the routes that meet at their terminals, directly or by way of others. No pair
// leaves its district, so a change to one route leaves the other districts' matches as they were.
//
// To follow a district's matching, read offer.stet, sweep.stet and matching.stet, in that order.
import graph
import ./offer { links_among }
import ./roster { Roster, Window }
import ./sweep { Event, Match, matches_through }

pub type District { pub readonly windows: List<Frozen<Window>>, pub readonly matches: List<Match> }
  claim known_matches(@windows) == @matches

// To a proof, these are none if the call doesn't return. That lets it compare two kept answers.
fn known_matches(windows: [Frozen<Window>]) -> List<Match>? { matches_among(windows) }

fn known_places(rosters: [Frozen<Roster>]) -> List<List<Size>>? { places_in(rosters) }

fn matches_among(windows: [Frozen<Window>]) -> List<Match> {
  matches_through(windows.map(window => window.stretch), links_among(windows))
}

// `places` has the positions of each district's windows, among those of all the rosters.
pub type Districts {
  pub readonly rosters: List<Frozen<Roster>>,
  places: List<List<Size>>,
  pub readonly all: List<Frozen<District>>,
}
  claim known_places(@rosters) == @places and @all.size == @places.size
  claim every at, district in @all {
    known_windows(@places[at], windows_in(@rosters)) == district.windows
  }

fn known_windows(places: [Size], windows: [Frozen<Window>]) -> List<Frozen<Window>>? {
  windows_at(places, windows)
}

fn windows_at(places: [Size], windows: [Frozen<Window>]) -> List<Frozen<Window>> {
  places.map(at => windows[at])
}

pub fn windows_in(rosters: [Frozen<Roster>]) -> List<Frozen<Window>> {
  rosters.flat_map(roster => roster.windows)
}

// `earlier` only saves time, for each district that's still the same.
pub fn Districts.new(rosters: [Frozen<Roster>], earlier: read Districts?) -> Districts {
  claim result.rosters == rosters

  (places, everywhere) = (places_in(rosters), windows_in(rosters))
  var all = List<Frozen<District>>()
  for at, its_places in places {
    windows = windows_at(its_places, everywhere)
    if earlier is some(known) and known.all.get(at) is some(same) and same.windows == windows {
      all.push(same)
    } else {
      all.push(Frozen.of(District { matches: matches_among(windows), windows }))
    }
  }

  Districts { rosters, places, all }
}

// The positions of each district's rosters.
fn by_district(rosters: [Frozen<Roster>]) -> List<List<Size>> {
  var terminals = Map<Text, Int>(), joined = graph.UnionFind()
  ends = rosters.map(roster => roster.runs[0].number_terminals(edit terminals))
  for (from, to) in ends { _ = joined.union(from, to) }

  positions = List.filled_by(rosters.size, at => Size(at))
  positions.group_by(at => joined.find(ends[at].0)).values()
}

// The position of each route's district, by the route's name.
pub fn Districts.by_route(self) -> Map<Text, Size> {
  var districts = Map<Text, Size>()
  for district, positions in by_district(@rosters) {
    for at in positions { districts[@rosters[at].route().name] = district }
  }

  districts
}

fn places_in(rosters: [Frozen<Roster>]) -> List<List<Size>> {
  var firsts: List<Size> = [0]
  for at, roster in rosters { firsts.push(firsts[at] + roster.windows.size) }

  by_district(rosters).map(positions => {
    positions.flat_map(
      at => List.filled_by(rosters[at].windows.size, index => Size(firsts[at] + index))
    )
  })
}

// They come district by district, and each district's in the order that they end. So a route's own
// are in order of time, which `pairs_among` and the ledger rely on.
pub fn Districts.matches(self) -> List<Match> {
  var matches = List<Match>()
  for at, district in @all {
    places = @places[at]
    for it in district.matches {
      ended_by = Event { ..it.ended_by, member: places[it.ended_by.member] }
      matches.push(Match {
        one: places[it.one],
        other: places[it.other],
        stretch: it.stretch,
        ended_by,
      })
    }
  }

  matches
}
