// Goes through a day's comings and goings, with as many matches as there can be at each minute.
import ./chain_search { ChainSearch }
import ./links { Links }
import ./matching { Matching }
import ./period { Stretch }

pub data Match { one: Size, other: Size, stretch: Stretch, ended_by: Event }

// At each minute members leave, then their partners are added again, and then others arrive. Within
// each of those, members go in order of their numbers. A match keeps the event that ended it only
// for `Match.ending`.
pub type EventKind = leaving | staying | arriving
pub data Event { kind: EventKind, member: Size }

// Sorting by this puts the matches of separate sweeps in the order that one sweep of all their
// members would list them.
pub fn Match.ending(self) -> (Int, Int, Size) {
  (@stretch.end, Int(@ended_by.kind), @ended_by.member)
}

// `since` has the minute at which each member got its partner.
data Sweep {
  links: read Links,
  matching: Matching,
  search: ChainSearch,
  since: List<Int>,
  ended: List<Match> = [],
}

// Each member is there for its stretch. Matches are listed in the order that they end.
pub fn matches_through(stretches: [Stretch], links: Links) -> List<Match> {
  // A member with no links can't change any match.
  arrivals = by_start(stretches).filter(at => not links.members[at].linked.is_empty())
  exits = by_end(stretches).filter(at => not links.members[at].linked.is_empty())

  var sweep = Sweep {
    links,
    matching: Matching(links),
    search: ChainSearch(),
    since: List.filled(stretches.size, 0),
  }

  var arrived = 0
  for leaving in exits.chunks_by(at => stretches[at].end) {
    end = stretches[leaving[0]].end
    while arrivals.get(arrived) is some(member) and stretches[member].start < end {
      sweep.add(member, stretches[member].start, Event { kind: :arriving, member })
      arrived += 1
    }

    sweep.remove(leaving, end, stretches)
  }

  sweep.ended
}

fn Sweep.add(edit self, member: Size, now: Int, event: Event) {
  chain = @matching.add(member, @links, edit @search)
  for at in 1..chain.size - 1 by 2 { @end_match(chain[at], chain[at + 1], now, event) }
  for swapped in chain { @since[swapped] = now }
}

fn Sweep.remove(edit self, leaving: [Size], now: Int, stretches: [Stretch]) {
  var staying = List<(Size, Size)>()
  for member in leaving {
    partner = @matching.take_out(member, @links) else continue
    @end_match(member, partner, now, Event { kind: :leaving, member })
    if stretches[partner].end > now { staying.push((member, partner)) }
  }

  for (member, partner) in staying { @add(partner, now, Event { kind: :staying, member }) }
}

// One that's made and ended in the same minute doesn't count.
fn Sweep.end_match(edit self, one: Size, other: Size, now: Int, ended_by: Event) {
  if @since[one] == now { return }
  stretch = Stretch { start: @since[one], end: now }
  @ended.push(Match { one: min(one, other), other: max(one, other), stretch, ended_by })
}

// The positions of the stretches, earliest first.
pub fn by_start(stretches: [Stretch]) -> List<Size> { in_order(stretches.map(it => it.start)) }

fn by_end(stretches: [Stretch]) -> List<Size> { in_order(stretches.map(it => it.end)) }

fn in_order(minutes: [Int]) -> List<Size> {
  var positions = List.filled_by(minutes.size, at => Size(at))
  positions.sort_by_int(at => minutes[at])
  positions
}
