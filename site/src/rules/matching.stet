// Keeps as many matches as there can be, among members that come and go.
//
// graph's maximum_matching starts from nothing, which is too slow to do at each minute, and would
// shuffle the partners each time. This mends the matching instead, by Edmonds' blossom algorithm.
import ./period { Stretch }

pub data Match { one: Size, other: Size, stretch: Stretch }

// Each member is there for its stretch, and can be matched with those that it has links to. Matches
// are listed in the order that they end.
pub fn matches_among(stretches: [Stretch], links: [List<Size>]) -> List<Match> {
  arrivals = in_order(stretches.map(it => it.start)).filter(at => not links[at].is_empty())
  exits = in_order(stretches.map(it => it.end)).filter(at => not links[at].is_empty())
  var matching = Matching { members: List.filled_by(links.size, at => Member { base: at }) }
  var arrived = 0
  for leaving in exits.chunks_by(at => stretches[at].end) {
    end = stretches[leaving[0]].end
    while arrivals.get(arrived) is some(member) and stretches[member].start < end {
      matching.now = stretches[member].start
      matching.add(member, links)
      arrived += 1
    }

    matching.now = end
    matching.remove(leaving, links)
  }

  matching.ended
}

// The positions of the minutes, earliest first.
pub fn in_order(minutes: [Int]) -> List<Size> {
  var positions = List.filled_by(minutes.size, at => Size(at))
  positions.sort_by_int(at => minutes[at])
  positions
}

data Member {
  is_present: Bool = false,
  partner: Size? = none,
  since: Int = 0,

  // The rest is only set during a search. An outer member could give up its partner, `parent` leads
  // back to the search's root, and `base` names the odd ring, or blossom, that the member is in.
  is_outer: Bool = false,
  parent: Size? = none,
  base: Size,
}

data Matching { members: List<Member>, now: Int = 0, ended: List<Match> = [] }

// A matching is still the largest once a whole match is taken out of it. So a partner who stays is
// taken out too, and then added again.
fn Matching.remove(edit self, leaving: [Size], links: [List<Size>]) {
  for member in leaving { @members[member].is_present = false }

  var staying = List<Size>()
  for member in leaving {
    partner = @part(member) else continue
    if @members[partner].is_present { staying.push(partner) }
    @members[partner].is_present = false
  }

  for member in staying { @add(member, links) }
}

// If one more member allows one more match, the swaps that make it begin with that member.
fn Matching.add(edit self, root: Size, links: [List<Size>]) {
  @members[root].is_present = true
  var reached: List<Size> = [root]
  var free = @find_free(links, edit reached)
  while free is some(member) {
    parent = @parent_of(member)
    free = @part(parent)
    (@members[member].partner, @members[member].since) = (parent, @now)
    (@members[parent].partner, @members[parent].since) = (member, @now)
  }

  for at in reached {
    edit member = @members[at]
    (member.is_outer, member.parent, member.base) = (false, none, at)
  }
}

// Ends a member's match, if it has one, and returns the partner.
fn Matching.part(edit self, member: Size) -> Size? {
  partner = try @members[member].partner.take()
  @members[partner].partner = none
  if @members[member].since < @now {
    stretch = Stretch { start: @members[member].since, end: @now }
    @ended.push(Match { one: min(member, partner), other: max(member, partner), stretch })
  }

  partner
}

// Looks for a member with no partner, at the end of a chain of swaps. `reached` starts as the root.
fn Matching.find_free(edit self, links: [List<Size>], edit reached: List<Size>) -> Size? {
  var queue = copy reached, searched = 0
  @members[queue[0]].is_outer = true
  while searched < queue.size {
    from = queue[searched]
    searched += 1
    for to in links[from] {
      if not @members[to].is_present or @members[to].base == @members[from].base { continue }
      if @members[to].is_outer {
        @shrink_blossom(from, to, reached, edit queue)
      } else if @members[to].parent is none {
        @members[to].parent = from
        reached.push(to)
        partner = @members[to].partner else return to
        @members[partner].is_outer = true
        reached.push(partner)
        queue.push(partner)
      }
    }
  }

  none
}

// A link between two outer members closes an odd ring, which the search then treats as one member.
fn Matching.shrink_blossom(
  edit self,
  one: Size,
  other: Size,
  reached: [Size],
  edit queue: List<Size>,
) {
  above = @bases_above(one)
  base = @bases_above(other).first_where(it => above.has(it)) else panic("both lead to the root")
  var inside = List<Size>()
  for (start, across) in [(one, other), (other, one)] {
    var member = start, previous = across
    while @members[member].base != base {
      partner = @members[member].partner else panic("only the root has no partner")
      inside.extend([@members[member].base, @members[partner].base])
      @members[member].parent = previous
      (previous, member) = (partner, @parent_of(partner))
    }
  }

  for at in reached {
    edit member = @members[at]
    if not inside.has(member.base) { continue }
    if not member.is_outer { queue.push(at) }
    (member.base, member.is_outer) = (base, true)
  }
}

fn Matching.bases_above(self, member: Size) -> List<Size> {
  var bases = List<Size>(), base = @members[member].base
  loop {
    bases.push(base)
    partner = @members[base].partner else return bases
    base = @members[@parent_of(partner)].base
  }
}

fn Matching.parent_of(self, member: Size) -> Size {
  @members[member].parent else panic("the search came from somewhere")
}
