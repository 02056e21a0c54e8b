// Keeps as many matches as there can be, among members that come and go. For the page, a member is
// a window in which a route can pair, and a match is a pair.
//
// It rests on two facts. A matching is still the largest once a whole match is taken out of it. And
// if one more member allows one more match, a chain of swaps that ends with that member makes it.
//
// graph's maximum_matching starts from nothing, which is too slow to do at each minute, and would
// shuffle the partners each time.
import ./chain_search { ChainSearch }
import ./links { Links, Member, MemberSet, Newcomer, Weight, full_weight }

// Its methods all take the same links, to which newcomers may have been added.
pub type Matching {
  present: MemberSet,
  partners: List<Size?>,
  pub readonly size: Int = 0,

  // The weights of those who are present, smallest first.
  weights: List<Weight> = [],
}

// Nobody is present yet.
pub fn Matching.new(links: Links) -> Matching {
  var matching = Matching { present: MemberSet(), partners: [] }
  matching.make_room(links.members.size)
  matching
}

// For members who are already known to have as many matches as they can.
pub fn Matching.of(links: Links, present: [Size], matches: [(Size, Size)]) -> Matching {
  var matching = Matching(links)
  for member in present { matching.set_present(links.members[member], true) }
  for (one, other) in matches { matching.join(one, other) }

  matching.size = matches.size
  matching
}

// Returns the chain of swaps, which is empty if the member allows no more matches. Its first two
// members are now partners, and so are the next two, and so on. Until now its second and third
// were, and its fourth and fifth.
pub fn Matching.add(edit self, member: Size, links: Links, edit search: ChainSearch) -> List<Size> {
  @set_present(links.members[member], true)
  chain = @chain_to(member, links, edit search)
  for at in 0..chain.size by 2 { @join(chain[at], chain[at + 1]) }

  if not chain.is_empty() { @size += 1 }
  chain
}

// Takes out a member, and its partner too, whom it returns. If that one is to stay, add it again.
pub fn Matching.take_out(edit self, member: Size, links: Links) -> Size? {
  if not @present.has(links.members[member].own) { return none }
  @set_present(links.members[member], false)
  partner = try @partners[member].take()
  @partners[partner] = none
  @set_present(links.members[partner], false)
  @size -= 1
  partner
}

// How many more matches there would be if some members left, and newcomers came.
pub fn Matching.gain(
  self,
  leaving: [Size],
  newcomers: [Newcomer],
  edit links: Links,
  edit search: ChainSearch,
) -> Int {
  var trial = copy self
  for member in leaving {
    if trial.take_out(member, links) is some(partner) { _ = trial.add(partner, links, edit search) }
  }

  first = links.members.size
  trial.make_room(first + newcomers.size)
  links.with_newcomers(newcomers, all => {
    for newcomer in first..all.members.size { _ = trial.add(newcomer, all, edit search) }

    trial.size - @size
  })
}

fn Matching.make_room(edit self, members: Size) {
  @partners.grow_to(members, none)
  @present.make_room(members)
}

fn Matching.join(edit self, one: Size, other: Size) {
  (@partners[one], @partners[other]) = (other, one)
}

fn Matching.set_present(edit self, member: Member, is_present: Bool) {
  at = @weights.partition_point(other => other < member.weight)
  if is_present {
    @present.add(member.own)
    @weights.insert(at, member.weight)
  } else {
    @present.remove(member.own)
    _ = @weights.remove(at)
  }
}

// The search is the whole answer. The two lines before it are shortcuts to what it would find.
fn Matching.chain_to(self, member: Size, links: Links, edit search: ChainSearch) -> List<Size> {
  if @size == most_matches(@weights) { return [] }
  if @first_free(member, links) is some(free) { return [free, member] }
  search.chain_to(member, links, @present, @partners)
}

// There can't be more than if any two with enough weight between them were linked. At one terminal
// and one gap they are, so this spares every search that would find nothing, and those are the
// longest.
fn most_matches(weights: [Weight]) -> Int {
  var largest = weights.size - 1
  for smallest, weight in weights {
    if smallest >= largest { break }
    if weight >= full_weight - weights[largest] { largest -= 1 }
  }

  weights.size - 1 - largest
}

// The first of a member's links that has no partner. A search begins with these links, in this
// order, so it would end with this one too, but only after working out blossoms on the way.
fn Matching.first_free(self, member: Size, links: Links) -> Size? {
  for word in links.members[member].linked {
    var bits = word.bits & @present.words[word.at]
    while bits != 0 {
      to = links.first_in(word.at, bits)
      if to != member and @partners[to] is none { return to }
      bits &= bits - 1
    }
  }

  none
}
