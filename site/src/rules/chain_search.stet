// Looks for a chain of swaps that gives a matching one more match, by Edmonds' blossom algorithm.
//
// The search starts from a root, who has no partner. It's *outer*, which means that it could take a
// new partner. A member that an outer one is linked with is *inner*, and that one's partner becomes
// outer in turn. Reaching a member with no partner ends the search. A link between two outer
// members closes an odd ring, or *blossom*, all of whose members are then outer.
import ./links { Links, MemberSet }

// What a search knows of a member. `parent` leads back to the root, and `base` leads to the base of
// the blossom that the member is in. `turn` says when the search reached it.
data Mark {
  is_outer: Bool = false,
  parent: Size? = none,
  base: Size,
  turn: Size = 0,
  last_climb: Int = 0,
}

// No search depends on an earlier one. This is only kept because wiping the few marks that a search
// has made is quicker than making new ones for every member.
pub type ChainSearch {
  marks: List<Mark> = [],

  // Those who are present and aren't inner, which is all that's worth following a link to.
  open: MemberSet,

  // Some of those who share a blossom with `ring_member`. A link within a blossom tells a search
  // nothing, so it passes over these, a word at a time.
  ring: MemberSet,
  ring_member: Size? = none,
  climbs: Int = 0,
}

pub fn ChainSearch.new() -> ChainSearch { ChainSearch { open: MemberSet(), ring: MemberSet() } }

// The chain goes from a member with no partner to the root. It's empty if there's none.
pub fn ChainSearch.chain_to(
  edit self,
  root: Size,
  links: Links,
  present: MemberSet,
  partners: [Size?],
) -> List<Size> {
  @make_room(partners.size)
  @open.set_to(present)
  var reached: List<Size> = [root], chain = List<Size>()
  var next = @find_free(edit reached, links, partners)
  while next is some(member) {
    parent = @parent_of(member)
    chain.push(member)
    chain.push(parent)
    next = partners[parent]
  }

  @wipe(reached)
  chain
}

fn ChainSearch.make_room(edit self, members: Size) {
  while @marks.size < members { @marks.push(Mark { base: @marks.size }) }

  @ring.make_room(members)
}

fn ChainSearch.wipe(edit self, reached: [Size]) {
  for member in reached {
    edit mark = @marks[member]
    (mark.is_outer, mark.parent, mark.base) = (false, none, member)
  }

  @ring_member = none
}

// Looks for a member with no partner. `reached` starts as the root.
fn ChainSearch.find_free(
  edit self,
  edit reached: List<Size>,
  links: Links,
  partners: [Size?],
) -> Size? {
  var queue = copy reached, searched = 0
  @marks[queue[0]].is_outer = true
  while searched < queue.size {
    from = queue[searched]
    searched += 1
    var is_in_ring = @is_in_ring(from)
    for word in links.members[from].linked {
      var bits = word.bits & @open.words[word.at]
      if is_in_ring { bits &= ~@ring.words[word.at] }
      while bits != 0 {
        to = links.first_in(word.at, bits)
        bits &= bits - 1
        if @marks[to].is_outer {
          if @base_of(to) != @base_of(from) {
            @shrink_blossom(from, to, edit queue, links, partners)
          }

          if not is_in_ring { @move_ring_to(to) }
          @ring.add(links.members[to].own)
          (is_in_ring, bits) = (true, bits & ~@ring.words[word.at])
          continue
        }

        (@marks[to].parent, @marks[to].turn) = (from, reached.size)
        @open.remove(links.members[to].own)
        reached.push(to)
        partner = partners[to] else return to
        @marks[partner].is_outer = true
        reached.push(partner)
        queue.push(partner)
      }
    }
  }

  none
}

fn ChainSearch.is_in_ring(self, member: Size) -> Bool {
  @ring_member is some(other) and @base_of(other) == @base_of(member)
}

// Only one blossom is kept in mind, since a search seldom has two large ones.
fn ChainSearch.move_ring_to(edit self, member: Size) {
  if @is_in_ring(member) { return }
  @ring.clear()
  @ring_member = member
}

// From now on, the search treats the blossom that this link closes as one member.
fn ChainSearch.shrink_blossom(
  edit self,
  one: Size,
  other: Size,
  edit queue: List<Size>,
  links: Links,
  partners: [Size?],
) {
  base = @first_shared_base(one, other, partners)
  var inside = List<Size>()
  @lead_across(one, other, base, edit inside, partners)
  @lead_across(other, one, base, edit inside, partners)

  // Those that become outer are searched in the order that they were reached.
  queued = queue.size
  for member in inside {
    @marks[member].base = base
    if @marks[member].is_outer { continue }
    @marks[member].is_outer = true
    @open.add(links.members[member].own)
    var at = queue.size
    while at > queued and @marks[queue[at - 1]].turn > @marks[member].turn { at -= 1 }

    queue.insert(at, member)
  }
}

// Gives those between `start` and the base a way to the root through `across`, and lists their
// bases.
fn ChainSearch.lead_across(
  edit self,
  start: Size,
  across: Size,
  base: Size,
  edit inside: List<Size>,
  partners: [Size?],
) {
  var member = start, previous = across
  while @base_of(member) != base {
    partner = partners[member] else panic("only the root has no partner")
    inside.push(@base_of(member))
    inside.push(@base_of(partner))
    @marks[member].parent = previous
    (previous, member) = (partner, @parent_of(partner))
  }
}

fn ChainSearch.first_shared_base(edit self, one: Size, other: Size, partners: [Size?]) -> Size {
  @climbs += 1
  var above: Size? = @base_of(one)
  while above is some(base) {
    @marks[base].last_climb = @climbs
    above = @base_above(base, partners)
  }

  var shared = @base_of(other)
  while @marks[shared].last_climb != @climbs {
    shared = @base_above(shared, partners) else panic("both lead to the root")
  }

  shared
}

fn ChainSearch.base_above(self, base: Size, partners: [Size?]) -> Size? {
  @base_of(@parent_of(try partners[base]))
}

fn ChainSearch.base_of(self, member: Size) -> Size {
  var base = member
  while @marks[base].base != base { base = @marks[base].base }

  base
}

fn ChainSearch.parent_of(self, member: Size) -> Size {
  @marks[member].parent else panic("the search came from somewhere")
}
