// Keeps as many matches as there can be, among members that come and go.
//
// graph's maximum_matching starts from nothing, which is too slow to do at each minute, and would
// shuffle the partners each time. This mends the matching instead, by Edmonds' blossom algorithm.
import ./period { Stretch }

// A member is there for its stretch. It can only be linked with one whose share and its own add up
// to `whole` or more.
pub data Visit { stretch: Stretch, share: i32 }

pub const whole: i32 = 65_536

pub data Match { one: Size, other: Size, stretch: Stretch, ended_by: Cause }

// At each minute members leave, then their partners are added again, and then others arrive.
pub type Stage = leaving | staying | arriving
pub data Cause { stage: Stage, member: Size }

// At a busy terminal, nearly all of a member's links lead where a search has already been. So sets
// of members are kept as bits, in order of arrival, and a search passes over a word at a time.
// JavaScript is quickest on words of this size, and bitset's have 64 bits.
const word_size = 30

data Word { at: Size, bits: u32 }

data Member {
  place: Word,
  share: i32,
  links: List<Word> = [],
  is_present: Bool = false,
  partner: Size? = none,
  since: Int = 0,

  // The rest is only set during a search. An outer member could give up its partner, `parent` leads
  // back to the search's root, and `base` leads to the base of the odd ring, or blossom, that the
  // member is in. `turn` says when the search reached it.
  is_outer: Bool = false,
  parent: Size? = none,
  base: Size,
  turn: Size = 0,
  last_climb: Int = 0,
}

fn Member.new(number: Size, arrival: Size, share: i32) -> Member {
  Member {
    place: Word { at: arrival / word_size, bits: u32(1) << (arrival % word_size) },
    share,
    base: number,
  }
}

pub type Matching {
  visits: List<Visit>,
  arrivals: List<Size>,
  members: List<Member>,
  size: Int = 0,
  now: Int = 0,
  cause: Cause = Cause { stage: :arriving, member: 0 },
  ended: List<Match> = [],

  // The shares of those who are present, smallest first.
  shares: List<i32> = [],

  // Those who are present, apart from any that a search has reached and that aren't outer.
  open: List<u32>,

  // Some of those who share a blossom with `ring_member`, during a search.
  ring: List<u32>,
  ring_member: Size? = none,
  climbs: Int = 0,
}

pub fn Matching.new(take visits: List<Visit>) -> Matching {
  arrivals = in_order(visits.map(it => it.stretch.start))
  var turns = List.filled(arrivals.size, Size(0))
  for turn, member in arrivals { turns[member] = turn }

  nobody = List.filled(arrivals.size.ceil_div(word_size), u32(0))
  members = List.filled_by(arrivals.size, at => Member(at, turns[at], visits[at].share))
  Matching { visits, arrivals, members, open: nobody, ring: nobody }
}

// The positions of the minutes, earliest first.
pub fn in_order(minutes: [Int]) -> List<Size> {
  var positions = List.filled_by(minutes.size, at => Size(at))
  positions.sort_by_int(at => minutes[at])
  positions
}

// Lets two members be matched. A search tries a member's links in the order that they were made.
pub fn Matching.link(edit self, one: Size, other: Size) {
  @link_one_way(one, other)
  @link_one_way(other, one)
}

fn Matching.link_one_way(edit self, from: Size, to: Size) {
  (at, bits) = (@members[to].place.at, @members[to].place.bits)
  edit links = @members[from].links
  if edit links.last() is some(last) and last.at == at and last.bits < bits {
    last.bits |= bits
  } else {
    links.push(Word { at, bits })
  }
}

// Goes through the members' comings and goings. Matches are listed in the order that they end.
pub fn Matching.matches(edit self) -> List<Match> {
  arrivals = @arrivals.filter(at => not @members[at].links.is_empty())
  ends = @visits.map(it => it.stretch.end)
  exits = in_order(ends).filter(at => not @members[at].links.is_empty())
  var arrived = 0
  for leaving in exits.chunks_by(at => ends[at]) {
    end = ends[leaving[0]]
    while arrivals.get(arrived) is some(member) and @visits[member].stretch.start < end {
      @now = @visits[member].stretch.start
      @cause = Cause { stage: :arriving, member }
      @add(member)
      arrived += 1
    }

    @now = end
    @remove(leaving)
  }

  @now = 0
  replace(edit @ended, [])
}

// The members at some minute, and as many matches as they can have.
pub type Moment { pub readonly present: List<Size>, shares: List<i32>, matches: List<Match> }

// Takes all of the matches.
pub fn Matching.moment_at(self, minute: Int, matches: [Match]) -> Moment {
  present = @arrivals.filter(at => @visits[at].stretch.has(minute))
  shares = present.map(at => @visits[at].share).sorted()
  Moment { present, shares, matches: matches.filter(it => it.stretch.has(minute)) }
}

pub data Newcomer { share: i32, links: List<Size> }

// How many more matches there would be if some members left, and newcomers came with these links.
// The newcomers are numbered on from the last member.
pub fn Matching.gain(edit self, moment: Moment, leaving: [Size], newcomers: [Newcomer]) -> Int {
  for member in moment.present {
    @members[member].is_present = true
    @set_open(member, true)
  }

  for it in moment.matches { @join(it.one, it.other) }

  @shares.extend(moment.shares)
  @size = moment.matches.size
  @remove(leaving)
  known = @members.size
  for it in newcomers {
    newcomer = @members.size
    @members.push(Member(newcomer, newcomer, it.share))
    @arrivals.push(newcomer)
    @open.grow_to(newcomer / word_size + 1, 0)
    @ring.grow_to(@open.size, 0)
    for other in it.links { @link(newcomer, other) }

    @add(newcomer)
  }

  while @members.size > known { @forget_the_last(newcomers[@members.size - known - 1].links) }
  for member in moment.present {
    (@members[member].is_present, @members[member].partner) = (false, none)
  }

  @open.fill(0)
  @shares.clear()
  replace(edit @size, 0) - moment.matches.size
}

fn Matching.forget_the_last(edit self, linked: [Size]) {
  place = @members[@members.size - 1].place
  for other in linked {
    edit links = @members[other].links
    links[links.size - 1].bits &= ~place.bits
    if links[links.size - 1].bits == 0 { _ = links.pop() }
  }

  _ = @members.pop()
  _ = @arrivals.pop()
}

fn Matching.set_present(edit self, member: Size, is_present: Bool) {
  @members[member].is_present = is_present
  share = @members[member].share
  at = @shares.partition_point(other => other < share)
  if is_present { @shares.insert(at, share) } else { _ = @shares.remove(at) }

  @set_open(member, is_present)
}

fn Matching.set_open(edit self, member: Size, is_open: Bool) {
  place = @members[member].place
  if is_open { @open[place.at] |= place.bits } else { @open[place.at] &= ~place.bits }
}

// A matching is still the largest once a whole match is taken out of it. So a partner who stays is
// taken out too, and then added again.
fn Matching.remove(edit self, leaving: [Size]) {
  for member in leaving { @set_present(member, false) }

  var staying = List<(Size, Size)>()
  for member in leaving {
    @cause = Cause { stage: :leaving, member }
    partner = @part(member) else continue
    @size -= 1
    if not @members[partner].is_present { continue }
    staying.push((member, partner))
    @set_present(partner, false)
  }

  for (member, partner) in staying {
    @cause = Cause { stage: :staying, member }
    @add(partner)
  }
}

// If one more member allows one more match, the swaps that make it begin with that member.
fn Matching.add(edit self, root: Size) {
  @set_present(root, true)
  if @size == most_matches(@shares) { return }
  if @first_free(root) is some(free) {
    @join(free, root)
    @size += 1
    return
  }

  var reached: List<Size> = [root]
  var free = @find_free(edit reached)
  if free is not none { @size += 1 }
  while free is some(member) {
    parent = @parent_of(member)
    free = @part(parent)
    @join(member, parent)
  }

  for at in reached {
    @set_open(at, true)
    edit member = @members[at]
    (member.is_outer, member.parent, member.base) = (false, none, at)
  }

  @ring_member = none
}

// There can't be more than if any two with enough between them were linked. At one terminal and one
// gap they are, so this spares every search that would find nothing, and those are the longest.
fn most_matches(shares: [i32]) -> Int {
  var largest = shares.size - 1
  for smallest, share in shares {
    if smallest >= largest { break }
    if share >= whole - shares[largest] { largest -= 1 }
  }

  shares.size - 1 - largest
}

// A search would end with this one too, but only after working out blossoms on the way.
fn Matching.first_free(self, root: Size) -> Size? {
  for word in @members[root].links {
    var bits = word.bits & @open[word.at]
    while bits != 0 {
      to = @arrivals[word.at * word_size + bits.trailing_zeros()]
      if to != root and @members[to].partner is none { return to }
      bits &= bits - 1
    }
  }

  none
}

fn Matching.join(edit self, one: Size, other: Size) {
  (@members[one].partner, @members[one].since) = (other, @now)
  (@members[other].partner, @members[other].since) = (one, @now)
}

// Ends a member's match, if it has one, and returns the partner.
fn Matching.part(edit self, member: Size) -> Size? {
  partner = try @members[member].partner.take()
  @members[partner].partner = none
  if @members[member].since < @now {
    stretch = Stretch { start: @members[member].since, end: @now }
    @ended.push(Match {
      one: min(member, partner),
      other: max(member, partner),
      stretch,
      ended_by: @cause,
    })
  }

  partner
}

// Looks for a member with no partner, at the end of a chain of swaps. `reached` starts as the root.
fn Matching.find_free(edit self, edit reached: List<Size>) -> Size? {
  var queue = copy reached, searched = 0
  @members[queue[0]].is_outer = true
  while searched < queue.size {
    from = queue[searched]
    searched += 1
    var is_in_ring = @is_in_ring(from)
    for index in 0..@members[from].links.size {
      word = @members[from].links[index].at
      var bits = @members[from].links[index].bits & @open[word]
      if is_in_ring { bits &= ~@ring[word] }
      while bits != 0 {
        to = @arrivals[word * word_size + bits.trailing_zeros()]
        bits &= bits - 1
        if @members[to].is_outer {
          if @base_of(to) != @base_of(from) { @shrink_blossom(from, to, edit queue) }
          @put_in_ring(to)
          (is_in_ring, bits) = (true, bits & ~@ring[word])
          continue
        }

        (@members[to].parent, @members[to].turn) = (from, reached.size)
        @set_open(to, false)
        reached.push(to)
        partner = @members[to].partner else return to
        @members[partner].is_outer = true
        reached.push(partner)
        queue.push(partner)
      }
    }
  }

  none
}

fn Matching.is_in_ring(self, member: Size) -> Bool {
  @ring_member is some(other) and @base_of(other) == @base_of(member)
}

// Only one blossom is kept in mind, since a search seldom has two large ones.
fn Matching.put_in_ring(edit self, member: Size) {
  if not @is_in_ring(member) {
    @ring.fill(0)
    @ring_member = member
  }

  place = @members[member].place
  @ring[place.at] |= place.bits
}

// A link between two outer members closes an odd ring, which the search then treats as one member.
fn Matching.shrink_blossom(edit self, one: Size, other: Size, edit queue: List<Size>) {
  base = @first_shared_base(one, other)
  var inside = List<Size>()
  @lead_across(one, other, base, edit inside)
  @lead_across(other, one, base, edit inside)

  // Those that become outer are searched in the order that they were reached.
  queued = queue.size
  for member in inside {
    @members[member].base = base
    if @members[member].is_outer { continue }
    @members[member].is_outer = true
    @set_open(member, true)
    var at = queue.size
    while at > queued and @members[queue[at - 1]].turn > @members[member].turn { at -= 1 }

    queue.insert(at, member)
  }
}

// Gives those between `start` and the base a way to the root through `across`, and lists their
// bases.
fn Matching.lead_across(edit self, start: Size, across: Size, base: Size, edit inside: List<Size>) {
  var member = start, previous = across
  while @base_of(member) != base {
    partner = @members[member].partner else panic("only the root has no partner")
    inside.push(@base_of(member))
    inside.push(@base_of(partner))
    @members[member].parent = previous
    (previous, member) = (partner, @parent_of(partner))
  }
}

fn Matching.first_shared_base(edit self, one: Size, other: Size) -> Size {
  @climbs += 1
  var above: Size? = @base_of(one)
  while above is some(base) {
    @members[base].last_climb = @climbs
    above = @base_above(base)
  }

  var shared = @base_of(other)
  while @members[shared].last_climb != @climbs {
    shared = @base_above(shared) else panic("both lead to the root")
  }

  shared
}

fn Matching.base_above(self, base: Size) -> Size? {
  @base_of(@parent_of(try @members[base].partner))
}

fn Matching.base_of(self, member: Size) -> Size {
  var base = member
  while @members[base].base != base { base = @members[base].base }

  base
}

fn Matching.parent_of(self, member: Size) -> Size {
  @members[member].parent else panic("the search came from somewhere")
}
