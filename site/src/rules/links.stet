// Which members of a matching may be matched with which.
//
// At a busy terminal, nearly all of a member's links lead where a search has already been. So each
// member is a bit, and a search passes over a word of them at a time.

// JavaScript is quickest on words of this size, and bitset's have 64 bits.
const word_size = 30

// Some of the members whose bits are in the word at this position.
pub data Word { at: u32, bits: u32 }

fn word_for(bit: Size) -> Word {
  Word { at: u32(bit / word_size), bits: u32(1) << (bit % word_size) }
}

// Each member has a weight, and two may only be linked if theirs add up to this or more. That lets
// a matching tell, without a search, that it can't grow.
pub const full_weight = 65_536

pub type Weight = Int where 0 <= it <= full_weight

// `own` is the member's own bit, and `linked` has those of the members that it's linked with.
pub data Member { weight: Weight, own: Word, linked: List<Word> = [] }

pub type Links { pub readonly members: List<Member>, by_bit: List<Size> }

// `order` has each member once, and gives them their bits. It only saves time, and saves the most
// if members that will be linked are near each other.
pub fn Links.new(weights: [Weight], take order: List<Size>) -> Links {
  var bits = List.filled(order.size, Size(0))
  for bit, member in order { bits[member] = bit }

  members =
    List.filled_by(order.size, at => Member { weight: weights[at], own: word_for(bits[at]) })
  Links { members, by_bit: order }
}

// A search tries a member's links in the order that they were made.
pub fn Links.link(edit self, one: Size, other: Size) {
  @link_one_way(one, other)
  @link_one_way(other, one)
}

fn Links.link_one_way(edit self, from: Size, to: Size) {
  (at, bits) = (@members[to].own.at, @members[to].own.bits)
  edit linked = @members[from].linked
  if edit linked.last() is some(last) and last.at == at and last.bits < bits {
    last.bits |= bits
  } else {
    linked.push(Word { at, bits })
  }
}

// Newcomers are numbered on from the last member, and each may be linked with any before it.
pub data Newcomer { weight: Weight, others: List<Size> }

// Asks a question of the links as they would be with some newcomers, and leaves them as they were.
// A copy would be plainer, but it takes longer than the question does.
pub fn Links.with_newcomers(edit self, newcomers: [Newcomer], ask: fn(Links) -> Int) -> Int {
  for it in newcomers {
    (own, linked) = (word_for(@members.size), it.others.map(other => @members[other].own))
    for other in it.others { @members[other].linked.push(own) }

    @by_bit.push(@members.size)
    @members.push(Member { weight: it.weight, own, linked })
  }

  answer = ask(self)
  for it in reverse newcomers {
    for other in it.others { _ = @members[other].linked.pop() }

    _ = @by_bit.pop()
    _ = @members.pop()
  }

  answer
}

// The member with the lowest of these bits, in the word at this position.
pub fn Links.first_in(self, at: u32, bits: u32) -> Size {
  @by_bit[Int(at) * word_size + bits.trailing_zeros()]
}

// Some of the members, by their bits.
pub type MemberSet { pub readonly words: List<u32> = [] }

pub fn MemberSet.new() -> MemberSet { MemberSet {} }

pub fn MemberSet.make_room(edit self, members: Size) {
  @words.grow_to(members.ceil_div(word_size), 0)
}

pub fn MemberSet.has(self, own: Word) -> Bool { (@words[own.at] & own.bits) != 0 }

pub fn MemberSet.add(edit self, own: Word) { @words[own.at] |= own.bits }

pub fn MemberSet.remove(edit self, own: Word) { @words[own.at] &= ~own.bits }

pub fn MemberSet.set_to(edit self, other: MemberSet) {
  @words.clear()
  @words.extend(other.words)
}

pub fn MemberSet.clear(edit self) { @words.fill(0) }
