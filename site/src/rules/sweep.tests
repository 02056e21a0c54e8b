import graph
import random
import ./links { Newcomer, Weight, full_weight }

type Number = Int where 0 <= it < 16
type Time = Int where 0 <= it < 8

fn links_of(stretches: [Stretch], weights: [Weight], edges: [(Size, Size)]) -> Links {
  var links = Links(weights, by_start(stretches))
  for (one, other) in edges { links.link(one, other) }

  links
}

fn matches_of(stretches: [Stretch], edges: [(Number, Number)]) -> List<Match> {
  weights = List.filled(stretches.size, Weight(full_weight))
  links = links_of(stretches, weights, edges.map(((one, other)) => (Size(one), Size(other))))
  matches_through(stretches, links)
}

test "at each minute, the matches are as many as graph finds from nothing" (
  times: [(Time, Time); 16],
  drawn: [(Number, Number); 40],
) {
  stretches = times.map(((start, more)) => Stretch { start, end: start + 2 * more + 1 })
  edges = drawn[..each(20, 40)].filter(((one, other)) => one != other)
  matches = matches_of(stretches, edges)
  for minute in 0..24 {
    now = matches.filter(it => it.stretch.has(minute))
    members = now.flat_map(it => [it.one, it.other])
    expect Set.of(members).size == members.size and members.all(at => stretches[at].has(minute))
    expect now.all(
      it => edges.any(((one, other)) => (min(one, other), max(one, other)) == (it.one, it.other))
    )

    present =
      edges.filter(((one, other)) => stretches[one].has(minute) and stretches[other].has(minute))
    network = graph.Network.undirected(16, present.map(it => (Int(it.0), Int(it.1))))
      else panic("they're members")
    expect members.size == network.maximum_matching().count(partner => partner is not none)
  }
}

test "a match is kept when a newcomer can't add another" {
  (long, short) = (Stretch { start: 0, end: 9 }, Stretch { start: 3, end: 5 })
  matches = matches_of([short, long, long], [(0, 1), (0, 2), (1, 2)])
  expect matches.map(it => (it.one, it.other, it.stretch)) == [(1, 2, long)]
}

// A crowd fills several words. Members are linked if their weights allow, and some of the time.
data Crowd { stretches: List<Stretch>, weights: List<Weight>, edges: List<(Size, Size)> }

fn crowd_of(size: Size, seed: Int, percent_linked: Int) -> Crowd {
  var dice = random.new(seed), edges = List<(Size, Size)>()
  stretches = List.filled_by(size, _ => {
    start = dice.below(8)
    Stretch { start, end: start + 1 + dice.below(16) }
  })

  weights = List.filled_by(size, _ => Weight(dice.below(9) * full_weight / 8))
  for one in 0..size {
    for other in 0..one {
      is_enough = weights[one] + weights[other] >= full_weight
      if is_enough and dice.below(100) < percent_linked { edges.push((one, other)) }
    }
  }

  Crowd { stretches, weights, edges }
}

fn Crowd.most_matches(self, is_present: fn(Size) -> Bool) -> Int {
  present = @edges.filter(((one, other)) => is_present(one) and is_present(other))
  network = graph.Network.undirected(@stretches.size, present.map(it => (Int(it.0), Int(it.1))))
    else panic("they're members")
  network.maximum_matching().count(partner => partner is not none) / 2
}

test "a crowd has as many matches as graph finds, and again if two leave and two others come" (
  seed: Int,
) {
  crowd = crowd_of(91, seed, each(8, 100))
  stretches = crowd.stretches[..89]
  var links = links_of(stretches, crowd.weights[..89], crowd.edges.filter(it => it.0 < 89))
  var search = ChainSearch()
  matches = matches_through(stretches, links)
  for minute in 0..24 by 3 {
    present = by_start(stretches).filter(at => stretches[at].has(minute))
    now = matches.filter(it => it.stretch.has(minute))
    expect now.size == crowd.most_matches(at => present.has(at))

    matching = Matching.of(links, present, now.map(it => (it.one, it.other)))
    leaving = present[..min(2, present.size)]
    newcomers = [89, 90].map(newcomer => Newcomer {
      weight: crowd.weights[newcomer],
      others: crowd.edges.filter(it => it.0 == newcomer).map(it => it.1),
    })

    before = copy links
    expect now.size + matching.gain(leaving, newcomers, edit links, edit search)
      == crowd.most_matches(at => at >= 89 or (present.has(at) and not leaving.has(at)))
    expect links == before
  }
}
