import graph
import random

type Number = Int where 0 <= it < 16
type Time = Int where 0 <= it < 8

fn matching_of(stretches: [Stretch], edges: [(Number, Number)]) -> Matching {
  var matching = Matching(stretches.map(stretch => Visit { stretch, share: whole }))
  for (one, other) in edges { matching.link(one, other) }

  matching
}

test "at each minute, the matches are as many as graph finds from nothing" (
  times: [(Time, Time); 16],
  drawn: [(Number, Number); 40],
) {
  stretches = times.map(((start, more)) => Stretch { start, end: start + 2 * more + 1 })
  edges = drawn[..each(20, 40)].filter(((one, other)) => one != other)
  var matching = matching_of(stretches, edges)
  matches = matching.matches()
  for minute in 0..24 {
    now = matches.filter(it => it.stretch.has(minute))
    members = now.flat_map(it => [it.one, it.other])
    expect Set.of(members).size == members.size and members.all(at => stretches[at].has(minute))
    expect now.all(
      it => edges.any(((one, other)) => (min(one, other), max(one, other)) == (it.one, it.other))
    )

    present =
      edges.filter(((one, other)) => stretches[one].has(minute) and stretches[other].has(minute))
    network = graph.Network.undirected(16, present.map(it => (Int(it.0), Int(it.1))))
      else panic("they're members")
    expect members.size == network.maximum_matching().count(partner => partner is not none)
  }
}

test "a match is kept when a newcomer can't add another" {
  (long, short) = (Stretch { start: 0, end: 9 }, Stretch { start: 3, end: 5 })
  var matching = matching_of([short, long, long], [(0, 1), (0, 2), (1, 2)])
  expect matching.matches().map(it => (it.one, it.other, it.stretch)) == [(1, 2, long)]
}

// A crowd fills several words. Members are linked if their shares allow, and some of the time.
data Crowd { visits: List<Visit>, edges: List<(Size, Size)> }

fn crowd_of(size: Size, seed: Int, percent_linked: Int) -> Crowd {
  var dice = random.new(seed), edges = List<(Size, Size)>()
  visits = List.filled_by(size, _ => {
    start = dice.below(8)
    stretch = Stretch { start, end: start + 1 + dice.below(16) }
    Visit { stretch, share: i32(dice.below(9)) * (whole / 8) }
  })

  for one in 0..size {
    for other in 0..one {
      is_enough = visits[one].share + visits[other].share >= whole
      if is_enough and dice.below(100) < percent_linked { edges.push((one, other)) }
    }
  }

  Crowd { visits, edges }
}

fn Crowd.most_matches(self, is_present: fn(Size) -> Bool) -> Int {
  present = @edges.filter(((one, other)) => is_present(one) and is_present(other))
  network = graph.Network.undirected(@visits.size, present.map(it => (Int(it.0), Int(it.1))))
    else panic("they're members")
  network.maximum_matching().count(partner => partner is not none) / 2
}

test "so are a crowd's, and again if two leave and two others come" (seed: Int) {
  crowd = crowd_of(91, seed, each(8, 100))
  var matching = Matching(crowd.visits[..89])
  for (one, other) in crowd.edges {
    if one < 89 { matching.link(one, other) }
  }

  matches = matching.matches()
  for minute in 0..24 by 3 {
    moment = matching.moment_at(minute, matches)
    expect moment.matches.size == crowd.most_matches(at => moment.present.has(at))

    leaving = moment.present[..min(2, moment.present.size)]
    newcomers = [89, 90].map(newcomer => Newcomer {
      share: crowd.visits[newcomer].share,
      links: crowd.edges.filter(it => it.0 == newcomer).map(it => it.1),
    })

    expect moment.matches.size + matching.gain(moment, leaving, newcomers)
      == crowd.most_matches(at => at >= 89 or (moment.present.has(at) and not leaving.has(at)))
  }
}
