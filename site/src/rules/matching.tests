import graph

type Number = Int where 0 <= it < 16
type Time = Int where 0 <= it < 8

test "at each minute, the matches are as many as graph finds from nothing" (
  times: [(Time, Time); 16],
  drawn: [(Number, Number); 40],
) {
  stretches = times.map(((start, more)) => Stretch { start, end: start + 2 * more + 1 })
  edges = drawn[..each(20, 40)].filter(((one, other)) => one != other)
  var links = List.filled(16, List<Size>())
  for (one, other) in edges {
    links[one].push(other)
    links[other].push(one)
  }

  matches = matches_among(stretches, links)
  for minute in 0..24 {
    now = matches.filter(it => it.stretch.has(minute))
    members = now.flat_map(it => [it.one, it.other])
    expect Set.of(members).size == members.size and members.all(at => stretches[at].has(minute))
    expect now.all(it => links[it.one].has(it.other))

    present =
      edges.filter(((one, other)) => stretches[one].has(minute) and stretches[other].has(minute))
    network = graph.Network.undirected(16, present.map(it => (Int(it.0), Int(it.1))))
      else panic("they're members")
    expect members.size == network.maximum_matching().count(partner => partner is not none)
  }
}

test "a match is kept when a newcomer can't add another" {
  (long, short) = (Stretch { start: 0, end: 9 }, Stretch { start: 3, end: 5 })
  expect matches_among([short, long, long], [[1, 2], [0, 2], [0, 1]])
    == [Match { one: 1, other: 2, stretch: long }]
}
