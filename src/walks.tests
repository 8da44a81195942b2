test "a walk takes the shortest way, in either direction, and leaves out what's cut off" {
  paths = [
    Footpath { from: "a", to: "c", meters: 100 },
    Footpath { from: "b", to: "a", meters: 30 },
    Footpath { from: "b", to: "c", meters: 40 },
    Footpath { from: "x", to: "y", meters: 5 },
  ]

  expect shortest_from("a", paths) == Map.of_pairs([("a", 0), ("b", 30), ("c", 70)])
  expect shortest_from("alone", paths) == Map.of_pairs([("alone", 0)])
}

type HomeNumber = Int where 0 <= it < 8

test "the walks agree with shortening them one path at a time" (
  origin: HomeNumber,
  drawn: List<(HomeNumber, HomeNumber, Meters)>,
) {
  paths = drawn.map(((from, to, meters)) => Footpath { from: "{from}", to: "{to}", meters })
  var expected = Walks()
  expected["{origin}"] = 0
  for _ in 0..8 {
    for path in paths {
      shorten(edit expected, path.from, path.to, path.meters)
      shorten(edit expected, path.to, path.from, path.meters)
    }
  }

  expect shortest_from("{origin}", paths) == expected
}

fn shorten(edit walks: Walks, from: Str, to: Str, meters: Int) {
  total = (walks.get(from) else return) + meters
  walks[to] = min(total, walks.get(to) else total)
}
