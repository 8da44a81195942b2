import ./walks { Meters }

type HomeNumber = Int where 0 <= it < 8

test "one walker meets the homes within reach of each start, nearest first" (
  trips: List<(HomeNumber, Meters)>,
  drawn: List<(HomeNumber, HomeNumber, Meters)>,
) {
  paths = drawn.map(((from, to, meters)) => Footpath { from: "{from}", to: "{to}", meters })
  var walker = Walker(trips.map(((start, _)) => Text("{start}")), paths)
  ids = walker.streets.homes.keys()
  for (start, up_to) in trips {
    var met = walks.Walks()
    walker.start_at(walker.streets.position_of("{start}"))
    while walker.next_home(up_to) is some((home, meters)) { met[ids[home]] = meters }
    expect met == walks.shortest_from("{start}", paths).filter((_, meters) => meters <= up_to)
    expect met.values() == met.values().sorted()
  }
}
