// How far it is on foot from one home to the others.
import graph

pub type Meters = Int where 1 <= it <= 50_000, "Enter a whole number of meters, from 1 to 50,000."

// A path between two homes, which can be walked both ways.
pub data Footpath { from: Text, to: Text, meters: Meters }

// The length of the shortest walk to each of some homes, by the home's id.
pub type Walks = Map<Text, Int>

// The paths as the graph library takes them. It numbers its nodes, so each home goes by its
// position in `homes`.
pub data Streets { homes: Map<Text, ()>, origin: Int, network: graph.Network, lengths: List<u32> }

pub fn Streets.around(origin: Str, paths: [Footpath]) -> Streets {
  var homes = Map<Text, ()>()
  start = homes.position_or_insert(origin, ())
  ends = paths.map(
    path => (homes.position_or_insert(path.from, ()), homes.position_or_insert(path.to, ()))
  )
  network = graph.Network.undirected(homes.size, ends) else panic("every end has a number")
  Streets { homes, origin: start, network, lengths: paths.map(path => u32(path.meters)) }
}

// Returns the walk to every home that the paths lead to from `origin`, including itself.
pub fn shortest_from(origin: Str, paths: [Footpath]) -> Walks {
  streets = Streets.around(origin, paths)
  shortest = streets.network.shortest_paths([streets.origin], streets.lengths)

  var walks = Walks()
  for number, home in streets.homes.keys() {
    if shortest.cost(number) is some(meters) { walks[home] = meters }
  }

  walks
}
