// How far it is on foot from one home to the others.
part proofs/walks

import graph

pub type Meters = Int where 1 <= it <= 50_000, "Enter a whole number of meters, from 1 to 50,000."

// A path between two homes, which can be walked both ways.
pub data Footpath { from: Text, to: Text, meters: Meters }

// The length of the shortest walk to each of some homes, by the home's id.
pub type Walks = Map<Text, Int>

// The graph library takes up to 2^30 paths. The proof needs to know that their sum can't overflow.
const longest_walk = 50_000 * (1 << 30)

// The paths as the graph library takes them. It numbers its nodes, so each home goes by its
// position in `homes`.
pub data Streets {
  homes: Map<Text, ()>,
  ends: List<(Int, Int)>,
  network: graph.Network,
  lengths: List<u32>,
}

// `starts` are the homes that searches will begin at, which are included even if they have no
// paths.
pub fn Streets.around(starts: [Text], paths: [Footpath]) -> Streets {
  claim every id in starts { result.homes.has(id) }
  claim result.are_made_of(paths)

  var homes = Map<Text, ()>()
  for id in starts { homes[id] = () }
  var ends = List<(Int, Int)>()
  for done, path in paths {
    invariant ends.size == done and every id in starts { homes.has(id) }
    invariant every edge in 0..done {
      homes.position(paths[edge].from) == ends[edge].0
        and homes.position(paths[edge].to) == ends[edge].1
    }

    ends.push((homes.position_or_insert(path.from, ()), homes.position_or_insert(path.to, ())))
  }

  network = graph.Network.undirected(homes.size, ends) else panic("every end has a number")
  Streets { homes, ends, network, lengths: paths.map(path => u32(path.meters)) }
}

pub fn Streets.position_of(self, id: Str) -> Size {
  @homes.position(id) else panic("it's one of the starts, or at the end of a path")
}

// Returns the walk to every home that the paths lead to from `origin`, including itself.
pub fn shortest_from(origin: Str, paths: [Footpath]) -> Walks {
  claim are_shortest(result, origin, paths)

  streets = Streets.around([origin], paths)
  shortest = streets.network.shortest_paths([streets.position_of(origin)], streets.lengths)

  var walks = Walks()
  for number, home in streets.homes.keys() {
    invariant every id: Text {
      walks.get(id)
        == if streets.homes.position(id) is some(at) and at < number {
          walk_to(id, streets, shortest)
        } else {
          none
        }
    }

    meters = shortest.cost(number) else continue
    if meters > longest_walk { panic("a walk takes no path twice") }
    walks[home] = meters
  }

  proof follows_from_the_library(walks, origin, paths, streets, shortest)
  walks
}

// No path would shorten a walk or lead to a home that's left out, and each walk is a real one.
pub spec fn are_shortest(walks: Walks, origin: Str, paths: [Footpath]) -> Bool {
  walks.get(origin) == 0
    and (every path in paths {
      is_no_shortcut(walks, path.from, path.to, path.meters)
        and is_no_shortcut(walks, path.to, path.from, path.meters)
    })
    and every home, _ in walks {
      home == origin or any path in paths { is_last_step(walks, path, home) }
    }
}

spec fn is_no_shortcut(walks: Walks, from: Str, to: Str, meters: Int) -> Bool {
  if walks.get(from) is some(so_far) { walks.get(to) is some(total) and total <= so_far + meters }
}

spec fn is_last_step(walks: Walks, path: Footpath, home: Str) -> Bool {
  (some(from), some(to)) = (walks.get(path.from), walks.get(path.to)) else return false
  (path.to == home and to == from + path.meters) or (path.from == home and from == to + path.meters)
}

// A writer's reach is measured from their home, and a reader's board from theirs.
pub proof fn is_as_far_back(a: Str, from_a: Walks, b: Str, from_b: Walks, paths: [Footpath]) {
  require are_shortest(from_a, a, paths) and are_shortest(from_b, b, paths)
  claim from_a.get(b) == from_b.get(a)

  if from_a.has(b) { can_be_retraced(a, from_a, b, from_b, paths, b) }
  if from_b.has(a) { can_be_retraced(b, from_b, a, from_a, paths, a) }
}
