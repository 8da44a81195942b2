// How a post from each of a reader's neighbors would come to that reader. Nearness isn't mutual: a
// lone farm's first ring takes in the edge of town, and no first ring from town takes in the farm.
import graph
import ./rings { RingSize, Spread }
import ./walks { Footpath, Streets, Walks }

// `ring` counts from 0, `households` is its size, and `is_last` says that nobody lives beyond it.
pub data Arrival { meters: Int, ring: Int, households: Size, is_last: Bool }

// How a post comes to a home that's this far away. `neighbors` has the walks from the post's home.
pub fn Arrival.of(spread: Spread, meters: Int, neighbors: Walks) -> Arrival {
  ring = spread.ring_of(meters)
  Arrival {
    meters,
    ring,
    households: neighbors.count((_, walk) => spread.ring_of(walk) == ring),
    is_last: neighbors.all((_, walk) => spread.ring_of(walk) <= ring),
  }
}

// The answers of `at` for one reader, by the size of the first ring. One serves a whole page of
// cards, since it takes a search from every household.
pub type Survey { by_first_ring: Map<RingSize, Map<Text, Arrival>> }

// `wanted` has the size of each post's first ring, and the ring that the reader is in.
pub fn Survey.new(
  home: Str,
  neighbors: Walks,
  paths: [Footpath],
  wanted: [(RingSize, Int)],
) -> Survey {
  var by_first_ring = Map<RingSize, Map<Text, Arrival>>()
  for (first_ring, ring) in wanted.sorted_by(it => -it.1) {
    if by_first_ring.has(first_ring) { continue }
    by_first_ring[first_ring] = at(home, neighbors, paths, first_ring, last_ring: ring)
  }

  Survey { by_first_ring }
}

// How the same post would have come from each other home.
pub fn Survey.apart_from(self, origin: Str, first_ring: RingSize) -> List<Arrival> {
  found = @by_first_ring.get(first_ring) else panic("a survey covers each post that's shown")
  found.filter((id, _) => id != origin).values()
}

// How a post that's written today would come to `home`, from each of its neighbors whose post would
// get there by `last_ring`.
fn at(
  home: Str,
  neighbors: Walks,
  paths: [Footpath],
  first_ring: RingSize,
  last_ring: Int,
) -> Map<Text, Arrival> {
  streets = Streets.around(home, paths)
  ids = streets.homes.keys()
  is_lived_in = ids.map(id => id == home or neighbors.has(id))
  var search = graph.Search.new(streets.network.graph.node_count), found = Map<Text, Arrival>()
  for writer, id in ids {
    if id == home or not is_lived_in[writer] { continue }
    if walk_out(edit search, streets, is_lived_in, writer, first_ring, last_ring) is some(arrival) {
      found[id] = arrival
    }
  }

  found
}

// Fills rings around the writer's home until one holds `streets.origin`. Working out every walk
// from every home, as `rings.widest` would need, takes seconds in a large neighborhood.
fn walk_out(
  edit search: graph.Search,
  streets: Streets,
  is_lived_in: [Bool],
  writer: Size,
  first_ring: RingSize,
  last_ring: Int,
) -> Arrival? {
  var ring = 0, households = 0, edge = 0
  var to_reader: Int? = none
  search.start([graph.Step { to: writer, cost: 0 }])
  while search.next() is some((home, walk)) {
    search.relax_out_edges(streets.network, streets.lengths, _ => 0)
    if home == writer or not is_lived_in[home] { continue }
    if households >= first_ring * (ring + 1) and walk > edge {
      if to_reader is some(meters) { return Arrival { meters, ring, households, is_last: false } }
      if ring >= last_ring { return none }
      (ring, households) = (ring + 1, 0)
    }

    (households, edge) = (households + 1, walk)
    if home == streets.origin { to_reader = walk }
  }

  Arrival { meters: try to_reader, ring, households, is_last: true }
}
