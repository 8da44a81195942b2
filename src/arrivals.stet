// How a post from each of a reader's neighbors would come to that reader. Nearness isn't mutual: a
// lone farm's first ring takes in the edge of town, and no first ring from town takes in the farm.
import graph
import ./rings { RingSize, Spread }
import ./walks { Footpath, Streets, Walks }

// `ring` counts from 0, `households` is its size, and `is_last` says that nobody lives beyond it.
pub data Arrival { meters: Int, ring: Int, households: Size, is_last: Bool }

// How a post comes to a home that's this far away. `neighbors` has the walks from the post's home.
pub fn Arrival.of(spread: Spread, meters: Int, neighbors: Walks) -> Arrival {
  ring = spread.ring_of(meters)
  Arrival {
    meters,
    ring,
    households: neighbors.count((_, walk) => spread.ring_of(walk) == ring),
    is_last: neighbors.all((_, walk) => spread.ring_of(walk) <= ring),
  }
}

// A post's streets, for a search from each household on them. Building the streets again for each,
// as `State.neighbors_of` would, takes seconds in a large neighborhood.
pub type Survey { streets: Streets, is_lived_in: List<Bool>, search: graph.Search }

// `neighbors` has the walks from `origin`, which is the post's home.
pub fn Survey.new(origin: Str, neighbors: Walks, paths: [Footpath]) -> Survey {
  streets = Streets.around(origin, paths)
  Survey {
    is_lived_in: streets.homes.keys().map(id => id == origin or neighbors.has(id)),
    search: graph.Search.new(streets.network.graph.node_count),
    streets,
  }
}

// For each of the readers, how a post would come from each other home that has them in this ring.
pub fn Survey.arrivals_at(
  edit self,
  readers: [Text],
  first_ring: RingSize,
  ring: Int,
) -> Map<Text, List<Arrival>> {
  var found = List.filled(@is_lived_in.size, List<Arrival>())
  is_reader = Set.of(readers.map(id => @number_of(id)))
  for writer in 0..@is_lived_in.size {
    if writer == @streets.origin or not @is_lived_in[writer] { continue }
    (members, is_last) = @ring_around(writer, first_ring, ring)
    for (home, meters) in members {
      if is_reader.has(home) {
        found[home].push(Arrival { meters, ring, households: members.size, is_last })
      }
    }
  }

  Map.of(readers, id => (id, found[@number_of(id)]))
}

// The walk from a home to each of the other households.
pub fn Survey.walks_from(edit self, id: Str) -> List<Int> {
  var found = List<Int>()
  @start_at(@number_of(id))
  while @next_household() is some((_, walk)) { found.push(walk) }
  found
}

// Fills rings around the writer's home, and returns the homes in the `wanted` one with their walks,
// and whether nobody lives beyond it.
fn Survey.ring_around(
  edit self,
  writer: Size,
  first_ring: RingSize,
  wanted: Int,
) -> (List<(Size, Int)>, Bool) {
  var ring = 0, members = List<(Size, Int)>()
  @start_at(writer)
  while @next_household() is some((home, walk)) {
    if members.size >= first_ring * (ring + 1) and members.last()?.1 != walk {
      if ring == wanted { return (members, false) }
      members.clear()
      ring += 1
    }

    members.push((home, walk))
  }

  if ring != wanted { members.clear() }
  (members, true)
}

fn Survey.number_of(self, id: Str) -> Size {
  @streets.homes.position(id) else panic("a post only reaches homes that paths lead to")
}

fn Survey.start_at(edit self, home: Size) { @search.start([graph.Step { to: home, cost: 0 }]) }

// The next nearest household to where the search began, and the walk to it.
fn Survey.next_household(edit self) -> (Size, Int)? {
  while @search.next() is some((home, walk)) {
    @search.relax_out_edges(@streets.network, @streets.lengths, _ => 0)
    if walk > 0 and @is_lived_in[home] { return (home, walk) }
  }

  none
}
