// How a post from each of a reader's neighbors would come to that reader. Nearness isn't mutual: a
// lone farm's first ring takes in the edge of town, and no first ring from town takes in the farm.
import ./rings { RingSize, Spread }
import ./walker { Walker }
import ./walks { Footpath, Walks }

// `ring` counts from 0, `households` is its size, and `is_last` says that nobody lives beyond it.
pub data Arrival { meters: Int, ring: Int, households: Size, is_last: Bool }

// How a post comes to a home that's this far away. `neighbors` has the walks from the post's home.
pub fn Arrival.of(spread: Spread, meters: Int, neighbors: Walks) -> Arrival {
  ring = spread.ring_of(meters)
  Arrival {
    meters,
    ring,
    households: neighbors.count((_, walk) => spread.ring_of(walk) == ring),
    is_last: neighbors.all((_, walk) => spread.ring_of(walk) <= ring),
  }
}

// The households around a post, for a walk from each. They go by their positions in the streets.
pub type Survey { walker: Walker, origin: Size, is_lived_in: List<Bool> }

// `neighbors` has the walks from `origin`, which is the post's home.
pub fn Survey.new(origin: Str, neighbors: Walks, paths: [Footpath]) -> Survey {
  walker = Walker([origin], paths)
  Survey {
    origin: walker.streets.position_of(origin),
    is_lived_in: walker.streets.homes.keys().map(id => id == origin or neighbors.has(id)),
    walker,
  }
}

// For each of the readers, how a post would come from each other home that has them in this ring.
pub fn Survey.arrivals_at(
  edit self,
  readers: [Text],
  first_ring: RingSize,
  ring: Int,
) -> Map<Text, List<Arrival>> {
  var found = List.filled(@is_lived_in.size, List<Arrival>())
  is_reader = Set.of(readers.map(id => @walker.streets.position_of(id)))
  for writer in 0..@is_lived_in.size {
    if writer == @origin or not @is_lived_in[writer] { continue }
    (members, is_last) = @ring_around(writer, first_ring, ring)
    for (home, meters) in members {
      if is_reader.has(home) {
        found[home].push(Arrival { meters, ring, households: members.size, is_last })
      }
    }
  }

  Map.of(readers, id => (id, found[@walker.streets.position_of(id)]))
}

// The walk from a home to each of the other households.
pub fn Survey.walks_from(edit self, id: Str) -> List<Int> {
  var found = List<Int>()
  @walker.start_at(@walker.streets.position_of(id))
  while @next_household() is some((_, walk)) { found.push(walk) }
  found
}

// Fills rings around the writer's home, and returns the homes in the `wanted` one with their walks,
// and whether nobody lives beyond it.
fn Survey.ring_around(
  edit self,
  writer: Size,
  first_ring: RingSize,
  wanted: Int,
) -> (List<(Size, Int)>, Bool) {
  var ring = 0, members = List<(Size, Int)>()
  @walker.start_at(writer)
  while @next_household() is some((home, walk)) {
    if members.size >= first_ring * (ring + 1) and members.last()?.1 != walk {
      if ring == wanted { return (members, false) }
      members.clear()
      ring += 1
    }

    members.push((home, walk))
  }

  if ring != wanted { members.clear() }
  (members, true)
}

// The next nearest household to where the search began, and the walk to it.
fn Survey.next_household(edit self) -> (Size, Int)? {
  while @walker.next_home() is some((home, walk)) {
    if walk > 0 and @is_lived_in[home] { return (home, walk) }
  }

  none
}
