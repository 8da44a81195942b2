// The paths between homes, the walks along them, and what counts as a change to the map.
part of state

// A path has the same key whichever end is named first.
pub fn path_key(from: Str, to: Str) -> (Text, Text) {
  if from < to { (from, to) } else { (to, from) }
}

pub fn home_is_gone() -> calls.CallError { calls.not_found("That home is no longer listed.") }

pub fn State.set_path(edit self, from: Str, to: Str, meters: Meters) {
  if not (@homes.has(from) and @homes.has(to)) { fail home_is_gone() }
  if from == to {
    fail calls.invalid("A path has to join two different homes.")
  }

  @paths.put(path_key(from, to), meters)
}

pub fn State.footpaths(self) -> List<Footpath> {
  claim every path: Footpath {
    result.has(path) == (@paths.row((path.from, path.to)) == path.meters)
  }

  @paths.all().to_list().map(((ends, meters)) => Footpath { from: ends.0, to: ends.1, meters })
}

// The walk from a home to every home that the paths lead to.
pub fn State.walks_from(self, home_id: Str) -> Walks {
  claim walks.are_shortest(result, home_id, @footpaths())

  walks.shortest_from(home_id, @footpaths())
}

// The walk from a home to each of the other households.
pub fn State.neighbors_of(self, home_id: Str) -> Walks {
  claim every id: Text {
    result.get(id)
      == if id != home_id and has_resident(self, id) { @walks_from(home_id).get(id) } else { none }
  }

  @town().neighbors_of(home_id)
}

// The paths and the households. Reading them costs more than a search, so a board does it once.
pub type Town { paths: List<Footpath>, households: Set<Text> }

pub fn State.town(self) -> Town {
  claim identical(result.paths, @footpaths())
  claim every home: Text { result.households.has(home) == has_resident(self, home) }

  Town { paths: @footpaths(), households: Set.of(@residents.all().values()) }
}

pub fn Town.neighbors_of(self, home_id: Str) -> Walks {
  walks.shortest_from(home_id, @paths).filter((id, _) => id != home_id and @households.has(id))
}

// The version that a transaction leaves the map at. `before` is the State as it found it.
pub fn State.map_version_after(self, before: State) -> Int {
  claim result >= before.map_version
  claim if result == before.map_version {
    (every ends: (Text, Text) { @paths.row(ends) == before.paths.row(ends) })
      and every home: Text { has_resident(self, home) == has_resident(before, home) }
  }

  before.map_version + if @town() == before.town() { 0 } else { 1 }
}

pub fn State.has_changed_since(self, post: Post) -> Bool { post.map_version != @map_version }
