// Carries what the graph library claims of numbered nodes over to homes and paths.
part of walks

spec fn Streets.are_made_of(self, paths: [Footpath]) -> Bool {
  @network.graph.node_count == @homes.size
    and @network.edge_count == paths.size
    and @lengths.size == paths.size
    and @ends.size == paths.size
    and @network.has_only_edges(@ends, true)
    and every edge, path in paths {
      @lengths[edge] == path.meters
        and @homes.position(path.from) == @ends[edge].0
        and @homes.position(path.to) == @ends[edge].1
        and @network.has_numbered_edge(@ends[edge].0, @ends[edge].1, edge)
        and @network.has_numbered_edge(@ends[edge].1, @ends[edge].0, edge)
    }
}

spec fn walk_to(id: Str, streets: Streets, shortest: graph.ShortestPaths) -> Int? {
  at = try streets.homes.position(id)
  if shortest.has_path(at) { shortest.cost_spec(at) } else { none }
}

proof fn follows_from_the_library(
  walks: Walks,
  origin: Str,
  paths: [Footpath],
  streets: Streets,
  shortest: graph.ShortestPaths,
) {
  require streets.are_made_of(paths) and streets.homes.has(origin)
  require every id: Text { walks.get(id) == walk_to(id, streets, shortest) }
  require walks.get(origin) == 0 and every _, meters in walks { meters <= longest_walk }
  require every node in 0..streets.homes.size {
    if shortest.has_path(node) {
      streets.network.out_edges_are_relaxed(shortest, node, streets.lengths)
        and (streets.homes.position(origin) == node
          or streets.network.has_valid_last_edge(shortest, node, streets.lengths))
    }
  }

  claim are_shortest(walks, origin, paths)

  prove every edge, path in paths {
    is_no_shortcut(walks, path.from, path.to, path.meters)
      and is_no_shortcut(walks, path.to, path.from, path.meters)
  } by {
    an_edge_is_no_shortcut(streets, shortest, streets.ends[edge].0, streets.ends[edge].1, edge)
    an_edge_is_no_shortcut(streets, shortest, streets.ends[edge].1, streets.ends[edge].0, edge)
  }

  prove every home, _ in walks {
    home == origin or any path in paths { is_last_step(walks, path, home) }
  } by {
    if home != origin and streets.homes.position(home) is some(node) {
      has_a_last_edge(streets, shortest, node)
      prove every edge, path in paths {
        if is_last_edge(streets, shortest, edge, node) { is_last_step(walks, path, home) }
      }
    }
  }
}

proof fn an_edge_is_no_shortcut(
  streets: Streets,
  shortest: graph.ShortestPaths,
  from: Int,
  to: Int,
  edge: Int,
) {
  require 0 <= edge < streets.lengths.size and streets.network.has_numbered_edge(from, to, edge)
  claim if streets.network.out_edges_are_relaxed(shortest, from, streets.lengths)
      and shortest.cost_spec(from) <= longest_walk {
    shortest.cost_spec(to) <= shortest.cost_spec(from) + Int(streets.lengths[edge])
      and shortest.has_path(to)
  }
}

spec fn is_last_edge(
  streets: Streets,
  shortest: graph.ShortestPaths,
  edge: Int,
  node: Int,
) -> Bool {
  (some((from, to)), some(length)) =
    (streets.ends.get(edge), streets.lengths.get(edge)) else return false
  previous = if to == node { from } else { to }
  (to == node or from == node)
    and shortest.has_path(previous)
    and shortest.cost_spec(node) == shortest.cost_spec(previous) + Int(length)
}

proof fn has_a_last_edge(streets: Streets, shortest: graph.ShortestPaths, node: Int) {
  require streets.network.has_only_edges(streets.ends, true) and shortest.has_path(node)
  require streets.lengths.size == streets.network.edge_count
  require streets.network.has_valid_last_edge(shortest, node, streets.lengths)
  claim any edge in 0..streets.ends.size { is_last_edge(streets, shortest, edge, node) }
}

// One way from b to a is to go to `stop`, and then back along a's walk to there.
proof fn can_be_retraced(
  a: Str,
  from_a: Walks,
  b: Str,
  from_b: Walks,
  paths: [Footpath],
  stop: Str,
) {
  require are_shortest(from_a, a, paths) and are_shortest(from_b, b, paths)
  require from_a.has(stop) and from_b.has(stop)
  claim from_b.get(a) is some(back) and back <= from_b[stop] + from_a[stop]
  decreases from_a[stop]

  is_never_negative(from_a, a, paths)
  if stop != a and paths.first_where(path => is_last_step(from_a, path, stop)) is some(last) {
    can_be_retraced(a, from_a, b, from_b, paths, if last.to == stop { last.from } else { last.to })
  }
}

// Every home but the origin has a nearer one, so the origin is the nearest.
proof fn is_never_negative(walks: Walks, origin: Str, paths: [Footpath]) {
  require are_shortest(walks, origin, paths)
  claim every _, meters in walks { meters >= 0 }

  if walks.values().min() is some(least) {
    prove every _, meters in walks { meters >= least }
    prove every home, meters in walks {
      if meters == least { home == origin }
    }
  }
}
