// A search that meets homes nearest first, for walking from many homes and stopping early. Building
// the streets again for each, as `walks.shortest_from` would, takes seconds in a large
// neighborhood.
import graph
import ./walks { Footpath, Streets }

// Here a home goes by its position in `streets.homes`.
pub type Walker { pub readonly streets: Streets, search: graph.Search }

pub fn Walker.new(starts: [Text], paths: [Footpath]) -> Walker {
  streets = Streets.around(starts, paths)
  Walker { search: graph.Search.new(streets.network.graph.node_count), streets }
}

pub fn Walker.start_at(edit self, home: Size) {
  // allow(slow-guard): The list that it checks has one item.
  @search.start([graph.Step { to: home, cost: 0 }])
}

// The next nearest home and the walk to it, beginning with the start itself. It's none once there
// are no more within `up_to` meters, which ends that search.
pub fn Walker.next_home(edit self, up_to: Int = Int.max_value()) -> (Size, Int)? {
  (home, meters) = try @search.next()
  if meters > up_to { return none }
  @search.relax_out_edges(@streets.network, @streets.lengths, _ => 0)
  (home, meters)
}
