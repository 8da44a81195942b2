// The whole neighborhood, as stewards see it.
import calls { Edit }
import server/backend { Now, Staff }
import ./access
import ./account
import ./rings
import ./spots
import ./state { State }
import ./walks

pub type Footpath = walks.Footpath
pub type Spot = spots.Spot

// The pace as stewards see and set it. Unlike `rings.Pace` it has no defaults, so a request that
// leaves out a number is refused, and doesn't reset it.
pub data PaceForm { first_ring: rings.RingSize, percent: rings.Percent }

fn shown_pace(db: State) -> PaceForm {
  PaceForm { first_ring: db.pace.first_ring, percent: db.pace.percent }
}

// `residents` includes those who are only invited, and `is_lived_in` leaves them out.
pub data MappedHome {
  key id: Text,
  address: state.Address,
  spot: Spot,
  residents: List<Text>,
  is_lived_in: Bool,
  is_cut_off: Bool,
}

pub data Overview { homes: List<MappedHome>, paths: List<Footpath>, pace: PaceForm }

export query overview(steward: Staff, db: State) -> Overview {
  joined = largest_joined_group(db)
  homes = access.homes(db, steward).map((id, home) => MappedHome {
    id,
    address: home.address,
    spot: home.spot,
    residents: db.listed_at(id).map(user_id => account.name_of(db, user_id)),
    is_lived_in: db.is_lived_in(id),
    is_cut_off: not joined.has(id),
  })

  Overview { homes, paths: db.footpaths(), pace: shown_pace(db) }
}

// The ids of the largest group of homes that can all be walked between.
fn largest_joined_group(db: State) -> Set<Text> {
  paths = db.footpaths()
  var seen = Set<Text>(), largest = Set<Text>()
  for id in db.homes.all().keys() {
    if seen.has(id) { continue }
    group = walks.shortest_from(id, paths).keys()
    for member in group { seen.add(member) }
    if group.size > largest.size { largest = Set.of(group) }
  }

  largest
}

// The ring that each household would be in for a new post from this home, counting from 1.
export query rings_around(_: Staff, now: Now, db: State, id: Text) -> Map<Text, Int> {
  neighbors = db.neighbors_of(id)
  spread = rings.widest(db.pace, neighbors, now)
  Map.of_pairs(neighbors.map((home_id, meters) => (home_id, spread.ring_of(meters) + 1)))
}

export mutation set_pace(_: Staff, edit db: State, change: Edit<PaceForm>) -> PaceForm {
  PaceForm { first_ring, percent } = change.over(shown_pace(db))
  db.pace = rings.Pace { first_ring, percent }
  shown_pace(db)
}
