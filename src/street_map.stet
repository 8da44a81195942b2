// The whole neighborhood, as stewards see it.
import server/backend { Staff }
import ./access
import ./spots
import ./state { State }
import ./walks

pub type Footpath = walks.Footpath
pub type Spot = spots.Spot

pub data MappedHome { key id: Text, address: state.Address, spot: Spot }
pub data Overview { homes: List<MappedHome>, paths: List<Footpath> }

export query overview(steward: Staff, db: State) -> Overview {
  homes = access.homes(db, steward)
    .map((id, home) => MappedHome { id, address: home.address, spot: home.spot })
  Overview { homes, paths: db.footpaths() }
}
