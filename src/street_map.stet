// The whole neighborhood, as stewards see it.
import server/backend { Staff }
import ./access
import ./account
import ./spots
import ./state { State }
import ./walks

pub type Footpath = walks.Footpath
pub type Spot = spots.Spot

pub data MappedHome { key id: Text, address: state.Address, spot: Spot, residents: List<Text> }
pub data Overview { homes: List<MappedHome>, paths: List<Footpath> }

export query overview(steward: Staff, db: State) -> Overview {
  homes = access.homes(db, steward).map((id, home) => MappedHome {
    id,
    address: home.address,
    spot: home.spot,
    residents: names_at(db, id),
  })

  Overview { homes, paths: db.footpaths() }
}

fn names_at(db: State, home_id: Str) -> List<Text> {
  db.residents.all_with_key(it => it.home, home_id).keys().map(id => account.name_of(db, id))
}
