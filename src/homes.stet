// The stewards' list of homes.
import server/backend { Staff }
import ./access
import ./state { State }

pub type Address = state.Address

pub data ListedHome { key id: Text, address: Address }

export query list(steward: Staff, db: State) -> List<ListedHome> {
  access.homes(db, steward).map((id, home) => ListedHome { id, address: home.address })
}
