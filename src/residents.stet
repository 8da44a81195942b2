// Who lives where. Anyone can say where they live, but only a steward's word puts them there.
import calls { Edit }
import server/backend { Staff, Tx, User }
import server/private_rows { Private }
import ./access
import ./state { State }

pub type Address = state.Address

// A newcomer has no `address`, and `claimed` is the one that they've given the stewards.
pub data OwnHome { address: Text?, claimed: Text? }

export query my_home(user: User, db: State) -> OwnHome {
  OwnHome { address: access.own_address(db, user), claimed: access.own_claim(db, user) }
}

export mutation claim_address(user: User, edit db: State, address: Address) {
  if db.residents.has(user.id) {
    fail calls.invalid("A steward has already listed your home.")
  }

  db.claims.put(user.id, Private(user.id, address))
}

// Moves someone to the home with this id, or with none, out of the neighborhood.
export mutation set_home(
  _: Staff,
  edit db: State,
  edit tx: Tx,
  id: Text,
  change: Edit<Text?>,
) -> Text? {
  member = tx.members.get(id) else fail calls.not_found("That person no longer has an account.")
  if member.disabled {
    fail calls.invalid("Their account is disabled. Enable it first.")
  }

  home_id = change.over(db.listed_home(id))
  if home_id is some(chosen) {
    db.move_in(id, chosen, has_accepted: not member.invited)
  } else {
    db.move_out(id)
  }

  home_id
}
