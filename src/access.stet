// Who may see and do what. Queries and mutations get their rows from these functions, and don't
// test the user themselves.
import server/backend { Staff, User }
import server/private_rows { Private }
import ./state { Home, State }

// ## Addresses
// Stewards see them all, and anyone else sees only their own.

// Only the server can make a Staff, and only for a steward or an admin.
fn open_as_steward<T: Copy + Owned>(_: Staff, stored: Private<T>) -> T {
  stored.read(private_rows.read_as(stored.owner)) else panic("its owner can read a row")
}

// Every home, by id.
pub fn homes(db: State, steward: Staff) -> Map<Text, Home> {
  Map.of(db.homes.all().to_list(), ((id, stored)) => (id, open_as_steward(steward, stored)))
}

pub fn home(db: State, steward: Staff, id: Str) -> Home {
  open_as_steward(steward, db.homes.get(id) else fail state.home_is_gone())
}

pub fn claim_of(db: State, steward: Staff, user_id: Str) -> Text? {
  Text(open_as_steward(steward, try db.claims.get(user_id)))
}

pub fn own_address(db: State, user: User) -> Text? {
  home_id = try db.residents.get(user.id)
  stored = try db.homes.get(home_id)
  Text((try stored.read(private_rows.read_as(home_id))).address)
}

pub fn own_claim(db: State, user: User) -> Text? {
  stored = try db.claims.get(user.id)
  Text(try stored.read(private_rows.read_as(user.id)))
}
