// Who may see and do what. Queries and mutations get their rows from these functions, and don't
// test the user themselves.
import server/backend { Staff }
import server/private_rows { Private }
import ./state { Home, State }

// Only the server can make a Staff, and only for a steward or an admin.
pub fn open_as_steward(_: Staff, stored: Private<Home>) -> Home {
  stored.read(private_rows.read_as(stored.owner)) else panic("its owner can read a row")
}

// Every home, by id.
pub fn homes(db: State, steward: Staff) -> Map<Text, Home> {
  Map.of(db.homes.all().to_list(), ((id, stored)) => (id, open_as_steward(steward, stored)))
}

pub fn home(db: State, steward: Staff, id: Str) -> Home {
  open_as_steward(steward, db.homes.get(id) else fail state.home_is_gone())
}
