// How stewards list homes, correct them and take them off the map.
import calls { Edit }
import server/backend { Staff, Tx }
import server/private_rows { Private }
import ../share/house_numbers
import ./access
import ./spelling
import ./spots { Spot }
import ./state { Home, State }

pub type Address = state.Address
pub type Direction = spots.Direction
pub type Meters = state.Meters

pub type StreetName = Text
  where not it.is_blank() and it.char_count() <= 80, "Enter a street, in up to 80 characters."

// The path to a new row's first home, from a home that's already listed.
pub data Approach { from: Text, meters: Meters, direction: Direction }

// Homes along one street, each with a path to the next.
pub data NewRow {
  street: StreetName,
  numbers: Text,
  spacing: Meters,
  direction: Direction = :east,
  approach: Approach? = none,
}

// Returns the new homes' ids, in order.
export mutation add_row(steward: Staff, edit db: State, edit tx: Tx, row: NewRow) -> List<Text> {
  listed = access.homes(db, steward).values()
  taken = listed.map(home => home.spot)
  var spot = spots.apart_from(taken), ids = List<Text>()
  if row.approach is some(approach) {
    spot =
      access.home(db, steward, approach.from).spot.next(approach.direction, approach.meters, taken)
  }

  for address in new_addresses(row, listed) {
    invariant every home: Text {
      if (old db).homes.row(home) is not none { db.homes.row(home) is not none }
    }

    id = tx.new_id()
    db.homes.insert(id, Private(id, Home { address, spot }))
    if ids.last() is some(previous) {
      db.set_path(previous, id, row.spacing)
    } else if row.approach is some(approach) {
      db.set_path(approach.from, id, approach.meters)
    }

    spot = spot.next(row.direction, row.spacing, taken)
    ids.push(id)
  }

  ids
}

fn new_addresses(row: NewRow, listed: [Home]) -> List<Address> {
  numbers = house_numbers.parse(row.numbers) else fail calls.invalid(
    "Enter from 1 to {house_numbers.most_at_once} house numbers.",
    field: "numbers",
  )
  var keys = Set.of(listed.map(home => spelling.key(home.address))), addresses = List<Address>()
  for number in numbers {
    address = Address.of("{number} {row.street.trim()}")
      else fail calls.invalid("Put a comma between the numbers.", field: "numbers")
    if not keys.add(spelling.key(address)) {
      fail calls.invalid("{address} would be listed twice.", field: "numbers")
    }

    addresses.push(address)
  }

  addresses
}

export mutation rename(steward: Staff, edit db: State, id: Text, change: Edit<Address>) -> Address {
  home = access.home(db, steward, id)
  address = change.over(home.address)
  key = spelling.key(address)
  if access.homes(db, steward)
      .any((other_id, other) => other_id != id and spelling.key(other.address) == key) {
    fail calls.invalid("{address} would be listed twice.")
  }

  db.homes.put(id, Private(id, Home { ..home, address }))
  address
}

// Moves a home a little on the drawing.
export mutation nudge(steward: Staff, edit db: State, id: Text, direction: Direction) {
  home = access.home(db, steward, id)
  db.homes.put(id, Private(id, Home { ..home, spot: home.spot.moved(direction, 10) }))
}

// Removes a home and its paths.
export mutation remove(_: Staff, edit db: State, id: Text) {
  if db.has_anyone_listed(id) {
    fail calls.invalid("Someone lives there. Move them out first.")
  }

  db.homes.remove(id)
  its_paths = db.paths.all_with_key(it => it.end, id).keys()
  for done, ends in its_paths {
    invariant every left: (Text, Text) {
      if db.paths.row(left) is not none and (left.0 == id or left.1 == id) {
        its_paths[done..].has(left)
      }
    }

    db.paths.remove(ends)
  }
}
