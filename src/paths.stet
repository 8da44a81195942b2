// How stewards list the paths between homes.
import calls { Edit }
import server/backend { Staff }
import ./state { State }

pub type Meters = state.Meters

export mutation add(_: Staff, edit db: State, from: Text, to: Text, meters: Meters) {
  if db.paths.get(state.path_key(from, to)) is some(listed) {
    fail calls.invalid("A path of {listed} m already joins those homes.")
  }

  db.set_path(from, to, meters)
}

export mutation set_length(
  _: Staff,
  edit db: State,
  from: Text,
  to: Text,
  change: Edit<Meters>,
) -> Meters {
  listed =
    db.paths.get(state.path_key(from, to)) else fail calls.not_found("That path has been removed.")
  meters = change.over(listed)
  db.set_path(from, to, meters)
  meters
}

export mutation remove(_: Staff, edit db: State, from: Text, to: Text) {
  db.paths.remove(state.path_key(from, to))
}
