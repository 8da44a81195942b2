import ./rings { Pace }
import ./state { State }
import ./towns { Plots, add_home, town_of }

test "a farm's first ring takes in the edge of town, but not the other way around" {
  var db = State {}
  for number in 1..=6 {
    add_home(edit db, number)
    if number > 1 {
      db.set_path("{number - 1}", "{number}", if number == 6 { 900 } else { 30 })
    }
  }

  in_town = at("5", db.neighbors_of("5"), db.footpaths(), first_ring: 3, last_ring: 0)
  expect in_town.keys().sorted() == ["3", "4", "6"]
  expect in_town.get("6") == Arrival { meters: 900, ring: 0, households: 3, is_last: false }
  expect at("6", db.neighbors_of("6"), db.footpaths(), first_ring: 3, last_ring: 0).is_empty()
}

test "the short searches agree with spreading a post from every home" (plots: Plots, reader: u8) {
  db = town_of(plots)
  households = db.residents.all().values()
  home = households.get(Int(reader) % max(1, households.size)) else return
  for first_ring in 3..=5 {
    everyone = Map.of(db.neighbors_of(home).keys(), origin => {
      neighbors = db.neighbors_of(origin)
      spread = rings.widest(Pace { first_ring }, neighbors, Moment.epoch())
      (origin, Arrival.of(spread, neighbors[home], neighbors))
    })

    for last_ring in 0..4 {
      expect at(home, db.neighbors_of(home), db.footpaths(), first_ring, last_ring)
        == everyone.filter((_, arrival) => arrival.ring <= last_ring)
    }
  }
}
