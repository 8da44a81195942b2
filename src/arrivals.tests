import ./helpers/towns { Plots, add_home, town_of }
import ./rings { Pace }
import ./state { State }

test "a farm's first ring takes in the edge of town, but not the other way around" {
  var db = State {}
  for number in 1..=6 {
    add_home(edit db, number)
    if number > 1 {
      db.set_path("{number - 1}", "{number}", if number == 6 { 900 } else { 30 })
    }
  }

  var survey = Survey("1", db.neighbors_of("1"), db.footpaths())
  found = survey.arrivals_at(["5", "6"], first_ring: 3, ring: 0)
  expect found["5"].map(it => it.meters).sorted() == [30, 60, 900]
  expect found["5"].has(Arrival { meters: 900, ring: 0, households: 3, is_last: false })
  expect found["6"].is_empty()
}

fn in_order(found: [Arrival]) -> List<Arrival> {
  found.sorted_by(it => (it.meters, it.households, it.is_last))
}

test "the short searches agree with spreading a post from every home" (plots: Plots, writer: u8) {
  db = town_of(plots)
  households = db.residents.all().values()
  origin = households.get(Int(writer) % max(1, households.size)) else return
  readers = db.neighbors_of(origin).keys()
  var survey = Survey(origin, db.neighbors_of(origin), db.footpaths())
  around = Map.of(readers, home => (home, db.neighbors_of(home)))
  for home in readers {
    expect survey.walks_from(home) == around[home].values().sorted()
  }

  for first_ring in 3..=5 {
    spreads = Map.of(
      readers,
      home => (home, rings.widest(Pace { first_ring }, around[home], Moment.epoch())),
    )
    for ring in 0..4 {
      found = survey.arrivals_at(readers, first_ring, ring)
      for home in readers {
        others = readers.filter(other => other != home)
        everyone =
          others.map(other => Arrival.of(spreads[other], around[other][home], around[other]))
        expect in_order(found[home]) == in_order(everyone.filter(arrival => arrival.ring == ring))
      }
    }
  }
}
