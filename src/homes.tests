import server/scenarios { TestClient }
import ./helpers/accounts { joined, signed_in }
import ./helpers/neighborhood { add_street }
import ./main { play }
import ./paths
import ./street_map

fn path_lengths(steward: TestClient) -> List<Int> {
  steward.send(Server.street_map.overview()).paths.map(path => Int(path.meters)).sorted()
}

test "a new server has no homes, and only a steward may ask" with scenarios {
  play(() => {
    expect signed_in("admin").send(Server.street_map.overview()).homes.is_empty()
    expect joined("ann").send(Server.street_map.overview()) fails e and e.kind is :forbidden
  })
}

test "a row's homes are joined in order, and a home takes its paths with it" with scenarios {
  play(() => {
    steward = signed_in("admin")
    elm = add_street(steward, "Elm Row", "1-3")
    _ = add_street(steward, "Mill Lane", "2", Approach {
      from: elm[1],
      meters: 45,
      direction: :south,
    })

    mill = copy steward.send(Server.street_map.overview()).homes[3]
    expect mill.address == "2 Mill Lane" and mill.spot == Spot { east: 30, south: 45 }
    expect path_lengths(steward) == [30, 30, 45]

    steward.send(Server.homes.remove(elm[0]))
    expect path_lengths(steward) == [30, 45]
  })
}

test "no address is listed twice, however it's typed" with scenarios {
  play(() => {
    steward = signed_in("admin")
    elm = add_street(steward, "Elm Row", "1-3")
    retyped: StreetName = each("elm  row", "Elm\u{a0}Row", "Elm \u{3000}Row")
    expect add_street(steward, retyped, "4, 3") fails e and e.message.contains("listed twice")
    expect add_street(steward, "Oak Way", "1, 1") fails e and e.message.contains("listed twice")
    renaming = Server.homes.rename(elm[0], Edit.of("1 Elm Row", "2 ELM ROW"))
    expect steward.send(renaming) fails e and e.message.contains("listed twice")
    expect steward.send(Server.street_map.overview()).homes.size == 3
  })
}

test "a steward whose screen is behind is told what happened to a path" with scenarios {
  play(() => {
    steward = signed_in("admin")
    elm = add_street(steward, "Elm Row", "1-3")
    expect steward.send(Server.paths.add(elm[1], elm[0], 9)) fails e
      and e.message == "A path of 30 m already joins those homes."
    expect steward.send(Server.paths.add(elm[0], elm[0], 9)) fails e
      and e.message == "A path has to join two different homes."

    lengthening = Server.paths.set_length(elm[1], elm[0], Edit.of(30, 50))
    expect steward.send(lengthening) == 50
    expect steward.send(Server.paths.set_length(elm[0], elm[1], Edit.of(30, 10))) fails e
      and e.code == "changed_elsewhere"

    steward.send(Server.homes.remove(elm[0]))
    expect steward.send(lengthening) fails e and e.message == "That path has been removed."
    expect steward.send(Server.paths.add(elm[2], elm[0], 9)) fails e
      and e.message == "That home is no longer listed."
  })
}
