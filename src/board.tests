import server/scenarios { TestClient, anonymous, wait }
import ./helpers/accounts { invited, joined }
import ./helpers/neighborhood { ElmRow, add_street, headlines, reach_of, write_post }
import ./homes { Approach }
import ./main { play }

test "a post starts with the five nearest households, and nobody else can open it" with scenarios {
  play(() => {
    elm = ElmRow()
    (ann, flo, gus) = (elm.resident("ann", 1), elm.resident("flo", 6), elm.resident("gus", 7))
    expect ann.send(Server.board.forecast()) == [5, 6]
    id = write_post(ann, "Lost cat")
    expect reach_of(ann, id) == Reach { rings: [5], tally: Tally { passed: 0, needed: 2 } }
    expect flo.send(Server.board.one(id)).standing == :reader(Reading {
      distance: Band { over: 0, up_to: 250 },
      turn: :may_pass,
      still_needed: 2,
    })

    expect headlines(flo) == ["Lost cat"] and headlines(gus).is_empty()
    expect gus.send(Server.board.one(id)) fails e and e.kind is :not_found
    expect elm.steward.send(Server.board.one(id)) fails e and e.kind is :forbidden
    expect write_post(joined("newcomer"), "Hello") fails e and e.kind is :forbidden
    expect anonymous().send(Server.board.one(id)) fails e and e.kind is :signed_out
  })
}

fn distance_of(reader: TestClient, id: Str) -> Band {
  :reader(reading) = reader.send(Server.board.one(id)).standing else panic("it's from their home")
  reading.distance
}

// Numbers 9 to 12 are also 100 m to 250 m from number 5, but a new post of theirs doesn't reach it.
test "number 5 can't pick out a new post from number 1, even once the map has changed"
    with scenarios {
  play(() => {
    elm = ElmRow()
    (id, ed) = (write_post(elm.resident("ann", 1), "Lost cat"), elm.resident("ed", 5))
    expect distance_of(ed, id) == Band { over: 0, up_to: 250 }

    // With these two households, number 1's next post wouldn't reach number 5.
    approach = Approach { from: elm.home(1), meters: 9, direction: :west }
    for index, home_id in add_street(elm.steward, "Elm Row", "1a, 1b", approach) {
      _ = invited("new{index}", home_id: home_id)
    }

    expect distance_of(ed, id) == Band { over: 0, up_to: 250 }
  })
}

test "the nearest homes are those by the shortest walk, and empty ones aren't counted"
    with scenarios {
  play(() => {
    elm = ElmRow()
    _ = add_street(elm.steward, "Empty Yard", "1-3", Approach {
      from: elm.home(1),
      meters: 5,
      direction: :north,
    })

    elm.add_path(1, 12, meters: 40)
    (ann, ed, kit) = (elm.resident("ann", 1), elm.resident("ed", 5), elm.resident("kit", 11))

    // Numbers 2, 12, 3, 11 and 4 are 30, 40, 60, 70 and 90 m away.
    expect reach_of(ann, write_post(ann, "Lost cat")).rings == [5]
    expect headlines(kit) == ["Lost cat"] and headlines(ed).is_empty()
  })
}

test "a change to the map never leaves a nearer home without a post" with scenarios {
  play(() => {
    elm = ElmRow()
    (ann, flo, lou) = (elm.resident("ann", 1), elm.resident("flo", 6), elm.resident("lou", 12))
    id = write_post(ann, "Lost cat")

    annex = add_street(elm.steward, "Elm Row", "1a", Approach {
      from: elm.home(1),
      meters: 9,
      direction: :west,
    })

    expect headlines(invited("new", home_id: annex[0]).0) == ["Lost cat"]
    elm.add_path(1, 12, meters: 150)
    expect headlines(lou) == ["Lost cat"] and reach_of(ann, id).rings == [7]

    // Number 6 is now farther than homes that the post never reached, so it loses the post too.
    elm.set_length(5, 6, was: 30, now: 900)
    expect headlines(flo).is_empty() and reach_of(ann, id).rings == [6]
  })
}

test "a home that no path leads to gets no posts, and is told why it can't write one"
    with scenarios {
  play(() => {
    elm = ElmRow()
    (hermit, _) = invited("hermit", home_id: add_street(elm.steward, "Far Farm", "1")[0])
    _ = write_post(elm.resident("ann", 1), "Lost cat")
    expect headlines(hermit).is_empty()
    expect write_post(hermit, "Hello") fails e and e.message.contains("nobody would see this")
  })
}

test "the second page starts where the first one ends" with scenarios {
  play(() => {
    ann = ElmRow().resident("ann", 1)
    for number in 1..=17 {
      _ = write_post(ann, "{number}")
      wait(1s)
    }

    expect headlines(ann).size == 15 and headlines(ann)[14] == "3"
    last = ann.send(Server.board.list(page: each(2, 99)))
    expect last.page == 2 and last.cards.map(card => card.headline) == ["2", "1"]
  })
}
