import tasks
import server/scenarios { kill, start, stored_rows, wait }
import ./board
import ./helpers/accounts { invited, signed_in }
import ./helpers/neighborhood { ElmRow, headlines, reach_of, write_post }
import ./helpers/races { Lag, status_after }
import ./main { play }
import ./replies
import ./residents
import ./rings { Tally }

test "two of five households send a post on, and a third is told that it's too late"
    with scenarios {
  play(() => {
    elm = ElmRow()
    (ann, lou) = (elm.resident("ann", 1), elm.resident("lou", 12))
    id = write_post(ann, "Lost cat")
    pressing = Server.posts.pass_on(id)
    elm.resident("bo", 2).send(pressing)
    expect headlines(lou).is_empty()
    elm.resident("cy", 3).send(pressing)
    expect headlines(lou) == ["Lost cat"]
    expect reach_of(ann, id) == board.Reach { rings: [5, 6], tally: none }
    expect elm.resident("di", 4).send(pressing) fails e and e.message.contains("already reached")
  })
}

test "neither the writer's household nor one that hasn't been reached can pass a post on"
    with scenarios {
  play(() => {
    elm = ElmRow()
    ann = elm.resident("ann", 1)
    pressing = Server.posts.pass_on(write_post(ann, "Lost cat"))
    expect ann.send(pressing) fails e and e.kind is :forbidden
    expect elm.resident("al", 1).send(pressing) fails e and e.kind is :forbidden
    expect elm.resident("gus", 7).send(pressing) fails e and e.kind is :not_found
  })
}

test "a press isn't left behind for the next household, to be counted again from a new home"
    with scenarios {
  play(() => {
    elm = ElmRow()
    ann = elm.resident("ann", 1)
    (bo, bo_id) = invited("bo", home_id: elm.home(2))
    (cy, cy_id) = invited("cy", home_id: elm.home(3))
    id = write_post(ann, "Lost cat")
    bo.send(Server.posts.pass_on(id))

    // The steward had listed them the wrong way around.
    elm.move(bo_id, from: 2, to: 3)
    elm.move(cy_id, from: 3, to: 2)
    bo.send(Server.posts.pass_on(id))
    expect reach_of(ann, id) == board.Reach { rings: [5], tally: Tally { passed: 1, needed: 2 } }
    cy.send(Server.posts.pass_on(id))
    expect reach_of(ann, id).rings == [5, 6]
  })
}

test "a household counts once when three of its members press at once" (lags: [Lag; 3])
    with scenarios {
  play(() => {
    elm = ElmRow()
    (ann, family) =
      (elm.resident("ann", 1), ["bo", "bea", "bill"].map(name => elm.resident(name, 2)))
    id = write_post(ann, "Lost cat")
    simulate(only: [], () => {
      presses = family.map(member => member.new_call(Server.posts.pass_on(id)))
      expect tasks.map_index(3, i => status_after(lags[i], presses[i])) == [200, 200, 200]
      expect reach_of(ann, id) == board.Reach { rings: [5], tally: Tally { passed: 1, needed: 2 } }
    })
  })
}

test "four households that press at once add one ring, and only two are counted" (lags: [Lag; 4])
    with scenarios {
  play(() => {
    elm = ElmRow()
    (ann, ring) =
      (elm.resident("ann", 1), [2, 3, 4, 5].map(number => elm.resident("r{number}", number)))
    id = write_post(ann, "Lost cat")
    simulate(only: [], () => {
      presses = ring.map(neighbor => neighbor.new_call(Server.posts.pass_on(id)))
      statuses = tasks.map_index(4, i => status_after(lags[i], presses[i]))
      expect statuses.sorted() == [200, 200, 400, 400]
      expect reach_of(ann, id).rings == [5, 6]
    })
  })
}

test "a press that races a move counts for one of the two homes, and never both" (lags: [Lag; 2])
    with scenarios {
  play(() => {
    elm = ElmRow()
    (ann, (bo, bo_id)) = (elm.resident("ann", 1), invited("bo", home_id: elm.home(2)))
    id = write_post(ann, "Lost cat")
    moving = Server.residents.set_home(bo_id, calls.Edit.of(some(elm.home(2)), some(elm.home(3))))
    racers = [bo.new_call(Server.posts.pass_on(id)), elm.steward.new_call(moving)]
    simulate(only: [], () => {
      expect tasks.map_index(2, i => status_after(lags[i], racers[i])) == [200, 200]
      bo.send(Server.posts.pass_on(id))  // If the press came first, it lapsed as he moved.
      expect reach_of(ann, id) == board.Reach { rings: [5], tally: Tally { passed: 1, needed: 2 } }
    })
  })
}

test "a press counts once, even if the server crashes and it's sent again" with scenarios {
  play(() => {
    elm = ElmRow()
    (ann, bo) = (elm.resident("ann", 1), elm.resident("bo", 2))
    id = write_post(ann, "Lost cat")
    _ = simulate(() => bo.post_call(Server.posts.pass_on(id)))
    bo.send(Server.posts.pass_on(id))
    kill()
    start([])
    expect reach_of(ann, id).tally == Tally { passed: 1, needed: 2 }
  })
}

test "an old post that has only just arrived is at the top of the board" with scenarios {
  play(() => {
    elm = ElmRow()
    (flo, gus) = (elm.resident("flo", 6), elm.resident("gus", 7))
    pressing = Server.posts.pass_on(write_post(elm.resident("ann", 1), "Old"))
    wait(1h)
    _ = write_post(gus, "New")
    wait(1h)
    flo.send(pressing)
    elm.resident("bo", 2).send(pressing)
    expect headlines(gus) == ["Old", "New"] and headlines(flo) == ["New", "Old"]
  })
}

test "a settled post goes no farther until its writer reopens it" with scenarios {
  play(() => {
    elm = ElmRow()
    (ann, bo) = (elm.resident("ann", 1), elm.resident("bo", 2))
    id = write_post(ann, "Lost cat")
    expect bo.send(Server.posts.set_settled(id, true)) fails e and e.kind is :forbidden
    ann.send(Server.posts.set_settled(id, true))
    expect bo.send(Server.posts.pass_on(id)) fails e and e.message.contains("settled")
    ann.send(Server.posts.set_settled(id, false))
    bo.send(Server.posts.pass_on(id))
  })
}

test "a steward can take down a post only if it has reached them, and a neighbor never can"
    with scenarios {
  play(() => {
    elm = ElmRow()
    ann = elm.resident("ann", 1)
    taking_down = Server.posts.take_down(write_post(ann, "Something unkind"))
    expect elm.resident("bo", 2).send(taking_down) fails e and e.kind is :forbidden
    expect invited("far", :steward, elm.home(12)).0.send(taking_down) fails e
      and e.kind is :not_found
    invited("near", :steward, elm.home(3)).0.send(taking_down)
    expect headlines(ann).is_empty()
  })
}

test "a post leaves the board after 30 days, and is deleted with its replies" with scenarios {
  play(() => {
    elm = ElmRow()
    (_, id) = (elm.resident("bo", 2), write_post(elm.resident("ann", 1), "Lost cat"))
    kill()
    wait(719h)
    start([])
    bo = signed_in("bo")
    expect headlines(bo) == ["Lost cat"]
    bo.send(Server.replies.add(id, "Any news?"))
    expect stored_rows("posts").size == 1 and stored_rows("replies").size == 1
    wait(1h)
    expect headlines(bo).is_empty()
    expect bo.send(Server.posts.pass_on(id)) fails e and e.kind is :not_found
    wait(1m)
    expect stored_rows("posts").is_empty() and stored_rows("replies").is_empty()
  })
}

test "one person can have 100 posts up, and no more until one comes down" with scenarios {
  play(() => {
    elm = ElmRow()
    (ann, al) = (elm.resident("ann", 1), elm.resident("al", 1))
    ids = List.filled_by(100, _ => write_post(ann, "Buy my book"))
    kill()
    wait(25h)
    start([])
    expect write_post(ann, "One more") fails e and e.message.contains("Take one down")
    _ = write_post(al, "Lost cat")
    ann.send(Server.posts.take_down(ids[0]))
    _ = write_post(ann, "One more")
  })
}
