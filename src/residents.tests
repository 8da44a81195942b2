import server/scenarios
import ./helpers/accounts { invited, signed_in }
import ./helpers/neighborhood { add_street }
import ./homes
import ./main { play }
import ./people
import ./street_map

test "a newcomer says where they live, and only a steward can list them there" with scenarios {
  play(() => {
    (steward, (ann, ann_id)) = (signed_in("admin"), invited("ann"))
    elm = add_street(steward, "Elm Row", "1-2")
    ann.send(Server.residents.claim_address("Number 2"))
    expect ann.send(Server.residents.my_home()) == OwnHome { address: none, claimed: "Number 2" }
    expect steward.send(Server.people.list()).any(person => person.claimed == "Number 2")

    moving_in = Server.residents.set_home(ann_id, Edit.of(none, some(elm[1])))
    expect ann.send(moving_in) fails e and e.kind is :forbidden
    _ = steward.send(moving_in)
    expect ann.send(Server.residents.my_home()) == OwnHome { address: "2 Elm Row", claimed: none }
    expect ann.send(Server.residents.claim_address("Number 1")) fails e and e.kind is :invalid
    expect steward.send(Server.residents.set_home(ann_id, Edit.of(none, some(elm[0])))) fails e
      and e.code == "changed_elsewhere"
  })
}

test "a home isn't removed while it's lived in, and disabling someone moves them out"
    with scenarios {
  play(() => {
    steward = signed_in("admin")
    elm = add_street(steward, "Elm Row", "1-2")
    (_, ann_id) = invited("ann", home_id: elm[0])
    expect steward.send(Server.street_map.overview()).homes[0].residents == ["ann"]
    expect steward.send(Server.homes.remove(elm[0])) fails e and e.message.contains("lives there")

    steward.send(Server.people.set_disabled(ann_id, true))
    steward.send(Server.homes.remove(elm[0]))
    expect steward.send(Server.residents.set_home(ann_id, Edit.of(none, some(elm[1])))) fails e
      and e.message.contains("disabled")
    expect steward.send(Server.people.invite("bo", "bo@example.com", :member, elm[0])) fails e
      and e.message == "That home is no longer listed."
  })
}
