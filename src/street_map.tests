import server/scenarios
import ./helpers/neighborhood { ElmRow, add_street, reach_of, write_post }
import ./main { play }

test "a steward sees which ring each household would be in, and which homes are cut off"
    with scenarios {
  play(() => {
    elm = ElmRow()
    _ = add_street(elm.steward, "Far Farm", "1-2")
    cut_off = elm.steward.send(Server.street_map.overview()).homes.filter(home => home.is_cut_off)
    expect cut_off.map(home => Text(home.address)) == ["1 Far Farm", "2 Far Farm"]

    // Numbers 1 and 7 tie for the fifth place.
    preview = elm.steward.send(Server.street_map.rings_around(elm.home(4)))
    expect [1, 7, 8].map(number => preview[elm.home(number)]) == [1, 1, 2] and preview.size == 11
  })
}

test "a request that leaves out part of the pace is refused" with scenarios {
  play(() => {
    steward = ElmRow().steward
    was = `{"first_ring": 5, "percent": 30}`
    for (now, status) in [(`{"percent": 50}`, 400), (`{"first_ring": 4, "percent": 50}`, 200)] {
      body = "\{\"change\": \{\"was\": {was}, \"now\": {now}}}"
      expect steward.post("/_calls/street_map/set_pace", body).status() == status
    }
  })
}

test "a new pace applies only to new posts" with scenarios {
  play(() => {
    elm = ElmRow()
    ann = elm.resident("ann", 1)
    earlier = write_post(ann, "Earlier")
    elm.set_pace(first_ring: 3, percent: 100)
    later = write_post(ann, "Later")
    expect reach_of(ann, earlier).rings == [5] and reach_of(ann, earlier).tally?.needed == 2
    expect reach_of(ann, later).rings == [3] and reach_of(ann, later).tally?.needed == 3
  })
}
