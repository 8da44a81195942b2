// A home where people have only been invited isn't a household yet.
import calls { Edit }
import tasks
import server/scenarios { TestClient, anonymous, checkpoint, kill, start, wait }
import ./account
import ./board { Reach, Tally }
import ./helpers/accounts { accept, id_of, invite_only, invited, joined, mailed_code, signed_in }
import ./helpers/neighborhood { ElmRow, add_street, has_post, reach_of, write_post }
import ./helpers/races { Lag, status_after }
import ./main { play }
import ./people { Person }
import ./posts { Words }
import ./reset
import ./residents
import ./street_map

test "a post's rings pass over the homes where nobody has accepted" with scenarios {
  play(() => {
    elm = ElmRow(only_invited: [3, 4, 5, 6])
    writer = elm.owner(1)
    id = write_post(writer, "Lost cat")
    readers = [2, 7, 8, 9, 10, 11, 12].map(number => elm.owner(number))
    expect readers.map(it => has_post(it, id)) == [true, true, true, true, true, false, false]
    expect reach_of(writer, id) == Reach { rings: [5], tally: Tally { passed: 0, needed: 2 } }

    for reader in readers[..2] { reader.send(Server.posts.pass_on(id)) }
    expect readers.all(it => has_post(it, id)) and reach_of(writer, id).rings == [5, 2]
  })
}

test "someone who accepts gets a post whose reach covers their home, and can press" with scenarios {
  play(() => {
    elm = ElmRow(only_invited: [3, 4, 5, 6])
    writer = elm.owner(1)
    id = write_post(writer, "Lost cat")
    accept(elm.codes[4])
    expect has_post(elm.owner(4), id)
    expect reach_of(writer, id) == Reach { rings: [6], tally: Tally { passed: 0, needed: 2 } }
    elm.owner(4).send(Server.posts.pass_on(id))
    expect reach_of(writer, id).tally == Tally { passed: 1, needed: 2 }
  })
}

test "a post is refused until a neighbor has joined" with scenarios {
  play(() => {
    elm = ElmRow(only_invited: List.filled_by(11, index => index + 2))
    writer = elm.owner(1)
    expect write_post(writer, "Hello") fails e
      and e.message.starts_with("No neighbor has joined yet")
    accept(elm.codes[12])
    id = write_post(writer, "Hello")
    expect reach_of(writer, id).rings == [1] and has_post(elm.owner(12), id)
  })
}

// They get a distance only if both came before the post, whose ring was then drawn with them in it.
test "someone who accepts while they're moved and a post is written ends up with the post" (
  lags: [Lag; 3],
) with scenarios {
  play(() => {
    elm = ElmRow(only_invited: [3, 4, 5, 6])
    (writer, moving) = (elm.owner(1), Edit.of(some(elm.home(3)), some(elm.home(4))))
    racers = [
      anonymous().new_call(Server.reset.set_password(elm.codes[3], "a-password")),
      elm.steward.new_call(Server.residents.set_home(elm.owner_id(3), moving)),
      writer.new_call(Server.posts.write(Words { topic: :heads_up, headline: "Ice" })),
    ]

    simulate(only: [], () => {
      expect tasks.map_index(3, i => status_after(lags[i], racers[i])) == [200, 200, 200]
      expect elm.owner(3).send(Server.residents.my_home()).address == "4 Elm Row"
      card = copy elm.owner(3).send(Server.board.list()).cards[0]
      :reader(reading) = card.standing else panic("it's from another home")
      has_distance = reading.distance.up_to is not none
      expect has_distance or reading.still_needed is none
      expect reach_of(writer, card.id).rings == [5] or not has_distance
    })
  })
}

type Name = ann | bo
type House = Int where 1 <= it <= 2

type Event =
  | is_invited(House?)
  | is_invited_again
  | accepts
  | resets_password
  | joins
  | is_listed(House?)
  | is_withdrawn
  | is_disabled(Bool)
  | server_restarts

type Events = List<(Name, Event)> where it.size <= 12

// `codes` has each person's newest invitation, and `ended` has those that disabling has ended.
data Yard {
  steward: TestClient,
  home_ids: List<Text>,
  codes: Map<Text, Text> = Map(),
  ended: Set<Text> = Set(),
}

fn Yard.person(self, name: Str) -> Person? {
  @steward.send(Server.people.list()).first_where(it => it.email == "{name}@example.com")
}

fn Yard.live_through(edit self, name: Str, event: Event) {
  match (event, @person(name)) {
    (:is_invited(house), _) =>
      @codes[name] = invite_only(@steward, name, :member, house.map(it => @home_ids[it]))
    (:is_invited_again, some(person)) => {
      since = checkpoint()
      @steward.send(Server.people.invite_again(person.id))
      @codes[name] = mailed_code(name, since)
    }
    (:accepts, _) => accept(@codes.get(name) else return)
    (:joins, none) => { _ = joined(name) }
    (:resets_password, some(person)) if not person.is_disabled => {
      wait(11m)  // Links aren't sent more often than that.
      since = checkpoint()
      anonymous().send(Server.reset.send_link(person.email))
      if person.is_invited and @ended.has(@codes[name]) {
        wait(1m)
        expect since.outgoing_calls("MAIL").is_empty()
      } else {
        accept(mailed_code(name, since))
      }
    }
    (:is_listed(house), some(person)) => {
      change = Edit.of(person.home_id, house.map(it => @home_ids[it]))
      _ = @steward.send(Server.residents.set_home(person.id, change))
    }
    (:is_withdrawn, some(person)) => @steward.send(Server.people.withdraw(person.id))
    (:is_disabled(is_disabled), some(person)) => {
      @steward.send(Server.people.set_disabled(person.id, is_disabled))
      if is_disabled and person.is_invited { @ended.add(@codes[name]) }
    }
    (:server_restarts, _) => {
      kill()
      start([])
    }
    else => {}
  }
}

// The home that the stewards have them at, if they can really sign in.
fn Yard.home_of(self, name: Str) -> Text? {
  anonymous().send(Server.account.sign_in("{name}@example.com", "a-password")) catch e {
    is_shut_out = @person(name) is some(person) and person.is_disabled and not person.is_invited
    expect e.message
      == if is_shut_out {
        "That account has been disabled."
      } else {
        "Those details don't match an account."
      }

    return none
  }

  try @person(name)?.home_id
}

test "the rings have just the homes where someone can sign in, whatever happens to the accounts" (
  first_house: House,
  events: Events,
) with scenarios {
  set_time_limit(5m)
  play(() => {
    steward = signed_in("admin")
    var yard = Yard { steward, home_ids: add_street(steward, "Elm Row", "1-3") }
    for (name, event) in [(Name.ann, Event.is_invited(first_house))] + events {
      yard.live_through(name.name, event) catch refusal {
        expect refusal.kind is :invalid | :forbidden
      }

      wait(1m)  // So that wrong passwords aren't taken for guessing.
      in_rings = steward.send(Server.street_map.rings_around(yard.home_ids[0])).keys()
      expect Set.of(in_rings) == Set.of(Name.all.filter_map(it => yard.home_of(it.name)))
    }
  })
}

table Spelling | email: Str {
  plain        | "ann@example.com"
  capitals     | "Ann@EXAMPLE.com"
  shouted      | "ANN@EXAMPLE.COM"
}

test "an invitation adds one person or does nothing, whatever has happened to that address" (
  events: Events,
  spelling: Spelling,
  has_expired: Bool,
) with scenarios {
  set_time_limit(5m)
  play(() => {
    var yard = Yard { steward: signed_in("admin"), home_ids: [] }
    yard.home_ids = add_street(yard.steward, "Elm Row", "1-3")
    for (name, event) in [(Name.ann, Event.is_invited(1))] + events {
      yard.live_through(name.name, event) catch refusal {
        expect refusal.kind is :invalid | :forbidden
      }
    }

    wait(if has_expired { 24h * 31 } else { 1m })
    yard.steward = signed_in("admin")
    (before, owner, since) =
      (yard.steward.send(Server.people.list()), yard.person("ann"), checkpoint())
    inviting = Server.people.invite("Cy", spelling.email, :steward, yard.home_ids[0])
    reply = yard.steward.post_call(inviting)
    wait(1m)

    after = yard.steward.send(Server.people.list())
    is_added = reply.status() == 200
    expect after.filter(it => it.name != "Cy") == before
    expect after.size == before.size + Int(is_added)
    expect since.outgoing_calls("MAIL").size == Int(is_added)
    expect is_added == (owner is none)
    expect reply.contains("already invited, as ann.") == (owner?.is_invited == true)
  })
}

test "of two stewards who invite one address at once, just one succeeds" (lags: [Lag; 2])
    with scenarios {
  play(() => {
    stewards = [signed_in("admin"), invited("sam", :steward).0]
    racers = [
      stewards[0].new_call(Server.people.invite("Ann", "ann@example.com", :member)),
      stewards[1].new_call(Server.people.invite("Bo", "Ann@example.com", :member)),
    ]

    simulate(only: [], () => {
      statuses = tasks.map_index(2, i => status_after(lags[i], racers[i]))
      expect statuses.sorted() == [200, 400]
      expect stewards[0].send(Server.people.list()).filter(it => it.is_invited).map(it => it.name)
        == [if statuses[0] == 200 { "Ann" } else { "Bo" }]
    })
  })
}

test "inviting again ends the old link, and does nothing once it's accepted or withdrawn"
    with scenarios {
  play(() => {
    steward = signed_in("admin")
    (old_code, _) =
      (invite_only(steward, "ann", :member, none), invite_only(steward, "bo", :member, none))
    (ids, since) = (["ann", "bo"].map(name => id_of(steward, name)), checkpoint())
    steward.send(Server.people.invite_again(ids[0]))
    expect accept(old_code) fails e and e.kind is :invalid
    accept(mailed_code("ann", since))

    steward.send(Server.people.withdraw(ids[1]))
    steward.send(Server.people.invite("Cy", "bo@example.com", :member))
    wait(1m)
    (before, afterward) = (steward.send(Server.people.list()), checkpoint())
    for id in ids { expect steward.send(Server.people.invite_again(id)) fails _ }
    wait(1m)
    expect steward.send(Server.people.list()) == before
    expect afterward.outgoing_calls("MAIL").is_empty()
  })
}

test "only an admin can invite an admin again, and that changes nothing about them" with scenarios {
  play(() => {
    elm = ElmRow()
    (admin, steward) = (elm.steward, invited("sam", :steward).0)
    _ = invite_only(admin, "Ann", :admin, elm.home(3))
    inviting_again = Server.people.invite_again(id_of(admin, "ann"))
    (before, since) = (admin.send(Server.people.list()), checkpoint())
    expect steward.send(inviting_again) fails e and e.kind is :forbidden
    wait(1m)
    expect since.outgoing_calls("MAIL").is_empty()

    admin.send(inviting_again)
    wait(1m)
    expect since.outgoing_calls("MAIL").size == 1
    expect since.outgoing_calls("MAIL ann@example.com").size == 1
    expect admin.send(Server.people.list()) == before
    expect before.any(it => it.name == "Ann" and it.role is :admin and it.address == "3 Elm Row")
  })
}

test "an invitee who has been disabled and enabled gets in only by being invited again"
    with scenarios {
  play(() => {
    var yard = Yard { steward: signed_in("admin"), home_ids: [] }
    yard.home_ids = add_street(yard.steward, "Elm Row", "1-3")
    for event in [Event.is_invited(1), :is_disabled(true), :is_disabled(false), :resets_password] {
      yard.live_through("ann", event)
    }

    expect yard.live_through("ann", :accepts) fails e and e.kind is :invalid
    for event in [Event.is_invited_again, :accepts] { yard.live_through("ann", event) }
    expect signed_in("ann").send(Server.account.my_name()) == "ann"
  })
}
