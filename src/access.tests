import server/access_test { Customer }
import server/request_search
import server/scenarios { TestClient, anonymous, wait }
import server/two_worlds
import ./account
import ./alerts
import ./conversations
import ./helpers/accounts { accept, id_of, invite_only, invited, joined, signed_in, take_name }
import ./helpers/neighborhood { ElmRow, add_street, write_post, write_signed_post }
import ./helpers/talking { answer_post, mute, read_all }
import ./homes { Approach }
import ./main { play }
import ./paths
import ./people
import ./posts
import ./replies
import ./residents
import ./roles { Role }

// Two residents live on streets that no path joins. This finds each export by itself, and fails if
// either of them can see or change what's the other's, or use what's only for stewards.
test "each route keeps users apart" with scenarios {
  set_time_limit(5m)
  access_test.run(play, set_up_users, [
    :shared("/_calls/account/join"),
    :shared("/_calls/reset/*"),
  ])
}

test "no run of requests breaks a rule or panics" (seed: request_search.Seed) with scenarios {
  set_time_limit(20m)
  request_search.run(play, seed, set_up_users, requests: 300)
}

// Each of the next tests plays a scene twice, changing only a secret, and fails if any route then
// sends an outsider something different.
test "only stewards can tell what a member's email address is" with scenarios {
  set_time_limit(5m)
  two_worlds.run(play, worlds => {
    (admin, (bo, _)) = (signed_in("admin"), invited("bo"))
    _ = worlds.secretly_either(
      owner: admin,
      outsiders: [bo, anonymous()],
      () => admin.post_call(Server.people.invite("Ann", "ann@example.com", :member)),
      () => admin.post_call(Server.people.invite("Ann", "amy@example.com", :member)),
    )
    chase_an_invitation(admin)
  })
}

// These tests can't find an invitee's id by themselves.
fn chase_an_invitation(steward: TestClient) {
  _ = invite_only(steward, "pat", :member, none)
  steward.send(Server.people.invite_again(id_of(steward, "pat")))
  steward.send(Server.people.withdraw(id_of(steward, "pat")))
}

const lost_cat = Words { topic: :lost_and_found, headline: "Lost cat" }

// An outsider who has no home, since nobody else can try claiming an address.
fn passerby() -> TestClient {
  zed = joined("zed")
  zed.send(Server.residents.claim_address("1 Elm Row"))
  take_name(zed, "Zed")
  zed
}

test "someone whom a post hasn't reached can't tell that it exists" with scenarios {
  set_time_limit(10m)
  two_worlds.run(play, worlds => {
    elm = ElmRow()
    (ann, gus) = (elm.resident("ann", 1), elm.resident("gus", 7))
    _ = worlds.secretly(
      owner: ann,
      outsiders: [gus, passerby()],
      () => ann.post_call(Server.posts.write(lost_cat)),
    )
  })
}

// A post's reach is measured on today's map, so a steward could locate one by redrawing that and
// watching the board. NOTES.md says so.
const redrawing_the_map: [Str] = [
  "POST /_calls/paths/add",
  "POST /_calls/paths/set_length",
  "POST /_calls/paths/remove",
  "POST /_calls/residents/set_home",
]

// Ed lives 90 m from Ann, and 60 m from Bo.
test "a reader can't tell which of two homes a post came from" with scenarios {
  set_time_limit(10m)
  role: Role = each(:member, :steward)
  two_worlds.run(
    play,
    worlds => {
      elm = ElmRow()
      (ann, bo) = (elm.resident("ann", 2), elm.resident("bo", 3))
      ed = invited("ed", role, elm.home(5)).0
      _ = worlds.secretly_either(
        owner: ann,
        outsiders: [copy ed, passerby()],
        () => ann.post_call(Server.posts.write(lost_cat)),
        () => bo.post_call(Server.posts.write(lost_cat)),
      )
      if role is :steward { chase_an_invitation(ed) }
    },
    except: if role is :steward { redrawing_the_map } else { [] },
  )
}

// Writes an unsigned post and an update to it, and has these neighbors pass it on.
fn spread_word(writer: TestClient, passers: [TestClient]) -> scenarios.Reply {
  written = writer.post_call(Server.posts.write(lost_cat))
  id = written.text_at("")
  writer.send(Server.replies.add(id, "Still missing"))
  for passer in passers { passer.send(Server.posts.pass_on(id)) }
  written
}

// Ed is in the first ring, and Gus and Lou are at the two ends of the second.
test "neither ring can tell who wrote a post that has been passed on and updated" with scenarios {
  set_time_limit(10m)
  two_worlds.run(play, worlds => {
    elm = ElmRow()
    (ann, bo) = (elm.resident("ann", 1), elm.resident("bo", 3))
    passers = [elm.resident("di", 4), elm.resident("ed", 5)]
    _ = worlds.secretly_either(
      owner: ann,
      outsiders: [passers[1], elm.resident("gus", 7), elm.resident("lou", 12), passerby()],
      () => spread_word(ann, passers),
      () => spread_word(bo, passers),
    )
  })
}

test "neither the writer, a neighbor nor a steward can tell who pressed" with scenarios {
  set_time_limit(10m)
  two_worlds.run(
    play,
    worlds => {
      elm = ElmRow()
      (ann, bo, cy) = (elm.resident("ann", 1), elm.resident("bo", 2), elm.resident("cy", 3))
      pressing = Server.posts.pass_on(write_post(ann, "Lost cat"))
      ed = invited("ed", :steward, elm.home(5)).0
      _ = worlds.secretly_either(
        owner: bo,
        outsiders: [ann, elm.resident("di", 4), copy ed, passerby()],
        () => bo.post_call(pressing),
        () => cy.post_call(pressing),
      )
      chase_an_invitation(ed)
    },
    except: ["POST /_calls/residents/set_home"],  // A steward could move in with whoever pressed.
  )
}

type Deed = reply | widen | settle | take_down

// With rings this small, Bo's press takes the post as far as number 10.
test "someone just past a post's second ring can't tell what's done to it" with scenarios {
  set_time_limit(10m)
  deed = each(Deed.all)
  two_worlds.run(play, worlds => {
    elm = ElmRow()
    elm.set_pace(first_ring: 3, percent: 30)
    (ann, bo) = (elm.resident("ann", 1), elm.resident("bo", 2))
    id = write_post(ann, "Lost cat")
    _ = worlds.secretly(
      owner: ann,
      outsiders: [elm.resident("kit", 11), passerby()],
      () => match deed {
        :reply => bo.post_call(Server.replies.add(id, "Try my shed"))
        :widen => bo.post_call(Server.posts.pass_on(id))
        :settle => ann.post_call(Server.posts.set_settled(id, true))
        :take_down => ann.post_call(Server.posts.take_down(id))
      },
    )
  })
}

test "neither the writer, a housemate nor a steward can tell who gets emails" with scenarios {
  set_time_limit(10m)
  two_worlds.run(play, worlds => {
    elm = ElmRow()
    (ann, bo) = (elm.resident("ann", 1), elm.resident("bo", 2))
    bea = invited("bea", :steward, elm.home(2)).0
    _ = worlds.secretly(
      owner: bo,
      outsiders: [ann, copy bea, passerby()],
      () => bo.post_call(Server.alerts.switch(true)),
    )
    chase_an_invitation(bea)
    _ = write_post(ann, "Lost cat")
    wait(30s)
  })
}

// A reader answers, and the writer reads that and answers back.
fn talk(writer: TestClient, reader: TestClient, post_id: Str) -> scenarios.Reply {
  started = reader.post_call(Server.conversations.answer(post_id, "He's in my shed"))
  read_all(writer, started.text_at(""))
  writer.send(Server.conversations.add(started.text_at(""), "I'm on my way"))
  started
}

test "neither housemates, an admin nor a farther home can tell that two people have talked"
    with scenarios {
  set_time_limit(10m)
  two_worlds.run(play, worlds => {
    elm = ElmRow()
    (ann, bo) = (elm.owner(1), elm.owner(2))
    housemates = [elm.resident("al", 1), elm.resident("bea", 2)]
    others = [invited("di", :admin, elm.home(3)).0, elm.owner(7), passerby()]
    post_id = write_post(ann, "Lost cat")
    _ = worlds.secretly(owner: bo, outsiders: housemates[..] + others, () => talk(ann, bo, post_id))
    chase_an_invitation(others[0])
  })
}

// Ed lives 90 m from Ann, and 60 m from Bo.
test "a conversation doesn't tell its reader who wrote the post, or where they live"
    with scenarios {
  set_time_limit(10m)
  two_worlds.run(play, worlds => {
    elm = ElmRow()
    (ann, bo, ed) = (elm.resident("ann", 2), elm.resident("bo", 3), elm.resident("ed", 5))
    _ = worlds.secretly_either(
      owner: ann,
      outsiders: [copy ed, passerby()],
      () => talk(ann, ed, write_post(ann, "Lost cat")),
      () => talk(bo, ed, write_post(bo, "Lost cat")),
    )
  })
}

type Unseen = reads_it | moves_away

test "a writer can't tell that their reader has read a message, or has lost the post"
    with scenarios {
  set_time_limit(10m)
  unseen = each(Unseen.all)
  two_worlds.run(play, worlds => {
    elm = ElmRow()
    (ann, (bo, bo_id)) = (elm.owner(1), invited("bo", home_id: elm.home(2)))
    id = talk(ann, bo, write_post(ann, "Lost cat")).text_at("")
    moving = calls.Edit.of(some(elm.home(2)), some(elm.home(12)))
    _ = worlds.secretly(owner: bo, outsiders: [ann, passerby()], () => match unseen {
      :reads_it => bo.post_call(Server.conversations.mark_read(id, 1))
      :moves_away => elm.steward.post_call(Server.residents.set_home(bo_id, moving))
    })
  })
}

test "neither whoever is muted, a housemate nor an admin can tell of a mute" with scenarios {
  set_time_limit(10m)
  is_by_writer = each(true, false)
  two_worlds.run(play, worlds => {
    elm = ElmRow()
    (ann, bo) = (elm.owner(1), elm.owner(2))
    (muter, muted) = if is_by_writer { (ann, bo) } else { (bo, ann) }
    others = [elm.resident("al", 1), invited("di", :admin, elm.home(3)).0, passerby()]
    for person in [ann, bo] { person.send(Server.alerts.switch(true)) }
    id = talk(ann, bo, write_post(ann, "Lost cat")).text_at("")
    _ = worlds.secretly(
      owner: muter,
      outsiders: others[..] + [copy muted],
      () => muter.post_call(Server.conversations.set_muted(id, true)),
    )
    muted.send(Server.conversations.add(id, "Hello?"))
    chase_an_invitation(others[1])
  })
}

// Ed mutes Ann by her signed post, and then answers an unsigned one that's either hers or Bo's.
test "muting someone doesn't tell a reader whether they wrote an unsigned post" with scenarios {
  set_time_limit(10m)
  two_worlds.run(play, worlds => {
    elm = ElmRow()
    (ann, bo, ed) = (elm.resident("ann", 2), elm.resident("bo", 3), elm.resident("ed", 5))
    mute(ed, answer_post(ed, write_signed_post(ann, "Spare sofa")))
    _ = worlds.secretly_either(
      owner: ann,
      outsiders: [copy ed, passerby()],
      () => talk(ann, ed, write_post(ann, "Lost cat")),
      () => talk(bo, ed, write_post(bo, "Lost cat")),
    )
  })
}

// Ann has a namesake and Bo has none, and Ed answers an unsigned post that's either hers or his.
test "a shared name doesn't tell a reader who wrote an unsigned post" with scenarios {
  set_time_limit(10m)
  two_worlds.run(play, worlds => {
    elm = ElmRow()
    (ann, bo, ed) = (elm.resident("ann", 2), elm.resident("bo", 3), elm.resident("ed", 5))
    take_name(elm.owner(9), "Ann")
    _ = answer_post(ed, write_signed_post(ann, "Spare sofa"))
    _ = worlds.secretly_either(
      owner: ann,
      outsiders: [copy ed, passerby()],
      () => talk(ann, ed, write_post(ann, "Lost cat")),
      () => talk(bo, ed, write_post(bo, "Lost cat")),
    )
  })
}

// Number 3 has the post, and number 12 doesn't.
test "a shared name doesn't tell a writer where its other owner lives" with scenarios {
  set_time_limit(10m)
  two_worlds.run(play, worlds => {
    elm = ElmRow()
    (ann, near, far) = (elm.owner(1), elm.owner(3), elm.owner(12))
    _ = talk(ann, elm.owner(2), write_post(ann, "Lost cat"))
    _ = worlds.secretly_either(
      owner: near,
      outsiders: [copy ann, passerby()],
      () => near.post_call(Server.account.rename(calls.Edit.of("Owner 3", "Owner 2"))),
      () => far.post_call(Server.account.rename(calls.Edit.of("Owner 12", "Owner 2"))),
    )
  })
}

// List what a lower role may use after `except`, so that a route that's added later is refused too.
const only_for_admins = """
  /_calls/people/* except /_calls/people/list /_calls/people/invite /_calls/people/withdraw
  /_calls/people/invite_again /_calls/people/set_disabled
  """

// This is called for each of two users, on one server. If the test can't make an export work, it
// prints a line to add here, and a release waits for that.
fn set_up_users(name: Str) -> Customer {
  (signed_out, admin) = (joined("old-{name}"), signed_in("admin"))
  street = add_street(admin, "{name} Street", "1-7")
  for number in 2..7 {
    accept(invite_only(admin, "{name}{number}", :member, street[number]))
    _ = invite_only(admin, "slow-{name}{number}", :member, street[number])
  }

  _ = add_street(admin, "{name} Yard", "1", Approach {
    from: street[0],
    meters: 20,
    direction: :north,
  })

  ((user, _), newcomer) = (invited(name, home_id: street[0]), joined("new-{name}"))
  newcomer.send(Server.residents.claim_address("3 {name} Street"))
  expect signed_out.post("/_calls/sign_out", "").status() == 204
  ((clerk, _), (leaver, leaver_id)) =
    (invited("clerk-{name}", :steward, street[1]), invited("left-{name}", :steward, street[1]))
  post_id = write_post(user, "News from {name}")
  user.send(Server.replies.add(post_id, "More from {name}"))
  notice_id = write_post(clerk, "Notice for {name}")
  user.send(Server.posts.pass_on(notice_id))
  conversation_id = answer_post(user, notice_id, "Just between us")
  user.send(Server.conversations.add(conversation_id, "And another thing"))
  clerk.send(Server.conversations.add(conversation_id, "Quite so"))
  read_all(user, conversation_id)
  for is_on in [true, false] {
    user.send(Server.conversations.set_closed(conversation_id, is_on))
    user.send(Server.conversations.set_muted(conversation_id, is_on))
  }

  _ = answer_post(clerk, post_id, "For {name} alone")
  take_name(user, "{name} Smith")
  (_, mover_id) = invited("mover-{name}")
  admin.send(Server.people.set_role(mover_id, :steward))
  admin.send(Server.people.invite_again(id_of(admin, "slow-{name}2")))
  change_who_is_reached(admin, street)
  _ = admin.send(
    Server.homes.rename(street[6], calls.Edit.of("7 {name} Street", "9 {name} Street"))
  )
  _ = admin.send(Server.residents.set_home(mover_id, calls.Edit.of(none, some(street[2]))))
  Customer {
    people: [user, newcomer],
    staff: [copy admin, copy clerk],  // They may see every user's data.
    staff_only: [
      "/_calls/people/*", "/_calls/homes/*", "/_calls/paths/*", "/_calls/street_map/*",
      "/_calls/residents/set_home",
    ],
    refused: [(signed_out, "/_calls/account/my_name"), (clerk, only_for_admins)],
    leavers: [(leaver, admin.new_call(Server.people.set_disabled(leaver_id, true)))],
  }
}

// The search finds an id again by its place in a reply, and only the admin's place in the list of
// people is the same in every replay. So it's the admin who moves in and out.
fn change_who_is_reached(admin: TestClient, street: [Text]) {
  (admin_id, home) = (admin.send(Server.people.list())[0].id, some(street[2]))
  _ = admin.send(Server.residents.set_home(admin_id, calls.Edit.of(none, home)))
  _ = admin.send(Server.residents.set_home(admin_id, calls.Edit.of(home, none)))
  _ = admin.send(Server.paths.set_length(street[4], street[5], calls.Edit.of(30, 900)))
}
