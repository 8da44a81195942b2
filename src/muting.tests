// Muting someone's private messages. Ann, Bo, Cy and Di are the owners of numbers 1 to 4.
import tasks
import server/scenarios { TestClient, checkpoint, kill, set_peer, start, wait }
import ./alerts
import ./conversations
import ./helpers/accounts { invited, take_name }
import ./helpers/neighborhood { has_post, reach_of, write_post, write_signed_post }
import ./helpers/races { Lag, status_after }
import ./helpers/talking {
  Answered, answer_post, inbox, is_hidden_from, message_mails, mute, read_all, texts_in, unmute,
}
import ./main { play }
import ./posts
import ./replies

fn write_again(person: TestClient, id: Str) { person.send(Server.conversations.add(id, "Hello?")) }

test "a mute covers both of someone's conversations, lasts, and is undone from either"
    with scenarios {
  play(() => {
    Answered { elm, bos_cat, bos_sofa, .. } = Answered()
    (ann, bo, since) = (elm.owner(1), elm.owner(2), checkpoint())
    read_all(ann, bos_cat)
    mute(ann, bos_cat)
    expect inbox(ann)
      == ["Lost cat, Owner 3*", "Spare sofa, Owner 2 (muted)", "Lost cat, Owner 2 (muted)"]

    write_again(bo, bos_cat)
    for is_restarted in [false, true] {
      if is_restarted {
        kill()
        start([])
      }

      expect inbox(ann)
        == ["Lost cat, Owner 2 (muted)", "Lost cat, Owner 3*", "Spare sofa, Owner 2 (muted)"]
      expect message_mails(1, since).is_empty()
    }

    read_all(ann, bos_sofa)
    unmute(ann, bos_sofa)
    expect inbox(ann) == ["Lost cat, Owner 2*", "Lost cat, Owner 3*", "Spare sofa, Owner 2"]
    expect texts_in(ann, bos_cat) == ["He's in my shed", "Hello?"]
    expect message_mails(1, since).is_empty()

    write_again(bo, bos_sofa)
    expect inbox(ann) == ["Spare sofa, Owner 2*", "Lost cat, Owner 2*", "Lost cat, Owner 3*"]
    expect message_mails(1, since).size == 1
  })
}

test "a mute outlasts its post, and goes with the two people and not a name or a home"
    with scenarios {
  play(() => {
    Answered { elm, cat, sofa, bos_cat, .. } = Answered()
    (ann, bo, cy, since) = (elm.owner(1), elm.owner(2), elm.owner(3), checkpoint())
    mute(ann, bos_cat)
    for id in [cat, sofa] { ann.send(Server.posts.take_down(id)) }
    party = write_post(ann, "Street party")
    take_name(bo, "Pat")
    elm.move(elm.owner_id(2), from: 2, to: 5)
    _ = answer_post(bo, party)
    expect inbox(ann) == ["Street party, Pat (muted)"] and message_mails(1, since).is_empty()

    take_name(cy, "Pat")
    _ = answer_post(cy, party)
    expect inbox(ann) == ["Street party, Pat*", "Street party, Pat (muted)"]
    expect message_mails(1, since).size == 1

    elm.move(elm.owner_id(1), from: 1, to: none)
    elm.move(elm.owner_id(1), from: none, to: 9)
    expect inbox(ann) == ["Street party, Pat*", "Street party, Pat (muted)"]
  })
}

test "a muted person's posts, replies and presses are as before, and both can still write"
    with scenarios {
  play(() => {
    Answered { elm, cat, bos_cat, .. } = Answered()
    (ann, bo, since) = (elm.owner(1), elm.owner(2), checkpoint())
    mute(ann, bos_cat)
    ladder = write_signed_post(bo, "Ladder to lend")
    expect has_post(ann, ladder)

    id = answer_post(ann, ladder, "Yes please")
    expect inbox(bo) == ["Ladder to lend, Owner 1*", "Spare sofa, Owner 1", "Lost cat, nobody"]
    write_again(bo, id)
    expect texts_in(ann, id) == ["Yes please", "Hello?"]
    expect inbox(ann) == [
      "Ladder to lend, Owner 2 (muted)",
      "Lost cat, Owner 3*",
      "Spare sofa, Owner 2 (muted)",
      "Lost cat, Owner 2 (muted)",
    ]

    expect message_mails(2, since).size == 1 and message_mails(1, since).is_empty()
    expect since.outgoing_calls("MAIL owner1@example.com").size == 1  // for the ladder itself

    bo.send(Server.replies.add(cat, "Good luck"))
    bo.send(Server.posts.pass_on(cat))
    expect ann.send(Server.replies.list(cat)).map(it => it.reply.text) == ["Good luck"]
    expect reach_of(ann, cat).tally?.passed == 1
  })
}

test "a reader's mute carries from one signed post to the next" with scenarios {
  play(() => {
    elm = Answered().elm
    (cy, di, since) = (elm.owner(3), elm.owner(4), checkpoint())
    paint = answer_post(cy, write_signed_post(di, "Free paint"))
    mute(cy, paint)
    tiles = answer_post(cy, write_signed_post(di, "Free tiles"))
    for id in [paint, tiles] { write_again(di, id) }
    expect inbox(cy)
      == ["Free tiles, Owner 4 (muted)", "Free paint, Owner 4 (muted)", "Lost cat, nobody"]
    expect message_mails(3, since).is_empty()
  })
}

test "a mute isn't the home's, and neither a housemate nor an admin can change it" with scenarios {
  play(() => {
    Answered { elm, bos_cat, .. } = Answered()
    (ann, bo, al) = (elm.owner(1), elm.owner(2), elm.resident("al", 1))
    mute(ann, bos_cat)
    for other in [copy al, invited("sam", :admin, elm.home(3)).0] {
      expect is_hidden_from(other, bos_cat)
    }

    unmute(bo, bos_cat)
    expect inbox(bo) == ["Spare sofa, Owner 1", "Lost cat, nobody"]
    expect ann.send(Server.conversations.one(bos_cat)).summary.is_muted

    al.send(Server.alerts.switch(true))
    since = checkpoint()
    _ = answer_post(bo, write_post(al, "Lost keys"))
    wait(30s)
    expect inbox(al) == ["Lost keys, Owner 2*"]
    expect since.outgoing_calls("MAIL al@example.com").size == 1
  })
}

// Bo knows who signed the sofa, so he'd know who wrote whatever went quiet along with it.
test "no mute carries into or out of a conversation with an unnamed writer" with scenarios {
  play(() => {
    Answered { elm, bos_cat, bos_sofa, .. } = Answered()
    (ann, bo, since) = (elm.owner(1), elm.owner(2), checkpoint())
    bos_keys = answer_post(bo, write_post(ann, "Lost keys"))
    mute(bo, bos_sofa)
    for id in [bos_keys, bos_sofa, bos_cat] { write_again(ann, id) }
    expect inbox(bo) == ["Lost cat, nobody*", "Spare sofa, Owner 1 (muted)", "Lost keys, nobody*"]
    expect message_mails(2, since).size == 2

    mute(bo, bos_cat)
    unmute(bo, bos_sofa)
    expect inbox(bo) == ["Lost cat, nobody (muted)", "Spare sofa, Owner 1*", "Lost keys, nobody*"]

    mute(bo, bos_sofa)
    unmute(bo, bos_cat)
    expect inbox(bo) == ["Lost cat, nobody*", "Spare sofa, Owner 1 (muted)", "Lost keys, nobody*"]
  })
}

test "muting from two tabs at once drops a mail that was held up, and is undone once" (
  lags: [Lag; 2],
) with scenarios {
  play(() => {
    Answered { elm, bos_cat, bos_sofa, cys_cat, .. } = Answered()
    (ann, since) = (elm.owner(1), checkpoint())
    for id in [bos_cat, bos_sofa, cys_cat] { read_all(ann, id) }
    set_peer("smtp", :down)
    write_again(elm.owner(2), bos_cat)
    write_again(elm.owner(3), cys_cat)
    wait(10s)
    ann.send(Server.conversations.set_closed(bos_sofa, true))
    racers = [0, 1].map(_ => ann.new_call(Server.conversations.set_muted(bos_sofa, true)))
    simulate(only: [], () => {
      expect tasks.map_index(2, i => status_after(lags[i], racers[i])) == [200, 200]
      set_peer("smtp", :ok)
      wait(2m)
      expect message_mails(1, since).map(sent => sent.contains(cys_cat)) == [true]

      unmute(ann, bos_sofa)
      expect inbox(ann) == ["Lost cat, Owner 3*", "Lost cat, Owner 2*", "Spare sofa, Owner 2"]
      expect ann.send(Server.conversations.one(bos_sofa)).is_closed_by_me
    })
  })
}

// Bo's mute is of the one conversation, and Ann's is of him.
test "a mail that was held up is dropped by a later mute, even if that's undone, and by no other"
    with scenarios {
  (number, is_muted_after) = (each(1, 2), each(false, true))
  play(() => {
    Answered { elm, bos_cat, .. } = Answered()
    (person, other, since) = (elm.owner(number), elm.owner(3 - number), checkpoint())
    read_all(person, bos_cat)
    mute(person, bos_cat)
    unmute(person, bos_cat)
    set_peer("smtp", :down)
    write_again(other, bos_cat)
    wait(10s)
    if is_muted_after { mute(person, bos_cat) }
    unmute(person, bos_cat)
    mute(other, bos_cat)
    kill()
    start([])

    set_peer("smtp", :ok)
    wait(2m)
    expect person.send(Server.conversations.one(bos_cat)).summary.is_unread
    expect message_mails(number, since).size == Int(not is_muted_after)
  })
}

// Which mails come would tell Bo as much as a mark would.
test "muting a signed post's writer drops no mail that was held up for their unsigned one"
    with scenarios {
  is_sofa_muted = each(false, true)
  play(() => {
    Answered { elm, bos_cat, bos_sofa, .. } = Answered()
    (muted, other) = if is_sofa_muted { (bos_sofa, bos_cat) } else { (bos_cat, bos_sofa) }
    since = checkpoint()
    set_peer("smtp", :down)
    for id in [muted, other] { write_again(elm.owner(1), id) }
    wait(10s)
    mute(elm.owner(2), muted)

    set_peer("smtp", :ok)
    wait(2m)
    expect message_mails(2, since).map(sent => sent.contains(other)) == [true]
  })
}
