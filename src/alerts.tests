import test_tabs
import server/scenarios {
  Checkpoint, TestClient, checkpoint, kill, last_as_reply, set_peer, start, wait,
}
import ./board
import ./conversations
import ./helpers/accounts { invited }
import ./helpers/neighborhood { ElmRow, has_post, reach_of, write_post }
import ./helpers/talking { answer_post, mails_to, message_mails, read_all, unread_count_of }
import ./main { play }
import ./people
import ./posts

fn mail_counts(since: Checkpoint) -> List<Int> {
  wait(30s)
  ["bo", "cy", "lou"].map(name => since.outgoing_calls("MAIL {name}@example.com").size)
}

test "those who ask are mailed once, and only when a post reaches them" with scenarios, test_tabs {
  play(() => {
    elm = ElmRow()
    (ann, bo, cy, lou) = (
      elm.resident("ann", 1),
      elm.resident("bo", 2),
      elm.resident("cy", 3),
      elm.resident("lou", 12),
    )
    bo.open_tab("/account")
      .click("Email me when a post reaches my home, or I get a private message")
    lou.send(Server.alerts.switch(true))
    for is_on in [true, false] { cy.send(Server.alerts.switch(is_on)) }

    since = checkpoint()
    id = write_post(ann, "Lost cat")
    bo.send(Server.posts.pass_on(id))
    expect mail_counts(since) == [1, 0, 0]
    cy.send(Server.posts.pass_on(id))
    expect mail_counts(since) == [1, 0, 1]

    sent = last_as_reply(since.outgoing_calls("MAIL lou@example.com"))
    expect sent.contains("https://app.example/posts/{id}") and not sent.contains("Lost cat")
  })
}

test "a home that a new path takes in isn't mailed, then or with the next ring" with scenarios {
  play(() => {
    elm = ElmRow()
    for number in [7, 12] { elm.owner(number).send(Server.alerts.switch(true)) }
    since = checkpoint()
    id = write_post(elm.owner(1), "Lost cat")
    elm.add_path(1, 12)
    expect has_post(elm.owner(12), id) and reach_of(elm.owner(1), id).rings == [10]
    for number in [2, 3] { elm.owner(number).send(Server.posts.pass_on(id)) }
    wait(30s)
    expect not has_post(elm.owner(7), id) and since.outgoing_calls("MAIL").is_empty()

    elm.owner(4).send(Server.posts.pass_on(id))
    expect mails_to(7, since).size == 1 and mails_to(12, since).is_empty()
  })
}

// The one mail that Gus gets, without its date and its two random ids.
fn mail_about(id: Str, since: Checkpoint) -> List<Text> {
  wait(30s)
  sent = since.outgoing_calls("MAIL gus@example.com")
  expect sent.size == 1
  lines = sent[0].text.replace("=\r\n", "").replace(id, "ID").lines().map(line => Text(line))
  lines.filter(line => not line.starts_with("Date:") and not line.starts_with("Message-ID:"))
}

// two_worlds doesn't compare mail.
test "a mail is the same whoever wrote the post, wherever they live and whoever pressed"
    with scenarios {
  play(() => {
    elm = ElmRow()
    elm.resident("gus", 7).send(Server.alerts.switch(true))
    at_first = checkpoint()
    from_next_door = mail_about(write_post(elm.resident("flo", 6), "Lost keys"), at_first)

    later = checkpoint()
    id = write_post(elm.resident("ann", 1), "Lost cat")
    for number in [2, 3] {
      elm.resident("r{number}", number).send(Server.posts.pass_on(id))
    }

    expect mail_about(id, later) == from_next_door
  })
}

type Meanwhile =
  | nothing_changes
  | moves_nearby
  | moves_far
  | is_disabled
  | is_cut_off
  | post_is_taken_down

// Ann wrote the post at number 1, and Bo lives at number 2.
fn happen(meanwhile: Meanwhile, elm: ElmRow, ann: TestClient, bo_id: Str, post_id: Str) {
  match meanwhile {
    :nothing_changes => {}
    :moves_nearby => elm.move(bo_id, from: 2, to: 6)
    :moves_far => elm.move(bo_id, from: 2, to: 7)
    :is_disabled => elm.steward.send(Server.people.set_disabled(bo_id, true))
    :is_cut_off => elm.remove_path(1, 2)
    :post_is_taken_down => ann.send(Server.posts.take_down(post_id))
  }
}

test "a mail that has been held up is sent only if its link still works" with scenarios {
  meanwhile = each(Meanwhile.all)
  play(() => {
    elm = ElmRow()
    (ann, (bo, bo_id)) = (elm.resident("ann", 1), invited("bo", home_id: elm.home(2)))
    bo.send(Server.alerts.switch(true))
    since = checkpoint()
    set_peer("smtp", :down)
    id = write_post(ann, "Lost cat")
    wait(10s)
    happen(meanwhile, elm, ann, bo_id, id)

    set_peer("smtp", :ok, optional: true)
    wait(2m)
    can_open = bo.post_call(Server.board.one(id)).status() == 200
    expect can_open == (meanwhile is :nothing_changes | :moves_nearby)
    expect mail_counts(since) == [Int(can_open), 0, 0]
  })
}

test "the first admin, whose address no mail has confirmed, gets alerts too" with scenarios {
  play(() => {
    elm = ElmRow()
    admin_id = elm.steward.send(Server.people.list())[0].id
    elm.move(admin_id, from: none, to: 2)
    elm.steward.send(Server.alerts.switch(true))
    since = checkpoint()
    _ = write_post(elm.resident("ann", 1), "Lost cat")
    wait(30s)
    expect since.outgoing_calls("MAIL admin@example.com").size == 1
  })
}

test "taking each post down again doesn't let someone mail a neighbor without end" with scenarios {
  play(() => {
    elm = ElmRow()
    ann = elm.resident("ann", 1)
    elm.resident("bo", 2).send(Server.alerts.switch(true))
    since = checkpoint()
    for _ in 0..100 {
      id = write_post(ann, "Buy my book")
      wait(1s)
      ann.send(Server.posts.take_down(id))
    }

    expect write_post(ann, "One more") fails e and e.message.contains("in a day")
    _ = write_post(elm.resident("al", 1), "Lost cat")
    expect mail_counts(since) == [101, 0, 0]
  })
}

test "a mail is sent when a conversation goes from nothing unread to something unread"
    with scenarios {
  play(() => {
    elm = ElmRow()
    (ann, bo, since) = (elm.owner(1), elm.owner(2), checkpoint())
    ann.send(Server.alerts.switch(true))
    id = answer_post(bo, write_post(ann, "Lost cat"), "He's in my shed")
    for _ in 0..2 { bo.send(Server.conversations.add(id, "Still in my shed")) }
    expect message_mails(1, since).size == 1

    read_all(ann, id)
    ann.send(Server.conversations.add(id, "I'm at number 1"))
    bo.send(Server.conversations.add(id, "Out of my shed"))
    expect message_mails(2, since).is_empty() and message_mails(1, since).size == 2
    for sent in message_mails(1, since) {
      expect sent.contains("https://app.example/messages/{id}")
      for secret in ["Owner", "owner2", "Lost", "shed", "number 1"] {
        expect not sent.contains(secret)
      }
    }
  })
}

test "a message that came while someone had lost the post is never mailed" with scenarios {
  is_held_up = each(false, true)
  play(() => {
    elm = ElmRow()
    (ann, bo) = (elm.owner(1), elm.owner(2))
    post_id = write_post(ann, "Lost cat")
    bo.send(Server.alerts.switch(true))
    id = answer_post(bo, post_id)
    elm.move(elm.owner_id(2), from: 2, to: 12)
    since = checkpoint()
    if is_held_up { set_peer("smtp", :down, optional: true) }
    ann.send(Server.conversations.add(id, "I'm at number 1"))
    for number in [3, 4] { elm.owner(number).send(Server.posts.pass_on(post_id)) }
    set_peer("smtp", :ok, optional: true)
    wait(2m)
    expect unread_count_of(bo) == 1 and message_mails(2, since).is_empty()
  })
}

test "a message's mail that has been held up is sent only if its link still works" with scenarios {
  meanwhile = each(Meanwhile.all)
  is_switched_off = meanwhile is :nothing_changes and each(false, true)
  play(() => {
    elm = ElmRow()
    (ann, bo, bo_id) = (elm.owner(1), elm.owner(2), elm.owner_id(2))
    post_id = write_post(ann, "Lost cat")
    id = answer_post(bo, post_id)
    bo.send(Server.alerts.switch(true))
    since = checkpoint()
    set_peer("smtp", :down)
    ann.send(Server.conversations.add(id, "I'm at number 1"))
    wait(10s)
    happen(meanwhile, elm, ann, bo_id, post_id)
    if is_switched_off { bo.send(Server.alerts.switch(false)) }

    set_peer("smtp", :ok, optional: true)
    wait(2m)
    can_open = bo.post_call(Server.conversations.one(id)).status() == 200
    expect can_open == (meanwhile is :nothing_changes | :moves_nearby)
    expect message_mails(2, since).size == Int(can_open and not is_switched_off)
  })
}

test "both kinds of mail outlast a restart, unless emails were switched off meanwhile"
    with scenarios {
  play(() => {
    elm = ElmRow()
    (ann, readers, since) = (elm.owner(1), [elm.owner(2), elm.owner(3)], checkpoint())
    set_peer("smtp", :down)
    for reader in readers { reader.send(Server.alerts.switch(true)) }
    post_id = write_post(ann, "Lost cat")
    ids = readers.map(reader => answer_post(reader, post_id))
    for id in ids { ann.send(Server.conversations.add(id, "I'm at number 1")) }
    for is_on in [false, true] { readers[1].send(Server.alerts.switch(is_on)) }
    kill()
    set_peer("smtp", :ok)
    start([])
    wait(2m)

    sent = mails_to(2, since)
    expect sent.size == 2 and mails_to(3, since).is_empty()
    for link in ["/posts/{post_id}", "/messages/{ids[0]}"] {
      expect sent.count(text => text.contains(link)) == 1
    }
  })
}

// How many mails about messages a change with no server has queued for someone. This isn't in
// helpers/, since only this module can see the queue.
pub fn queued_for(tx: Tx, user_id: Str) -> Int { MessageAlerts {}.count_for(tx, user_id) }
