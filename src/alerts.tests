import calls { Edit }
import test_tabs
import server/scenarios { Checkpoint, checkpoint, last_as_reply, set_peer, wait }
import ./main { play }
import ./neighborhood { ElmRow, write_post }
import ./people { invited }
import ./posts
import ./paths
import ./board
import ./residents

fn mail_counts(since: Checkpoint) -> List<Int> {
  wait(30s)
  ["bo", "cy", "lou"].map(name => since.outgoing_calls("MAIL {name}@example.com").size)
}

test "those who ask are mailed once, and only when a post reaches them" with scenarios, test_tabs {
  play(() => {
    elm = ElmRow()
    (ann, bo, cy, lou) = (
      elm.resident("ann", 1),
      elm.resident("bo", 2),
      elm.resident("cy", 3),
      elm.resident("lou", 12),
    )
    bo.open_tab("/account").click("Email me when a post reaches my home")
    lou.send(Server.alerts.switch(true))
    for is_on in [true, false] { cy.send(Server.alerts.switch(is_on)) }

    since = checkpoint()
    id = write_post(ann, "Lost cat")
    bo.send(Server.posts.pass_on(id))
    expect mail_counts(since) == [1, 0, 0]
    cy.send(Server.posts.pass_on(id))
    expect mail_counts(since) == [1, 0, 1]

    sent = last_as_reply(since.outgoing_calls("MAIL lou@example.com"))
    expect sent.contains("https://app.example/posts/{id}") and not sent.contains("Lost cat")
  })
}

// The one mail that Gus gets, without its date and its two random ids.
fn mail_about(id: Str, since: Checkpoint) -> List<Text> {
  wait(30s)
  sent = since.outgoing_calls("MAIL gus@example.com")
  expect sent.size == 1
  lines = sent[0].text.replace("=\r\n", "").replace(id, "ID").lines().map(line => Text(line))
  lines.filter(line => not line.starts_with("Date:") and not line.starts_with("Message-ID:"))
}

// two_worlds doesn't compare mail.
test "a mail is the same whoever wrote the post, wherever they live and whoever pressed"
    with scenarios {
  play(() => {
    elm = ElmRow()
    elm.resident("gus", 7).send(Server.alerts.switch(true))
    at_first = checkpoint()
    from_next_door = mail_about(write_post(elm.resident("flo", 6), "Lost keys"), at_first)

    later = checkpoint()
    id = write_post(elm.resident("ann", 1), "Lost cat")
    for number in [2, 3] {
      elm.resident("r{number}", number).send(Server.posts.pass_on(id))
    }

    expect mail_about(id, later) == from_next_door
  })
}

type Meanwhile =
  | nothing_changes
  | moves_nearby
  | moves_far
  | is_disabled
  | is_cut_off
  | post_is_taken_down

test "a mail that has been held up is sent only if its link still works" with scenarios {
  meanwhile = each(Meanwhile.all)
  play(() => {
    elm = ElmRow()
    (ann, (bo, bo_id)) = (elm.resident("ann", 1), invited("bo", home_id: elm.home(2)))
    bo.send(Server.alerts.switch(true))
    since = checkpoint()
    set_peer("smtp", :down)
    id = write_post(ann, "Lost cat")
    wait(10s)
    match meanwhile {
      :nothing_changes => {}
      :moves_nearby => elm.move(bo_id, from: 2, to: 6)
      :moves_far => elm.move(bo_id, from: 2, to: 7)
      :is_disabled => elm.steward.send(Server.people.set_disabled(bo_id, true))
      :is_cut_off => elm.steward.send(Server.paths.remove(elm.home(1), elm.home(2)))
      :post_is_taken_down => ann.send(Server.posts.take_down(id))
    }

    set_peer("smtp", :ok, optional: true)
    wait(2m)
    can_open = bo.post_call(Server.board.one(id)).status() == 200
    expect can_open == (meanwhile is :nothing_changes | :moves_nearby)
    expect mail_counts(since) == [Int(can_open), 0, 0]
  })
}

test "the first admin, whose address no mail has confirmed, gets alerts too" with scenarios {
  play(() => {
    elm = ElmRow()
    admin_id = elm.steward.send(Server.people.list())[0].id
    _ = elm.steward.send(Server.residents.set_home(admin_id, Edit.of(none, some(elm.home(2)))))
    elm.steward.send(Server.alerts.switch(true))
    since = checkpoint()
    _ = write_post(elm.resident("ann", 1), "Lost cat")
    wait(30s)
    expect since.outgoing_calls("MAIL admin@example.com").size == 1
  })
}

test "taking each post down again doesn't let someone mail a neighbor without end" with scenarios {
  play(() => {
    elm = ElmRow()
    ann = elm.resident("ann", 1)
    elm.resident("bo", 2).send(Server.alerts.switch(true))
    since = checkpoint()
    for _ in 0..100 {
      id = write_post(ann, "Buy my book")
      wait(1s)
      ann.send(Server.posts.take_down(id))
    }

    expect write_post(ann, "One more") fails e and e.message.contains("in a day")
    _ = write_post(elm.resident("al", 1), "Lost cat")
    expect mail_counts(since) == [101, 0, 0]
  })
}
