import test_tabs
import server/scenarios { Checkpoint, checkpoint, last_as_reply, wait }
import ./main { play }
import ./neighborhood { ElmRow, write_post }
import ./posts

fn mail_counts(since: Checkpoint) -> List<Int> {
  wait(30s)
  ["bo", "cy", "lou"].map(name => since.outgoing_calls("MAIL {name}@example.com").size)
}

test "those who ask are mailed once, and only when a post reaches them" with scenarios, test_tabs {
  play(() => {
    elm = ElmRow()
    (ann, bo, cy, lou) = (
      elm.resident("ann", 1),
      elm.resident("bo", 2),
      elm.resident("cy", 3),
      elm.resident("lou", 12),
    )
    bo.open_tab("/account").click("Email me when a post reaches my home")
    lou.send(Server.alerts.switch(true))
    for is_on in [true, false] { cy.send(Server.alerts.switch(is_on)) }

    since = checkpoint()
    id = write_post(ann, "Lost cat")
    bo.send(Server.posts.pass_on(id))
    expect mail_counts(since) == [1, 0, 0]
    cy.send(Server.posts.pass_on(id))
    expect mail_counts(since) == [1, 0, 1]

    sent = last_as_reply(since.outgoing_calls("MAIL lou@example.com"))
    expect sent.contains("https://app.example/posts/{id}") and not sent.contains("Lost cat")
  })
}
