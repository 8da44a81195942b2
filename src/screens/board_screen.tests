import test_tabs { css }
import server/scenarios { becomes_true, wait }
import ../helpers/neighborhood { ElmRow, write_post, write_signed_post }
import ../main { play }
import ../posts

test "the board shows what has reached a home, with rough distances, by topic"
    with scenarios, test_tabs {
  play(() => {
    elm = ElmRow()
    flo = elm.resident("flo", 6)
    tab = flo.open_tab("/")
    expect tab.is_visible("All quiet. Nothing has reached your home lately.")

    _ = write_post(elm.resident("ann", 1), "Lost cat")
    _ = write_post(elm.resident("lou", 12), "Too far away")
    _ = write_signed_post(elm.resident("gus", 7), "Plums")
    _ = write_post(elm.resident("fay", 6), "Lost keys")
    wait(1s)
    _ = write_post(flo, "Found a glove")
    tab.reload()
    expect tab.texts(css(".post h2")) == ["Found a glove", "Lost keys", "Plums", "Lost cat"]
    expect tab.texts(css(".distance"))
      == ["Your post", "From your home", "Within 250 m", "Within 250 m"]
    expect tab.texts(css(".writer")) == ["A neighbor", "A neighbor", "gus", "A neighbor"]
    expect tab.texts(css(".progress"))[0] == "Reached 6 homes" and tab.count(css(".pass")) == 2

    tab.click("Giving away")
    expect tab.texts(css(".post h2")) == ["Plums"]
    tab.click("Your posts")
    expect tab.texts(css(".post h2")) == ["Found a glove"]
  })
}

test "presses carry a post to a far home's open board, even if a reply is lost"
    with scenarios, test_tabs {
  play(() => {
    elm = ElmRow()
    _ = write_post(elm.resident("ann", 1), "Lost cat")
    (bo, cy) = (elm.resident("bo", 2).open_tab("/"), elm.resident("cy", 3).open_tab("/"))
    lou = elm.resident("lou", 12).open_tab("/")
    expect bo.is_visible("It takes 2 more households to send it farther.")

    bo.set_network(each(:ok, :lost_reply(1), :repeat(5s)))
    bo.click("Pass it on: Lost cat")
    wait(45s)
    expect bo.is_visible("Your household passed this on. It takes 1 more.")
    expect cy.is_visible("Your press would send it farther.") and not lou.is_visible("Lost cat")

    cy.click("Pass it on: Lost cat")
    expect becomes_true(15s, () => lou.is_visible("This has reached every home that it can."))
    expect lou.texts(css(".distance")) == ["250 m to 500 m away"]
  })
}

test "readers aren't told that everyone has a post that can't cross a gap in the paths"
    with scenarios, test_tabs {
  play(() => {
    elm = ElmRow()
    elm.remove_path(4, 5)
    _ = write_post(elm.resident("ann", 1), "Burst water main")
    expect elm.resident("bo", 2).open_tab("/").texts(css(".progress"))
      == ["This has reached every home that it can."]
  })
}

test "someone whose press is overtaken is told why it wasn't needed" with scenarios, test_tabs {
  play(() => {
    elm = ElmRow()
    pressing = Server.posts.pass_on(write_post(elm.resident("ann", 1), "Lost cat"))
    (bo, cy, di) =
      (elm.resident("bo", 2), elm.resident("cy", 3), elm.resident("di", 4).open_tab("/"))
    di.set_network(:late_request(2s))
    di.click("Pass it on: Lost cat")
    bo.send(pressing)
    cy.send(pressing)
    expect becomes_true(
      10s,
      () => di.is_visible("This has already reached every home that it can."),
    )
  })
}

test "only the outermost ring has the button, and nobody does once a post is settled"
    with scenarios, test_tabs {
  play(() => {
    elm = ElmRow()
    elm.set_pace(first_ring: 3, percent: 30)
    ann = elm.resident("ann", 1)
    readers = [elm.resident("bo", 2), elm.resident("cy", 3), elm.resident("ed", 5)]
    id = write_post(ann, "Lost cat")
    readers[0].send(Server.posts.pass_on(id))

    tabs = readers.map(reader => reader.open_tab("/"))
    expect tabs.map(tab => tab.count(css(".pass"))) == [0, 0, 1]
    expect tabs.flat_map(tab => tab.texts(css(".progress"))) == [
      "Your household passed this on.",
      "This has traveled on to homes farther out.",
      "It takes 2 more households to send it farther.",
    ]
    expect readers[1].send(Server.posts.pass_on(id)) fails e
      and e.message.contains("already traveled on")

    ann.send(Server.posts.set_settled(id, true))
    expect becomes_true(15s, () => tabs[2].is_visible("Settled"))
    expect tabs[2].count(css(".pass")) == 0
  })
}

// Only a post from number 1 or 2 has a first ring of exactly three that takes in number 3.
test "a ring isn't told how many households it needs if that would give a home away"
    with scenarios, test_tabs {
  play(() => {
    elm = ElmRow()
    elm.set_pace(first_ring: 3, percent: 100)
    _ = write_post(elm.resident("ann", each(1, 5)), "Lost cat")
    tab = elm.resident("cy", 3).open_tab("/")
    expect tab.texts(css(".progress")) == ["It goes farther if enough households pass it on."]
    tab.click("Pass it on: Lost cat")
    expect tab.texts(css(".progress")) == ["Your household passed this on."]
  })
}

test "older posts are on a second page" with scenarios, test_tabs {
  play(() => {
    ann = ElmRow().resident("ann", 1)
    _ = write_post(ann, "Oldest")
    wait(1s)
    for _ in 0..15 { _ = write_post(ann, "Newer") }
    tab = ann.open_tab(each("/", "/mine"))
    tab.click(css("main nav button", text: "2"))
    expect tab.texts(css(".post h2")) == ["Oldest"]
  })
}
