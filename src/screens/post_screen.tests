import calls { Edit }
import test_tabs { css }
import server/scenarios { becomes_true, wait }
import ../main { play }
import ../neighborhood { ElmRow, headlines, write_post }
import ../paths
import ../posts

test "a writer watches a post spread, settles it and takes it down" with scenarios, test_tabs {
  play(() => {
    elm = ElmRow()
    ann = elm.resident("ann", 1)
    id = write_post(ann, "Lost cat")
    tab = ann.open_tab("/posts/{id}")
    expect tab.is_visible("5 homes reached") and tab.count(css(".dot")) == 5

    elm.resident("bo", 2).send(Server.posts.pass_on(id))
    expect becomes_true(
      15s,
      () => tab.is_visible("Passed on by 1 of the 2 households needed for the next ring."),
    )
    elm.resident("cy", 3).send(Server.posts.pass_on(id))
    expect becomes_true(15s, () => tab.is_visible("11 homes reached"))
    expect tab.is_visible("Reached 11 homes")
    expect tab.count(css(".ring.reached")) == 2 and tab.count(css(".dot")) == 11

    tab.click("Mark as settled")
    expect tab.is_visible("Settled")
    tab.click("Take down")
    tab.click("Take it down")
    expect tab.address() == "/" and not tab.is_visible("Lost cat")
  })
}

test "a reader and a writer talk, and the reader never sees the writer's name"
    with scenarios, test_tabs {
  play(() => {
    elm = ElmRow()
    ann = elm.resident("annabel", 1)
    writer = ann.open_tab("/posts/{write_post(ann, "Lost cat")}")
    reader = elm.resident("bo", 2).open_tab("/")
    reader.click("Reply")
    reader.type("Your reply", "Try my shed")
    reader.click("Send")
    writer.type("Your update", "Found him")
    writer.click("Send")
    expect becomes_true(15s, () => reader.texts(css("li p")) == ["Try my shed", "Found him"])
    expect reader.texts(css("li strong")) == ["bo", "A neighbor"]
    for hidden in ["annabel", "1 Elm Row", "Take down", "Mark as settled", "homes reached"] {
      expect not reader.screen().contains(hidden)
    }

    reader.click("Remove the reply “Try my shed”")
    reader.click("Remove it")
    reader.click("Back to the board")
    expect reader.is_visible("Update: Found him") and reader.is_visible("1 reply")
  })
}

test "a half-typed reply is still there after a reload, even if the post has moved on"
    with scenarios, test_tabs {
  play(() => {
    elm = ElmRow()
    id = write_post(elm.resident("ann", 1), "Lost cat")
    tab = elm.resident("bo", 2).open_tab("/posts/{id}")
    tab.type("Your reply", "Try my")
    tab.click("Pass it on: Lost cat")
    tab.reload()
    expect tab.value("Your reply") == "Try my"
  })
}

const no_readers = "No home has this now, because the neighborhood has changed. Write it again to reach your neighbors."

test "a writer is told while a longer path leaves their post with no readers"
    with scenarios, test_tabs {
  play(() => {
    elm = ElmRow.with_oak_way()
    ann = elm.owner(1)
    id = write_post(ann, "Lost cat")
    _ = elm.steward.send(Server.paths.set_length(elm.home(1), elm.home(2), Edit.of(30, 160)))
    wait(1h)
    expect headlines(elm.owner(2)).is_empty()
    tab = ann.open_tab("/")
    expect tab.texts(css(".progress")) == [no_readers]
    tab.click("Lost cat")
    expect tab.texts(css("aside p")) == [no_readers] and tab.count(css("progress")) == 0

    tab.click("Mark as settled")
    expect not tab.screen().contains("No home has this")
    tab.click("Reopen")
    expect tab.texts(css(".progress")) == [no_readers]

    _ = elm.steward.send(Server.paths.set_length(elm.home(1), elm.home(2), Edit.of(160, 30)))
    tab.visit("/posts/{id}")
    expect tab.texts(css(".progress")) == ["Reached 5 homes"]
    expect tab.is_visible("Passed on by 0 of the 2 households needed for the next ring.")
  })
}
