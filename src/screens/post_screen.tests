import test_tabs { css }
import server/scenarios { becomes_true, wait }
import ../board
import ../helpers/accounts { invited }
import ../helpers/neighborhood { ElmRow, headlines, write_post }
import ../main { play }
import ../paths { Meters }
import ../posts

test "a writer watches a post spread, settles it and takes it down" with scenarios, test_tabs {
  play(() => {
    elm = ElmRow()
    ann = elm.resident("ann", 1)
    id = write_post(ann, "Lost cat")
    tab = ann.open_tab("/posts/{id}")
    expect tab.is_visible("5 homes reached") and tab.count(css(".dot")) == 5

    elm.resident("bo", 2).send(Server.posts.pass_on(id))
    expect becomes_true(
      15s,
      () => tab.is_visible("Passed on by 1 of the 2 households needed for the next ring."),
    )
    elm.resident("cy", 3).send(Server.posts.pass_on(id))
    expect becomes_true(15s, () => tab.is_visible("11 homes reached"))
    expect tab.is_visible("Reached 11 homes")
    expect tab.count(css(".ring.reached")) == 2 and tab.count(css(".dot")) == 11

    tab.click("Mark as settled")
    expect tab.is_visible("Settled")
    tab.click("Take down")
    expect tab.screen().contains("Any private conversations about it will be deleted too.")
    tab.click("Take it down")
    expect tab.address() == "/" and not tab.is_visible("Lost cat")
  })
}

test "a reader and a writer talk, and the reader never sees the writer's name"
    with scenarios, test_tabs {
  play(() => {
    elm = ElmRow()
    ann = elm.resident("annabel", 1)
    writer = ann.open_tab("/posts/{write_post(ann, "Lost cat")}")
    reader = elm.resident("bo", 2).open_tab("/")
    reader.click("Reply")
    reader.type("Your reply", "Try my shed")
    reader.click("Send")
    writer.type("Your update", "Found him")
    writer.click("Send")
    expect becomes_true(15s, () => reader.texts(css("li p")) == ["Try my shed", "Found him"])
    expect reader.texts(css("li strong")) == ["bo", "A neighbor"]
    for hidden in ["annabel", "1 Elm Row", "Take down", "Mark as settled", "homes reached"] {
      expect not reader.screen().contains(hidden)
    }

    reader.click("Remove the reply “Try my shed”")
    reader.click("Remove it")
    reader.click("Back to the board")
    expect reader.is_visible("Update: Found him") and reader.is_visible("1 reply")
  })
}

test "a half-typed reply is still there after a reload, even if the post has moved on"
    with scenarios, test_tabs {
  play(() => {
    elm = ElmRow()
    id = write_post(elm.resident("ann", 1), "Lost cat")
    tab = elm.resident("bo", 2).open_tab("/posts/{id}")
    tab.type("Your reply", "Try my")
    tab.click("Pass it on: Lost cat")
    tab.reload()
    expect tab.value("Your reply") == "Try my"
  })
}

const no_readers = "No home has this now, because the neighborhood has changed. Write it again to reach your neighbors."

test "a writer is told while a longer path leaves their post with no readers"
    with scenarios, test_tabs {
  play(() => {
    elm = ElmRow.with_oak_way()
    ann = elm.owner(1)
    id = write_post(ann, "Lost cat")
    elm.set_length(1, 2, was: 30, now: 160)
    wait(1h)
    expect headlines(elm.owner(2)).is_empty()
    tab = ann.open_tab("/")
    expect tab.texts(css(".progress")) == [no_readers]
    tab.click("Lost cat")
    expect tab.texts(css("aside p")) == [no_readers] and tab.count(css("progress")) == 0

    tab.click("Mark as settled")
    expect not tab.screen().contains("No home has this")
    tab.click("Reopen")
    expect tab.texts(css(".progress")) == [no_readers]

    elm.set_length(1, 2, was: 160, now: 30)
    tab.visit("/posts/{id}")
    expect tab.texts(css(".progress")) == ["Reached 5 homes"]
    expect tab.is_visible("Passed on by 0 of the 2 households needed for the next ring.")
  })
}

type PathEdit = is_left | is_lengthened(Meters) | is_removed

// The first ring is numbers 2 to 4. Ann may move into it, but can't press for her own post.
test "a writer is told to write again exactly if nobody at another home can open their post"
    with scenarios, test_tabs {
  path: PathEdit = each(:is_left, :is_lengthened(90), :is_lengthened(91), :is_removed)
  leavers: List<Int> = each([], [2], [2, 3, 4])
  anns_home = each(1, 2)
  play(() => {
    elm = ElmRow()
    elm.set_pace(first_ring: 3, percent: 30)
    (ann, ann_id) = invited("ann", home_id: elm.home(1))
    id = write_post(ann, "Lost cat")
    for number in leavers { elm.move(elm.owner_id(number), from: number, to: none) }
    elm.move(ann_id, from: 1, to: anns_home)
    match path {
      :is_left => {}
      :is_lengthened(meters) => elm.set_length(1, 2, was: 30, now: meters)
      :is_removed => elm.remove_path(1, 2)
    }

    neighbors = List.filled_by(11, index => elm.owner(index + 2))
    is_read = neighbors.any(it => it.post_call(Server.board.one(id)).status() == 200)
    tab = ann.open_tab("/posts/{id}")
    expect tab.texts(css(".progress, aside p")).count(it => it == no_readers)
      == if is_read { 0 } else { 2 }
    expect tab.screen().contains("needed for the next ring") == is_read
  })
}

test "the form for a reply says that it's public, to the writer too" with scenarios, test_tabs {
  number = each(1, 2)
  play(() => {
    elm = ElmRow()
    tab = elm.owner(number).open_tab("/posts/{write_post(elm.owner(1), "Lost cat")}")
    expect tab.is_visible("Public") and tab.count(css("form")) == 1
    expect tab.texts(css("form .hint"))[0].starts_with("Everyone whom this post reaches will see")
  })
}
