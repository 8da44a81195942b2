import test_server
import test_tabs { css }
import server/scenarios { becomes_true, wait }
import ../conversations
import ../helpers/neighborhood { ElmRow, write_post, write_signed_post }
import ../helpers/talking { answer_post, mute, unmute, unread_count_of }
import ../main { play }

test "a reader answers in private, and the two talk without reloading" with scenarios, test_tabs {
  play(() => {
    elm = ElmRow()
    (ann, bo) = (elm.owner(1), elm.owner(2))
    post_id = write_post(ann, "Lost cat")
    (writer, reader) = (ann.open_tab("/posts/{post_id}"), bo.open_tab("/posts/{post_id}"))
    expect not writer.is_visible("Answer in private")
    reader.click("Answer in private")
    expect reader.count(css("form")) == 1 and not reader.is_visible("Your reply")
    expect reader.texts(css(".hint")) == [
      "Only the post's writer will see this. They'll see your name, but not your address or how far away you live.",
    ]
    reader.type("Your private message", "He's in my shed")
    reader.click("Send in private")

    expect becomes_true(5s, () => writer.texts(css(".conversations .name")) == ["Owner 2"])
    wait(1s)
    writer.click(css(".conversations a"))
    expect writer.texts(css(".hint")) == [
      "Only Owner 2 will see this. They'll see “A neighbor” in place of your name, and not your address unless you type it.",
    ]
    writer.type("Your private message", "I'm at number 1")
    writer.click("Send in private")
    expect writer.value("Your private message") == ""

    expect becomes_true(
      3s,
      () => reader.texts(css("li p")) == ["He's in my shed", "I'm at number 1"],
    )
    expect reader.texts(css("li strong")) == ["You", "A neighbor"]
    expect writer.texts(css("li strong")) == ["Owner 2", "You"]
    expect reader.texts(css("li time")).count(it => it.starts_with("Mar 1, 2027, 9:")) == 2
    expect not reader.received_text().contains("Owner 1")
    expect not writer.received_text().contains("Elm Row")

    reader.click("Lost cat")
    expect reader.texts(css(".conversations .name")) == ["A neighbor"]
    expect reader.is_visible("No replies yet") and not reader.is_visible("Answer in private")
  })
}

test "the writer of a signed post is told that they're named" with scenarios, test_tabs {
  play(() => {
    elm = ElmRow()
    (ann, bo) = (elm.owner(1), elm.owner(2))
    address = "/messages/{answer_post(bo, write_signed_post(ann, "Spare sofa"))}"
    expect ann.open_tab(address).texts(css(".hint")) == [
      "Only Owner 2 will see this. They'll see your name, since you signed the post, and not your address unless you type it.",
    ]
    expect bo.open_tab(address).texts(css("h1")) == ["Owner 1"]
  })
}

test "a message is read once its screen has shown it, and not in a hidden tab"
    with scenarios, test_tabs {
  play(() => {
    elm = ElmRow()
    (ann, bo) = (elm.owner(1), elm.owner(2))
    post_id = write_post(ann, "Lost cat")
    id = answer_post(bo, post_id)
    tab = ann.open_tab("/posts/{post_id}")
    expect tab.is_visible("Unread") and unread_count_of(ann) == 1
    tab.click(css(".conversations a"))
    expect unread_count_of(ann) == 0

    tab.hide()
    bo.send(Server.conversations.add(id, "Or he was"))
    wait(1m)
    expect unread_count_of(ann) == 1
    tab.set_network(:lost_request(test_server.every_time))
    tab.show()
    wait(2m)
    expect tab.is_visible("Or he was") and unread_count_of(ann) == 1
    tab.set_network(:ok)
    expect becomes_true(1m, () => unread_count_of(ann) == 0)

    bo.send(Server.conversations.add(id, "He's back"))
    expect becomes_true(3s, () => tab.is_visible("He's back") and unread_count_of(ann) == 0)
  })
}

test "a first message is sent once, even if its reply is lost" with scenarios, test_tabs {
  play(() => {
    elm = ElmRow()
    tab = elm.owner(2).open_tab("/posts/{write_post(elm.owner(1), "Lost cat")}/answer")
    tab.type("Your private message", "   ")
    tab.click("Send in private")
    expect tab.is_visible("Write a message of up to 1,000 characters.")
    tab.type("Your private message", "He's in my shed")
    tab.set_network(:lost_reply(1))
    tab.click("Send in private")
    wait(10s)
    expect tab.texts(css("li p")) == ["He's in my shed"]
  })
}

test "both see that a conversation is closed, and each undoes only their own closing"
    with scenarios, test_tabs {
  play(() => {
    elm = ElmRow()
    address = "/messages/{answer_post(elm.owner(2), write_post(elm.owner(1), "Lost cat"))}"
    (writer, reader) = (elm.owner(1).open_tab(address), elm.owner(2).open_tab(address))
    reader.click("Close this conversation")
    wait(4s)
    expect reader.screen().contains("You closed this")
      and writer.screen().contains("Owner 2 closed this")
    expect not writer.is_visible("Undo my closing")
    writer.click("Close it too")
    reader.click("Undo my closing")
    wait(4s)
    expect reader.screen().contains("A neighbor closed this")
    for tab in [writer, reader] {
      expect tab.count(css("form")) == 0 and tab.is_visible("He's in my shed")
    }

    writer.click("Undo my closing")
    wait(4s)
    for tab in [writer, reader] { expect tab.is_visible("Send in private") }
  })
}

test "either person mutes a closed conversation, and only their own screen says so"
    with scenarios, test_tabs {
  play(() => {
    elm = ElmRow()
    address = "/messages/{answer_post(elm.owner(2), write_post(elm.owner(1), "Lost cat"))}"
    (writer, reader) = (elm.owner(1).open_tab(address), elm.owner(2).open_tab(address))
    reader.click("Close this conversation")
    wait(4s)
    at_first = reader.screen()
    writer.click("Mute this person")
    wait(4s)
    expect reader.screen() == at_first and not writer.is_visible("Mute this person")
    expect writer.is_visible(
      "This conversation is muted, and brings you no unread count or email. The mute covers your others with Owner 2, except any that show them as “A neighbor”. They aren't told."
    )

    reader.click("Mute this person")
    expect reader.is_visible(
      "This conversation is muted, and brings you no unread count or email. The post isn't signed, so the mute covers no other conversation with its writer. They aren't told."
    )
    for tab in [writer, reader] {
      tab.click("Unmute")
      expect tab.is_visible("Mute this person") and not tab.screen().contains("muted")
      expect tab.screen().contains("closed this")
    }
  })
}

test "a muted conversation can be read and added to, and a message that it showed stays read"
    with scenarios, test_tabs {
  play(() => {
    elm = ElmRow()
    ann = elm.owner(1)
    id = answer_post(elm.owner(2), write_post(ann, "Lost cat"))
    mute(ann, id)
    tab = ann.open_tab("/messages/{id}")
    tab.type("Your private message", "Please stop")
    tab.click("Send in private")
    expect tab.texts(css("li p")) == ["He's in my shed", "Please stop"]
    tab.close()
    unmute(ann, id)
    expect unread_count_of(ann) == 0
  })
}

test "an open conversation leaves the screen when its post does" with scenarios, test_tabs {
  play(() => {
    elm = ElmRow()
    bo = elm.owner(2)
    tab = bo.open_tab("/messages/{answer_post(bo, write_post(elm.owner(1), "Lost cat"))}")
    elm.move(elm.owner_id(2), from: 2, to: 12)
    expect becomes_true(
      3s,
      () => tab.is_visible("That conversation isn't yours, or you no longer have its post."),
    )
    expect not tab.screen().contains("shed")
  })
}
