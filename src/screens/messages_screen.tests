import test_tabs { css }
import server/scenarios { becomes_true, kill, start, wait }
import ../conversations
import ../helpers/accounts { invited, joined }
import ../helpers/neighborhood { ElmRow, write_post, write_signed_post }
import ../helpers/talking { Answered, answer_post, count_in_bar }
import ../main { play }

test "Messages counts what's unread for each person, and the board doesn't change"
    with scenarios, test_tabs {
  play(() => {
    elm = ElmRow()
    (ann, bo) = (elm.owner(1), elm.owner(2))
    post_id = write_post(ann, "Lost cat")
    writer = ann.open_tab("/")
    expect count_in_bar(writer).is_empty()
    id = answer_post(bo, post_id)
    expect becomes_true(3s, () => count_in_bar(writer) == ["1"])

    reader = bo.open_tab("/messages/{id}")
    wait(1s)
    at_first = reader.screen()
    writer.click("Messages, 1 unread")
    expect writer.texts(css(".conversations strong, .conversations .name"))
      == ["Lost cat", "Owner 2"]
    writer.click(css(".conversations a"))
    wait(4s)
    expect count_in_bar(writer).is_empty() and reader.screen() == at_first

    reader.click("Messages")
    writer.type("Your private message", "I'm at number 1")
    writer.click("Send in private")
    for is_restarted in [false, true] {
      if is_restarted {
        kill()
        start([])
      }

      reader.reload()
      expect count_in_bar(reader) == ["1"] and reader.texts(css(".name")) == ["A neighbor"]
      writer.visit("/posts/{post_id}")
      expect count_in_bar(writer).is_empty() and writer.is_visible("No replies yet")
      expect writer.is_visible("5 homes reached")
      expect writer.is_visible("Passed on by 0 of the 2 households needed for the next ring.")
      writer.click("Board")
      expect not writer.screen().contains("Update:")
    }
  })
}

test "the list has the latest message first, and marks what's unread" with scenarios, test_tabs {
  play(() => {
    elm = ElmRow()
    (ann, bo) = (elm.owner(1), elm.owner(2))
    cat = write_post(ann, "Lost cat")
    sofa = write_signed_post(ann, "Spare sofa")
    for (reader, post_id) in [(bo, cat), (bo, sofa), (elm.owner(3), cat), (bo, cat)] {
      _ = answer_post(reader, post_id)
    }

    (hers, his) = (ann.open_tab("/messages"), bo.open_tab("/messages"))
    expect hers.texts(css(".conversations strong")) == ["Lost cat", "Lost cat", "Spare sofa"]
    expect hers.texts(css(".name")) == ["Owner 2", "Owner 3", "Owner 2"]
    expect count_in_bar(hers) == ["3"]
      and hers.texts(css(".conversations .badge")) == ["Unread", "Unread", "Unread"]
    expect his.texts(css(".name")) == ["A neighbor", "Owner 1"]
    expect count_in_bar(his).is_empty() and not his.is_visible("Unread")
  })
}

test "a post's screen heads each conversation with a name, and Messages with a headline"
    with scenarios, test_tabs {
  play(() => {
    elm = ElmRow()
    cat = write_post(elm.owner(1), "Lost cat")
    for number in [2, 3] { _ = answer_post(elm.owner(number), cat) }
    for number in [1, 2] {
      names: List<Text> = if number == 1 { ["Owner 3", "Owner 2"] } else { ["A neighbor"] }
      tab = elm.owner(number).open_tab("/posts/{cat}")
      expect tab.texts(css(".conversations strong")) == names
      expect tab.texts(css(".conversations .name")) == names
      expect not tab.texts(css(".conversations li")).any(row => row.contains("Lost cat"))
      tab.visit("/messages")
      expect tab.texts(css(".conversations strong")) == names.map(_ => Text("Lost cat"))
      expect tab.texts(css(".conversations .name")) == names
    }
  })
}

test "a muted conversation is marked and not counted, and what its screen shows is read"
    with scenarios, test_tabs {
  play(() => {
    Answered { elm, cat, bos_cat, bos_sofa, .. } = Answered()
    (tab, badges) = (elm.owner(1).open_tab("/messages/{bos_cat}"), css(".conversations .badge"))
    tab.click("Mute this person")
    tab.click("Messages, 1 unread")
    expect tab.texts(css(".conversations strong")) == ["Lost cat", "Spare sofa", "Lost cat"]
    expect tab.texts(css(".name")) == ["Owner 3", "Owner 2", "Owner 2"]
    expect tab.texts(badges) == ["Unread", "Muted", "Muted"]

    elm.owner(2).send(Server.conversations.add(bos_cat, "Hello?"))
    expect becomes_true(3s, () => tab.texts(badges) == ["Muted", "Unread", "Muted"])
    tab.visit("/posts/{cat}")
    expect tab.texts(badges) == ["Muted", "Unread"] and count_in_bar(tab) == ["1"]

    tab.visit("/messages/{bos_sofa}")
    tab.click("Unmute")
    tab.click("Messages, 2 unread")
    expect tab.texts(css(".conversations strong")) == ["Lost cat", "Lost cat", "Spare sofa"]
    expect tab.texts(badges) == ["Unread", "Unread"]
  })
}

test "a steward's phone or tablet has room for Messages and its count" with scenarios, test_tabs {
  width = each(320, 775)
  play(() => {
    elm = ElmRow()
    sam = invited("sam", :steward, elm.home(1)).0
    _ = answer_post(elm.owner(2), write_post(sam, "Lost cat"))
    tab = sam.open_tab("/")
    tab.resize(width, 640)
    expect count_in_bar(tab) == ["1"] and not tab.overflows_horizontally(css("nav"))
    expect not tab.bounding_box("People").overlaps(tab.bounding_box("Your account"))
    (bar, count) = (tab.bounding_box(css("nav")), tab.bounding_box(css(".unread-count")))
    expect bar.y <= count.y and count.y + count.height <= bar.y + bar.height
    tab.click("Messages, 1 unread")
    expect tab.address() == "/messages"
  })
}

test "someone who has no home has no conversations, and keeps their other screens"
    with scenarios, test_tabs {
  play(() => {
    tab = joined("zed").open_tab("/account")
    tab.click("Messages")
    expect tab.screen().contains("You have no conversations.") and count_in_bar(tab).is_empty()
  })
}
