// The warning that someone else has a conversation's name.
import test_tabs { BrowserTab, css }
import server/scenarios { TestClient, becomes_true }
import ../conversations
import ../helpers/accounts { accept, invite_only, joined, take_name }
import ../helpers/neighborhood { ElmRow, write_post, write_signed_post }
import ../helpers/talking { answer_post }
import ../main { play }

const warning = "Someone else has this name"

// Whether each of a list's conversations has the warning.
fn marks(tab: BrowserTab, address: Str) -> List<Bool> {
  tab.visit(address)
  tab.texts(css(".conversations li")).map(row => row.contains(warning))
}

fn is_marked(tab: BrowserTab, id: Str) -> Bool {
  tab.visit("/messages/{id}")
  tab.is_visible(warning)
}

test "while two residents have one name, both lists and each conversation say so"
    with scenarios, test_tabs {
  set_time_limit(2m)
  play(() => {
    elm = ElmRow()
    (writer, ann, impostor) = (elm.owner(1), elm.owner(2), elm.owner(6))
    take_name(ann, "Ann Lee")
    post_id = write_post(writer, "Cat sitter wanted")
    (hers, tab, post) = (answer_post(ann, post_id), writer.open_tab("/"), "/posts/{post_id}")
    expect marks(tab, "/messages") == [false] and not is_marked(tab, hers)

    take_name(impostor, "ann  lee")
    his = answer_post(impostor, post_id, "Where is the key?")
    expect marks(tab, "/messages") == [true, true] and marks(tab, post) == [true, true]
    expect is_marked(tab, hers) and is_marked(tab, his)

    take_name(impostor, "Flo")
    expect becomes_true(3s, () => not tab.is_visible(warning))
    expect marks(tab, "/messages") == [false, false] and marks(tab, post) == [false, false]
    expect not is_marked(tab, hers)
  })
}

test "a name is marked even if its other owner has never answered" with scenarios, test_tabs {
  play(() => {
    elm = ElmRow()
    take_name(elm.owner(6), "owner  2")
    _ = answer_post(elm.owner(6), write_post(elm.owner(1), "Cat sitter wanted"))
    expect marks(elm.owner(1).open_tab("/"), "/messages") == [true]
  })
}

test "a signed post's writer is marked while they have a namesake, and “A neighbor” never is"
    with scenarios, test_tabs {
  set_time_limit(2m)
  play(() => {
    elm = ElmRow()
    (writer, reader) = (elm.owner(1), elm.owner(2))
    cat = answer_post(reader, write_post(writer, "Lost cat"))
    sofa = answer_post(reader, write_signed_post(writer, "Spare sofa"))
    at_first = reader.send(Server.conversations.one(cat))
    take_name(elm.owner(9), "Owner 1")
    for number in [10, 11] { take_name(elm.owner(number), "A neighbor") }
    tab = reader.open_tab("/")
    expect marks(tab, "/messages") == [true, false]
    expect is_marked(tab, sofa) and not is_marked(tab, cat)
    expect reader.send(Server.conversations.one(cat)) == at_first

    elm.move(elm.owner_id(9), from: 9, to: none)
    expect marks(tab, "/messages") == [false, false] and not is_marked(tab, sofa)
  })
}

test "a name is only shared with a resident, who may be the one who's looking"
    with scenarios, test_tabs {
  play(() => {
    elm = ElmRow()
    (writer, reader) = (elm.owner(1), elm.owner(2))
    _ = answer_post(reader, write_post(writer, "Lost cat"))
    tab = writer.open_tab("/")
    code = invite_only(elm.steward, "Pat", :member, elm.home(3))
    take_name(joined("newcomer"), "Pat")
    take_name(reader, "Pat")
    expect marks(tab, "/messages") == [false]
    accept(code)
    expect marks(tab, "/messages") == [true]

    // The longest name, in a letter that grows when capitals are ignored.
    for person in [writer, reader] { take_name(person, "ΐ".repeat(100)) }
    expect marks(tab, "/messages") == [true]
  })
}
