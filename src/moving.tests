// What moving house does to a post, its presses and its answers. People are named after the homes
// that they start in.
import calls { Seen }
import test_tabs { css }
import server/scenarios
import ./board { Reach, Tally }
import ./helpers/neighborhood { ElmRow, add_street, has_post, reach_of, write_post }
import ./helpers/talking { answer_post, is_hidden_from, texts_in }
import ./homes { Approach }
import ./main { play }
import ./posts
import ./replies

test "once a post's home is removed only its writer has it, even if the address is listed again"
    with scenarios, test_tabs {
  is_listed_again = each(false, true)
  play(() => {
    elm = ElmRow()
    (ann, bo) = (elm.owner(1), elm.owner(2))
    post_id = write_post(ann, "Lost cat")
    id = answer_post(bo, post_id)
    elm.move(elm.owner_id(1), from: 1, to: 12)
    elm.steward.send(Server.homes.remove(elm.home(1)))
    if is_listed_again {
      approach = Approach { from: elm.home(2), meters: 30, direction: :west }
      _ = add_street(elm.steward, "Elm Row", "1", approach)
    }

    for number in 1..=12 { expect has_post(elm.owner(number), post_id) == (number == 1) }
    expect ann.open_tab("/").texts(css(".progress"))[0].starts_with("No home has this now")
    expect texts_in(ann, id) == ["He's in my shed"] and is_hidden_from(bo, id)
  })
}

test "a ring that needs every household waits while the writer lives alone in it" with scenarios {
  play(() => {
    elm = ElmRow()
    elm.set_pace(first_ring: 5, percent: 100)
    ann = elm.owner(1)
    id = write_post(ann, "Lost cat")
    elm.move(elm.owner_id(4), from: 4, to: none)
    elm.move(elm.owner_id(1), from: 1, to: 4)
    for number in [2, 3, 5, 6] { elm.owner(number).send(Server.posts.pass_on(id)) }
    expect ann.send(Server.posts.pass_on(id)) fails e and e.kind is :forbidden
    expect reach_of(ann, id) == Reach { rings: [5], tally: Tally { passed: 4, needed: 5 } }
    expect not has_post(elm.owner(7), id)

    elm.move(elm.owner_id(4), from: none, to: 4)
    elm.owner(4).send(Server.posts.pass_on(id))
    expect reach_of(ann, id).rings == [5, 6]
  })
}

test "someone who has lost a post can't remove their reply until they have it back" with scenarios {
  play(() => {
    elm = ElmRow()
    (id, bo, ed) = (write_post(elm.owner(1), "Lost cat"), elm.owner(2), elm.owner(5))
    ed.send(Server.replies.add(id, "Call me"))
    seen = Seen.of(ed.send(Server.replies.list(id))[0].reply)
    elm.move(elm.owner_id(5), from: 5, to: 12)
    refused = ed.post_call(Server.replies.remove(id, seen))
    missing = ed.post_call(Server.replies.remove("missing", seen))
    expect refused.status() == 404 and missing.status() == 404 and refused.body == missing.body
    expect bo.send(Server.replies.list(id)).map(it => it.reply.text) == ["Call me"]

    elm.move(elm.owner_id(5), from: 12, to: 5)
    ed.send(Server.replies.remove(id, seen))
    expect bo.send(Server.replies.list(id)).is_empty()
  })
}
