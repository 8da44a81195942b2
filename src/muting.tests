// Muting someone's private messages. Ann, Bo, Cy and Di are the owners of numbers 1 to 4.
import calls { Edit }
import server/scenarios { TestClient, kill, start }
import ./account
import ./conversations { answer_post, inbox, is_hidden_from, mute, read_all, texts_in, unmute }
import ./main { play }
import ./neighborhood { ElmRow, has_post, reach_of, write_post, write_signed_post }
import ./people { invited }
import ./posts
import ./replies

// Ann has posted the cat, unsigned, and the sofa, signed. Bo has answered both, and then Cy has
// answered the cat. Ann has read none of those three conversations.
pub data Answered {
  elm: ElmRow,
  cat: Text,
  sofa: Text,
  bos_cat: Text,
  bos_sofa: Text,
  cys_cat: Text,
}

pub fn Answered.new() -> Answered {
  elm = ElmRow()
  (ann, bo, cy) = (elm.owner(1), elm.owner(2), elm.owner(3))
  (cat, sofa) = (write_post(ann, "Lost cat"), write_signed_post(ann, "Spare sofa"))
  (bos_cat, bos_sofa, cys_cat) = (answer_post(bo, cat), answer_post(bo, sofa), answer_post(cy, cat))
  Answered { elm, cat, sofa, bos_cat, bos_sofa, cys_cat }
}

fn write_again(person: TestClient, id: Str) { person.send(Server.conversations.add(id, "Hello?")) }

test "a mute covers both of someone's conversations, lasts, and is undone from either"
    with scenarios {
  play(() => {
    Answered { elm, bos_cat, bos_sofa, .. } = Answered()
    (ann, bo) = (elm.owner(1), elm.owner(2))
    read_all(ann, bos_cat)
    mute(ann, bos_cat)
    expect inbox(ann)
      == ["Lost cat, Owner 3*", "Spare sofa, Owner 2 (muted)", "Lost cat, Owner 2 (muted)"]

    write_again(bo, bos_cat)
    for is_restarted in [false, true] {
      if is_restarted {
        kill()
        start([])
      }

      expect inbox(ann)
        == ["Lost cat, Owner 2 (muted)", "Lost cat, Owner 3*", "Spare sofa, Owner 2 (muted)"]
    }

    read_all(ann, bos_sofa)
    unmute(ann, bos_sofa)
    expect inbox(ann) == ["Lost cat, Owner 2*", "Lost cat, Owner 3*", "Spare sofa, Owner 2"]
    expect texts_in(ann, bos_cat) == ["He's in my shed", "Hello?"]

    write_again(bo, bos_sofa)
    expect inbox(ann) == ["Spare sofa, Owner 2*", "Lost cat, Owner 2*", "Lost cat, Owner 3*"]
  })
}

test "a mute outlasts its post, and goes with the two people and not a name or a home"
    with scenarios {
  play(() => {
    Answered { elm, cat, sofa, bos_cat, .. } = Answered()
    (ann, bo, cy) = (elm.owner(1), elm.owner(2), elm.owner(3))
    mute(ann, bos_cat)
    for id in [cat, sofa] { ann.send(Server.posts.take_down(id)) }
    party = write_post(ann, "Street party")
    _ = bo.send(Server.account.rename(Edit.of("Owner 2", "Pat")))
    elm.move(elm.owner_id(2), from: 2, to: 5)
    _ = answer_post(bo, party)
    expect inbox(ann) == ["Street party, Pat (muted)"]

    _ = cy.send(Server.account.rename(Edit.of("Owner 3", "Pat")))
    _ = answer_post(cy, party)
    expect inbox(ann) == ["Street party, Pat*", "Street party, Pat (muted)"]

    elm.move(elm.owner_id(1), from: 1, to: none)
    elm.move(elm.owner_id(1), from: none, to: 9)
    expect inbox(ann) == ["Street party, Pat*", "Street party, Pat (muted)"]
  })
}

test "a muted person's posts, replies and presses are as before, and both can still write"
    with scenarios {
  play(() => {
    Answered { elm, cat, bos_cat, .. } = Answered()
    (ann, bo) = (elm.owner(1), elm.owner(2))
    mute(ann, bos_cat)
    ladder = write_signed_post(bo, "Ladder to lend")
    expect has_post(ann, ladder)

    id = answer_post(ann, ladder, "Yes please")
    expect inbox(bo) == ["Ladder to lend, Owner 1*", "Spare sofa, Owner 1", "Lost cat, nobody"]
    write_again(bo, id)
    expect texts_in(ann, id) == ["Yes please", "Hello?"]
    expect inbox(ann) == [
      "Ladder to lend, Owner 2 (muted)",
      "Lost cat, Owner 3*",
      "Spare sofa, Owner 2 (muted)",
      "Lost cat, Owner 2 (muted)",
    ]

    bo.send(Server.replies.add(cat, "Good luck"))
    bo.send(Server.posts.pass_on(cat))
    expect ann.send(Server.replies.list(cat)).map(it => it.reply.text) == ["Good luck"]
    expect reach_of(ann, cat).tally?.passed == 1
  })
}

test "a reader's mute carries from one signed post to the next" with scenarios {
  play(() => {
    elm = Answered().elm
    (cy, di) = (elm.owner(3), elm.owner(4))
    paint = answer_post(cy, write_signed_post(di, "Free paint"))
    mute(cy, paint)
    tiles = answer_post(cy, write_signed_post(di, "Free tiles"))
    for id in [paint, tiles] { write_again(di, id) }
    expect inbox(cy)
      == ["Free tiles, Owner 4 (muted)", "Free paint, Owner 4 (muted)", "Lost cat, nobody"]
  })
}

test "a mute isn't the home's, and neither a housemate nor an admin can change it" with scenarios {
  play(() => {
    Answered { elm, bos_cat, .. } = Answered()
    (ann, bo, al) = (elm.owner(1), elm.owner(2), elm.resident("al", 1))
    mute(ann, bos_cat)
    for other in [copy al, invited("sam", :admin, elm.home(3)).0] {
      expect is_hidden_from(other, bos_cat)
    }

    unmute(bo, bos_cat)
    expect inbox(bo) == ["Spare sofa, Owner 1", "Lost cat, nobody"]
    expect ann.send(Server.conversations.one(bos_cat)).summary.is_muted

    _ = answer_post(bo, write_post(al, "Lost keys"))
    expect inbox(al) == ["Lost keys, Owner 2*"]
  })
}

// Bo knows who signed the sofa, so he'd know who wrote whatever went quiet along with it.
test "no mute carries into or out of a conversation with an unnamed writer" with scenarios {
  play(() => {
    Answered { elm, bos_cat, bos_sofa, .. } = Answered()
    (ann, bo) = (elm.owner(1), elm.owner(2))
    bos_keys = answer_post(bo, write_post(ann, "Lost keys"))
    mute(bo, bos_sofa)
    for id in [bos_keys, bos_sofa, bos_cat] { write_again(ann, id) }
    expect inbox(bo) == ["Lost cat, nobody*", "Spare sofa, Owner 1 (muted)", "Lost keys, nobody*"]

    mute(bo, bos_cat)
    unmute(bo, bos_sofa)
    expect inbox(bo) == ["Lost cat, nobody (muted)", "Spare sofa, Owner 1*", "Lost keys, nobody*"]

    mute(bo, bos_sofa)
    unmute(bo, bos_cat)
    expect inbox(bo) == ["Lost cat, nobody*", "Spare sofa, Owner 1 (muted)", "Lost keys, nobody*"]
  })
}
