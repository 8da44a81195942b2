import tasks
import server/scenarios { TestClient, kill, start, stored_rows, wait }
import ./helpers/accounts { invited }
import ./helpers/neighborhood { ElmRow, has_post, write_post, write_signed_post }
import ./helpers/races { Lag, status_after }
import ./helpers/talking { answer_post, inbox, is_hidden_from, read_all, texts_in, unread_count_of }
import ./main { play }
import ./posts
import ./replies

test "a reader and a writer talk, and only the reader is named" with scenarios {
  play(() => {
    elm = ElmRow()
    (ann, bo) = (elm.owner(1), elm.owner(2))
    id = answer_post(bo, write_post(ann, "Lost cat"))
    ann.send(Server.conversations.add(id, "I'm at number 1"))
    kill()
    start([])

    (hers, his) = (ann.send(Server.conversations.one(id)), bo.send(Server.conversations.one(id)))
    expect hers.summary.name == "Owner 2" and his.summary.name is none
    expect hers.messages.map(it => it.is_mine) == [false, true]
    expect his.messages.map(it => it.is_mine) == [true, false]
    expect texts_in(bo, id) == ["He's in my shed", "I'm at number 1"]
  })
}

test "housemates, admins and neighbors are refused a conversation like one that doesn't exist"
    with scenarios {
  play(() => {
    elm = ElmRow()
    (ann, admin) = (elm.owner(1), invited("di", :admin, elm.home(3)).0)
    id = answer_post(elm.owner(2), write_post(ann, "Lost cat"))
    ann.send(Server.conversations.add(id, "I'm at number 1"))
    for other in [elm.resident("al", 1), elm.resident("bea", 2), admin, elm.owner(7), elm.steward] {
      expect is_hidden_from(other, id)
    }

    expect texts_in(ann, id).size == 2
  })
}

test "anyone who can open a post can start a conversation, except its writer" with scenarios {
  play(() => {
    elm = ElmRow()
    post_id = write_post(elm.owner(1), "Lost cat")
    expect answer_post(elm.owner(1), post_id) fails e and e.kind is :forbidden
    al = elm.resident("al", 1)
    expect al.send(Server.conversations.one(answer_post(al, post_id))).summary.name is none

    for number in [4, 5] {
      expect answer_post(elm.owner(7), post_id) fails e and e.kind is :not_found
      elm.owner(number).send(Server.posts.pass_on(post_id))
    }

    expect texts_in(elm.owner(1), answer_post(elm.owner(7), post_id)) == ["He's in my shed"]
  })
}

test "first messages from two tabs at once make one conversation with both" (lags: [Lag; 2])
    with scenarios {
  play(() => {
    elm = ElmRow()
    (post_id, di) = (write_post(elm.owner(1), "Lost cat"), elm.owner(4))
    racers = [
      di.new_call(Server.conversations.answer(post_id, "One")),
      di.new_call(Server.conversations.answer(post_id, "Two")),
    ]

    simulate(only: [], () => {
      expect tasks.map_index(2, i => status_after(lags[i], racers[i])) == [200, 200]
      texts = texts_in(di, answer_post(di, post_id, "Zero more"))
      expect texts.sorted() == ["One", "Two", "Zero more"]
      expect stored_rows("conversations").size == 1
    })
  })
}

test "a settled post takes 100 messages from each person, of up to 1,000 characters"
    with scenarios {
  play(() => {
    elm = ElmRow()
    (ann, bo) = (elm.owner(1), elm.owner(2))
    post_id = write_post(ann, "Lost cat")
    ann.send(Server.posts.set_settled(post_id, true))
    for text in ["   ", "\u{a0}\u{3000}", "é".repeat(1_001)] {
      body = "\{\"post_id\": \"{post_id}\", \"text\": \"{text}\"}"
      refused = bo.post("/_calls/conversations/answer", body)
      expect refused.status() == 400 and refused.contains("up to 1,000 characters")
    }

    expect stored_rows("conversations").is_empty()
    id = answer_post(bo, post_id, MessageText.of("é".repeat(1_000)) else panic("it fits"))
    for _ in 2..=100 { bo.send(Server.conversations.add(id, "Hello?")) }
    expect bo.send(Server.conversations.add(id, "Hello?")) fails e and e.message.contains("100")
    expect answer_post(bo, post_id) fails e and e.message.contains("100")
    ann.send(Server.conversations.add(id, "Sorry"))
    expect texts_in(ann, id).size == 101 and texts_in(ann, id)[0] == "é".repeat(1_000)
  })
}

type Ending = is_taken_down | expires

test "conversations are deleted with their post, and no others are" with scenarios {
  ending = each(Ending.all)
  play(() => {
    elm = ElmRow()
    post_id = write_post(elm.owner(1), "Lost cat")
    id = answer_post(elm.owner(2), post_id)
    wait(1h)
    other_id = answer_post(elm.owner(2), write_post(elm.owner(1), "Spare sofa"), "Yes please")
    match ending {
      :is_taken_down => invited("di", :steward, elm.home(3)).0.send(Server.posts.take_down(post_id))
      :expires => {
        kill()
        wait(719h)
        start([])
        wait(1m)
      }
    }

    for person in [elm.owner(1), elm.owner(2)] {
      expect is_hidden_from(person, id) and texts_in(person, other_id) == ["Yes please"]
    }

    expect inbox(elm.owner(1)) == ["Spare sofa, Owner 2*"]
    expect stored_rows("conversations").size == 1 and stored_rows("messages").size == 1
  })
}

test "conversations are listed with the latest message first" with scenarios {
  play(() => {
    elm = ElmRow()
    (ann, bo) = (elm.owner(1), elm.owner(2))
    cat = write_post(ann, "Lost cat")
    sofa = write_signed_post(ann, "Spare sofa")
    (his_cat, _, hers) =
      (answer_post(bo, cat), answer_post(bo, sofa), answer_post(elm.owner(3), cat))
    bo.send(Server.conversations.add(his_cat, "He's still there"))
    expect inbox(ann) == ["Lost cat, Owner 2*", "Lost cat, Owner 3*", "Spare sofa, Owner 2*"]
    expect inbox(bo) == ["Lost cat, nobody", "Spare sofa, Owner 1"]
    expect ann.send(Server.conversations.on_post(cat)).map(it => it.id) == [his_cat, hers]
    expect bo.send(Server.conversations.on_post(cat)).map(it => it.id) == [his_cat]
    expect elm.owner(4).send(Server.conversations.on_post(cat)).is_empty()
  })
}

test "only the messages that were shown are read, and a late call unreads none" with scenarios {
  play(() => {
    elm = ElmRow()
    (ann, bo) = (elm.owner(1), elm.owner(2))
    id = answer_post(bo, write_post(ann, "Lost cat"))
    bo.send(Server.conversations.add(id, "Or he was"))
    ann.send(Server.conversations.mark_read(id, 1))
    ann.send(Server.conversations.add(id, "I'm on my way"))
    expect unread_count_of(ann) == 1 and unread_count_of(bo) == 1

    for shown in [99, 1, -1] { ann.send(Server.conversations.mark_read(id, shown)) }
    expect unread_count_of(ann) == 0 and unread_count_of(bo) == 1
    bo.send(Server.conversations.add(id, "Hurry"))
    expect unread_count_of(ann) == 1
  })
}

type Loss = moves_far | has_no_home | path_is_corrected

test "a reader who loses a post loses its conversation, which comes back whole" with scenarios {
  loss = each(Loss.all)
  play(() => {
    elm = ElmRow()
    (ann, bo, bo_id) = (elm.owner(1), elm.owner(2), elm.owner_id(2))
    post_id = write_post(ann, "Lost cat")
    id = answer_post(bo, post_id)
    before = ann.send(Server.conversations.one(id))
    match loss {
      :moves_far => elm.move(bo_id, from: 2, to: 12)
      :has_no_home => elm.move(bo_id, from: 2, to: none)
      :path_is_corrected => elm.set_length(1, 2, was: 30, now: 160)
    }

    newcomer = elm.resident("nell", 2)
    expect has_post(newcomer, post_id) == (loss is not :path_is_corrected)
    expect ann.send(Server.conversations.one(id)) == before
    ann.send(Server.conversations.add(id, "I'm at number 1"))
    for person in [bo, newcomer] {
      expect inbox(person).is_empty() and is_hidden_from(person, id)
    }

    match loss {
      :moves_far => for number in [3, 4] { elm.owner(number).send(Server.posts.pass_on(post_id)) }
      :has_no_home => elm.move(bo_id, from: none, to: 6)
      :path_is_corrected => elm.set_length(1, 2, was: 160, now: 30)
    }

    expect texts_in(bo, id) == ["He's in my shed", "I'm at number 1"]
    expect inbox(bo) == ["Lost cat, nobody*"]
  })
}

test "a writer who has no home has no conversations, and their reader can't tell" with scenarios {
  play(() => {
    elm = ElmRow()
    (ann, bo) = (elm.owner(1), elm.owner(2))
    id = answer_post(bo, write_post(ann, "Lost cat"))
    before = bo.send(Server.conversations.one(id))
    elm.move(elm.owner_id(1), from: 1, to: none)
    expect inbox(ann).is_empty() and is_hidden_from(ann, id)
    expect bo.send(Server.conversations.one(id)) == before
    bo.send(Server.conversations.add(id, "Are you there?"))

    elm.move(elm.owner_id(1), from: none, to: 1)
    expect texts_in(ann, id) == ["He's in my shed", "Are you there?"]
    expect inbox(ann) == ["Lost cat, Owner 2*"]
  })
}

fn expect_closed(id: Str, people: [TestClient]) {
  for person in people {
    expect person.send(Server.conversations.one(id)).is_closed
    expect texts_in(person, id) == ["He's in my shed"]
    expect person.send(Server.conversations.add(id, "Hello")) fails e
      and e.message.contains("closed")
  }
}

test "a conversation is closed until each who closed it has undone that" with scenarios {
  play(() => {
    elm = ElmRow()
    (ann, bo, cy) = (elm.owner(1), elm.owner(2), elm.owner(3))
    post_id = write_post(ann, "Lost cat")
    (id, other_id) = (answer_post(bo, post_id), answer_post(cy, post_id))
    bo.send(Server.conversations.set_closed(id, true))
    expect ann.send(Server.conversations.set_closed(id, false)) fails e and e.kind is :forbidden
    expect answer_post(bo, post_id) fails e and e.message.contains("closed")
    expect_closed(id, [ann, bo])

    cy.send(Server.conversations.add(other_id, "Any luck?"))
    bo.send(Server.replies.add(post_id, "Good luck"))
    bo.send(Server.posts.pass_on(post_id))
    expect inbox(ann) == ["Lost cat, Owner 3*", "Lost cat, Owner 2*"]
    read_all(ann, id)
    expect unread_count_of(ann) == 1

    ann.send(Server.conversations.set_closed(id, true))
    bo.send(Server.conversations.set_closed(id, false))
    expect_closed(id, [ann, bo])
    ann.send(Server.conversations.set_closed(id, false))
    for person in [ann, bo] { person.send(Server.conversations.add(id, "Hello")) }
  })
}

test "a message, a closing and a reading at once undo none of one another" (lags: [Lag; 3])
    with scenarios {
  play(() => {
    elm = ElmRow()
    (ann, bo) = (elm.owner(1), elm.owner(2))
    id = answer_post(bo, write_post(ann, "Lost cat"))
    racers = [
      bo.new_call(Server.conversations.add(id, "Or he was")),
      bo.new_call(Server.conversations.set_closed(id, true)),
      ann.new_call(Server.conversations.mark_read(id, 1)),
    ]

    simulate(only: [], () => {
      statuses = tasks.map_index(3, i => status_after(lags[i], racers[i]))
      expect statuses == [200, 200, 200] or statuses == [400, 200, 200]
      (was_sent, thread) = (statuses[0] == 200, ann.send(Server.conversations.one(id)))
      expect thread.is_closed and thread.messages.size == 1 + Int(was_sent)
      expect thread.summary.is_unread == was_sent
    })
  })
}
