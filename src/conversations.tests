import calls { CallError }
import tasks
import server/scenarios { TestClient, kill, start, stored_rows, wait }
import ./account { signed_in }
import ./main { play }
import ./neighborhood { ElmRow, write_post }
import ./people { invited }
import ./posts { Lag, status_after }

pub fn answer_post(
  reader: TestClient,
  post_id: Str,
  text: MessageText = "He's in my shed",
) -> Text {
  reader.send(Server.conversations.answer(post_id, text))
}

pub fn texts_in(person: TestClient, id: Str) -> List<Text> {
  person.send(Server.conversations.one(id)).messages.map(message => message.text)
}

// How each route that takes a conversation's id turns someone away.
fn refusals(person: TestClient, id: Str) -> List<(Int, Text)> {
  replies = [
    person.post_call(Server.conversations.one(id)),
    person.post_call(Server.conversations.add(id, "Hello")),
  ]

  replies.map(reply => (Int(reply.status()), Text(reply.body)))
}

fn is_hidden_from(person: TestClient, id: Str) -> Bool {
  found = refusals(person, id)
  found == refusals(person, "missing") and found.all(((status, _)) => status is 403 | 404)
}

test "a reader and a writer talk, and only the reader is named" with scenarios {
  play(() => {
    elm = ElmRow()
    (ann, bo) = (elm.owner(1), elm.owner(2))
    id = answer_post(bo, write_post(ann, "Lost cat"))
    ann.send(Server.conversations.add(id, "I'm at number 1"))
    kill()
    start([])

    (hers, his) = (ann.send(Server.conversations.one(id)), bo.send(Server.conversations.one(id)))
    expect hers.summary.name == "Owner 2" and his.summary.name is none
    expect hers.messages.map(it => it.is_mine) == [false, true]
    expect his.messages.map(it => it.is_mine) == [true, false]
    expect texts_in(bo, id) == ["He's in my shed", "I'm at number 1"]
  })
}

test "housemates, admins and neighbors are refused a conversation like one that doesn't exist"
    with scenarios {
  play(() => {
    elm = ElmRow()
    (ann, admin) = (elm.owner(1), invited("di", :admin, elm.home(3)).0)
    id = answer_post(elm.owner(2), write_post(ann, "Lost cat"))
    ann.send(Server.conversations.add(id, "I'm at number 1"))
    for other in [elm.resident("al", 1), elm.resident("bea", 2), admin, elm.owner(7), elm.steward] {
      expect is_hidden_from(other, id)
    }

    expect texts_in(ann, id).size == 2
  })
}

test "anyone who can open a post can start a conversation, except its writer" with scenarios {
  play(() => {
    elm = ElmRow()
    post_id = write_post(elm.owner(1), "Lost cat")
    expect answer_post(elm.owner(1), post_id) fails e and e.kind is :forbidden
    al = elm.resident("al", 1)
    expect al.send(Server.conversations.one(answer_post(al, post_id))).summary.name is none

    for number in [4, 5] {
      expect answer_post(elm.owner(7), post_id) fails e and e.kind is :not_found
      elm.owner(number).send(Server.posts.pass_on(post_id))
    }

    expect texts_in(elm.owner(1), answer_post(elm.owner(7), post_id)) == ["He's in my shed"]
  })
}

test "first messages from two tabs at once make one conversation with both" (lags: [Lag; 2])
    with scenarios {
  play(() => {
    elm = ElmRow()
    (post_id, di) = (write_post(elm.owner(1), "Lost cat"), elm.owner(4))
    racers = [
      di.new_call(Server.conversations.answer(post_id, "One")),
      di.new_call(Server.conversations.answer(post_id, "Two")),
    ]

    simulate(only: [], () => {
      expect tasks.map_index(2, i => status_after(lags[i], racers[i])) == [200, 200]
      texts = texts_in(di, answer_post(di, post_id, "Zero more"))
      expect texts.sorted() == ["One", "Two", "Zero more"]
      expect stored_rows("conversations").size == 1
    })
  })
}

test "a settled post takes 100 messages from each person, of up to 1,000 characters"
    with scenarios {
  play(() => {
    elm = ElmRow()
    (ann, bo) = (elm.owner(1), elm.owner(2))
    post_id = write_post(ann, "Lost cat")
    ann.send(Server.posts.set_settled(post_id, true))
    for text in ["   ", "\u{a0}\u{3000}", "é".repeat(1_001)] {
      body = "\{\"post_id\": \"{post_id}\", \"text\": \"{text}\"}"
      refused = bo.post("/_calls/conversations/answer", body)
      expect refused.status() == 400 and refused.contains("up to 1,000 characters")
    }

    expect stored_rows("conversations").is_empty()
    id = answer_post(bo, post_id, MessageText.of("é".repeat(1_000)) else panic("it fits"))
    for _ in 2..=100 { bo.send(Server.conversations.add(id, "Hello?")) }
    expect bo.send(Server.conversations.add(id, "Hello?")) fails e and e.message.contains("100")
    expect answer_post(bo, post_id) fails e and e.message.contains("100")
    ann.send(Server.conversations.add(id, "Sorry"))
    expect texts_in(ann, id).size == 101 and texts_in(ann, id)[0] == "é".repeat(1_000)
  })
}

type Ending = is_taken_down | expires

test "conversations are deleted with their post, and no others are" with scenarios {
  ending = each(Ending.all)
  play(() => {
    elm = ElmRow()
    post_id = write_post(elm.owner(1), "Lost cat")
    id = answer_post(elm.owner(2), post_id)
    wait(1h)
    other_id = answer_post(elm.owner(2), write_post(elm.owner(1), "Spare sofa"), "Yes please")
    match ending {
      :is_taken_down => invited("di", :steward, elm.home(3)).0.send(Server.posts.take_down(post_id))
      :expires => {
        kill()
        wait(719h)
        start([])
        wait(1m)
      }
    }

    for person in [elm.owner(1), elm.owner(2)] {
      expect is_hidden_from(person, id) and texts_in(person, other_id) == ["Yes please"]
    }

    expect stored_rows("conversations").size == 1 and stored_rows("messages").size == 1
  })
}
