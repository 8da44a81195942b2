import server/scenarios
import ./board
import ./helpers/neighborhood { ElmRow, write_post }
import ./main { play }
import ./posts

test "replies are named, but not those from the writer of an unsigned post" with scenarios {
  play(() => {
    elm = ElmRow()
    (ann, bo, gus) = (elm.resident("ann", 1), elm.resident("bo", 2), elm.resident("gus", 7))
    id = write_post(ann, "Lost cat")
    ann.send(Server.replies.add(id, "He's ginger"))
    ann.send(Server.replies.add(id, "Still missing"))
    bo.send(Server.replies.add(id, "Try my shed"))
    expect bo.send(Server.replies.list(id)).map(it => it.reply.name) == [none, none, some("bo")]
    card = bo.send(Server.board.one(id))
    expect card.reply_count == 3 and card.update == "Still missing"

    expect gus.send(Server.replies.list(id)) fails e and e.kind is :not_found
    expect gus.send(Server.replies.add(id, "Hello")) fails e and e.kind is :not_found
    ann.send(Server.posts.take_down(id))
    expect bo.send(Server.replies.add(id, "Any news?")) fails e and e.kind is :not_found
  })
}

test "people remove only their own replies, and only the one that they saw" with scenarios {
  play(() => {
    elm = ElmRow()
    (ann, bo) = (elm.resident("ann", 1), elm.resident("bo", 2))
    id = write_post(ann, "Lost cat")
    bo.send(Server.replies.add(id, "Try my shed"))
    removing = Server.replies.remove(id, Seen.of(bo.send(Server.replies.list(id))[0].reply))
    expect ann.send(removing) fails e and e.kind is :forbidden
    bo.send(removing)
    bo.send(Server.replies.add(id, "Try my garage"))
    expect bo.send(removing) fails e and e.code == "changed_elsewhere"
  })
}

test "one person can reply to a post 100 times, and that doesn't stop anyone else" with scenarios {
  play(() => {
    elm = ElmRow()
    (ann, bo) = (elm.resident("ann", 1), elm.resident("bo", 2))
    replying = Server.replies.add(write_post(ann, "Lost cat"), "Buy my book")
    for _ in 0..100 { bo.send(replying) }
    expect bo.send(replying) fails e and e.message.contains("Remove one")
    ann.send(replying)
    bo.send(Server.replies.add(write_post(ann, "Lost keys"), "Try my shed"))
  })
}
