// A home where people have only been invited isn't a household yet.
import server/scenarios
import ./board { Reach, Tally }
import ./main { play }
import ./neighborhood { ElmRow, has_post, reach_of, write_post }
import ./people { accept }
import ./posts

test "a post's rings pass over the homes where nobody has accepted" with scenarios {
  play(() => {
    elm = ElmRow(only_invited: [3, 4, 5, 6])
    writer = elm.owner(1)
    id = write_post(writer, "Lost cat")
    readers = [2, 7, 8, 9, 10, 11, 12].map(number => elm.owner(number))
    expect readers.map(it => has_post(it, id)) == [true, true, true, true, true, false, false]
    expect reach_of(writer, id) == Reach { rings: [5], tally: Tally { passed: 0, needed: 2 } }

    for reader in readers[..2] { reader.send(Server.posts.pass_on(id)) }
    expect readers.all(it => has_post(it, id)) and reach_of(writer, id).rings == [5, 2]
  })
}

test "someone who accepts gets a post whose reach covers their home, and can press" with scenarios {
  play(() => {
    elm = ElmRow(only_invited: [3, 4, 5, 6])
    writer = elm.owner(1)
    id = write_post(writer, "Lost cat")
    accept(elm.codes[4])
    expect has_post(elm.owner(4), id)
    expect reach_of(writer, id) == Reach { rings: [6], tally: Tally { passed: 0, needed: 2 } }
    elm.owner(4).send(Server.posts.pass_on(id))
    expect reach_of(writer, id).tally == Tally { passed: 1, needed: 2 }
  })
}

test "a post is refused until a neighbor has joined" with scenarios {
  play(() => {
    elm = ElmRow(only_invited: List.filled_by(11, index => index + 2))
    writer = elm.owner(1)
    expect write_post(writer, "Hello") fails e
      and e.message.starts_with("No neighbor has joined yet")
    accept(elm.codes[12])
    id = write_post(writer, "Hello")
    expect reach_of(writer, id).rings == [1] and has_post(elm.owner(12), id)
  })
}
