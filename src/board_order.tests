import calls { Edit }
import test_tabs { css }
import server/scenarios { TestClient, kill, start, stored_rows }
import ./board
import ./helpers/neighborhood { ElmRow, add_street, headlines, write_post }
import ./homes { Approach }
import ./main { play }
import ./posts
import ./residents

fn second_page(reader: TestClient) -> List<Text> {
  reader.send(Server.board.list(page: 2)).cards.map(card => card.headline)
}

test "a post that a new path brings is first, and keeps its place if it's lost and comes back"
    with scenarios {
  play(() => {
    elm = ElmRow()
    (kit, lou) = (elm.owner(11), elm.owner(12))
    _ = write_post(elm.owner(1), "Burst main")
    for number in 1..=15 { _ = write_post(kit, "{number}") }
    elm.add_path(1, 12)
    expect headlines(lou)[..2] == ["Burst main", "15"] and second_page(lou) == ["1"]
    kill()
    start([])
    expect headlines(lou)[..2] == ["Burst main", "15"] and second_page(lou) == ["1"]

    _ = write_post(kit, "16")
    expect headlines(lou)[..3] == ["16", "Burst main", "15"]
    elm.remove_path(1, 12)
    expect headlines(lou)[..2] == ["16", "15"] and second_page(lou) == ["1"]
    elm.add_path(1, 12)
    expect headlines(lou)[..3] == ["16", "Burst main", "15"]
  })
}

test "neither a corrected path nor a new one reorders the posts that a home has" with scenarios {
  play(() => {
    elm = ElmRow()
    cat = write_post(elm.owner(1), "Lost cat")
    _ = write_post(elm.owner(5), "Sofa")
    for number in [2, 3] { elm.owner(number).send(Server.posts.pass_on(cat)) }
    readers = [elm.owner(6), elm.owner(7)]
    boards: List<List<Text>> = [["Sofa", "Lost cat"], ["Lost cat", "Sofa"]]
    expect readers.map(headlines) == boards
    elm.set_length(1, 2, was: 30, now: 31)
    expect readers.map(headlines) == boards
    elm.add_path(1, 7)
    expect readers.map(headlines) == boards
  })
}

test "of posts that arrive together the last written is first, whoever lives there" with scenarios {
  is_empty_meanwhile = each(false, true)
  play(() => {
    elm = ElmRow()
    _ = (write_post(elm.owner(1), "Cat"), write_post(elm.owner(2), "Dog"))
    _ = write_post(elm.owner(11), "Sofa")
    if is_empty_meanwhile { elm.move(elm.owner_id(12), from: 12, to: none) }
    elm.add_path(1, 12)
    if not is_empty_meanwhile { expect headlines(elm.owner(12)) == ["Dog", "Cat", "Sofa"] }
    elm.move(elm.owner_id(9), from: 9, to: 12)
    expect headlines(elm.owner(9)) == ["Dog", "Cat", "Sofa"]
  })
}

test "posts that come to a new home together aren't in the order that its neighbor has them"
    with scenarios, test_tabs {
  play(() => {
    elm = ElmRow()
    (cat, _) = (write_post(elm.owner(1), "Cat"), write_post(elm.owner(11), "Sofa"))
    for number in [2, 3] { elm.owner(number).send(Server.posts.pass_on(cat)) }
    expect headlines(elm.owner(10)) == ["Cat", "Sofa"]

    approach = Approach { from: elm.home(10), meters: 5, direction: :north }
    moving = Edit.of(some(elm.home(9)), some(add_street(elm.steward, "Yard", "1", approach)[0]))
    _ = elm.steward.send(Server.residents.set_home(elm.owner_id(9), moving))
    tab = elm.owner(9).open_tab("/")
    expect tab.texts(css(".post h2")) == ["Sofa", "Cat"]
    expect tab.texts(css(".distance")) == ["In the neighborhood", "In the neighborhood"]
    expect headlines(elm.owner(10)) == ["Cat", "Sofa"]
  })
}

test "a writer who has moved has their post where it was written, until it reaches their new home"
    with scenarios {
  play(() => {
    elm = ElmRow()
    (ann, lou) = (elm.owner(1), elm.owner(12))
    (cat, _) = (write_post(ann, "Cat"), write_post(elm.owner(11), "Sofa"))
    elm.move(elm.owner_id(1), from: 1, to: 12)
    expect headlines(ann) == ["Sofa", "Cat"] and headlines(lou) == ["Sofa"]
    for number in [2, 3] { elm.owner(number).send(Server.posts.pass_on(cat)) }
    expect headlines(ann) == ["Cat", "Sofa"] and headlines(lou) == ["Cat", "Sofa"]
  })
}

test "a post's deliveries go when it does" with scenarios {
  play(() => {
    ann = ElmRow().owner(1)
    (cat, _) = (write_post(ann, "Lost cat"), write_post(ann, "Sofa"))
    ann.send(Server.posts.take_down(cat))
    expect stored_rows("deliveries.by_post").size == 1 and headlines(ann) == ["Sofa"]
  })
}
