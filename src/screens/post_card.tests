// What a card says once the neighborhood has changed.
import calls { Edit }
import test_tabs { css }
import server/scenarios { TestClient, kill, start }
import ../board { Reach, Tally }
import ../helpers/accounts { accept }
import ../helpers/neighborhood { ElmRow, reach_of, write_post }
import ../homes
import ../main { play }
import ../posts

const no_number = "It goes farther if enough households pass it on."
const two_more = "It takes 2 more households to send it farther."

// Each post's headline is the number of its home.
fn everyone_posts(elm: ElmRow) {
  for number in 1..=20 { _ = write_post(elm.owner(number), "{number}") }
}

// The distance and the progress on each neighbor's card, by its headline.
fn cards_of(reader: TestClient) -> Map<Text, (Text, Text)> {
  tab = reader.open_tab("/")
  (distances, progress) = (tab.texts(css(".distance")), tab.texts(css(".progress")))
  var cards = Map<Text, (Text, Text)>()
  for index, headline in tab.texts(css(".post h2")) {
    if distances[index] != "Your post" { cards[headline] = (distances[index], progress[index]) }
  }

  tab.close()
  cards
}

fn all_saying(headlines: [Int], distance: Str, progress: Str) -> Map<Text, (Text, Text)> {
  Map.of(headlines, number => ("{number}", (Text(distance), Text(progress))))
}

test "number 4's cards are all alike after number 3 moves out, and after it's undone"
    with scenarios, test_tabs {
  play(() => {
    elm = ElmRow.with_oak_way()
    everyone_posts(elm)
    alike = all_saying([1, 2, 3, 5, 6], "Within 100 m", no_number)
    elm.move(elm.owner_id(3), from: 3, to: none)
    expect cards_of(elm.owner(4)) == alike
    kill()
    start([])
    expect cards_of(elm.owner(4)) == alike
    elm.move(elm.owner_id(3), from: none, to: 3)
    expect cards_of(elm.owner(4)) == alike
  })
}

test "number 5's nine cards keep their distance after number 1 moves out"
    with scenarios, test_tabs {
  play(() => {
    elm = ElmRow.with_oak_way()
    everyone_posts(elm)
    elm.move(elm.owner_id(1), from: 1, to: none)
    expect cards_of(elm.owner(5))
      == all_saying([1, 2, 3, 4, 6, 7, 8, 13, 14], "Within 500 m", no_number)
  })
}

test "a ring that's added after a change gets no distance, and a new post has both clues"
    with scenarios, test_tabs {
  play(() => {
    elm = ElmRow.with_oak_way()
    id = write_post(elm.owner(1), "1")
    elm.move(elm.owner_id(20), from: 20, to: none)
    for number in [2, 3] { elm.owner(number).send(Server.posts.pass_on(id)) }
    expect reach_of(elm.owner(1), id)
      == Reach { rings: [5, 10], tally: Tally { passed: 0, needed: 3 } }
    expect cards_of(elm.owner(2))["1"].0 == "Within 100 m"
    expect cards_of(elm.owner(7)) == all_saying([1], "In the neighborhood", no_number)
    elm.owner(7).send(Server.posts.pass_on(id))
    expect cards_of(elm.owner(7))["1"].1 == "Your household passed this on."

    _ = write_post(elm.owner(5), "5")
    expect cards_of(elm.owner(4))["5"] == ("Within 100 m", two_more)
  })
}

test "a second resident, a new address, a redrawn home and a new pace change no card"
    with scenarios, test_tabs {
  play(() => {
    elm = ElmRow.with_oak_way()
    everyone_posts(elm)
    readers = List.filled_by(20, index => elm.owner(index + 1))
    before = readers.map(reader => reader.send(Server.board.list()).cards)
    _ = elm.resident("al", 3)
    _ = elm.steward.send(Server.homes.rename(elm.home(9), Edit.of("9 Elm Row", "9a Elm Row")))
    elm.steward.send(Server.homes.nudge(elm.home(14), :east))
    elm.set_pace(first_ring: 4, percent: 30)
    expect readers.map(reader => reader.send(Server.board.list()).cards) == before
    expect cards_of(elm.owner(4)) == all_saying([1, 2, 3, 5, 6], "Within 100 m", two_more)
  })
}

test "someone who accepts later gets no distance, and their neighbor's stays as it was"
    with scenarios, test_tabs {
  play(() => {
    elm = ElmRow(only_invited: [3, 4, 5, 6])
    _ = write_post(elm.owner(1), "1")
    (distance, _) = copy cards_of(elm.owner(2))["1"]
    accept(elm.codes[4])
    expect cards_of(elm.owner(4)) == all_saying([1], "In the neighborhood", no_number)
    expect cards_of(elm.owner(2)) == all_saying([1], distance, no_number)
    expect distance == "Within 500 m"
  })
}

test "homes that lose a post and get it back have the distances that they first had"
    with scenarios, test_tabs {
  play(() => {
    elm = ElmRow.with_oak_way()
    id = write_post(elm.owner(1), "1")
    readers = [2, 3, 4, 5, 6].map(number => elm.owner(number))
    at_first = readers.map(reader => cards_of(reader)["1"].0)
    elm.set_length(1, 2, was: 30, now: 160)
    expect readers.all(reader => cards_of(reader).is_empty())
    elm.set_length(1, 2, was: 160, now: 30)
    expect readers.map(cards_of) == at_first.map(distance => all_saying([1], distance, no_number))
    expect reach_of(elm.owner(1), id).rings == [5]
  })
}
