// Rule 6, from the side of a reader who knows the map and wants to find a writer. The same words
// are posted from every home, and each reader compares the cards that they get.
import server/backend
import server/private_rows { Private }
import ./board { Card }
import ./rings
import ./saved_post { Message, Post }
import ./state { State }
import ./towns { Plots, elm_row_and_side_street, town_of }

const noon = Moment.epoch()

// A card as it first appears, and the ring that brought it.
data Sighting { origin: Text, ring: Int, card: Card }

fn Sighting.has_reached_everyone(self) -> Bool {
  @card.standing is :reader(reading) and reading.turn is :reached_everyone
}

fn just_arrived(town: State, origin: Str, reader: Str) -> Post {
  neighbors = town.neighbors_of(origin)
  var spread = rings.widest(town.pace, neighbors, noon)
  spread.rings.truncate(spread.ring_of(neighbors[reader]) + 1)
  message = Private(origin, Message { topic: :heads_up, headline: "Ice" })
  Post { origin, posted_at: noon, message, spread }
}

fn sightings_by(reader: Str, town: State) -> List<Sighting> {
  town.neighbors_of(reader).keys().map(origin => {
    var db = copy town
    post = just_arrived(town, origin, reader)
    ring = post.spread.rings.size - 1
    db.posts.put("ice", post)
    Sighting { origin, ring, card: board.one(backend.fake_user(reader), noon, db, "ice") }
  })
}

// The homes that fewer than three are mistaken for, unless the way that the post came had already
// narrowed it down as far.
fn given_away(sightings: [Sighting]) -> List<Text> {
  exposed = sightings.filter(seen => {
    alike = sightings.filter(
      other => other.ring == seen.ring
        and other.has_reached_everyone() == seen.has_reached_everyone()
    )
    alike.count(other => other.card == seen.card) < min(3, alike.size)
  })

  exposed.map(seen => seen.origin)
}

test "each of the 111 cards for a new post on Elm Row and its side street fits three homes" {
  town = elm_row_and_side_street()
  var fits = List<Int>()
  for reader in 1..=20 {
    new_posts = sightings_by("{reader}", town).filter(seen => seen.ring == 0)
    for seen in new_posts { fits.push(new_posts.count(other => other.card == seen.card)) }
  }

  expect fits.size == 111 and fits.filter(homes => homes < 3) == []
}

test "no card gives a home away, on any map and in any ring" (
  plots: Plots,
  reader: u8,
  first_ring: u8,
  percent: rings.Percent,
) {
  var town = town_of(plots)
  town.pace = rings.Pace { first_ring: 3 + Int(first_ring) % 4, percent }
  households = town.residents.all().values()
  home = households.get(Int(reader) % max(1, households.size)) else return
  expect given_away(sightings_by(home, town)) == []
}

test "a card is the same by itself as among posts of other paces and rings" {
  var db = elm_row_and_side_street()
  reader = backend.fake_user("{each(1..=20)}")
  for index, origin in db.neighbors_of(reader.id).keys() {
    db.pace.first_ring = 3 + index % 3
    db.posts.put(origin, just_arrived(db, origin, reader.id))
  }

  cards = [1, 2].flat_map(page => board.list(reader, noon, db, page: page).cards)
  expect cards.size == 19
  for card in cards { expect card == board.one(reader, noon, db, card.id) }
}
