// Rule 6, from the side of a reader who knows the map and wants to find a writer. The same words
// are posted from every home, and each reader compares the cards that they get.
import server/backend
import ./board { Card }
import ./helpers/towns { Plots, elm_row_and_side_street, press_directly, town_of, write_directly }
import ./rings
import ./state { State }

const noon = Moment.epoch()

// A card, and the way that its post first came.
data Sighting { origin: Text, ring: Int, had_reached_everyone: Bool, card: Card }

// Writes a post, whose id is its home's, and has it passed on until it comes to the reader.
fn send_word(edit db: State, origin: Str, reader: Str) {
  write_directly(edit db, origin, id: origin)
  neighbors = db.neighbors_of(origin)
  for home in neighbors.keys().sorted_by(home => neighbors[home]) {
    spread = copy (db.posts.get(origin) else panic("it was written")).spread
    if spread.reaches(neighbors[reader]) { return }
    if spread.outermost(neighbors).has(home) { press_directly(edit db, home, origin) }
  }
}

fn card_for(reader: Str, db: State, id: Str) -> Card {
  Card { ..board.one(backend.fake_user(reader), noon, db, id), id: "" }
}

// Each of the reader's neighbors sends them word.
fn sightings_by(reader: Str, edit db: State) -> List<Sighting> {
  db.neighbors_of(reader).keys().map(origin => {
    send_word(edit db, origin, reader)
    card = card_for(reader, db, origin)
    Sighting {
      origin,
      ring: (db.posts.get(origin) else panic("it was written")).spread.rings.size - 1,
      had_reached_everyone: card.standing is :reader(reading) and reading.turn is :reached_everyone,
      card,
    }
  })
}

// The homes that fewer than three are mistaken for, unless the way that the post came had already
// narrowed it down as far.
fn given_away(sightings: [Sighting]) -> List<Text> {
  exposed = sightings.filter(seen => {
    alike = sightings.filter(
      other => other.ring == seen.ring and other.had_reached_everyone == seen.had_reached_everyone
    )
    alike.count(other => other.card == seen.card) < min(3, alike.size)
  })

  exposed.map(seen => seen.origin)
}

test "each of the 111 cards for a new post on Elm Row and its side street fits three homes" {
  var fits = List<Int>()
  for reader in 1..=20 {
    var town = elm_row_and_side_street()
    new_posts = sightings_by("{reader}", edit town).filter(seen => seen.ring == 0)
    for seen in new_posts { fits.push(new_posts.count(other => other.card == seen.card)) }
  }

  expect fits.size == 111 and fits.filter(homes => homes < 3) == []
}

test "no card gives a home away, on any map and in any ring" (
  plots: Plots,
  reader: u8,
  first_ring: u8,
  percent: rings.Percent,
) {
  var town = town_of(plots)
  town.pace = rings.Pace { first_ring: 3 + Int(first_ring) % 4, percent }
  households = town.residents.all().values()
  home = households.get(Int(reader) % max(1, households.size)) else return
  expect given_away(sightings_by(home, edit town)) == []
}

// Who can press goes by today's map, so this leaves out whose turn it is.
fn after_moves(seen: Sighting, reader: Str, db: State) -> Sighting {
  card = card_for(reader, db, seen.origin)
  :reader(reading) = card.standing else panic("it's from another home")
  standing = board.Standing.reader(board.Reading { ..reading, turn: :may_pass })
  Sighting { ..seen, card: Card { ..card, standing } }
}

test "no card gives a home away, however many households come and go" (
  plots: Plots,
  reader: u8,
  movers: List<u8>,
  percent: rings.Percent,
) {
  var town = town_of(plots)
  town.pace = rings.Pace { first_ring: 3, percent }
  households = town.residents.all().values()
  home = households.get(Int(reader) % max(1, households.size)) else return
  sightings = sightings_by(home, edit town)
  for mover in movers.map(it => "{Int(it) % plots.size}").filter(it => it != home) {
    before = copy town
    if town.is_lived_in(mover) { town.move_out(mover) } else { town.move_in(mover, mover) }
    town.map_version = town.map_version_after(before)
  }

  expect given_away(sightings.map(seen => after_moves(seen, home, town))) == []
}

test "a card is the same by itself as among posts of other paces and rings" {
  var db = elm_row_and_side_street()
  reader = backend.fake_user("{each(1..=20)}")
  for index, origin in db.neighbors_of(reader.id).keys() {
    db.pace.first_ring = 3 + index % 3
    send_word(edit db, origin, reader.id)
  }

  cards = [1, 2].flat_map(page => board.list(reader, noon, db, page: page).cards)
  expect cards.size == 19
  for card in cards { expect card == board.one(reader, noon, db, card.id) }
}
