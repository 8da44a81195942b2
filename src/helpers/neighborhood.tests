// The neighborhood that most scenes are set in. Elm Row has twelve homes, 30 m apart, and someone
// lives in each. So a post from number 1 reaches 2 to 6, and two of those can send it to the rest.
import calls { Edit }
import server/scenarios { TestClient }
import ../board
import ../homes { Approach, NewRow, StreetName }
import ../paths { Meters }
import ../posts { Words }
import ../residents
import ../rings { Percent, RingSize }
import ../saved_post { Headline }
import ../street_map { PaceForm }
import ./accounts { accept, id_of, invite_only, invited, signed_in }

// `codes` has the invitations that haven't been accepted, by house number.
pub data ElmRow { steward: TestClient, home_ids: List<Text> = [], codes: Map<Int, Text> = Map() }

pub fn ElmRow.new(only_invited: [Int] = []) -> ElmRow {
  var elm = ElmRow { steward: signed_in("admin") }
  elm.add_owners(add_street(elm.steward, "Elm Row", "1-12"), only_invited)
  elm
}

// Adds Oak Way, whose eight homes lead off number 6. Here they go by the numbers 13 to 20.
pub fn ElmRow.with_oak_way() -> ElmRow {
  var elm = ElmRow()
  approach = Approach { from: elm.home(6), meters: 30, direction: :south }
  elm.add_owners(add_street(elm.steward, "Oak Way", "1-8", approach), [])
  elm
}

fn ElmRow.add_owners(edit self, home_ids: [Text], only_invited: [Int]) {
  for home_id in home_ids {
    @home_ids.push(home_id)
    number = @home_ids.size
    code = invite_only(@steward, "Owner {number}", :member, home_id)
    if only_invited.has(number) { @codes[number] = code } else { accept(code) }
  }
}

// Signs in whoever was first listed at this number.
pub fn ElmRow.owner(self, number: Int) -> TestClient { signed_in("owner{number}") }

pub fn ElmRow.home(self, number: Int) -> Text { @home_ids[number - 1] }

// Changes the pace from the one that a new server has.
pub fn ElmRow.set_pace(self, first_ring: RingSize, percent: Percent) {
  change = Edit.of(PaceForm { first_ring: 5, percent: 30 }, PaceForm { first_ring, percent })
  _ = @steward.send(Server.street_map.set_pace(change))
}

// Signs in a new resident of the home with this number.
pub fn ElmRow.resident(self, name: Str, number: Int) -> TestClient {
  invited(name, home_id: @home(number)).0
}

// None is out of the neighborhood.
pub fn ElmRow.move(self, user_id: Str, from: Int?, to: Int?) {
  change = Edit.of(from.map(number => @home(number)), to.map(number => @home(number)))
  _ = @steward.send(Server.residents.set_home(user_id, change))
}

pub fn ElmRow.add_path(self, from: Int, to: Int, meters: Meters = 30) {
  @steward.send(Server.paths.add(@home(from), @home(to), meters))
}

pub fn ElmRow.set_length(self, from: Int, to: Int, was: Meters, now: Meters) {
  _ = @steward.send(Server.paths.set_length(@home(from), @home(to), Edit.of(was, now)))
}

pub fn ElmRow.remove_path(self, from: Int, to: Int) {
  @steward.send(Server.paths.remove(@home(from), @home(to)))
}

pub fn ElmRow.owner_id(self, number: Int) -> Text { id_of(@steward, "owner{number}") }

pub fn add_street(
  steward: TestClient,
  street: StreetName,
  numbers: Str,
  approach: Approach? = none,
) -> List<Text> {
  steward.send(Server.homes.add_row(NewRow { street, numbers, spacing: 30, approach }))
}

pub fn write_post(writer: TestClient, headline: Headline) -> Text {
  writer.send(Server.posts.write(Words { topic: :lost_and_found, headline }))
}

pub fn write_signed_post(writer: TestClient, headline: Headline) -> Text {
  writer.send(Server.posts.write(Words { topic: :giving_away, headline, is_signed: true }))
}

pub fn headlines(reader: TestClient) -> List<Text> {
  reader.send(Server.board.list()).cards.map(card => card.headline)
}

pub fn has_post(reader: TestClient, id: Str) -> Bool {
  reader.send(Server.board.list()).cards.any(card => card.id == id)
}

pub fn reach_of(writer: TestClient, id: Str) -> board.Reach {
  :writer(reach) = writer.send(Server.board.one(id)).standing else panic("they didn't write it")
  reach
}
