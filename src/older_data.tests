import server/backend
import server/saved_state
import ./board
import ./helpers/towns { Stretch, elm_row_and_side_street, press_directly, write_directly }

test "in older data, those who have accepted still count, and the rest keep their homes" {
  var tx = saved_state.fake_tx("", Moment.epoch())
  zed = members.add_account(edit tx, "zed@example.com", members.no_password(), database).id
  var before = elm_row_and_side_street()
  before.residents.remove("3")
  before.residents.put(zed, "3")

  var after = copy before
  set_invitees_apart(edit after, tx.members)
  saved_state.run_rules(before, after, edit tx)
  expect tx.broken_rule is none
  expect after.neighbors_of("1").size == 18 and not after.is_lived_in("3")
  expect after.listed_home(zed) == "3"
}

test "a post from older data is shown as if it had come after a change" {
  var db = elm_row_and_side_street()
  write_directly(edit db, "1", "ice")
  _ = db.posts.update("ice", post => { (post.map_version, post.clues) = (none, Frozen.of(Map())) })
  for home in ["2", "3"] { press_directly(edit db, home, "ice") }
  (reader, turn) = each(("2", board.Turn.has_passed), ("7", board.Turn.may_pass))
  expect board.one(backend.fake_user(reader), Moment.epoch(), db, "ice").standing
    == :reader(board.Reading {
      distance: board.Band { over: 0, up_to: none },
      turn,
      still_needed: none,
    })
}

type House = Int where 1 <= it <= 20

// The minutes are few and in any order, so times tie and the clock goes back.
type Minute = Int where 0 <= it <= 3

fn ids_on_board(db: State, person: Str) -> List<Text> {
  board.list(backend.fake_user(person), Moment.epoch(), db).cards.map(card => card.id)
}

// What the release before deliveries sorted a board by.
fn older_place(db: State, home: Str, post: Post) -> Moment {
  meters = db.walks_from(home).get(post.origin) else return post.posted_at
  post.spread.rings.get(post.spread.ring_of(meters))?.reached_at else post.posted_at
}

test "older data opens in the order that it had, and a new post goes above it" (
  stories: [(House, Minute, Minute); 6],
  removed: (House, House),
  added: (House, House, Stretch),
  mover: (House, House),
) {
  var db = elm_row_and_side_street()
  for index, (writer, written, passed) in stories {
    id = "{index * 5 % 6}"
    write_directly(edit db, "{writer}", id, now: Moment.epoch() + 1m * written)
    for person in 1..=6 {
      press_directly(edit db, "{person}", id, Moment.epoch() + 1m * passed) catch _ {}
    }
  }

  for end in [removed.0, removed.1] {
    for ends in db.paths.all_with_key(it => it.end, "{end}").keys() { db.paths.remove(ends) }
  }

  if added.0 != added.1 { db.set_path("{added.0}", "{added.1}", added.2.meters) }
  db.move_in("{mover.0}", "{mover.1}")
  db.deliveries = Deliveries {}
  for _ in 0..2 {
    record_deliveries(edit db.deliveries, db.posts.all().to_list(), db.footpaths())
  }

  for (person, home) in db.residents.all().to_list() {
    ids = ids_on_board(db, person)
    older = db.posts.get_all(ids).sorted_by(((id, post)) => (older_place(db, home, post), id[..]))
    expect ids == older.reversed().map(((id, _)) => id)

    var later = copy db
    write_directly(edit later, person, "-") catch _ { continue }
    expect ids_on_board(later, person) == [Text("-")] + ids
  }
}
