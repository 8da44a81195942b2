// Small neighborhoods for tests that need no server. Homes have numbers for ids, and each has one
// resident at most, whose id is the same.
import server/backend
import server/private_rows { Private }
import server/saved_state
import ../posts { NewPost, Words }
import ../state { Home, State }
import ../walks { Meters }

// The lengths are few, so that many walks tie, and they add up to the marks of a rough distance.
pub table Stretch | meters: Meters {
  next_door       | 25
  block           | 50
  long            | 100
  lane            | 400
}

// A home that's joined to one of the few before it, and perhaps to any other as well.
pub data Plot { back: u8, stretch: Stretch, shortcut: (u8, Stretch)?, vacancy: u8 }

pub type Plots = List<Plot> where it.size <= 30

pub fn town_of(plots: [Plot]) -> State {
  var db = State {}
  for number, plot in plots {
    add_home(edit db, number, is_lived_in: plot.vacancy % 6 != 5)
    if number == 0 { continue }
    if plot.shortcut is some((other, stretch)) and other % 3 == 2 {
      db.set_path("{Int(other) % number}", "{number}", stretch.meters)
    }

    db.set_path("{number - 1 - Int(plot.back) % min(number, 3)}", "{number}", plot.stretch.meters)
  }

  db
}

pub fn add_home(edit db: State, number: Int, is_lived_in: Bool = true) {
  db.homes.insert("{number}", Private("{number}", Home { address: "Elm Row" }))
  if is_lived_in { db.move_in("{number}", "{number}") }
}

// Elm Row's twelve homes, and a side street of eight off number 6. They're all 30 m apart.
pub fn elm_row_and_side_street() -> State {
  var db = State {}
  for number in 1..=20 {
    add_home(edit db, number)
    if number > 1 {
      db.set_path("{if number == 13 { 6 } else { number - 1 }}", "{number}", 30)
    }
  }

  db
}

// Writes a post with no server.
pub fn write_directly(
  edit db: State,
  writer_id: Str,
  id: Str,
  is_signed: Bool = false,
  now: Moment = Moment.epoch(),
) {
  var tx = saved_state.fake_tx(writer_id, now)
  new_post = NewPost { id, words: Words { topic: :heads_up, headline: "Ice", is_signed } }
  _ = new_post.save(backend.fake_user(writer_id), edit db, edit tx)
}

pub fn press_directly(edit db: State, user_id: Str, id: Str, now: Moment = Moment.epoch()) {
  var tx = saved_state.fake_tx(user_id, now)
  posts.pass_on(backend.fake_user(user_id), edit db, edit tx, id)
}
