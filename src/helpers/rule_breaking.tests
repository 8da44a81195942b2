// For the tests in rules/, which break each rule on purpose. The mutations never do, so nothing
// else would notice if a rule were weakened or removed.
import server/private_rows { Private }
import server/saved_state
import ../presses
import ../rings
import ../roles { Role }
import ../saved_post { Post, Reply }
import ../spreading
import ../state { Home, State }

// Eight homes in a row, 10 m apart, whose ids are "1" to "8". Al lives with Ann in the first. Her
// post "ice" has reached homes 2 to 6, and Bo has passed it on and replied.
pub fn elm_row() -> State {
  var db = State {}
  for index, name in ["ann", "bo", "cy", "di", "ed", "flo", "gus", "sam"] {
    number = index + 1
    db.homes.insert("{number}", Private("{number}", Home { address: "Elm Row" }))
    if number > 1 { db.set_path("{number - 1}", "{number}", 10) }
    db.move_in(name, "{number}")
  }

  db.move_in("al", "1")
  db.posts.insert("ice", new_post(db, "ann", "1"))
  press(edit db, "bo")
  db.replies.insert(("ice", 1), reply_from("bo"))
  db
}

pub fn new_post(db: State, writer_id: Str, origin: Str) -> Post {
  neighbors = db.neighbors_of(origin)
  var post = Post {
    origin,
    posted_at: Moment.epoch(),
    words: Private(writer_id, saved_post.Words { topic: :heads_up, headline: "Ice" }),
    spread: rings.start(db.pace, neighbors, Moment.epoch()) else panic("no neighbors"),
    map_version: db.map_version,
  }

  spreading.add_clues(db, edit post, neighbors)
  post
}

pub fn reply_from(user_id: Str) -> Reply {
  text: saved_post.ReplyText = "Thanks"
  Reply { text: Private(user_id, text), written_at: Moment.epoch() }
}

pub fn press(edit db: State, user_id: Str, now: Moment = Moment.epoch()) {
  post = db.posts.get("ice") else panic("it hasn't been taken down")
  db.posts.put("ice", presses.after_press(db, post, user_id, now))
}

pub fn take_down(edit db: State) {
  db.posts.remove("ice")
  db.replies.remove(("ice", 1))
}

// Returns whether the rules let `user_id` make this edit. Sam is a steward.
pub fn is_allowed(user_id: Str, make_edit: fn(edit State)) -> Bool {
  is_allowed_from(elm_row(), user_id, make_edit)
}

pub fn is_allowed_from(before: State, user_id: Str, make_edit: fn(edit State)) -> Bool {
  role: Role = if user_id == "sam" { :steward } else { :member }
  var after = copy before, tx = saved_state.fake_tx(user_id, Moment.epoch(), role.rank())
  make_edit(edit after)
  saved_state.run_rules(before, after, edit tx)
  tx.broken_rule is none
}
