// These tests break each rule on purpose. The mutations never do, so nothing else would notice if a
// rule were weakened or removed.

import ./rough_distance

// Eight homes in a row, 10 m apart, whose ids are "1" to "8". Al lives with Ann in the first. Her
// post "ice" has reached homes 2 to 6, and Bo has passed it on and replied.
fn elm_row() -> State {
  var db = State {}
  for index, name in ["ann", "bo", "cy", "di", "ed", "flo", "gus", "sam"] {
    number = index + 1
    db.homes.insert("{number}", Private("{number}", Home { address: "Elm Row" }))
    if number > 1 { db.set_path("{number - 1}", "{number}", 10) }
    db.move_in(name, "{number}")
  }

  db.move_in("al", "1")
  db.posts.insert("ice", new_post(db, "ann", "1"))
  press(edit db, "bo")
  db.replies.insert(("ice", 1), reply_from("bo"))
  db
}

fn new_post(db: State, writer_id: Str, origin: Str) -> Post {
  var post = Post {
    origin,
    posted_at: Moment.epoch(),
    message: Private(writer_id, saved_post.Message { topic: :heads_up, headline: "Ice" }),
    spread: rings.start(db.pace, db.neighbors_of(origin), Moment.epoch())
      else panic("no neighbors"),
    map_version: db.map_version,
  }

  db.add_clues(edit post)
  post
}

fn edit_post(edit db: State, make_edit: fn(edit Post)) { _ = db.posts.update("ice", make_edit) }

fn press(edit db: State, user_id: Str, now: Moment = Moment.epoch()) {
  post = db.posts.get("ice") else panic("it hasn't been taken down")
  db.posts.put("ice", db.after_press(post, user_id, now))
}

fn take_down(edit db: State) {
  db.posts.remove("ice")
  db.replies.remove(("ice", 1))
}

// Returns whether the rules let `user_id` make this edit. Sam is a steward.
fn is_allowed(user_id: Str, make_edit: fn(edit State)) -> Bool {
  is_allowed_from(elm_row(), user_id, make_edit)
}

fn is_allowed_from(before: State, user_id: Str, make_edit: fn(edit State)) -> Bool {
  role: Role = if user_id == "sam" { :steward } else { :member }
  var after = copy before, tx = saved_state.fake_tx(user_id, Moment.epoch(), role.rank())
  make_edit(edit after)
  saved_state.run_rules(before, after, edit tx)
  tx.broken_rule is none
}

test "only a steward can set someone else's name" {
  expect is_allowed(each("ann", "sam"), db => db.names.put("ann", "Ann"))
  expect not is_allowed("bo", db => db.names.put("ann", "Ann"))
}

test "only a steward changes the map or the pace" {
  home = Private("new", Home { address: "9 Elm Row" })
  expect is_allowed("sam", db => db.homes.put("new", home))
  expect not is_allowed("bo", db => db.homes.put("new", home))
  expect not is_allowed("bo", db => db.paths.put(("1", "2"), 5))
  expect not is_allowed("bo", db => { db.pace.percent = 1 })
}

test "a path joins two listed homes" {
  expect is_allowed("sam", db => db.paths.put(("1", "3"), 5))
  expect not is_allowed("sam", db => db.paths.put(("2", each("1", "2", "9")), 5))
  expect not is_allowed("sam", db => db.homes.remove("8"))
}

test "only a steward says who lives where, and that's in a listed home" {
  expect is_allowed("sam", db => db.residents.put("bo", "1"))
  expect not is_allowed("bo", db => db.residents.put("bo", "1"))
  expect not is_allowed("sam", db => db.residents.put("bo", "9"))
  expect not is_allowed("sam", db => {
    db.paths.remove(("7", "8"))
    db.homes.remove("8")
  })
}

test "someone is a resident only once they've accepted" {
  var tx = saved_state.fake_tx("", Moment.epoch(), Role.steward.rank())
  zed = members.add_account(edit tx, "zed@example.com", members.no_password(), database).id
  (user_id, has_accepted) = (each(copy zed, Text("bo")), each(false, true))
  before = elm_row()
  var after = copy before
  after.move_in(user_id, "3", has_accepted)
  saved_state.run_rules(before, after, edit tx)
  expect (tx.broken_rule is none) == (has_accepted == (user_id == "bo"))
}

test "only a steward says where an invitee lives, and that home isn't removed" {
  var before = elm_row()
  before.move_in("sam", "8", has_accepted: false)
  before.paths.remove(("7", "8"))
  expect not is_allowed_from(before, "sam", db => db.homes.remove("8"))
  before.move_in("bo", "8", has_accepted: false)
  expect is_allowed_from(before, "bo", db => db.set_accepted("bo", true))
  expect not is_allowed_from(before, "bo", db => db.move_in("bo", "2"))
  expect not is_allowed_from(before, "bo", db => db.invitees.remove("sam"))
}

test "nobody claims an address for someone else" {
  expect is_allowed("zed", db => db.claims.put("zed", Private("zed", "9 Elm Row")))
  expect not is_allowed("bo", db => db.claims.put("zed", Private("zed", "9 Elm Row")))
}

test "only a steward drops someone else's claim" {
  var before = elm_row()
  before.claims.put("zed", Private("zed", "9 Elm Row"))
  role = each(Role.all)
  var tx = saved_state.fake_tx("bo", Moment.epoch(), role.rank())
  var after = copy before
  after.claims.remove("zed")
  saved_state.run_rules(before, after, edit tx)
  expect (tx.broken_rule is none) == (role is not :member)
}

test "people post only as themselves, from their own home" {
  expect is_allowed("bo", db => db.posts.put("new", new_post(db, "bo", "2")))
  expect not is_allowed("bo", db => db.posts.put("new", new_post(db, "cy", "2")))
  expect not is_allowed("bo", db => db.posts.put("new", new_post(db, "bo", "3")))
}

test "a post starts with one ring of the nearest households" {
  expect not is_allowed("bo", db => {
    var post = new_post(db, "bo", "2")
    post.spread.rings[0].edge += each(-10, 10)
    db.posts.put("new", post)
  })
}

test "a post starts with no presses" {
  expect not is_allowed("bo", db => {
    var post = new_post(db, "bo", "2")
    post.presses["cy"] = "3"
    db.posts.put("new", post)
  })
}

test "a post's 30 days begin when it's written" {
  posted_at = Moment.epoch() + each(-1s, 1s, 24h * 36_500)
  expect not is_allowed("bo", db => db.posts.put("new", Post {
    ..new_post(db, "bo", "2"),
    posted_at,
  }))
}

test "a post that's settled or 30 days old can't be pressed" {
  (is_settled, age) = (each(false, true), each(720h - 1s, 720h))
  var before = elm_row()
  edit_post(edit before, post => { post.is_settled = is_settled })

  now = Moment.epoch() + age
  var after = copy before, tx = saved_state.fake_tx("cy", now, Role.member.rank())
  press(edit after, "cy", now)
  saved_state.run_rules(before, after, edit tx)
  expect (tx.broken_rule is none) == (not is_settled and age < 720h)
}

test "a post only spreads by a press, which counts for the presser's own household" {
  expect is_allowed("cy", db => press(edit db, "cy"))
  expect not is_allowed(each("ann", "bo", "di", "sam", ""), db => press(edit db, "cy"))
  expect not is_allowed("gus", db => edit_post(edit db, post => { post.presses["gus"] = "7" }))
  expect not is_allowed("cy", db => edit_post(edit db, post => { post.presses["cy"] = "4" }))
  expect not is_allowed(each("bo", "sam"), db => edit_post(edit db, post => post.presses.clear()))

  wider = rings.Ring { edge: 70, reached_at: Moment.epoch() }
  expect not is_allowed(
    each("ann", "bo"),
    db => edit_post(edit db, post => post.spread.rings.push(wider)),
  )
}

test "a post's words, home and date never change" {
  advert = Private("ann", saved_post.Message { topic: :heads_up, headline: "Buy my book" })
  expect not is_allowed("ann", db => edit_post(edit db, post => { post.message = advert }))
  expect not is_allowed("ann", db => edit_post(edit db, post => { post.origin = "8" }))
  expect not is_allowed("ann", db => edit_post(edit db, post => { post.posted_at += 1h }))
}

test "a home's clues never change, and none are added once the map has" {
  vague = clues.Clues { distance: rough_distance.anywhere, needed: none }
  (home, has_changed) = (each("2", "7"), each(false, true))
  var before = elm_row()
  before.map_version += Int(has_changed)
  expect is_allowed_from(before, "cy", db => edit_post(edit db, post => {
    post.clues.edit_value(told => { told[home] = vague })
  })) == (home == "7" and not has_changed)

  expect not is_allowed("cy", db => edit_post(edit db, post => { post.map_version = 1 }))
  expect not is_allowed("bo", db => db.posts.put("new", Post {
    ..new_post(db, "bo", "2"),
    map_version: 1,
  }))
}

test "a post keeps its place at each home that it has come to" {
  var before = elm_row()
  before.deliveries.record(before.posts.all().to_list(), before.footpaths())
  expect is_allowed_from(before, "sam", db => {
    db.set_path("1", "8", 10)
    db.deliver_by_new_paths(before)
  })

  expect not is_allowed_from(before, "sam", db => db.deliveries.by_post.remove("ice"))
  expect not is_allowed_from(before, "sam", db => db.deliveries.home_numbers.put("2", 99))
  expect not is_allowed_from(before, "sam", db => {
    db.deliveries.by_post.remove("ice")
    db.deliveries.record(db.posts.all().to_list(), db.footpaths())
  })
}

test "only its writer settles a post, and only they or a steward take it down early" {
  user_id = each("ann", "al", "sam", "")
  expect is_allowed(user_id, db => edit_post(edit db, post => { post.is_settled = true }))
    == (user_id == "ann")
  expect is_allowed(user_id, db => take_down(edit db)) == (user_id is "ann" | "sam")
}

fn reply_from(user_id: Str) -> Reply {
  text: saved_post.ReplyText = "Thanks"
  Reply { text: Private(user_id, text), written_at: Moment.epoch() }
}

test "people reply as themselves, and only they or a steward remove it" {
  expect is_allowed("cy", db => db.replies.put(("ice", 2), reply_from("cy")))
  expect not is_allowed("cy", db => db.replies.put(("ice", 2), reply_from("di")))
  expect not is_allowed("cy", db => db.replies.put(("ice", 1), reply_from("cy")))
  expect is_allowed(each("bo", "sam"), db => db.replies.remove(("ice", 1)))
  expect not is_allowed("ann", db => db.replies.remove(("ice", 1)))
}

test "a reply doesn't outlive its post" {
  expect not is_allowed("ann", db => db.posts.remove("ice"))
  expect not is_allowed("cy", db => db.replies.put(("gone", 1), reply_from("cy")))
}

test "nobody switches someone else's emails" {
  expect is_allowed("bo", db => db.alerts_since.put("bo", Moment.epoch()))
  expect not is_allowed("sam", db => db.alerts_since.put("bo", Moment.epoch()))
}

// Ann has one post already, and Bo one reply.
test "nobody fills the board or a thread" {
  total = each(100, 101)
  expect is_allowed("ann", db => {
    for number in 2..=total { db.posts.put("{number}", new_post(db, "ann", "1")) }
  }) == (total == 100)

  expect is_allowed("bo", db => {
    for number in 2..=total { db.replies.put(("ice", number), reply_from("bo")) }
  }) == (total == 100)
}

// Bo has answered Ann's post in private.
fn with_conversation() -> State {
  var db = elm_row()
  db.conversations.insert(("ice", "bo"), Conversation { id: "talk" })
  db.messages.insert(("ice", "bo", 1), message_from("bo"))
  db
}

fn message_from(user_id: Str, sent_at: Moment = Moment.epoch()) -> PrivateMessage {
  text: saved_conversation.MessageText = "Hello"
  PrivateMessage { text: Private(user_id, text), sent_at }
}

test "only a reader who has the post starts a conversation, and only their own" {
  (user_id, reader_id) = (each("ann", "al", "cy", "gus", "sam"), each("ann", "al", "cy", "gus"))
  expect is_allowed(user_id, db => db.conversations.put(("ice", reader_id), Conversation {
    id: "a",
  })) == (user_id == reader_id and user_id is "al" | "cy")
}

test "only its two people add to a conversation, as themselves, while they have the post" {
  (user_id, has_moved) = (each("ann", "al", "bo", "cy", "sam", ""), each(false, true))
  var before = with_conversation()
  if has_moved { before.move_in("bo", "8") }
  expect is_allowed_from(
    before,
    user_id,
    db => db.messages.put(("ice", "bo", 2), message_from(user_id)),
  ) == (user_id == "ann" or (user_id == "bo" and not has_moved))

  forged = each(message_from("bo"), message_from("ann", Moment.epoch() + 1s))
  expect not is_allowed_from(before, "ann", db => db.messages.put(("ice", "bo", 2), forged))
}

test "a message isn't changed, and a conversation goes exactly when its post does" {
  before = with_conversation()
  expect not is_allowed_from(
    before,
    "ann",
    db => db.messages.put(("ice", "bo", 1), message_from("ann")),
  )
  (user_id, post_goes) = (each("ann", "sam"), each(false, true))
  (row_goes, message_goes) = (each(false, true), each(false, true))
  expect is_allowed_from(before, user_id, db => {
    if post_goes { take_down(edit db) }
    if row_goes { db.conversations.remove(("ice", "bo")) }
    if message_goes { db.messages.remove(("ice", "bo", 1)) }
  }) == (row_goes == post_goes and message_goes == post_goes)
}

test "nobody fills a conversation" {
  total = each(100, 101)
  expect is_allowed_from(with_conversation(), "bo", db => {
    for number in 2..=total { db.messages.put(("ice", "bo", number), message_from("bo")) }
  }) == (total == 100)
}

test "each of a conversation's two people changes only their own side of it" {
  (user_id, party) = (each("ann", "al", "bo", "sam"), each(saved_conversation.Party.all))
  changed = Conversation { id: "talk" }.with_side(party, saved_conversation.Side { read_count: 1 })
  expect is_allowed_from(
    with_conversation(),
    user_id,
    db => db.conversations.put(("ice", "bo"), changed),
  ) == (user_id == if party is :writer { "ann" } else { "bo" })
  expect not is_allowed_from(
    with_conversation(),
    user_id,
    db => db.conversations.put(("ice", "bo"), Conversation { id: "other" }),
  )
}

test "a message is only added to a conversation that's open" {
  var before = with_conversation()
  closed = saved_conversation.Side { has_closed: true }
  before.conversations.put(
    ("ice", "bo"),
    Conversation { id: "talk" }.with_side(each(:writer, :reader), closed),
  )
  reader_id = each("bo", "cy")
  expect not is_allowed_from(
    before,
    "ann",
    db => db.messages.put(("ice", reader_id, 2), message_from("ann")),
  )
}

test "nobody mutes or unmutes for someone else" {
  user_id = each("ann", "al", "bo", "sam", "")
  var before = with_conversation()
  expect is_allowed_from(before, user_id, db => db.mutes.put(("ann", "bo"), Mute { is_on: true }))
    == (user_id == "ann")

  muted = Conversation {
    id: "talk",
    reader: saved_conversation.Side { mute: Mute { is_on: true } },
  }

  expect is_allowed_from(before, user_id, db => db.conversations.put(("ice", "bo"), muted))
    == (user_id == "bo")

  before.mutes.put(("ann", "bo"), Mute { is_on: true })
  expect is_allowed_from(before, user_id, db => db.mutes.remove(("ann", "bo")))
    == (user_id == "ann")
}
