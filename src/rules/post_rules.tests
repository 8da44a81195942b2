import server/private_rows { Private }
import ../clues
import ../helpers/rule_breaking { elm_row, is_allowed, is_allowed_from, new_post, press, take_down }
import ../roles { Role }
import ../rough_distance

fn edit_post(edit db: State, make_edit: fn(edit Post)) { _ = db.posts.update("ice", make_edit) }

test "people post only as themselves, from their own home" {
  expect is_allowed("bo", db => db.posts.put("new", new_post(db, "bo", "2")))
  expect not is_allowed("bo", db => db.posts.put("new", new_post(db, "cy", "2")))
  expect not is_allowed("bo", db => db.posts.put("new", new_post(db, "bo", "3")))
}

test "a post starts with one ring of the nearest households" {
  expect not is_allowed("bo", db => {
    var post = new_post(db, "bo", "2")
    post.spread.rings[0].edge += each(-10, 10)
    db.posts.put("new", post)
  })
}

test "a post starts with no presses" {
  expect not is_allowed("bo", db => {
    var post = new_post(db, "bo", "2")
    post.presses["cy"] = "3"
    db.posts.put("new", post)
  })
}

test "a post's 30 days begin when it's written" {
  posted_at = Moment.epoch() + each(-1s, 1s, 24h * 36_500)
  expect not is_allowed("bo", db => db.posts.put("new", Post {
    ..new_post(db, "bo", "2"),
    posted_at,
  }))
}

test "a post that's settled or 30 days old can't be pressed" {
  (is_settled, age) = (each(false, true), each(720h - 1s, 720h))
  var before = elm_row()
  edit_post(edit before, post => { post.is_settled = is_settled })

  now = Moment.epoch() + age
  var after = copy before, tx = saved_state.fake_tx("cy", now, Role.member.rank())
  press(edit after, "cy", now)
  saved_state.run_rules(before, after, edit tx)
  expect (tx.broken_rule is none) == (not is_settled and age < 720h)
}

test "a post only spreads by a press, which counts for the presser's own household" {
  expect is_allowed("cy", db => press(edit db, "cy"))
  expect not is_allowed(each("ann", "bo", "di", "sam", ""), db => press(edit db, "cy"))
  expect not is_allowed("gus", db => edit_post(edit db, post => { post.presses["gus"] = "7" }))
  expect not is_allowed("cy", db => edit_post(edit db, post => { post.presses["cy"] = "4" }))
  expect not is_allowed(each("bo", "sam"), db => edit_post(edit db, post => post.presses.clear()))

  wider = rings.Ring { edge: 70, reached_at: Moment.epoch() }
  expect not is_allowed(
    each("ann", "bo"),
    db => edit_post(edit db, post => post.spread.rings.push(wider)),
  )
}

test "a post's words, home and date never change" {
  advert = Private("ann", saved_post.Words { topic: :heads_up, headline: "Buy my book" })
  expect not is_allowed("ann", db => edit_post(edit db, post => { post.words = advert }))
  expect not is_allowed("ann", db => edit_post(edit db, post => { post.origin = "8" }))
  expect not is_allowed("ann", db => edit_post(edit db, post => { post.posted_at += 1h }))
}

test "a home's clues never change, and none are added once the map has" {
  vague = clues.Clues { distance: rough_distance.anywhere, needed: none }
  (home, has_changed) = (each("2", "7"), each(false, true))
  var before = elm_row()
  before.map_version += Int(has_changed)
  expect is_allowed_from(before, "cy", db => edit_post(edit db, post => {
    post.clues.edit_value(told => { told[home] = vague })
  })) == (home == "7" and not has_changed)

  expect not is_allowed("cy", db => edit_post(edit db, post => { post.map_version = 1 }))
  expect not is_allowed("bo", db => db.posts.put("new", Post {
    ..new_post(db, "bo", "2"),
    map_version: 1,
  }))
}

test "only its writer settles a post, and only they or a steward take it down early" {
  user_id = each("ann", "al", "sam", "")
  expect is_allowed(user_id, db => edit_post(edit db, post => { post.is_settled = true }))
    == (user_id == "ann")
  expect is_allowed(user_id, db => take_down(edit db)) == (user_id is "ann" | "sam")
}

// Ann has one post already.
test "nobody fills the board" {
  total = each(100, 101)
  expect is_allowed("ann", db => {
    for number in 2..=total { db.posts.put("{number}", new_post(db, "ann", "1")) }
  }) == (total == 100)
}
