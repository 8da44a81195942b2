// The tests that `State.rules` makes of each post that a change touches. `before` is none for a
// post that's being added, and `after` is none for one that's being removed.
import server/saved_state { Tx }
import ./rings
import ./saved_post { Post }
import ./state { State }

pub fn is_from_own_home(db: State, tx: Tx, before: Post?, after: Post?) -> Bool {
  (none, some(post)) = (before, after) else return true
  post.is_by(tx.user_id) and db.residents.get(tx.user_id) == post.origin
}

pub fn starts_nearby(db: State, tx: Tx, before: Post?, after: Post?) -> Bool {
  (none, some(post)) = (before, after) else return true
  rings.start(db.pace, db.neighbors_of(post.origin), tx.now) == post.spread
    and post.presses.is_empty()
}

pub fn is_dated_now(tx: Tx, before: Post?, after: Post?) -> Bool {
  (none, some(post)) = (before, after) else return true
  post.posted_at == tx.now
}

// What a press can do is proved of `State.after_press`.
pub fn spreads_by_a_press(db: State, tx: Tx, before: Post?, after: Post?) -> Bool {
  (some(was), some(post)) = (before, after) else return true
  if post.spread == was.spread and post.presses == was.presses { return true }
  if was.is_by(tx.user_id) or was.is_settled or tx.now >= was.expires_at() { return false }
  pressed = db.after_press(was, tx.user_id, tx.now)
  post.spread == pressed.spread and post.presses == pressed.presses
}

pub fn keeps_its_words(before: Post?, after: Post?) -> Bool {
  (some(was), some(post)) = (before, after) else return true
  post.message == was.message and post.origin == was.origin and post.posted_at == was.posted_at
}

pub fn keeps_its_clues(db: State, before: Post?, after: Post?) -> Bool {
  post = after else return true
  was = before else return post.map_version == db.map_version
  post.map_version == was.map_version
    and was.clues.all((home, told) => post.clues.get(home) == told)
    and (was.map_version == db.map_version or post.clues.size == was.clues.size)
}

pub fn ends_rightly(tx: Tx, is_steward: Bool, before: Post?, after: Post?) -> Bool {
  was = before else return true
  if was.is_by(tx.user_id) { return true }
  post = after else return is_steward or tx.now >= was.expires_at()
  post.is_settled == was.is_settled
}
