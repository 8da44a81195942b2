// The rules for posts and their presses.
import server/saved_state { Tx }
import ../presses
import ../rings
import ../saved_post { Post, most_posts_each }
import ../state { State }

pub fn check_change(before: State, after: State, edit tx: Tx, is_steward: Bool) {
  State { posts, .. } = after

  is_own_post =
    posts.all_changes(before.posts, (_, was, post) => is_from_own_home(before, tx, was, post))
  kept_own_post = tx.keeps_rule("people post only as themselves, from their own home", is_own_post)
  proved require kept_own_post

  is_nearby =
    posts.all_changes(before.posts, (_, was, post) => starts_nearby(before, tx, was, post))
  kept_nearby = tx.keeps_rule("a post starts with one ring of the nearest households", is_nearby)
  proved require kept_nearby

  is_dated = posts.all_changes(before.posts, (_, was, post) => is_dated_now(tx, was, post))
  kept_date = tx.keeps_rule("a post's 30 days begin when it's written", is_dated)
  proved require kept_date

  moves_by_presses =
    posts.all_changes(before.posts, (_, was, post) => spreads_by_a_press(before, tx, was, post))
  kept_presses = tx.keeps_rule(
    "a post only spreads by a press, which counts for the presser's own household",
    moves_by_presses,
  )
  proved require kept_presses

  is_same_post = posts.all_changes(before.posts, (_, was, post) => keeps_its_words(was, post))
  kept_words = tx.keeps_rule("a post's words, home and date never change", is_same_post)
  proved require kept_words

  has_same_clues =
    posts.all_changes(before.posts, (_, was, post) => keeps_its_clues(before, was, post))
  kept_clues = tx.keeps_rule(
    "a home's clues never change, and none are added once the map has",
    has_same_clues,
  )
  proved require kept_clues

  writer_decides =
    posts.all_changes(before.posts, (_, was, post) => ends_rightly(tx, is_steward, was, post))
  kept_writer_decides = tx.keeps_rule(
    "only its writer settles a post, and only they or a steward take it down early",
    writer_decides,
  )
  proved require kept_writer_decides

  has_few_posts = posts.all_changes(before.posts, (_, was, post) => {
    (none, some(added)) = (was, post) else return true
    after.count_posts_by(added.words.owner) <= most_posts_each
  })

  kept_limit = tx.keeps_rule("nobody fills the board", has_few_posts)
  proved require kept_limit
}

// ## The tests of one post
// `db` is the State as the change found it. `before` is none for a post that's being added, and
// `after` is none for one that's being removed.

fn is_from_own_home(db: State, tx: Tx, before: Post?, after: Post?) -> Bool {
  (none, some(post)) = (before, after) else return true
  post.is_by(tx.user_id) and db.residents.get(tx.user_id) == post.origin
}

fn starts_nearby(db: State, tx: Tx, before: Post?, after: Post?) -> Bool {
  (none, some(post)) = (before, after) else return true
  rings.start(db.pace, db.neighbors_of(post.origin), tx.now) == post.spread
    and post.presses.is_empty()
}

fn is_dated_now(tx: Tx, before: Post?, after: Post?) -> Bool {
  (none, some(post)) = (before, after) else return true
  post.posted_at == tx.now
}

// What a press can do is proved of `presses.after_press`.
fn spreads_by_a_press(db: State, tx: Tx, before: Post?, after: Post?) -> Bool {
  (some(was), some(post)) = (before, after) else return true
  if post.spread == was.spread and post.presses == was.presses { return true }
  if was.is_by(tx.user_id) or was.is_settled or tx.now >= was.expires_at() { return false }
  pressed = presses.after_press(db, was, tx.user_id, tx.now)
  post.spread == pressed.spread and post.presses == pressed.presses
}

fn keeps_its_words(before: Post?, after: Post?) -> Bool {
  (some(was), some(post)) = (before, after) else return true
  post.words == was.words and post.origin == was.origin and post.posted_at == was.posted_at
}

fn keeps_its_clues(db: State, before: Post?, after: Post?) -> Bool {
  post = after else return true
  was = before else return post.map_version == db.map_version
  post.map_version == was.map_version
    and was.clues.all((home, told) => post.clues.get(home) == told)
    and (was.map_version == db.map_version or post.clues.size == was.clues.size)
}

fn ends_rightly(tx: Tx, is_steward: Bool, before: Post?, after: Post?) -> Bool {
  was = before else return true
  if was.is_by(tx.user_id) { return true }
  post = after else return is_steward or tx.now >= was.expires_at()
  post.is_settled == was.is_settled
}
