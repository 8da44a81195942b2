// Proves who can open a post, of the queries themselves. Nothing calls this code.
//
// A reader's board measures from the reader's home, and a post's rings and its writer's count
// measure from the writer's. These show that the two always agree.
import server/backend { Now, Tx, User }
import ./access
import ./board
import ./posts
import ./presses
import ./state { State }
import ./walks

pub fn can_open(db: State, user: User, now: Now, id: Text) -> Bool {
  claim result
    == (db.posts.row(id) is some(post)
      and db.residents.row(user.id) is some(home)
      and now < post.posted_at + 720h
      and (post.words.owner == user.id
        or (db.walks_from(post.origin).get(home) is some(meters)
          and meters <= post.spread.reach())))

  if db.posts.get(id) is some(post) and db.residents.get(user.id) is some(home) {
    (out, back, paths) = (db.walks_from(post.origin), db.walks_from(home), db.footpaths())
    proof walks.is_as_far_back(post.origin, out, home, back, paths)
  }

  _ = board.one(user, now, db, id) catch _ { return false }
  true
}

// Whether it's among the posts that `board.list` goes on to filter, sort and cut into pages.
fn is_on_board(db: State, user: User, now: Now, id: Text) -> Bool {
  viewer = access.viewer(db, user, now) catch _ { return false }
  access.posts(db, viewer).any(entry => entry.0 == id)
}

pub fn a_board_has_just_what_its_reader_can_open(db: State, user: User, now: Now, id: Text) -> Bool
    fails nothing {
  claim result

  is_on_board(db, user, now, id) == can_open(db, user, now, id)
}

pub fn a_nearer_home_has_whatever_a_farther_one_has(
  db: State,
  near: User,
  far: User,
  now: Now,
  id: Text,
) -> Bool fails nothing {
  claim result

  post = db.posts.get(id) else return true
  (some(near_home), some(far_home)) =
    (db.residents.get(near.id), db.residents.get(far.id)) else return true
  if post.words.owner == far.id or not can_open(db, far, now, id) { return true }

  from_post = db.walks_from(post.origin)
  to_far = from_post.get(far_home) else return false
  is_nearer = from_post.get(near_home) is some(to_near) and to_near <= to_far
  not is_nearer or (can_open(db, near, now, id) and is_on_board(db, near, now, id))
}

// `counted` has as many homes as the writer is told. Each is a household, and whoever else lives
// outside the post's own home can open the post exactly if theirs is one of them.
pub fn a_writer_counts_the_households_that_can_open_it(
  db: State,
  writer: User,
  reader: User,
  now: Now,
  id: Text,
) -> Bool fails nothing {
  claim result

  card = board.one(writer, now, db, id) catch _ { return true }
  :writer(reach) = card.standing else return true
  post = db.posts.get(id) else return false
  counted = post.spread.reached(db.neighbors_of(post.origin))
  if reach.rings.sum() != counted.size { return false }
  if counted.any((home, _) => home == post.origin or not db.is_lived_in(home)) { return false }

  home = db.residents.get(reader.id) else return true
  prove post.words.owner == writer.id and now < post.posted_at + 720h
  if not db.is_lived_in(home) { return false }
  prove home == post.origin
    or db.neighbors_of(post.origin).get(home) == db.walks_from(post.origin).get(home)
  reader.id == writer.id
    or home == post.origin
    or can_open(db, reader, now, id) == counted.has(home)
}

// A server that refused every press would keep `State.rules` too.
pub fn a_press_from_the_outermost_ring_is_counted(
  edit db: State,
  edit tx: Tx,
  user: User,
  id: Text,
) -> Bool fails nothing {
  claim result

  (some(post), some(home)) = (db.posts.get(id), db.residents.get(user.id)) else return true
  if post.words.owner == user.id or post.is_settled or tx.now >= post.posted_at + 720h {
    return true
  }

  neighbors = db.neighbors_of(post.origin)
  if not post.spread.outermost(neighbors).has(home) { return true }
  if neighbors.all((_, meters) => meters <= post.spread.reach()) { return true }

  if not can_open(db, user, tx.now, id) { return false }
  posts.pass_on(user, edit db, edit tx, id) catch _ { return false }
  db.posts.get(id) is some(pressed) and presses.passed_by(db, pressed).has(home)
}
