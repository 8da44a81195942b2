// What people do to posts.
import calls
import codec
import server/backend { After, Tx, User }
import server/private_rows { Private }
import server/rate
import ./access
import ./presses
import ./rings
import ./saved_post { Post, most_posts_each }
import ./spreading
import ./state { State }

pub type Words = saved_post.Words

// This counts posts that have been taken down too, since their mails have gone out.
const daily_posts = rate.Rate { name: "posts", n: 100, per: 24h }

// Returns the post's id. That's random, since gaps in a counter would tell of hidden posts.
// `message` is the request's name for the words, so renaming it would turn callers away.
export mutation write(user: User, message: Words) -> After<NewPost, Text> {
  if not rate.spend(daily_posts, user.id, 1) {
    fail calls.invalid("You can write {daily_posts.n} posts in a day. Try again tomorrow.")
  }

  After(NewPost { id: codec.hex(Random.bytes(16)), words: message })
}

// This and its line are `pub` for the tests that have no server. Other code has to go by `write`.
pub data NewPost { id: Text, words: Words }

pub NewPost is backend.Change {
  fn save(self, user: User, edit db: State, edit tx: Tx) -> Text {
    origin = access.home_id(db, user)
    if db.count_posts_by(user.id) >= most_posts_each {
      fail calls.invalid("You can have {most_posts_each} posts up at a time. Take one down first.")
    }

    neighbors = db.neighbors_of(origin)
    spread = rings.start(db.pace, neighbors, tx.now) else fail calls.invalid(
      "No neighbor has joined yet, or no path leads to one who has, so nobody would see this. A steward can invite people and add paths."
    )
    var post = Post {
      origin,
      posted_at: tx.now,
      words: Private(user.id, @words),
      spread,
      map_version: db.map_version,
    }

    spreading.to_new_ring(edit db, edit tx, @id, edit post, @words.topic, neighbors)
    db.posts.insert(@id, post)
    @id
  }
}

// Counts the user's household toward the post's next ring.
export mutation pass_on(user: User, edit db: State, edit tx: Tx, id: Text) {
  viewer = access.viewer(db, user, tx.now)
  post = access.post(db, viewer, id, :pass_on)
  if post.is_settled {
    fail calls.invalid("Its writer says that this is settled, so it goes no farther.")
  }

  neighbors = db.neighbors_of(post.origin)
  match post.spread.turn_of(viewer.home_id, presses.passed_by(db, post), neighbors) {
    :may_pass => {}
    :has_passed => return  // Someone at home got there first, which is all that they wanted.
    :not_outermost =>
      fail calls.invalid("This has already traveled on. It's up to the homes farther out now.")
    :reached_everyone => fail calls.invalid("This has already reached every home that it can.")
  }

  var pressed = presses.after_press(db, post, user.id, tx.now)
  if pressed.spread != post.spread {
    topic = access.words(viewer, post).topic
    spreading.to_new_ring(edit db, edit tx, id, edit pressed, topic, neighbors)
  }

  db.posts.put(id, pressed)
}

// A settled post stays on the board, but can't be passed on.
export mutation set_settled(user: User, edit db: State, edit tx: Tx, id: Text, is_settled: Bool) {
  post = access.post(db, access.viewer(db, user, tx.now), id, :settle)
  db.posts.put(id, Post { ..post, is_settled })
}

// This needs no Seen, since a post's words never change.
export mutation take_down(user: User, edit db: State, edit tx: Tx, id: Text) {
  _ = access.post(db, access.viewer(db, user, tx.now), id, :take_down)
  remove_with_answers(edit db, id)
}

// A job calls this when a post's time is up. Nobody can see the post by then, even if it runs late.
pub fn expire(edit db: State, edit tx: Tx, id: Str) {
  if db.posts.get(id) is some(post) and tx.now >= post.expires_at() {
    remove_with_answers(edit db, id)
  }
}

fn remove_with_answers(edit db: State, id: Str) {
  db.posts.remove(id)
  db.deliveries.by_post.remove(id)
  _ = db.replies.remove_range(:under(id))
  _ = db.conversations.remove_range(:under(id))
  _ = db.messages.remove_range(:under(id))
}
