// What people do to posts.
import calls
import codec
import server/backend { After, Tx, User }
import server/private_rows { Private }
import ./access
import ./rings
import ./saved_post { Post }
import ./state { State }

pub type Message = saved_post.Message

// Returns the post's id. That's random, since gaps in a counter would tell of hidden posts.
export mutation write(_: User, message: Message) -> After<NewPost, Text> {
  After(NewPost { id: codec.hex(Random.bytes(16)), message })
}

data NewPost { id: Text, message: Message }

NewPost is backend.Change {
  fn save(self, user: User, edit db: State, edit tx: Tx) -> Text {
    origin = access.home_id(db, user)
    spread = rings.start(db.pace, db.neighbors_of(origin), tx.now) else fail calls.invalid(
      "No path leads from your home to a neighbor yet, so nobody would see this. Ask a steward to add one."
    )
    db.posts.insert(@id, Post {
      origin,
      posted_at: tx.now,
      message: Private(user.id, @message),
      spread,
    })

    @id
  }
}
