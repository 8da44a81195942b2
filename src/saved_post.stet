// Posts and replies as they're saved. What a page is shown is in board.stet and replies.stet.
import server/private_rows { Private }
import server/store
import ../share/topics { Topic }
import ./clues { Clues }
import ./rings { Spread }

// A board reads every post, and a post's screen every reply, so one person mustn't be able to fill
// them. The second limit is for each post.
pub const most_posts_each = 100
pub const most_replies_each = 100

pub type Headline = Text
  where not it.is_blank() and it.char_count() <= 100, "Write a headline of up to 100 characters."

pub type Details = Text where it.char_count() <= 2_000, "Keep the details to 2,000 characters."

pub data Words { topic: Topic, headline: Headline, details: Details = "", is_signed: Bool = false }

// `origin` is the id of the home that it was written from, which stays the same if its writer
// moves. The writer is the owner of its `words`. `presses` has the home that each person last
// passed it on from, by user id.
//
// `map_version` is the State's when it was written, or none in older data. `clues` has what each
// home was told as the post came to it, if the map was still at that version. They're frozen so
// that a board can copy a post cheaply.
pub data Post {
  origin: Text,
  posted_at: Moment,
  words: Private<Words>,
  spread: Spread,
  presses: Map<Text, Text> = Map(),
  is_settled: Bool = false,
  map_version: Int? = none,
  clues: Frozen<Map<Text, Clues>> = Frozen.of(Map()),
}

// It's saved under its earlier name.
pub Post is store.Row { words as "message" }

pub fn Post.is_by(self, user_id: Str) -> Bool {
  // The rules and the mutations both call this, so only this claim would notice a mistake in it.
  claim result == (@words.owner == user_id)

  @words.owner == user_id
}

pub fn Post.expires_at(self) -> Moment {
  claim result == @posted_at + 720h

  @posted_at + 24h * 30
}

pub data PostIndexes { expiry: store.Due, writer: store.Index<Text> }

pub PostIndexes is store.Indexes<Text, Post> {
  fn add_keys(edit self, _id: Text, post: Post) {
    @expiry.add(post.expires_at())
    @writer.add(post.words.owner)
  }
}

pub type ReplyText = Text
  where not it.is_blank() and it.char_count() <= 1_000, "Write a reply of up to 1,000 characters."

// Whoever wrote it is the text's owner.
pub data Reply { text: Private<ReplyText>, written_at: Moment }

pub data ReplyIndexes { post_and_writer: store.Index<(Text, Text)> }

pub ReplyIndexes is store.Indexes<(Text, Int), Reply> {
  fn add_keys(edit self, key: (Text, Int), reply: Reply) {
    @post_and_writer.add((key.0, reply.text.owner))
  }
}
