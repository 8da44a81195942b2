// Who may see and do what. Queries and mutations get their rows from these functions, and don't
// test the user themselves.
import calls
import server/backend { Staff, User }
import server/private_rows { Private }
import ./roles { Role }
import ./saved_conversation { Conversation, ConversationKey, Mute, Party, PrivateMessage, Side }
import ./saved_post { Words, Post, Reply }
import ./state { Home, State }
import ./walks { Walks }

// main.stet lists the functions that may call this.
fn open<T: Copy + Owned>(stored: Private<T>) -> T {
  stored.read(private_rows.read_as(stored.owner)) else panic("its owner can read a row")
}

// ## Addresses
// Stewards see them all, and anyone else sees only their own. Only the server can make a Staff, and
// only for a steward or an admin.

// Every home, by id.
pub fn homes(db: State, _: Staff) -> Map<Text, Home> {
  Map.of(db.homes.all().to_list(), ((id, stored)) => (id, open(stored)))
}

pub fn home(db: State, _: Staff, id: Str) -> Home {
  open(db.homes.get(id) else fail state.home_is_gone())
}

pub fn claim_of(db: State, _: Staff, user_id: Str) -> Text? {
  Text(open(try db.claims.get(user_id)))
}

pub fn own_address(db: State, user: User) -> Text? {
  claim result
    == if db.residents.row(user.id) is some(theirs) and db.homes.row(theirs) is some(stored) {
      some(Text(open(stored).address))
    } else {
      none
    }

  id = try db.residents.get(user.id)
  Text(open(try db.homes.get(id)).address)
}

pub fn own_claim(db: State, user: User) -> Text? { Text(open(try db.claims.get(user.id))) }

// ## Posts

pub fn has_home(db: State, user: User) -> Bool { db.residents.has(user.id) }

// The id of the user's home. A newcomer is refused.
pub fn home_id(db: State, user: User) -> Text {
  db.residents.get(user.id)
    else fail calls.forbidden("A steward has to list your home first.").with_code("no_home")
}

// A resident who is looking at the board. Their exact walks are private to this module, since the
// walk to a post's home would give that home away.
pub check Viewer {
  pub readonly id: Text,
  pub readonly home_id: Text,
  is_steward: Bool,
  now: Moment,
  walks: Walks,
}

pub fn viewer(db: State, user: User, now: Moment) -> Viewer {
  claim succeeds == (db.residents.row(user.id) is not none)
  claim if succeeds {
    result.id == user.id
      and result.is_steward == (user.role >= Role.steward.rank())
      and result.now == now
      and db.residents.row(user.id) == result.home_id
      and identical(result.walks, db.walks_from(result.home_id))
  }

  viewer_at(db, home_id(db, user), user.id, is_steward: user.role >= Role.steward.rank(), now)
}

fn viewer_at(db: State, home: Str, user_id: Str, is_steward: Bool, now: Moment) -> Viewer {
  Viewer { id: user_id, home_id: home, is_steward, now, walks: db.walks_from(home) }
}

fn Viewer.may_read(self, post: Post) -> Bool {
  has_reached = @walks.get(post.origin) is some(meters) and post.spread.reaches(meters)
  @now < post.expires_at() and (has_reached or post.is_by(@id))
}

// The brief's rule, for the claims below.
spec fn is_theirs_or_has_reached(viewer: Viewer, post: Post) -> Bool {
  post.words.owner == viewer.id
    or (viewer.walks.get(post.origin) is some(meters) and meters <= post.spread.reach())
}

pub spec fn is_shown(viewer: Viewer, post: Post) -> Bool {
  is_theirs_or_has_reached(viewer, post) and viewer.now < post.expires_at()
}

// This is the same whether or not the post exists.
fn no_such_post() -> calls.CallError {
  calls.not_found("That post has been taken down, has expired, or hasn't reached your home.")
}

pub type Action = read | answer | pass_on | settle | take_down

// Why someone who can read a post may not do this to it, or none if they may.
table refusal(action: Action, is_writer: Bool, is_housemate: Bool, is_steward: Bool) -> Str? {
  :read      | _     | _     | _     => none
  :answer    | false | _     | _     => none
  :answer    | true  | _     | _     => "You wrote this, so it's up to its readers to start a conversation."
  :pass_on   | false | false | _     => none
  :pass_on   | _     | _     | _     => "It's up to other households to pass this on."
  :settle    | true  | _     | _     => none
  :settle    | false | _     | _     => "Only its writer can say whether this is settled."
  :take_down | false | _     | false => "Only its writer or a steward can take this down."
  :take_down | _     | _     | _     => none
}

pub fn Viewer.refusal_of(self, action: Action, post: Post) -> Str? {
  refusal(
    action,
    is_writer: post.is_by(@id),
    is_housemate: post.origin == @home_id,
    is_steward: @is_steward,
  )
}

// Returns the post if the viewer may do `action` to it.
pub fn post(db: State, viewer: Viewer, id: Str, action: Action) -> Post {
  claim if succeeds { db.posts.row(id) is some(saved) and identical(result, saved) }
  claim if succeeds { is_shown(viewer, result) }

  // A post that they may read is only ever refused for one of the reasons above.
  claim if db.posts.row(id) is some(saved) and is_shown(viewer, saved) {
    succeeds == (viewer.refusal_of(action, saved) is none)
  }

  claim if succeeds and action is :pass_on {
    not result.is_by(viewer.id) and result.origin != viewer.home_id
  }

  found = db.posts.get(id) else fail no_such_post()
  if not viewer.may_read(found) { fail no_such_post() }
  if viewer.refusal_of(action, found) is some(reason) { fail calls.forbidden(reason) }
  found
}

// Each post that the viewer may read, with its id.
pub fn posts(db: State, viewer: Viewer) -> List<(Text, Post)> {
  claim every entry in result {
    db.posts.row(entry.0) is some(saved) and identical(entry.1, saved) and is_shown(viewer, saved)
  }

  claim every id: Text {
    if db.posts.row(id) is some(saved) and is_shown(viewer, saved) {
      any entry in result { entry.0 == id }
    }
  }

  db.posts.all().to_list().filter(((_, post)) => viewer.may_read(post))
}

// For a job, which has no User.
pub fn can_open(db: State, user_id: Str, now: Moment, post_id: Str) -> Bool {
  (some(home), some(found)) = (db.residents.get(user_id), db.posts.get(post_id)) else return false
  viewer_at(db, home, user_id, is_steward: false, now).may_read(found)
}

// This is the only way to a post's words.
pub fn words(viewer: Viewer, post: Post) -> Words {
  claim succeeds == is_shown(viewer, post)

  if not viewer.may_read(post) { fail no_such_post() }
  open(post.words)
}

pub spec fn is_signed(post: Post) -> Bool { open(post.words).is_signed }

// ## Replies

pub fn reply_text(viewer: Viewer, post: Post, reply: Reply) -> Text {
  claim succeeds == is_shown(viewer, post)

  if not viewer.may_read(post) { fail no_such_post() }
  open(reply.text)
}

pub fn Viewer.may_remove(self, reply: Reply) -> Bool { @is_steward or reply.text.owner == @id }

// ## Conversations
// Each belongs to a post's writer and one reader, and each has it only while they can open the
// post.

// One person's place in a conversation. `other_id` may be an unnamed writer's, so no page gets it.
pub check Seat {
  pub readonly post_id: Text,
  pub readonly reader_id: Text,
  pub readonly conversation: Conversation,
  pub readonly party: Party,
  pub readonly user_id: Text,
  pub readonly other_id: Text,
  pub readonly is_other_named: Bool,
}

pub fn Seat.key(self) -> ConversationKey { (@post_id, @reader_id) }

pub fn Seat.side(self) -> Side { @conversation.side(@party) }

// A mute only carries between conversations that name the other person. If it carried into or out
// of one with an unnamed writer, it would tell the reader who that is (rule 15).
pub fn Seat.mute(self, db: State) -> Mute {
  if not @is_other_named { return @side().mute }
  db.mutes.get((@user_id, @other_id)) else Mute {}
}

// Rules 14 and 16, for the claims here and in conversations.stet.
pub spec fn is_own_and_shown(db: State, viewer: Viewer, key: ConversationKey) -> Bool {
  db.posts.row(key.0) is some(post)
    and is_shown(viewer, post)
    and (viewer.id == key.1 or viewer.id == post.words.owner)
}

// The id of the other person, if the user is in this conversation and it shows them that name.
pub spec fn named_to(db: State, user_id: Text, key: ConversationKey) -> Text? {
  post = db.posts.row(key.0) else return none
  if user_id == post.words.owner { return key.1 }
  if user_id == key.1 and is_signed(post) { post.words.owner } else { none }
}

// Where nobody is named, this doesn't depend on who the other person is.
pub spec fn has_muted(db: State, user_id: Text, key: ConversationKey) -> Bool {
  if named_to(db, user_id, key) is some(other_id) {
    db.mutes.row((user_id, other_id))?.is_on == true
  } else {
    user_id == key.1 and db.conversations.row(key)?.reader.mute.is_on == true
  }
}

// This is the same whether or not the conversation exists.
fn no_such_conversation() -> calls.CallError {
  calls.not_found("That conversation isn't yours, or you no longer have its post.")
}

pub fn seat(db: State, viewer: Viewer, id: Str) -> Seat {
  claim if succeeds {
    result.conversation.id == id and is_own_and_shown(db, viewer, result.key())
  }

  (key, conversation) = db.conversations.find(it => it.id, id) else fail no_such_conversation()
  seat_at(viewer, db.posts.get(key.0) else fail no_such_conversation(), key, conversation)
}

// For a caller who has the rows already.
pub fn seat_at(
  viewer: Viewer,
  post: Post,
  key: ConversationKey,
  conversation: Conversation,
) -> Seat {
  is_writer = post.is_by(viewer.id)
  if not (is_writer or key.1 == viewer.id) or not viewer.may_read(post) {
    fail no_such_conversation()
  }

  Seat {
    post_id: key.0,
    reader_id: key.1,
    conversation,
    party: if is_writer { :writer } else { :reader },
    user_id: viewer.id,
    other_id: if is_writer { key.1 } else { post.words.owner },
    is_other_named: is_writer or words(viewer, post).is_signed,
  }
}

// For a mail, which has no User. It's none if they can't open the conversation.
pub fn seat_of(db: State, user_id: Str, now: Moment, id: Str) -> Seat? {
  home = try db.residents.get(user_id)
  seat(db, viewer_at(db, home, user_id, is_steward: false, now), id) catch _ { return none }
}

// The viewer's conversations on one post: all of them for its writer, and one at most for a reader.
pub fn seats_on(db: State, viewer: Viewer, post_id: Str, post: Post) -> List<Seat> {
  claim if succeeds {
    every found in result {
      db.conversations.row((post_id, found.reader_id)) is some(saved)
        and identical(found, seat_at(viewer, post, (post_id, found.reader_id), saved))
    }
  }

  if post.is_by(viewer.id) {
    rows = db.conversations.all().under(post_id).to_list()
    return rows.map(((key, conversation)) => seat_at(viewer, post, key, conversation))
  }

  conversation = db.conversations.get((post_id, viewer.id)) else return []
  [seat_at(viewer, post, (post_id, viewer.id), conversation)]
}

// The posts that the viewer may have conversations on, with their ids. Every open page asks for
// these, so this doesn't go through the whole board.
pub fn posts_written_or_answered(db: State, viewer: Viewer) -> List<(Text, Post)> {
  claim every entry in result {
    db.posts.row(entry.0) is some(saved) and identical(entry.1, saved)
  }

  written = db.posts.all_with_key(it => it.writer, viewer.id).keys()
  answered = db.conversations.all_with_key(it => it.reader, viewer.id).keys().map(key => key.0)
  db.posts.get_all(written + answered).filter(((_, post)) => viewer.may_read(post))
}

// This is the only way to a message's words. Each comes with its number and its row, oldest first.
pub fn private_messages(db: State, viewer: Viewer, id: Str) -> List<(Int, PrivateMessage, Text)> {
  claim if succeeds {
    key = seat(db, viewer, id).key()
    is_own_and_shown(db, viewer, key) and every entry in result {
      db.messages.row((key.0, key.1, entry.0)) is some(saved) and entry.2 == open(saved.text)
    }
  }

  rows = db.messages.all().under(seat(db, viewer, id).key()).to_list()
  rows.map(((key, message)) => (key.2, message, Text(open(message.text))))
}
