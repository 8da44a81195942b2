// Private conversations, each between a post's writer and one of its readers.
import calls
import server/backend { Now, Tx, User }
import server/private_rows { Private }
import ./access
import ./access { Seat, Viewer }
import ./account
import ./alerts
import ./saved_conversation {
  Conversation, ConversationKey, Mute, PrivateMessage, Side, most_messages_each,
}
import ./saved_post { Post }
import ./state { State }

pub type MessageText = saved_conversation.MessageText
pub type Party = saved_conversation.Party

// `name` is the other person's, or none for the writer of a post that isn't signed.
// `is_name_shared` is whether another resident has that name. A conversation that's muted is never
// unread.
pub data Summary {
  key id: Text,
  headline: Text,
  name: Text?,
  is_name_shared: Bool,
  last_sent_at: Moment,
  is_unread: Bool,
  is_muted: Bool,
}

pub data ShownMessage { key number: Int, text: Text, sent_at: Moment, is_mine: Bool }

// `party` is whoever is looking, and `is_signed` is the post's. `has_unseen` is whether it would be
// unread if it weren't muted.
pub data Thread {
  summary: Summary,
  post_id: Text,
  party: Party,
  is_signed: Bool,
  is_closed: Bool,
  is_closed_by_me: Bool,
  has_unseen: Bool,
  messages: List<ShownMessage>,
}

// Whether this is of one of the viewer's conversations, on a post that they can open, and has the
// right name: the reader's for the writer, and the writer's only if they signed the post. It
// has a warning exactly if it shows a name that another resident has. It's also marked as muted
// exactly if they've muted it, and is then not marked as unread.
spec fn may_be_shown(db: State, viewer: Viewer, shown: Summary) -> Bool {
  any post_id: Text {
    any reader_id: Text { is_summary_of(db, viewer, (post_id, reader_id), shown) }
  }
}

spec fn is_summary_of(db: State, viewer: Viewer, key: ConversationKey, shown: Summary) -> Bool {
  access.is_own_and_shown(db, viewer, key)
    and db.conversations.row(key)?.id == shown.id
    and shown.is_muted == access.has_muted(db, viewer.id, key)
    and not (shown.is_muted and shown.is_unread)
    and shown.is_name_shared
      == (access.named_to(db, viewer.id, key) is some(named) and account.is_name_shared(db, named))
    and db.posts.row(key.0) is some(post)
    and shown.name
      == if post.words.owner == viewer.id {
        some(account.name_of(db, key.1))
      } else if access.is_signed(post) {
        some(account.name_of(db, post.words.owner))
      } else {
        none
      }
}

// The top bar shows this to everyone, so someone who has no home isn't refused.
export query unread_count(user: User, now: Now, db: State) -> Int {
  if not access.has_home(db, user) { return 0 }
  viewer = access.viewer(db, user, now)
  access.posts_written_or_answered(db, viewer)
    .sum(((id, post)) => unread_count_on(db, viewer, id, post))
}

fn unread_count_on(db: State, viewer: Viewer, post_id: Str, post: Post) -> Int {
  proved require db.posts.row(post_id) is some(saved) and identical(saved, post)
  claim if succeeds {
    result == access.seats_on(db, viewer, post_id, post)
      .count(seat => has_unseen(db, seat) and not access.has_muted(db, viewer.id, seat.key()))
  }

  access.seats_on(db, viewer, post_id, post).count(seat => is_unread(db, seat))
}

export query list(user: User, now: Now, db: State) -> List<Summary> {
  claim if succeeds {
    every listed in result { may_be_shown(db, access.viewer(db, user, now), listed) }
  }

  if not access.has_home(db, user) { return [] }
  viewer = access.viewer(db, user, now)
  var found = List<Summary>()
  for (id, post) in access.posts_written_or_answered(db, viewer) {
    invariant every listed in found { may_be_shown(db, viewer, listed) }

    found.append(summaries_on(db, viewer, id, post))
  }

  latest_first(found)
}

export query on_post(user: User, now: Now, db: State, post_id: Text) -> List<Summary> {
  claim if succeeds {
    every listed in result { may_be_shown(db, access.viewer(db, user, now), listed) }
  }

  viewer = access.viewer(db, user, now)
  latest_first(summaries_on(db, viewer, post_id, access.post(db, viewer, post_id, :read)))
}

fn summaries_on(db: State, viewer: Viewer, post_id: Str, post: Post) -> List<Summary> {
  proved require db.posts.row(post_id) is some(saved) and identical(saved, post)
  claim if succeeds {
    every listed in result { may_be_shown(db, viewer, listed) }
  }

  words = access.words(viewer, post)
  access.seats_on(db, viewer, post_id, post).map(seat => summary(db, words, seat))
}

fn latest_first(take summaries: List<Summary>) -> List<Summary> {
  claim is_permutation(result, old summaries)

  summaries.sort_by(it => (it.last_sent_at, it.id[..]))
  summaries.reverse()
  summaries
}

export query one(user: User, now: Now, db: State, id: Text) -> Thread {
  claim if succeeds {
    result.summary.id == id and may_be_shown(db, access.viewer(db, user, now), result.summary)
  }

  viewer = access.viewer(db, user, now)
  seat = access.seat(db, viewer, id)
  words = access.words(viewer, access.post(db, viewer, seat.post_id, :read))
  Thread {
    summary: summary(db, words, seat),
    post_id: seat.post_id,
    party: seat.party,
    is_signed: words.is_signed,
    is_closed: seat.conversation.is_closed(),
    is_closed_by_me: seat.side().has_closed,
    has_unseen: has_unseen(db, seat),
    messages: access.private_messages(db, viewer, id)
      .map(((number, message, text)) => ShownMessage {
        number,
        text,
        sent_at: message.sent_at,
        is_mine: message.text.owner == viewer.id,
      }),
  }
}

// `words` are the post's.
fn summary(db: State, words: saved_post.Words, seat: Seat) -> Summary {
  latest = db.messages.all().under(seat.key()).reversed().limit(1).values()
  Summary {
    id: seat.conversation.id,
    headline: words.headline,
    name: if seat.is_other_named { account.name_of(db, seat.other_id) } else { none },
    is_name_shared: seat.is_other_named and account.has_namesake(db, seat.other_id),
    last_sent_at: latest.first()?.sent_at else panic("a message starts each conversation"),
    is_unread: is_unread(db, seat),
    is_muted: seat.mute(db).is_on,
  }
}

fn is_unread(db: State, seat: Seat) -> Bool { has_unseen(db, seat) and not seat.mute(db).is_on }

fn has_unseen(db: State, seat: Seat) -> Bool {
  db.count_messages_by(seat.other_id, seat.key()) > seat.side().read_count
}

// `shown` is how many of the other's messages the screen has shown, since more may have come.
export mutation mark_read(user: User, edit db: State, edit tx: Tx, id: Text, shown: Int) {
  seat = access.seat(db, access.viewer(db, user, tx.now), id)
  read_count = min(shown, db.count_messages_by(seat.other_id, seat.key()))
  if read_count > seat.side().read_count {
    set_side(edit db, seat, Side { ..seat.side(), read_count })
  }
}

export mutation set_closed(user: User, edit db: State, edit tx: Tx, id: Text, is_closed: Bool) {
  seat = access.seat(db, access.viewer(db, user, tx.now), id)
  if not is_closed and not seat.side().has_closed and seat.conversation.is_closed() {
    fail calls.forbidden("Only the person who closed this conversation can undo that.")
  }

  set_side(edit db, seat, Side { ..seat.side(), has_closed: is_closed })
}

export mutation set_muted(user: User, edit db: State, edit tx: Tx, id: Text, is_muted: Bool) {
  // It changes nothing for anyone else, and only carries over to where the same person is named.
  claim if succeeds {
    here = access.seat(old db, access.viewer(old db, user, old tx.now), id).key()
    named = access.named_to(old db, user.id, here)
    every person: Text {
      every key: ConversationKey {
        is_covered =
          key == here or (named is not none and access.named_to(old db, person, key) == named)
        access.has_muted(db, person, key)
          == if person == user.id and is_covered {
            is_muted
          } else {
            access.has_muted(old db, person, key)
          }
      }
    }
  }

  // It loses no message, and reads, closes or reopens nothing.
  claim identical(db.messages, old db.messages)
  claim every key: ConversationKey {
    every party: Party {
      (was, side) =
        ((old db).conversations.row(key)?.side(party), db.conversations.row(key)?.side(party))
      side?.read_count == was?.read_count and side?.has_closed == was?.has_closed
    }
  }

  seat = access.seat(db, access.viewer(db, user, tx.now), id)
  was = seat.mute(db)
  if was.is_on == is_muted { return }
  mute = Mute { is_on: is_muted, times: was.times + Int(is_muted) }
  if seat.is_other_named {
    db.mutes.put((seat.user_id, seat.other_id), mute)
  } else {
    set_side(edit db, seat, Side { ..seat.side(), mute })
  }
}

fn set_side(edit db: State, seat: Seat, side: Side) {
  db.conversations.put(seat.key(), seat.conversation.with_side(seat.party, side))
}

// Sends a reader's message to a post's writer, and returns the id of their conversation, which this
// starts if it has to.
export mutation answer(
  user: User,
  edit db: State,
  edit tx: Tx,
  post_id: Text,
  text: MessageText,
) -> Text {
  viewer = access.viewer(db, user, tx.now)
  post = access.post(db, viewer, post_id, :answer)
  key = (post_id, viewer.id)
  conversation = db.conversations.get(key) else Conversation { id: tx.new_id() }
  db.conversations.put(key, conversation)
  send(edit db, edit tx, access.seat_at(viewer, post, key, conversation), text)
  conversation.id
}

export mutation add(user: User, edit db: State, edit tx: Tx, id: Text, text: MessageText) {
  seat = access.seat(db, access.viewer(db, user, tx.now), id)
  send(edit db, edit tx, seat, text)
}

fn send(edit db: State, edit tx: Tx, seat: Seat, text: MessageText) {
  if seat.conversation.is_closed() { fail calls.invalid("This conversation is closed.") }
  sent = db.count_messages_by(seat.user_id, seat.key())
  if sent >= most_messages_each {
    fail calls.invalid("You can send {most_messages_each} messages in a conversation.")
  }

  number = db.messages.count_under(seat.key()) + 1
  db.messages.insert((seat.post_id, seat.reader_id, number), PrivateMessage {
    text: Private(seat.user_id, text),
    sent_at: tx.now,
  })

  had_read_all = seat.conversation.side(seat.party.other()).read_count == sent
  if had_read_all {
    alerts.announce_message(db, edit tx, seat.other_id, seat.conversation.id)
  }
}
