// Private conversations, each between a post's writer and one of its readers.
import calls
import server/backend { Now, Tx, User }
import server/private_rows { Private }
import ./access
import ./access { Seat }
import ./account
import ./saved_conversation { Conversation, PrivateMessage, most_messages_each }
import ./saved_post
import ./state { State }

pub type MessageText = saved_conversation.MessageText

// `name` is the other person's, or none for the writer of a post that isn't signed.
pub data Summary { key id: Text, headline: Text, name: Text? }

pub data ShownMessage { key number: Int, text: Text, sent_at: Moment, is_mine: Bool }

// `is_named` says whether the other person is shown this one's name.
pub data Thread { summary: Summary, post_id: Text, is_named: Bool, messages: List<ShownMessage> }

export query one(user: User, now: Now, db: State, id: Text) -> Thread {
  viewer = access.viewer(db, user, now)
  seat = access.seat(db, viewer, id)
  words = access.message(viewer, access.post(db, viewer, seat.post_id, :read))
  Thread {
    summary: summary(db, words, seat),
    post_id: seat.post_id,
    is_named: seat.party is :reader or words.is_signed,
    messages: access.private_messages(db, viewer, id)
      .map(((number, message, text)) => ShownMessage {
        number,
        text,
        sent_at: message.sent_at,
        is_mine: message.text.owner == viewer.id,
      }),
  }
}

// `words` are the post's.
fn summary(db: State, words: saved_post.Message, seat: Seat) -> Summary {
  is_other_named = seat.party is :writer or words.is_signed
  Summary {
    id: seat.conversation.id,
    headline: words.headline,
    name: if is_other_named { account.name_of(db, seat.other_id) } else { none },
  }
}

// Sends a reader's message to a post's writer, and returns the id of their conversation, which this
// starts if it has to.
export mutation answer(
  user: User,
  edit db: State,
  edit tx: Tx,
  post_id: Text,
  text: MessageText,
) -> Text {
  viewer = access.viewer(db, user, tx.now)
  post = access.post(db, viewer, post_id, :answer)
  key = (post_id, viewer.id)
  conversation = db.conversations.get(key) else Conversation { id: tx.new_id() }
  db.conversations.put(key, conversation)
  send(edit db, edit tx, access.seat_at(viewer, post, key, conversation), text)
  conversation.id
}

export mutation add(user: User, edit db: State, edit tx: Tx, id: Text, text: MessageText) {
  seat = access.seat(db, access.viewer(db, user, tx.now), id)
  send(edit db, edit tx, seat, text)
}

fn send(edit db: State, edit tx: Tx, seat: Seat, text: MessageText) {
  if db.count_messages_by(seat.user_id, seat.key()) >= most_messages_each {
    fail calls.invalid("You can send {most_messages_each} messages in a conversation.")
  }

  number = db.messages.count_under(seat.key()) + 1
  db.messages.insert((seat.post_id, seat.reader_id, number), PrivateMessage {
    text: Private(seat.user_id, text),
    sent_at: tx.now,
  })
}
