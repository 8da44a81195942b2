// The tests that `State.rules` makes of each conversation and message that a change touches. `db`
// is the State as the change found it, and `before` is none for a row that's being added.
import server/saved_state { Tx }
import ./access
import ./saved_conversation { Conversation, ConversationKey, PrivateMessage }
import ./state { State }

// Whether the change is by one of the conversation's two people, who can open its post.
pub fn is_by_one_of_its_two(db: State, tx: Tx, key: ConversationKey) -> Bool {
  post = db.posts.get(key.0) else return false
  (key.1 == tx.user_id or post.is_by(tx.user_id)) and access.can_open(db, tx.user_id, tx.now, key.0)
}

pub fn is_started_by_its_reader(
  db: State,
  tx: Tx,
  key: ConversationKey,
  before: Conversation?,
) -> Bool {
  if before is not none { return true }
  key.1 == tx.user_id and db.posts.get(key.0) is some(post) and not post.is_by(tx.user_id)
}

pub fn changes_only_own_side(
  db: State,
  tx: Tx,
  key: ConversationKey,
  before: Conversation?,
  after: Conversation,
) -> Bool {
  was = before else Conversation { id: after.id }
  is_writer = db.posts.get(key.0) is some(post) and post.is_by(tx.user_id)
  after.id == was.id
    and if is_writer { after.reader == was.reader } else { after.writer == was.writer }
}

pub fn is_sent_now(tx: Tx, before: PrivateMessage?, message: PrivateMessage) -> Bool {
  before is none and message.text.owner == tx.user_id and message.sent_at == tx.now
}
