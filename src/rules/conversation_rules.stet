// The rules for private conversations, their messages and mutes.
import server/saved_state { Checks, Tx }
import ../access
import ../saved_conversation { Conversation, ConversationKey, PrivateMessage, most_messages_each }
import ../state { State }

pub fn check_change(before: State, after: State, edit tx: Tx) {
  State { posts, conversations, messages, mutes, .. } = after

  is_own_conversation = conversations.all_changes(before.conversations, (key, was, row) => {
    conversation = row else return not posts.has(key.0)
    is_by_one_of_its_two(before, tx, key)
      and is_started_by_its_reader(before, tx, key, was)
      and changes_only_own_side(before, tx, key, was, conversation)
  })

  kept_own_conversation = tx.keeps_rule(
    "a reader starts a conversation, its two people change only their own sides, and none is removed",
    is_own_conversation,
  )
  proved require kept_own_conversation

  is_own_message = messages.all_changes(before.messages, (key, was, row) => {
    message = row else return not posts.has(key.0)
    is_by_one_of_its_two(before, tx, (key.0, key.1))
      and is_sent_now(tx, was, message)
      and after.count_messages_by(tx.user_id, (key.0, key.1)) <= most_messages_each
  })

  kept_own_message = tx.keeps_rule(
    "its two people each send up to 100 messages, as themselves, and none is changed or removed",
    is_own_message,
  )
  proved require kept_own_message

  is_open = messages.all_changes(before.messages, (key, _, row) => {
    row is none or (conversations.get((key.0, key.1)) is some(found) and not found.is_closed())
  })

  kept_open = tx.keeps_rule("a message is only added to a conversation that's open", is_open)
  proved require kept_open

  only_own_mutes = mutes.all_changes(before.mutes, (key, _, _) => key.0 == tx.user_id)
  kept_own_mutes = tx.keeps_rule("nobody mutes or unmutes for someone else", only_own_mutes)
  proved require kept_own_mutes
}

pub fn check_rows(before: State, after: State, edit checks: Checks) {
  State { posts, conversations, messages, .. } = after

  are_on_posts = conversations.all_changes(
    before.conversations,
    (key, _, row) => row is none or posts.has(key.0),
  ) and messages.all_changes(before.messages, (key, _, row) => row is none or posts.has(key.0))
  leaves_no_talk = posts.all_changes(before.posts, (id, _, post) => {
    post is not none or (conversations.count_under(id) == 0 and messages.count_under(id) == 0)
  })

  kept_conversations =
    checks.keeps_rule("a conversation doesn't outlive its post", are_on_posts and leaves_no_talk)
  proved require kept_conversations
}

// ## The tests of one row
// `db` is the State as the change found it, and `before` is none for a row that's being added.

// Whether the change is by one of the conversation's two people, who can open its post.
fn is_by_one_of_its_two(db: State, tx: Tx, key: ConversationKey) -> Bool {
  post = db.posts.get(key.0) else return false
  (key.1 == tx.user_id or post.is_by(tx.user_id)) and access.can_open(db, tx.user_id, tx.now, key.0)
}

fn is_started_by_its_reader(
  db: State,
  tx: Tx,
  key: ConversationKey,
  before: Conversation?,
) -> Bool {
  if before is not none { return true }
  key.1 == tx.user_id and db.posts.get(key.0) is some(post) and not post.is_by(tx.user_id)
}

fn changes_only_own_side(
  db: State,
  tx: Tx,
  key: ConversationKey,
  before: Conversation?,
  after: Conversation,
) -> Bool {
  was = before else Conversation { id: after.id }
  is_writer = db.posts.get(key.0) is some(post) and post.is_by(tx.user_id)
  after.id == was.id
    and if is_writer { after.reader == was.reader } else { after.writer == was.writer }
}

fn is_sent_now(tx: Tx, before: PrivateMessage?, message: PrivateMessage) -> Bool {
  before is none and message.text.owner == tx.user_id and message.sent_at == tx.now
}
