import server/private_rows { Private }
import ../helpers/rule_breaking { elm_row, is_allowed, is_allowed_from, take_down }
import ../saved_conversation { Mute }

// Bo has answered Ann's post in private.
fn with_conversation() -> State {
  var db = elm_row()
  db.conversations.insert(("ice", "bo"), Conversation { id: "talk" })
  db.messages.insert(("ice", "bo", 1), message_from("bo"))
  db
}

fn message_from(user_id: Str, sent_at: Moment = Moment.epoch()) -> PrivateMessage {
  text: saved_conversation.MessageText = "Hello"
  PrivateMessage { text: Private(user_id, text), sent_at }
}

test "only a reader who has the post starts a conversation, and only their own" {
  (user_id, reader_id) = (each("ann", "al", "cy", "gus", "sam"), each("ann", "al", "cy", "gus"))
  expect is_allowed(user_id, db => db.conversations.put(("ice", reader_id), Conversation {
    id: "a",
  })) == (user_id == reader_id and user_id is "al" | "cy")
}

test "only its two people add to a conversation, as themselves, while they have the post" {
  (user_id, has_moved) = (each("ann", "al", "bo", "cy", "sam", ""), each(false, true))
  var before = with_conversation()
  if has_moved { before.move_in("bo", "8") }
  expect is_allowed_from(
    before,
    user_id,
    db => db.messages.put(("ice", "bo", 2), message_from(user_id)),
  ) == (user_id == "ann" or (user_id == "bo" and not has_moved))

  forged = each(message_from("bo"), message_from("ann", Moment.epoch() + 1s))
  expect not is_allowed_from(before, "ann", db => db.messages.put(("ice", "bo", 2), forged))
}

test "a message isn't changed, and a conversation goes exactly when its post does" {
  before = with_conversation()
  expect not is_allowed_from(
    before,
    "ann",
    db => db.messages.put(("ice", "bo", 1), message_from("ann")),
  )
  (user_id, post_goes) = (each("ann", "sam"), each(false, true))
  (row_goes, message_goes) = (each(false, true), each(false, true))
  expect is_allowed_from(before, user_id, db => {
    if post_goes { take_down(edit db) }
    if row_goes { db.conversations.remove(("ice", "bo")) }
    if message_goes { db.messages.remove(("ice", "bo", 1)) }
  }) == (row_goes == post_goes and message_goes == post_goes)
}

test "nobody fills a conversation" {
  total = each(100, 101)
  expect is_allowed_from(with_conversation(), "bo", db => {
    for number in 2..=total { db.messages.put(("ice", "bo", number), message_from("bo")) }
  }) == (total == 100)
}

test "each of a conversation's two people changes only their own side of it" {
  (user_id, party) = (each("ann", "al", "bo", "sam"), each(saved_conversation.Party.all))
  changed = Conversation { id: "talk" }.with_side(party, saved_conversation.Side { read_count: 1 })
  expect is_allowed_from(
    with_conversation(),
    user_id,
    db => db.conversations.put(("ice", "bo"), changed),
  ) == (user_id == if party is :writer { "ann" } else { "bo" })
  expect not is_allowed_from(
    with_conversation(),
    user_id,
    db => db.conversations.put(("ice", "bo"), Conversation { id: "other" }),
  )
}

test "a message is only added to a conversation that's open" {
  var before = with_conversation()
  closed = saved_conversation.Side { has_closed: true }
  before.conversations.put(
    ("ice", "bo"),
    Conversation { id: "talk" }.with_side(each(:writer, :reader), closed),
  )
  reader_id = each("bo", "cy")
  expect not is_allowed_from(
    before,
    "ann",
    db => db.messages.put(("ice", reader_id, 2), message_from("ann")),
  )
}

test "nobody mutes or unmutes for someone else" {
  user_id = each("ann", "al", "bo", "sam", "")
  var before = with_conversation()
  expect is_allowed_from(before, user_id, db => db.mutes.put(("ann", "bo"), Mute { is_on: true }))
    == (user_id == "ann")

  muted = Conversation {
    id: "talk",
    reader: saved_conversation.Side { mute: Mute { is_on: true } },
  }

  expect is_allowed_from(before, user_id, db => db.conversations.put(("ice", "bo"), muted))
    == (user_id == "bo")

  before.mutes.put(("ann", "bo"), Mute { is_on: true })
  expect is_allowed_from(before, user_id, db => db.mutes.remove(("ann", "bo")))
    == (user_id == "ann")
}
