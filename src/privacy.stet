// Proves that a refusal doesn't give a hidden post or conversation away. Nothing calls this code.
import calls { CallError, Seen }
import server/backend { Tx, User }
import ./board
import ./conversations { MessageText }
import ./posts
import ./reach
import ./replies
import ./state { State }

// Every export that takes a post's id. Add a case for each new one.
pub type Request =
  | open
  | pass_on
  | set_settled(Bool)
  | take_down
  | list_replies
  | add_reply(replies.ReplyText)
  | remove_reply(Seen<replies.Reply>)
  | list_conversations
  | answer_in_private(MessageText)

fn send(edit db: State, edit tx: Tx, user: User, request: Request, id: Text) {
  match request {
    :open => { _ = board.one(user, tx.now, db, id) }
    :pass_on => posts.pass_on(user, edit db, edit tx, id)
    :set_settled(is_settled) => posts.set_settled(user, edit db, edit tx, id, is_settled)
    :take_down => posts.take_down(user, edit db, edit tx, id)
    :list_replies => { _ = replies.list(user, tx.now, db, id) }
    :add_reply(text) => replies.add(user, edit db, edit tx, id, text)
    :remove_reply(seen) => replies.remove(user, edit db, edit tx, id, seen)
    :list_conversations => { _ = conversations.on_post(user, tx.now, db, id) }
    :answer_in_private(text) => { _ = conversations.answer(user, edit db, edit tx, id, text) }
  }
}

fn refusal_of(edit db: State, edit tx: Tx, user: User, request: Request, id: Text) -> CallError? {
  send(edit db, edit tx, user, request, id) catch failure {
    return match failure {
      CallError(refusal) => refusal
      else => none
    }
  }

  none
}

pub fn a_hidden_post_is_refused_like_a_missing_one(
  edit db: State,
  edit tx: Tx,
  user: User,
  request: Request,
  hidden: Text,
  missing: Text,
) -> ProofOnly<Bool> fails nothing {
  claim result

  if reach.can_open(db, user, tx.now, hidden) or db.posts.has(missing) { return proof_only(true) }
  for_hidden = refusal_of(edit db, edit tx, user, request, hidden)
  for_missing = refusal_of(edit db, edit tx, user, request, missing)
  proof_only(for_hidden is not none and identical(for_hidden, for_missing))
}

// ## Conversations

// Every export that takes a conversation's id. Add a case for each new one.
pub type PrivateRequest =
  | open
  | add(MessageText)
  | mark_read(Int)
  | set_closed(Bool)
  | set_muted(Bool)

fn send_private(edit db: State, edit tx: Tx, user: User, request: PrivateRequest, id: Text) {
  match request {
    :open => { _ = conversations.one(user, tx.now, db, id) }
    :add(text) => conversations.add(user, edit db, edit tx, id, text)
    :mark_read(shown) => conversations.mark_read(user, edit db, edit tx, id, shown)
    :set_closed(is_closed) => conversations.set_closed(user, edit db, edit tx, id, is_closed)
    :set_muted(is_muted) => conversations.set_muted(user, edit db, edit tx, id, is_muted)
  }
}

fn private_refusal_of(
  edit db: State,
  edit tx: Tx,
  user: User,
  request: PrivateRequest,
  id: Text,
) -> CallError? {
  send_private(edit db, edit tx, user, request, id) catch failure {
    return match failure {
      CallError(refusal) => refusal
      else => none
    }
  }

  none
}

// Whether the user is one of the conversation's two people, and can open its post.
fn is_theirs(db: State, user: User, now: Moment, id: Text) -> Bool {
  ((post_id, reader_id), _) = db.conversations.find(it => it.id, id) else return false
  (reader_id == user.id or db.posts.get(post_id)?.words.owner == user.id)
    and reach.can_open(db, user, now, post_id)
}

pub fn a_hidden_conversation_is_refused_like_a_missing_one(
  edit db: State,
  edit tx: Tx,
  user: User,
  request: PrivateRequest,
  hidden: Text,
  missing: Text,
) -> ProofOnly<Bool> fails nothing {
  claim result

  if is_theirs(db, user, tx.now, hidden)
      or db.conversations.find(it => it.id, missing) is not none {
    return proof_only(true)
  }

  spec at_first = db
  for_hidden = private_refusal_of(edit db, edit tx, user, request, hidden)
  prove for_hidden is not none
  prove identical(db, at_first)
  prove db.conversations.find(it => it.id, missing) is none
  for_missing = private_refusal_of(edit db, edit tx, user, request, missing)
  proof_only(for_hidden is not none and identical(for_hidden, for_missing))
}

// A server that refused everyone would pass the proof above.
pub fn its_two_people_can_open_a_conversation(db: State, user: User, now: Moment, id: Text) -> Bool
    fails nothing {
  claim result

  if not is_theirs(db, user, now, id) { return true }
  _ = conversations.one(user, now, db, id) catch _ { return false }
  true
}
