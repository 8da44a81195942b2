// Proves that a refusal doesn't give a hidden post away. Nothing calls this code.
import calls { CallError, Seen }
import server/backend { Tx, User }
import ./board
import ./posts
import ./reach
import ./replies
import ./state { State }

// Every export that takes a post's id. Add a case for each new one.
pub type Request =
  | open
  | pass_on
  | set_settled(Bool)
  | take_down
  | list_replies
  | add_reply(replies.ReplyText)
  | remove_reply(Seen<replies.Reply>)

fn send(edit db: State, edit tx: Tx, user: User, request: Request, id: Text) {
  match request {
    :open => { _ = board.one(user, tx.now, db, id) }
    :pass_on => posts.pass_on(user, edit db, edit tx, id)
    :set_settled(is_settled) => posts.set_settled(user, edit db, edit tx, id, is_settled)
    :take_down => posts.take_down(user, edit db, edit tx, id)
    :list_replies => { _ = replies.list(user, tx.now, db, id) }
    :add_reply(text) => replies.add(user, edit db, edit tx, id, text)
    :remove_reply(seen) => replies.remove(user, edit db, edit tx, id, seen)
  }
}

fn refusal_of(edit db: State, edit tx: Tx, user: User, request: Request, id: Text) -> CallError? {
  send(edit db, edit tx, user, request, id) catch failure {
    return match failure {
      CallError(refusal) => refusal
      else => none
    }
  }

  none
}

pub fn a_hidden_post_is_refused_like_a_missing_one(
  edit db: State,
  edit tx: Tx,
  user: User,
  request: Request,
  hidden: Text,
  missing: Text,
) -> ProofOnly<Bool> fails nothing {
  claim result

  if reach.can_open(db, user, tx.now, hidden) or db.posts.has(missing) { return proof_only(true) }
  for_hidden = refusal_of(edit db, edit tx, user, request, hidden)
  for_missing = refusal_of(edit db, edit tx, user, request, missing)
  proof_only(for_hidden is not none and identical(for_hidden, for_missing))
}
