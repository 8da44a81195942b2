// Replies travel with their post, so whoever can read that can read them.
import calls { Seen }
import server/backend { Now, Tx, User }
import server/private_rows { Private }
import ./access
import ./access { Viewer }
import ./account
import ./saved_post { Post, most_replies_each }
import ./state { State }

pub type ReplyText = saved_post.ReplyText

// `name` is none for the writer of a post that isn't signed.
pub data Reply {
  key number: Int,
  text: Text,
  written_at: Moment,
  name: Text?,
  is_from_writer: Bool,
}

pub data ListedReply { reply: Reply, may_remove: Bool }

export query list(user: User, now: Now, db: State, post_id: Text) -> List<ListedReply> {
  viewer = access.viewer(db, user, now)
  post = access.post(db, viewer, post_id, :read)
  db.replies.all().under(post_id).to_list().map((((_, number), saved)) => ListedReply {
    reply: shown(db, viewer, post, number, saved),
    may_remove: viewer.may_remove(saved),
  })
}

fn shown(db: State, viewer: Viewer, post: Post, number: Int, saved: saved_post.Reply) -> Reply {
  // Replying never gives away who wrote a post that isn't signed.
  claim if succeeds and post.is_by(saved.text.owner) and result.name is not none {
    access.words(viewer, post).is_signed
  }

  is_from_writer = post.is_by(saved.text.owner)
  is_named = not is_from_writer or access.words(viewer, post).is_signed
  Reply {
    number,
    text: access.reply_text(viewer, post, saved),
    written_at: saved.written_at,
    name: if is_named { account.name_of(db, saved.text.owner) } else { none },
    is_from_writer,
  }
}

// The writer's newest reply to their own post, which the board shows as an update.
pub fn latest_update(db: State, viewer: Viewer, post_id: Str, post: Post) -> Text? {
  thread = db.replies.all().under(post_id).values()
  access.reply_text(viewer, post, try thread.last_where(reply => post.is_by(reply.text.owner)))
}

export mutation add(user: User, edit db: State, edit tx: Tx, post_id: Text, text: ReplyText) {
  _ = access.post(db, access.viewer(db, user, tx.now), post_id, :read)
  if db.count_replies_by(user.id, post_id) >= most_replies_each {
    fail calls.invalid("You can have {most_replies_each} replies on a post. Remove one first.")
  }

  number = (db.replies.all().under(post_id).keys().last()?.1 else 0) + 1
  db.replies.insert((post_id, number), saved_post.Reply {
    text: Private(user.id, text),
    written_at: tx.now,
  })
}

export mutation remove(user: User, edit db: State, edit tx: Tx, post_id: Text, seen: Seen<Reply>) {
  (viewer, number) = (access.viewer(db, user, tx.now), seen.value.number)
  post = access.post(db, viewer, post_id, :read)
  saved = db.replies.get((post_id, number)) else return
  if not viewer.may_remove(saved) {
    fail calls.forbidden("Only its writer or a steward can remove a reply.")
  }

  seen.check_unchanged(shown(db, viewer, post, number, saved))
  db.replies.remove((post_id, number))
}
