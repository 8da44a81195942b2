// The rules for replies.
import server/saved_state { Checks, Tx }
import ../saved_post { most_replies_each }
import ../state { State }

pub fn check_change(before: State, after: State, edit tx: Tx, is_steward: Bool) {
  State { posts, replies, .. } = after

  is_own_reply = replies.all_changes(before.replies, (key, old_reply, new_reply) => {
    if new_reply is some(reply) { return old_reply is none and reply.text.owner == tx.user_id }
    is_steward or old_reply?.text.owner == tx.user_id or not posts.has(key.0)
  })

  kept_own_reply =
    tx.keeps_rule("people reply as themselves, and only they or a steward remove it", is_own_reply)
  proved require kept_own_reply

  has_few_replies = replies.all_changes(before.replies, (key, _, reply) => {
    added = reply else return true
    after.count_replies_by(added.text.owner, post_id: key.0) <= most_replies_each
  })

  kept_limit = tx.keeps_rule("nobody fills a thread", has_few_replies)
  proved require kept_limit
}

pub fn check_rows(before: State, after: State, edit checks: Checks) {
  State { posts, replies, .. } = after

  has_post = replies.all_changes(before.replies, (key, _, row) => row is none or posts.has(key.0))
  leaves_none = posts.all_changes(before.posts, (id, _, post) => {
    post is not none or replies.count_under(id) == 0
  })

  kept_threads = checks.keeps_rule("a reply doesn't outlive its post", has_post and leaves_none)
  proved require kept_threads
}
