// What happens when a post comes to new homes, by gaining a ring or by a change to the paths.
import server/backend { Tx }
import ../share/topics { Topic }
import ./alerts
import ./clues
import ./saved_post { Post }
import ./state { State }
import ./walks { Walks }

// For a post that has just gained a ring, whether that's its first or a later one. The caller then
// saves the post. `neighbors` has the walks from the post's home.
pub fn to_new_ring(
  edit db: State,
  edit tx: Tx,
  id: Str,
  edit post: Post,
  topic: Topic,
  neighbors: Walks,
) {
  add_clues(db, edit post, neighbors)
  db.deliveries.record([(id, post)], db.footpaths())
  alerts.announce_post(db, edit tx, id, topic.label, post.spread.outermost(neighbors).keys())
}

// A home that only a path brings a post to gets no clues and no mail. `before` is the State as the
// transaction found it.
pub fn along_new_paths(edit db: State, before: State) {
  if db.paths.all_changes(before.paths, (_, _, _) => false) { return }
  db.deliveries.record(db.posts.all().to_list(), db.footpaths())
}

// Gives a post the clues for the ring that it has just gained. After a change it gets none, since
// no blurring on today's map can hide rings that were drawn on another.
pub fn add_clues(db: State, edit post: Post, neighbors: Walks) {
  claim identical(post, Post { ..old post, clues: post.clues })
  claim every home, told in (old post).clues.value { post.clues.get(home) == told }
  claim if db.has_changed_since(post) { identical(post, old post) }

  if db.has_changed_since(post) { return }
  var all = clues.for_last_ring(post.spread, post.origin, neighbors, db.footpaths())
  for home, told in post.clues.value { all[home] = told }
  post.clues = Frozen.of(all)
}
