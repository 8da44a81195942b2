// Whose presses count toward a post's next ring, and what one more does.
import ./rings
import ./saved_post { Post }
import ./state { State }

// The homes whose households have passed a post on. A press doesn't stay with the house when
// someone moves, or it would count for the next household, and they could be counted again.
pub fn passed_by(db: State, post: Post) -> Set<Text> {
  claim every home: Text {
    result.has(home) == any person: Text {
      db.residents.row(person) == home and post.presses.get(person) == home
    }
  }

  Set.of(post.presses.filter((person, home) => db.residents.get(person) == home).values())
}

// Counts someone's press if it's their household's turn, and adds a ring if that makes enough.
pub fn after_press(db: State, post: Post, user_id: Str, now: Moment) -> Post {
  spec around = db.neighbors_of(post.origin)
  claim identical(result, Post { ..post, spread: result.spread, presses: result.presses })

  // It's never saved as someone else's press.
  claim every other: Text {
    other == user_id or result.presses.get(other) == post.presses.get(other)
  }

  // A press from the outermost ring is always counted while there's anyone left to reach, and
  // widens the post if it makes enough. No other press does anything.
  claim if db.residents.row(user_id) is some(theirs)
      and post.spread.outermost(around).has(theirs)
      and any _, meters in around { meters > post.spread.reach() } {
    passed_by(db, result).has(theirs)
      and result.spread == post.spread.widened(passed_by(db, result), around, now)
  } else {
    identical(result, post)
  }

  // However people have moved, it takes someone who lives in each of enough homes to add a ring.
  claim result.spread == post.spread or rings.has_enough(post.spread, passed_by(db, result), around)

  // While a ring is short of households, one that has been counted can't help by pressing again.
  claim if db.residents.row(user_id) is some(theirs)
      and passed_by(db, post).has(theirs)
      and not rings.has_enough(post.spread, passed_by(db, post), around) {
    identical(result, post)
  }

  var pressed = copy post
  home = db.residents.get(user_id) else return pressed
  neighbors = db.neighbors_of(post.origin)
  if post.spread.turn_of(home, passed_by(db, post), neighbors) is not :may_pass { return pressed }
  pressed.presses[user_id] = home
  pressed.spread = post.spread.widened(passed_by(db, pressed), neighbors, now)
  pressed
}
