// What a resident is shown of the posts that have reached them.
import server/backend { Now, User }
import ../share/topics { Topic }
import ./access
import ./access { Viewer }
import ./account
import ./presses
import ./replies
import ./rings
import ./rough_distance
import ./saved_post { Post }
import ./state { State, Town }

pub type Band = rough_distance.Band
pub type Tally = rings.Tally
pub type Turn = rings.Turn

// What a writer is told. `rings` has the number of households in each, nearest first, and `tally`
// is none once there's nobody left to reach. `has_readers` is false if nobody but the writer lives
// in any of them.
pub data Reach { rings: List<Int>, tally: Tally?, has_readers: Bool = true }

// What a reader is told. Only the outermost ring learns how many more households are needed, and
// only if that wouldn't give a home away and the map hasn't changed since the post was written.
pub data Reading { distance: Band, turn: Turn, still_needed: Int? }

pub type Standing = writer(Reach) | housemate | reader(Reading)

// `writer` is none unless the post is signed.
pub data Card {
  key id: Text,
  topic: Topic,
  headline: Text,
  details: Text,
  writer: Text?,
  posted_at: Moment,
  is_settled: Bool,
  standing: Standing,
  reply_count: Int,
  update: Text?,
  may_take_down: Bool,
}

pub data CardPage { cards: List<Card>, page: Size, page_count: Size }

const page_size = 15

// The posts that came to this home last are first, even if they were written days before.
export query list(
  user: User,
  now: Now,
  db: State,
  topic: Topic? = none,
  only_mine: Bool = false,
  page: Int = 1,
) -> CardPage {
  claim if succeeds {
    every listed in result.cards {
      db.posts.row(listed.id) is some(saved)
        and access.is_shown(access.viewer(db, user, now), saved)
    }
  }

  viewer = access.viewer(db, user, now)
  var found = access.posts(db, viewer)
  found.retain(((_, post)) => not only_mine or post.is_by(viewer.id))
  found.retain(((_, post)) => topic is none or topic == access.words(viewer, post).topic)
  spec chosen = found
  found.sort_by(((id, _)) => db.deliveries.place_of(id, viewer.home_id))
  found.reverse()
  prove every entry in chosen {
    db.posts.row(entry.0) is some(saved) and access.is_shown(viewer, saved)
  }

  prove every entry in found {
    db.posts.row(entry.0) is some(saved) and access.is_shown(viewer, saved)
  }

  page_count = max(1, found.size.ceil_div(page_size))
  shown_page = page.clamp(1, page_count)
  shown = found[(shown_page - 1) * page_size..min(shown_page * page_size, found.size)]
  town = db.town()
  CardPage {
    cards: shown.map(((id, post)) => card(db, town, viewer, id, post)),
    page: shown_page,
    page_count,
  }
}

export query one(user: User, now: Now, db: State, id: Text) -> Card {
  viewer = access.viewer(db, user, now)
  post = access.post(db, viewer, id, :read)
  card(db, db.town(), viewer, id, post)
}

fn card(db: State, town: Town, viewer: Viewer, id: Str, post: Post) -> Card {
  proved require identical(town, db.town())
  claim succeeds == access.is_shown(viewer, post)
  claim if succeeds { result.id == id }

  // Its writer, and nobody else, is told how many households it has reached.
  claim if succeeds {
    (result.standing is :writer(_)) == (post.words.owner == viewer.id)
  }

  claim if succeeds and result.standing is :writer(reach) {
    reach.rings.sum()
      == town.neighbors_of(post.origin).count((_, meters) => meters <= post.spread.reach())
  }

  // A reader gets the distance that was saved for their home, or none, and no count after a change.
  claim if succeeds and result.standing is :reader(reading) {
    reading.distance
        == (post.clues.get(viewer.home_id)?.distance else Band { over: 0, up_to: none })
      and (reading.still_needed is none or post.map_version == db.map_version)
  }

  // It has a name on it only if its writer signed it, and then the name is theirs.
  claim if succeeds {
    result.writer
      == if access.words(viewer, post).is_signed {
        some(account.name_of(db, post.words.owner))
      } else {
        none
      }
  }

  words = access.words(viewer, post)
  Card {
    id,
    topic: words.topic,
    headline: words.headline,
    details: words.details,
    writer: if words.is_signed { account.name_of(db, post.words.owner) } else { none },
    posted_at: post.posted_at,
    is_settled: post.is_settled,
    standing: standing(db, town, viewer, post),
    reply_count: db.replies.count_under(id),
    update: replies.latest_update(db, viewer, id, post),
    may_take_down: viewer.refusal_of(:take_down, post) is none,
  }
}

fn standing(db: State, town: Town, viewer: Viewer, post: Post) -> Standing {
  (spread, passed_by, neighbors) =
    (post.spread, presses.passed_by(db, post), town.neighbors_of(post.origin))
  tally = if spread.next_edge(neighbors) is none {
    none
  } else {
    some(spread.tally(passed_by, neighbors))
  }

  if post.is_by(viewer.id) {
    has_readers =
      spread.reached(neighbors).any((home, _) => db.residents_of(home).any(id => id != viewer.id))
    return :writer(Reach { rings: spread.ring_sizes(neighbors), tally, has_readers })
  }

  if post.origin == viewer.home_id { return :housemate }

  told = post.clues.get(viewer.home_id)
  is_counting = not db.has_changed_since(post) and spread.outermost(neighbors).has(viewer.home_id)
  needed = if is_counting { told?.needed } else { none }
  :reader(Reading {
    distance: told?.distance else rough_distance.anywhere,
    turn: spread.turn_of(viewer.home_id, passed_by, neighbors),
    still_needed: still_needed(needed, tally?.passed),
  })
}

fn still_needed(needed: Int?, passed: Int?) -> Int? { max(1, (try needed) - (try passed)) }

// How many households a new post would reach in each ring, if it were passed on to the end.
export query forecast(user: User, now: Now, db: State) -> List<Int> {
  neighbors = db.neighbors_of(access.home_id(db, user))
  rings.widest(db.pace, neighbors, now).ring_sizes(neighbors)
}
