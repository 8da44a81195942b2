// Brings the data that earlier releases saved up to date. Two older forms need no code, and are
// explained beside their types: a `Spread` that has `passed_by`, and a `Post` with no
// `map_version`.
import server/members
import server/rules
import ./deliveries { Deliveries, Delivery }
import ./saved_post { Post }
import ./state { database, State }
import ./walks { Footpath }

// This runs at every start, and does nothing to data that's up to date.
pub fn upgrade() {
  database.change(rules.no_caller(), (db, tx) => set_invitees_apart(edit db, tx.members))
  database.change(rules.no_caller(), (db, _) => {
    record_deliveries(edit db.deliveries, db.posts.all().to_list(), db.footpaths())
  })
}

// Data from before there was a table of invitees has them among the residents.
fn set_invitees_apart(edit db: State, accounts: members.Members) {
  spec at_first = db
  for id in db.residents.all().keys() {
    invariant every person: Text { db.listed_home(person) == at_first.listed_home(person) }

    if state.is_invited(accounts, id) { db.set_accepted(id, false) }
  }
}

// Posts that were saved before deliveries were keep the order that they had. That goes by when each
// gained the ring that a home is in on today's map, and then by id.
fn record_deliveries(edit recorded: Deliveries, saved: [(Text, Post)], paths: [Footpath]) {
  posts = saved.filter(((id, _)) => not recorded.by_post.has(id))
  if posts.is_empty() { return }
  var round = recorded.round_for(posts, paths)
  order =
    posts.flat_map(((id, post)) => post.spread.rings.map(ring => (ring.reached_at, id))).sorted()
  first = recorded.last_sequence + 1
  for (id, post) in posts {
    var by_ring = post.spread.rings.map(ring => Delivery {
      sequence: first + order.partition_point(it => it < (ring.reached_at, id)),
      homes: [],
    })

    for (home, walk) in round.reached_by(post) {
      by_ring[post.spread.ring_of(walk)].homes.push(home)
    }

    recorded.by_post.insert(id, Frozen.of(by_ring))
  }

  recorded.last_sequence += order.size
}
