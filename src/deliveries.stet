// When each post first came to each home, lived in or not, which is the order of that home's board.
// Today's map can't tell that, so it's saved whenever a post gains a ring or the paths change.
import server/store
import ./saved_post { Post }
import ./walker { Walker }
import ./walks { Footpath }

// The numbers of the homes that a post first came to in one change. Later changes have a higher
// `sequence`, even within one tick of the clock.
pub data Delivery { sequence: Int, homes: List<Int> }

// `sequence` and `last_sequence` are saved under their earlier names.
pub Delivery is store.Row { sequence as "turn" }

pub data Deliveries {
  // By the post's id, beginning with the one that it got when it was written.
  by_post: store.Table<Text, Frozen<List<Delivery>>> = store.Table(),
  // By the home's id. One path may bring a thousand posts to a thousand homes, and their ids would
  // be too much for one change to save. A removed home stays here, so no number is used twice.
  home_numbers: store.Table<Text, Int> = store.Table(),
  last_sequence: Int = 0,
}

pub Deliveries is store.Tables { last_sequence as "last_turn" }

// A board has the highest place first. That goes by when the post came, and then by when it was
// written. A writer who has moved also sees their posts at a home that they've never come to.
pub fn Deliveries.place_of(self, post_id: Str, home_id: Str) -> (Int, Int) {
  so_far = @by_post.get(post_id) else panic("every post has been delivered")
  (written, home) = (so_far.value[0].sequence, @home_numbers.get(home_id))
  came = so_far.value.first_where(it => home is some(number) and it.homes.has(number))
  (came?.sequence else written, written)
}

// Whether no delivery or number has changed or gone, and any new delivery comes after the old ones.
pub spec fn Deliveries.only_adds_to(self, before: Deliveries) -> Bool {
  (every id: Text {
    if before.by_post.row(id) is some(earlier) {
      @by_post.row(id) is some(now) and now.value.starts_with(earlier.value)
    }
  })
    and every id: Text {
      if before.home_numbers.row(id) is some(number) { @home_numbers.row(id) == number }
    }
}

// So no change reorders two posts that a home already had.
pub proof fn a_place_never_changes(
  before: Deliveries,
  after: Deliveries,
  post_id: Text,
  home_id: Text,
) {
  require after.only_adds_to(before)
  require before.by_post.row(post_id) is some(so_far)
    and before.home_numbers.row(home_id) is some(number)
    and any it in so_far.value { it.homes.has(number) }
  claim after.place_of(post_id, home_id) == before.place_of(post_id, home_id)
}

// Delivers these posts, all at once, to the homes that they now reach for the first time.
pub fn Deliveries.record(edit self, posts: [(Text, Post)], paths: [Footpath]) {
  claim @only_adds_to(old self)

  if posts.is_empty() { return }
  var round = @round_for(posts, paths)
  @last_sequence += 1
  for (id, post) in posts {
    so_far = @by_post.get(id) else Frozen.of(List<Delivery>())
    had_it = Set.of(so_far.value.flat_map(it => it.homes))
    homes = round.reached_by(post)
      .filter_map(((home, _)) => if had_it.has(home) { none } else { some(home) })
    if not homes.is_empty() {
      @by_post.put(id, Frozen.of(so_far.value + [Delivery { sequence: @last_sequence, homes }]))
    }
  }
}

// For a walk from each post's home. `numbers` has each home's, by its position in the streets.
pub type Round { walker: Walker, numbers: List<Int> }

// Also gives a number to each home that has none yet.
pub fn Deliveries.round_for(edit self, posts: [(Text, Post)], paths: [Footpath]) -> Round {
  walker = Walker(posts.map(((_, post)) => post.origin), paths)
  var numbers = List<Int>()
  for id in walker.streets.homes.keys() {
    number = @home_numbers.get(id) else @home_numbers.size()
    if not @home_numbers.has(id) { @home_numbers.insert(id, number) }
    numbers.push(number)
  }

  Round { walker, numbers }
}

// The number of each home that's within a post's reach, and the walk to it.
pub fn Round.reached_by(edit self, post: Post) -> List<(Int, Int)> {
  var found = List<(Int, Int)>()
  @walker.start_at(@walker.streets.position_of(post.origin))
  while @walker.next_home(up_to: post.spread.reach()) is some((home, walk)) {
    found.push((@numbers[home], walk))
  }

  found
}
