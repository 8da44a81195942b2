// What the server saves, and the rules that it follows. Rows are held in memory, and each change is
// synced to a log on disk before the reply is sent.
import calls
import server/members
import server/private_rows { Private }
import server/saved_state
import server/store
import ./clues
import ./deliveries { Deliveries }
import ./rings { Pace }
import ./roles { Role }
import ./rules/conversation_rules
import ./rules/delivery_rules
import ./rules/map_rules
import ./rules/people_rules
import ./rules/post_rules
import ./rules/reply_rules
import ./saved_conversation {
  Conversation, ConversationIndexes, ConversationKey, MessageIndexes, MessageKey, Mute,
  PrivateMessage,
}
import ./saved_post { Post, PostIndexes, Reply, ReplyIndexes }
import ./spelling
import ./spots { Spot }
import ./walks { Footpath, Walks }

// A form shows the message that follows each `where`.
pub type UserName = Text
  where not it.is_blank() and it.char_count() <= 100, "Enter a name of up to 100 characters."

pub type Address = Text
  where not it.is_blank() and it.char_count() <= 100, "Enter an address of up to 100 characters."

pub type Meters = walks.Meters

pub data Home { address: Address, spot: Spot = Spot {} }

pub data NameIndexes { spelling: store.Index<Text> }

pub NameIndexes is store.Indexes<Text, UserName> {
  fn add_keys(edit self, _user_id: Text, name: UserName) { @spelling.add(spelling.key(name)) }
}

pub data PathIndexes { end: store.Index<Text> }

pub PathIndexes is store.Indexes<(Text, Text), Meters> {
  fn add_keys(edit self, ends: (Text, Text), _meters: Meters) {
    @end.add(ends.0)
    @end.add(ends.1)
  }
}

pub data ResidentIndexes { home: store.Index<Text> }

pub ResidentIndexes is store.Indexes<Text, Text> {
  fn add_keys(edit self, _user_id: Text, home_id: Text) { @home.add(home_id) }
}

pub type State {
  // By user id. Show these to others, and not email addresses.
  pub names: store.Table<Text, UserName, store.InMemory, NameIndexes> = store.Table(),
  // By id, which is also the row's owner.
  pub homes: store.Table<Text, Private<Home>> = store.Table(),
  // By `path_key`.
  pub paths: store.Table<(Text, Text), Meters, store.InMemory, PathIndexes> = store.Table(),
  // The id of each resident's home, by user id.
  pub residents: store.Table<Text, Text, store.InMemory, ResidentIndexes> = store.Table(),
  // The same for those who haven't accepted their invitation. They make no home a household.
  pub invitees: store.Table<Text, Text, store.InMemory, ResidentIndexes> = store.Table(),
  // Where newcomers say that they live, by user id.
  pub claims: store.Table<Text, Private<Address>> = store.Table(),
  pub posts: store.Table<Text, Post, store.InMemory, PostIndexes> = store.Table(),  // by id
  pub deliveries: Deliveries = Deliveries {},
  // By the post's id, and a number that's higher than those of its earlier replies.
  pub replies: store.Table<(Text, Int), Reply, store.InMemory, ReplyIndexes> = store.Table(),
  pub conversations: store.Table<ConversationKey, Conversation, store.InMemory, ConversationIndexes> =
    store.Table(),
  pub messages: store.Table<MessageKey, PrivateMessage, store.InMemory, MessageIndexes> =
    store.Table(),
  // By the id of whoever muted, and then the other person's.
  pub mutes: store.Table<(Text, Text), Mute> = store.Table(),
  // When each person who wants emails asked for them, by user id.
  pub alerts_since: store.Table<Text, Moment> = store.Table(),
  // A post keeps the pace that was set when it was written.
  pub pace: Pace = Pace {},
  // This goes up with each change to the paths, or to which homes are households.
  pub map_version: Int = 0,
}

pub State is store.Tables

pub const database = saved_state.Database<State>.new()

// Users sign in with an email address that they've shown is theirs. Their session is in a cookie.
pub const store_options: saved_state.Options = saved_state.Options {
  members: members.Options {
    token_transport: :cookie,
    names: :confirmed_emails,
    // So that an admin who leaves can be removed by another. Any admin can then demote or disable
    // the rest, so say that in your README.
    top_role: Role.admin.rank(),
  },
}

pub State is saved_state.Stored {
  keeps_members = true
  keeps_jobs = true
  staff_role = Role.steward.rank()  // The lowest rank for an export that takes `Staff`.

  fn add_to_change(before: State, edit after: State, edit _tx: saved_state.Tx) {
    after.map_version = after.map_version_after(before)
    after.deliver_by_new_paths(before)
  }

  // This runs after every change, whichever mutation, job or sign-up made it. If a rule is broken,
  // nothing is saved. Each subject's rules are in one file, in rules/.
  fn rules(before: State, after: State, edit tx: saved_state.Tx) {
    // A new table won't compile until it's listed here, as a reminder to give it rules.
    State {
      names: _,
      homes: _,
      paths: _,
      residents: _,
      invitees: _,
      claims: _,
      posts: _,
      deliveries: _,
      replies: _,
      conversations: _,
      messages: _,
      mutes: _,
      alerts_since: _,
      pace: _,
      map_version: _,
    } = after

    is_steward = tx.role >= Role.steward.rank()
    map_rules.check_change(before, after, edit tx, is_steward)
    people_rules.check_change(before, after, edit tx, is_steward)
    post_rules.check_change(before, after, edit tx, is_steward)
    delivery_rules.check_change(before, after, edit tx)
    reply_rules.check_change(before, after, edit tx, is_steward)
    conversation_rules.check_change(before, after, edit tx)
  }

  // This runs after every change too, and on all of the rows when a new release starts.
  fn invariants(before: State, after: State, edit checks: saved_state.Checks) {
    map_rules.check_rows(before, after, edit checks)
    people_rules.check_rows(before, after, edit checks)
    reply_rules.check_rows(before, after, edit checks)
    conversation_rules.check_rows(before, after, edit checks)
  }
}

// ## The map

// A path has the same key whichever end is named first.
pub fn path_key(from: Str, to: Str) -> (Text, Text) {
  if from < to { (from, to) } else { (to, from) }
}

pub fn home_is_gone() -> calls.CallError { calls.not_found("That home is no longer listed.") }

pub fn State.set_path(edit self, from: Str, to: Str, meters: Meters) {
  if not (@homes.has(from) and @homes.has(to)) { fail home_is_gone() }
  if from == to {
    fail calls.invalid("A path has to join two different homes.")
  }

  @paths.put(path_key(from, to), meters)
}

pub fn State.footpaths(self) -> List<Footpath> {
  claim every path: Footpath {
    result.has(path) == (@paths.row((path.from, path.to)) == path.meters)
  }

  @paths.all().to_list().map(((ends, meters)) => Footpath { from: ends.0, to: ends.1, meters })
}

// The version that a transaction leaves the map at. `before` is the State as it found it.
pub fn State.map_version_after(self, before: State) -> Int {
  claim result >= before.map_version
  claim if result == before.map_version {
    (every ends: (Text, Text) { @paths.row(ends) == before.paths.row(ends) })
      and every home: Text { has_resident(self, home) == has_resident(before, home) }
  }

  before.map_version + if @town() == before.town() { 0 } else { 1 }
}

// ## Households

spec fn has_resident(db: State, home_id: Str) -> Bool {
  any user_id: Text { db.residents.row(user_id) == home_id }
}

pub fn State.is_lived_in(self, home_id: Str) -> Bool {
  claim result == has_resident(self, home_id)

  @residents.count_by(it => it.home, home_id) > 0
}

pub fn State.residents_of(self, home_id: Str) -> List<Text> {
  claim every user_id: Text { result.has(user_id) == (@residents.row(user_id) == home_id) }

  @residents.all_with_key(it => it.home, home_id).keys()
}

pub fn is_invited(accounts: members.Members, user_id: Str) -> Bool {
  accounts.get(user_id)?.invited == true
}

// Where the stewards have put someone, whether or not they've accepted.
pub fn State.listed_home(self, user_id: Str) -> Text? {
  @residents.get(user_id) else @invitees.get(user_id)
}

pub fn State.listed_at(self, home_id: Str) -> List<Text> {
  @residents_of(home_id) + @invitees.all_with_key(it => it.home, home_id).keys()
}

pub fn State.has_anyone_listed(self, home_id: Str) -> Bool {
  claim result == any user_id: Text {
    @residents.row(user_id) == home_id or @invitees.row(user_id) == home_id
  }

  @is_lived_in(home_id) or @invitees.count_by(it => it.home, home_id) > 0
}

pub fn State.move_in(edit self, user_id: Str, home_id: Str, has_accepted: Bool = true) {
  if not @homes.has(home_id) { fail home_is_gone() }
  @list_at(user_id, home_id, has_accepted)
  @claims.remove(user_id)
}

// Makes someone a resident or an invitee of the home that they're already listed at, if any.
pub fn State.set_accepted(edit self, user_id: Str, has_accepted: Bool) {
  @list_at(user_id, @listed_home(user_id) else return, has_accepted)
}

fn State.list_at(edit self, user_id: Str, home_id: Str, has_accepted: Bool) {
  if not @homes.has(home_id) { panic("a home that's in use isn't removed") }
  if has_accepted {
    @invitees.remove(user_id)
    @residents.put(user_id, home_id)
  } else {
    @residents.remove(user_id)
    @invitees.put(user_id, home_id)
  }
}

pub fn State.move_out(edit self, user_id: Str) {
  @residents.remove(user_id)
  @invitees.remove(user_id)
  @claims.remove(user_id)
}

// The walk from a home to every home that the paths lead to.
pub fn State.walks_from(self, home_id: Str) -> Walks {
  claim walks.are_shortest(result, home_id, @footpaths())

  walks.shortest_from(home_id, @footpaths())
}

// The walk from a home to each of the other households.
pub fn State.neighbors_of(self, home_id: Str) -> Walks {
  claim every id: Text {
    result.get(id)
      == if id != home_id and has_resident(self, id) { @walks_from(home_id).get(id) } else { none }
  }

  @town().neighbors_of(home_id)
}

// The paths and the households. Reading them costs more than a search, so a board does it once.
pub type Town { paths: List<Footpath>, households: Set<Text> }

pub fn State.town(self) -> Town {
  claim identical(result.paths, @footpaths())
  claim every home: Text { result.households.has(home) == has_resident(self, home) }

  Town { paths: @footpaths(), households: Set.of(@residents.all().values()) }
}

pub fn Town.neighbors_of(self, home_id: Str) -> Walks {
  walks.shortest_from(home_id, @paths).filter((id, _) => id != home_id and @households.has(id))
}

// ## Posts

pub fn State.count_posts_by(self, user_id: Str) -> Int { @posts.count_by(it => it.writer, user_id) }

pub fn State.count_replies_by(self, user_id: Str, post_id: Str) -> Int {
  @replies.count_by(it => it.post_and_writer, (post_id, user_id))
}

// `before` is the State as the transaction found it.
pub fn State.deliver_by_new_paths(edit self, before: State) {
  if @paths.all_changes(before.paths, (_, _, _) => false) { return }
  @deliveries.record(@posts.all().to_list(), @footpaths())
}

pub fn State.has_changed_since(self, post: Post) -> Bool { post.map_version != @map_version }

// Gives a post the clues for the ring that it has just gained. After a change it gets none, since
// no blurring on today's map can hide rings that were drawn on another.
pub fn State.add_clues(self, edit post: Post) {
  claim identical(post, Post { ..old post, clues: post.clues })
  claim every home, told in (old post).clues.value { post.clues.get(home) == told }
  claim if @has_changed_since(post) { identical(post, old post) }

  if @has_changed_since(post) { return }
  var all = clues.for_last_ring(post.spread, post.origin, @neighbors_of(post.origin), @footpaths())
  for home, told in post.clues.value { all[home] = told }
  post.clues = Frozen.of(all)
}

// The homes whose households have passed a post on. A press doesn't stay with the house when
// someone moves, or it would count for the next household, and they could be counted again.
pub fn State.passed_by(self, post: Post) -> Set<Text> {
  claim every home: Text {
    result.has(home) == any person: Text {
      @residents.row(person) == home and post.presses.get(person) == home
    }
  }

  Set.of(post.presses.filter((person, home) => @residents.get(person) == home).values())
}

// Counts someone's press if it's their household's turn, and adds a ring if that makes enough.
pub fn State.after_press(self, post: Post, user_id: Str, now: Moment) -> Post {
  spec around = @neighbors_of(post.origin)
  claim identical(result, Post { ..post, spread: result.spread, presses: result.presses })

  // It's never saved as someone else's press.
  claim every other: Text {
    other == user_id or result.presses.get(other) == post.presses.get(other)
  }

  // A press from the outermost ring is always counted while there's anyone left to reach, and
  // widens the post if it makes enough. No other press does anything.
  claim if @residents.row(user_id) is some(theirs)
      and post.spread.outermost(around).has(theirs)
      and any _, meters in around { meters > post.spread.reach() } {
    @passed_by(result).has(theirs)
      and result.spread == post.spread.widened(@passed_by(result), around, now)
  } else {
    identical(result, post)
  }

  // However people have moved, it takes someone who lives in each of enough homes to add a ring.
  claim result.spread == post.spread or rings.has_enough(post.spread, @passed_by(result), around)

  // While a ring is short of households, one that has been counted can't help by pressing again.
  claim if @residents.row(user_id) is some(theirs)
      and @passed_by(post).has(theirs)
      and not rings.has_enough(post.spread, @passed_by(post), around) {
    identical(result, post)
  }

  var pressed = copy post
  home = @residents.get(user_id) else return pressed
  neighbors = @neighbors_of(post.origin)
  if post.spread.turn_of(home, @passed_by(post), neighbors) is not :may_pass { return pressed }
  pressed.presses[user_id] = home
  pressed.spread = post.spread.widened(@passed_by(pressed), neighbors, now)
  pressed
}

// ## Conversations

pub fn State.count_messages_by(self, user_id: Str, key: ConversationKey) -> Int {
  @messages.count_by(it => it.conversation_and_sender, (key.0, key.1, user_id))
}
