// What the server saves, and the rules that it follows. Rows are held in memory, and each change is
// synced to a log on disk before the reply is sent.
import calls
import server/members
import server/private_rows { Private }
import server/saved_state
import server/store
import ./clues
import ./conversation_rules
import ./deliveries { Deliveries }
import ./post_rules
import ./rings { Pace }
import ./roles { Role }
import ./saved_conversation {
  Conversation, ConversationIndexes, ConversationKey, MessageIndexes, MessageKey, Mute,
  PrivateMessage, most_messages_each,
}
import ./saved_post { Post, PostIndexes, Reply, ReplyIndexes, most_posts_each, most_replies_each }
import ./spelling
import ./spots { Spot }
import ./walks { Footpath, Walks }

// A form shows the message that follows each `where`.
pub type UserName = Text
  where not it.is_blank() and it.char_count() <= 100, "Enter a name of up to 100 characters."

pub type Address = Text
  where not it.is_blank() and it.char_count() <= 100, "Enter an address of up to 100 characters."

pub type Meters = walks.Meters

pub data Home { address: Address, spot: Spot = Spot {} }

pub data NameIndexes { spelling: store.Index<Text> }

pub NameIndexes is store.Indexes<Text, UserName> {
  fn add_keys(edit self, _user_id: Text, name: UserName) { @spelling.add(spelling.key(name)) }
}

pub data PathIndexes { end: store.Index<Text> }

pub PathIndexes is store.Indexes<(Text, Text), Meters> {
  fn add_keys(edit self, ends: (Text, Text), _meters: Meters) {
    @end.add(ends.0)
    @end.add(ends.1)
  }
}

pub data ResidentIndexes { home: store.Index<Text> }

pub ResidentIndexes is store.Indexes<Text, Text> {
  fn add_keys(edit self, _user_id: Text, home_id: Text) { @home.add(home_id) }
}

pub type State {
  // By user id. Show these to others, and not email addresses.
  pub names: store.Table<Text, UserName, store.InMemory, NameIndexes> = store.Table(),
  // By id, which is also the row's owner.
  pub homes: store.Table<Text, Private<Home>> = store.Table(),
  // By `path_key`.
  pub paths: store.Table<(Text, Text), Meters, store.InMemory, PathIndexes> = store.Table(),
  // The id of each resident's home, by user id.
  pub residents: store.Table<Text, Text, store.InMemory, ResidentIndexes> = store.Table(),
  // The same for those who haven't accepted their invitation. They make no home a household.
  pub invitees: store.Table<Text, Text, store.InMemory, ResidentIndexes> = store.Table(),
  // Where newcomers say that they live, by user id.
  pub claims: store.Table<Text, Private<Address>> = store.Table(),
  pub posts: store.Table<Text, Post, store.InMemory, PostIndexes> = store.Table(),  // by id
  pub deliveries: Deliveries = Deliveries {},
  // By the post's id, and a number that's higher than those of its earlier replies.
  pub replies: store.Table<(Text, Int), Reply, store.InMemory, ReplyIndexes> = store.Table(),
  pub conversations: store.Table<ConversationKey, Conversation, store.InMemory, ConversationIndexes> =
    store.Table(),
  pub messages: store.Table<MessageKey, PrivateMessage, store.InMemory, MessageIndexes> =
    store.Table(),
  // By the id of whoever muted, and then the other person's.
  pub mutes: store.Table<(Text, Text), Mute> = store.Table(),
  // When each person who wants emails asked for them, by user id.
  pub alerts_since: store.Table<Text, Moment> = store.Table(),
  // A post keeps the pace that was set when it was written.
  pub pace: Pace = Pace {},
  // This goes up with each change to the paths, or to which homes are households.
  pub map_version: Int = 0,
}

pub State is store.Tables

pub const database = saved_state.Database<State>.new()

// Users sign in with an email address that they've shown is theirs. Their session is in a cookie.
pub const store_options: saved_state.Options = saved_state.Options {
  members: members.Options {
    token_transport: :cookie,
    names: :confirmed_emails,
    // So that an admin who leaves can be removed by another. Any admin can then demote or disable
    // the rest, so say that in your README.
    top_role: Role.admin.rank(),
  },
}

pub State is saved_state.Stored {
  keeps_members = true
  keeps_jobs = true
  staff_role = Role.steward.rank()  // The lowest rank for an export that takes `Staff`.

  fn add_to_change(before: State, edit after: State, edit _tx: saved_state.Tx) {
    after.map_version = after.map_version_after(before)
    after.deliver_by_new_paths(before)
  }

  // This runs after every change, whichever mutation, job or sign-up made it. If a rule is broken,
  // nothing is saved.
  fn rules(before: State, after: State, edit tx: saved_state.Tx) {
    State {
      names,
      homes,
      paths,
      residents,
      invitees,
      claims,
      posts,
      deliveries,
      replies,
      conversations,
      messages,
      mutes,
      alerts_since,
      pace,
      map_version: _,
    } = after

    is_steward = tx.role >= Role.steward.rank()

    only_own_name = names.all_changes(before.names, (member_id, _, _) => member_id == tx.user_id)
    kept_names =
      tx.keeps_rule("only a steward can set someone else's name", only_own_name or is_steward)
    proved require kept_names

    is_same_map = homes.all_changes(before.homes, (_, _, _) => false)
      and paths.all_changes(before.paths, (_, _, _) => false)
      and pace == before.pace
    kept_map =
      tx.keeps_rule("only a steward changes the map or the pace", is_steward or is_same_map)
    proved require kept_map

    nobody_moves = residents.all_changes(
      before.residents,
      (id, _, _) => after.listed_home(id) == before.listed_home(id),
    )
      and invitees.all_changes(
        before.invitees,
        (id, _, _) => after.listed_home(id) == before.listed_home(id),
      )
    kept_residents =
      tx.keeps_rule("only a steward says who lives where", is_steward or nobody_moves)
    proved require kept_residents

    have_accepted = residents.all_changes(
      before.residents,
      (id, _, home) => home is none or not is_invited(tx.members, id),
    )
    have_not = invitees.all_changes(
      before.invitees,
      (id, _, home) => home is none or is_invited(tx.members, id),
    )
    tx.guard_rule("someone is a resident only once they've accepted", have_accepted and have_not)

    only_own_claim = claims.all_changes(
      before.claims,
      (id, _, row) => id == tx.user_id or (row is none and is_steward),
    )
    kept_only_own_claim = tx.keeps_rule(
      "nobody claims an address for someone else, and only a steward drops their claim",
      only_own_claim,
    )
    proved require kept_only_own_claim

    only_own_alerts = alerts_since.all_changes(before.alerts_since, (id, _, _) => id == tx.user_id)
    kept_only_own_alerts = tx.keeps_rule("nobody switches someone else's emails", only_own_alerts)
    proved require kept_only_own_alerts

    is_own_post = posts.all_changes(
      before.posts,
      (_, was, post) => post_rules.is_from_own_home(before, tx, was, post),
    )
    kept_own_post =
      tx.keeps_rule("people post only as themselves, from their own home", is_own_post)
    proved require kept_own_post

    starts_nearby = posts.all_changes(
      before.posts,
      (_, was, post) => post_rules.starts_nearby(before, tx, was, post),
    )
    kept_starts_nearby =
      tx.keeps_rule("a post starts with one ring of the nearest households", starts_nearby)
    proved require kept_starts_nearby

    is_dated_now =
      posts.all_changes(before.posts, (_, was, post) => post_rules.is_dated_now(tx, was, post))
    kept_is_dated_now = tx.keeps_rule("a post's 30 days begin when it's written", is_dated_now)
    proved require kept_is_dated_now

    moves_by_presses = posts.all_changes(
      before.posts,
      (_, was, post) => post_rules.spreads_by_a_press(before, tx, was, post),
    )
    kept_presses = tx.keeps_rule(
      "a post only spreads by a press, which counts for the presser's own household",
      moves_by_presses,
    )
    proved require kept_presses

    is_same_post =
      posts.all_changes(before.posts, (_, was, post) => post_rules.keeps_its_words(was, post))
    kept_words = tx.keeps_rule("a post's words, home and date never change", is_same_post)
    proved require kept_words

    has_same_clues = posts.all_changes(
      before.posts,
      (_, was, post) => post_rules.keeps_its_clues(before, was, post),
    )
    kept_clues = tx.keeps_rule(
      "a home's clues never change, and none are added once the map has",
      has_same_clues,
    )
    proved require kept_clues

    has_same_places = deliveries.by_post.all_changes(before.deliveries.by_post, (id, was, row) => {
      now = row else return not posts.has(id)
      was is none or (was is some(earlier) and now.value.starts_with(earlier.value))
    }) and deliveries.home_numbers.all_old_rows(before.deliveries.home_numbers, _ => false)

    kept_places =
      tx.keeps_rule("a post keeps its place at each home that it has come to", has_same_places)
    proved require kept_places

    writer_decides = posts.all_changes(
      before.posts,
      (_, was, post) => post_rules.ends_rightly(tx, is_steward, was, post),
    )
    kept_writer_decides = tx.keeps_rule(
      "only its writer settles a post, and only they or a steward take it down early",
      writer_decides,
    )
    proved require kept_writer_decides

    is_own_reply = replies.all_changes(before.replies, (key, old_reply, new_reply) => {
      if new_reply is some(reply) { return old_reply is none and reply.text.owner == tx.user_id }
      is_steward or old_reply?.text.owner == tx.user_id or not posts.has(key.0)
    })

    kept_own_reply = tx.keeps_rule(
      "people reply as themselves, and only they or a steward remove it",
      is_own_reply,
    )
    proved require kept_own_reply

    has_few_posts = posts.all_changes(before.posts, (_, was, post) => {
      (none, some(added)) = (was, post) else return true
      after.count_posts_by(added.message.owner) <= most_posts_each
    })

    has_few_replies = replies.all_changes(before.replies, (key, _, reply) => {
      added = reply else return true
      after.count_replies_by(added.text.owner, post_id: key.0) <= most_replies_each
    })

    kept_limits =
      tx.keeps_rule("nobody fills the board or a thread", has_few_posts and has_few_replies)
    proved require kept_limits

    is_own_conversation = conversations.all_changes(before.conversations, (key, was, row) => {
      conversation = row else return not posts.has(key.0)
      conversation_rules.is_by_one_of_its_two(before, tx, key)
        and conversation_rules.is_started_by_its_reader(before, tx, key, was)
        and conversation_rules.changes_only_own_side(before, tx, key, was, conversation)
    })

    kept_own_conversation = tx.keeps_rule(
      "a reader starts a conversation, its two people change only their own sides, and none is removed",
      is_own_conversation,
    )
    proved require kept_own_conversation

    is_own_message = messages.all_changes(before.messages, (key, was, row) => {
      message = row else return not posts.has(key.0)
      conversation_rules.is_by_one_of_its_two(before, tx, (key.0, key.1))
        and conversation_rules.is_sent_now(tx, was, message)
        and after.count_messages_by(tx.user_id, (key.0, key.1)) <= most_messages_each
    })

    kept_own_message = tx.keeps_rule(
      "its two people each send up to 100 messages, as themselves, and none is changed or removed",
      is_own_message,
    )
    proved require kept_own_message

    is_open = messages.all_changes(before.messages, (key, _, row) => {
      row is none or (conversations.get((key.0, key.1)) is some(found) and not found.is_closed())
    })

    kept_open = tx.keeps_rule("a message is only added to a conversation that's open", is_open)
    proved require kept_open

    only_own_mutes = mutes.all_changes(before.mutes, (key, _, _) => key.0 == tx.user_id)
    kept_own_mutes = tx.keeps_rule("nobody mutes or unmutes for someone else", only_own_mutes)
    proved require kept_own_mutes
  }

  fn invariants(before: State, after: State, edit checks: saved_state.Checks) {
    State { homes, paths, residents, invitees, posts, replies, conversations, messages, .. } = after

    joins_homes = paths.all_changes(before.paths, (ends, _, meters) => {
      meters is none or (ends.0 < ends.1 and homes.has(ends.0) and homes.has(ends.1))
    })

    kept_joins_homes = checks.keeps_rule("a path joins two listed homes", joins_homes)
    proved require kept_joins_homes

    is_listed = residents.all_new_values(before.residents, id => id, id => homes.has(id))
      and invitees.all_new_values(before.invitees, id => id, id => homes.has(id))
    kept_is_listed = checks.keeps_rule("a resident or an invitee has a listed home", is_listed)
    proved require kept_is_listed

    is_unused = homes.all_changes(before.homes, (id, _, home) => {
      home is not none
        or (paths.count_by(it => it.end, id) == 0 and not after.has_anyone_listed(id))
    })

    kept_is_unused = checks.keeps_rule("a home that's in use isn't removed", is_unused)
    proved require kept_is_unused

    has_post = replies.all_changes(before.replies, (key, _, row) => row is none or posts.has(key.0))
    leaves_none = posts.all_changes(before.posts, (id, _, post) => {
      post is not none or replies.count_under(id) == 0
    })

    kept_threads = checks.keeps_rule("a reply doesn't outlive its post", has_post and leaves_none)
    proved require kept_threads

    are_on_posts = conversations.all_changes(
      before.conversations,
      (key, _, row) => row is none or posts.has(key.0),
    ) and messages.all_changes(before.messages, (key, _, row) => row is none or posts.has(key.0))
    leaves_no_talk = posts.all_changes(before.posts, (id, _, post) => {
      post is not none or (conversations.count_under(id) == 0 and messages.count_under(id) == 0)
    })

    kept_conversations =
      checks.keeps_rule("a conversation doesn't outlive its post", are_on_posts and leaves_no_talk)
    proved require kept_conversations
  }
}

// ## The map

// A path has the same key whichever end is named first.
pub fn path_key(from: Str, to: Str) -> (Text, Text) {
  if from < to { (from, to) } else { (to, from) }
}

pub fn home_is_gone() -> calls.CallError { calls.not_found("That home is no longer listed.") }

pub fn State.set_path(edit self, from: Str, to: Str, meters: Meters) {
  if not (@homes.has(from) and @homes.has(to)) { fail home_is_gone() }
  if from == to {
    fail calls.invalid("A path has to join two different homes.")
  }

  @paths.put(path_key(from, to), meters)
}

pub fn State.footpaths(self) -> List<Footpath> {
  claim every path: Footpath {
    result.has(path) == (@paths.row((path.from, path.to)) == path.meters)
  }

  @paths.all().to_list().map(((ends, meters)) => Footpath { from: ends.0, to: ends.1, meters })
}

// The version that a transaction leaves the map at. `before` is the State as it found it.
pub fn State.map_version_after(self, before: State) -> Int {
  claim result >= before.map_version
  claim if result == before.map_version {
    (every ends: (Text, Text) { @paths.row(ends) == before.paths.row(ends) })
      and every home: Text { has_resident(self, home) == has_resident(before, home) }
  }

  before.map_version + if @town() == before.town() { 0 } else { 1 }
}

// ## Households

spec fn has_resident(db: State, home_id: Str) -> Bool {
  any user_id: Text { db.residents.row(user_id) == home_id }
}

pub fn State.is_lived_in(self, home_id: Str) -> Bool {
  claim result == has_resident(self, home_id)

  @residents.count_by(it => it.home, home_id) > 0
}

pub fn State.residents_of(self, home_id: Str) -> List<Text> {
  claim every user_id: Text { result.has(user_id) == (@residents.row(user_id) == home_id) }

  @residents.all_with_key(it => it.home, home_id).keys()
}

pub fn is_invited(accounts: members.Members, user_id: Str) -> Bool {
  accounts.get(user_id)?.invited == true
}

// Where the stewards have put someone, whether or not they've accepted.
pub fn State.listed_home(self, user_id: Str) -> Text? {
  @residents.get(user_id) else @invitees.get(user_id)
}

pub fn State.listed_at(self, home_id: Str) -> List<Text> {
  @residents_of(home_id) + @invitees.all_with_key(it => it.home, home_id).keys()
}

pub fn State.has_anyone_listed(self, home_id: Str) -> Bool {
  claim result == any user_id: Text {
    @residents.row(user_id) == home_id or @invitees.row(user_id) == home_id
  }

  @is_lived_in(home_id) or @invitees.count_by(it => it.home, home_id) > 0
}

pub fn State.move_in(edit self, user_id: Str, home_id: Str, has_accepted: Bool = true) {
  if not @homes.has(home_id) { fail home_is_gone() }
  @list_at(user_id, home_id, has_accepted)
  @claims.remove(user_id)
}

// Makes someone a resident or an invitee of the home that they're already listed at, if any.
pub fn State.set_accepted(edit self, user_id: Str, has_accepted: Bool) {
  @list_at(user_id, @listed_home(user_id) else return, has_accepted)
}

fn State.list_at(edit self, user_id: Str, home_id: Str, has_accepted: Bool) {
  if not @homes.has(home_id) { panic("a home that's in use isn't removed") }
  if has_accepted {
    @invitees.remove(user_id)
    @residents.put(user_id, home_id)
  } else {
    @residents.remove(user_id)
    @invitees.put(user_id, home_id)
  }
}

pub fn State.move_out(edit self, user_id: Str) {
  @residents.remove(user_id)
  @invitees.remove(user_id)
  @claims.remove(user_id)
}

// The walk from a home to every home that the paths lead to.
pub fn State.walks_from(self, home_id: Str) -> Walks {
  claim walks.are_shortest(result, home_id, @footpaths())

  walks.shortest_from(home_id, @footpaths())
}

// The walk from a home to each of the other households.
pub fn State.neighbors_of(self, home_id: Str) -> Walks {
  claim every id: Text {
    result.get(id)
      == if id != home_id and has_resident(self, id) { @walks_from(home_id).get(id) } else { none }
  }

  @town().neighbors_of(home_id)
}

// The paths and the households. Reading them costs more than a search, so a board does it once.
pub type Town { paths: List<Footpath>, households: Set<Text> }

pub fn State.town(self) -> Town {
  claim identical(result.paths, @footpaths())
  claim every home: Text { result.households.has(home) == has_resident(self, home) }

  Town { paths: @footpaths(), households: Set.of(@residents.all().values()) }
}

pub fn Town.neighbors_of(self, home_id: Str) -> Walks {
  walks.shortest_from(home_id, @paths).filter((id, _) => id != home_id and @households.has(id))
}

// ## Posts

pub fn State.count_posts_by(self, user_id: Str) -> Int { @posts.count_by(it => it.writer, user_id) }

pub fn State.count_replies_by(self, user_id: Str, post_id: Str) -> Int {
  @replies.count_by(it => it.post_and_writer, (post_id, user_id))
}

// `before` is the State as the transaction found it.
pub fn State.deliver_by_new_paths(edit self, before: State) {
  if @paths.all_changes(before.paths, (_, _, _) => false) { return }
  @deliveries.record(@posts.all().to_list(), @footpaths())
}

pub fn State.has_changed_since(self, post: Post) -> Bool { post.map_version != @map_version }

// Gives a post the clues for the ring that it has just gained. After a change it gets none, since
// no blurring on today's map can hide rings that were drawn on another.
pub fn State.add_clues(self, edit post: Post) {
  claim identical(post, Post { ..old post, clues: post.clues })
  claim every home, told in (old post).clues.value { post.clues.get(home) == told }
  claim if @has_changed_since(post) { identical(post, old post) }

  if @has_changed_since(post) { return }
  var all = clues.for_last_ring(post.spread, post.origin, @neighbors_of(post.origin), @footpaths())
  for home, told in post.clues.value { all[home] = told }
  post.clues = Frozen.of(all)
}

// The homes whose households have passed a post on. A press doesn't stay with the house when
// someone moves, or it would count for the next household, and they could be counted again.
pub fn State.passed_by(self, post: Post) -> Set<Text> {
  claim every home: Text {
    result.has(home) == any person: Text {
      @residents.row(person) == home and post.presses.get(person) == home
    }
  }

  Set.of(post.presses.filter((person, home) => @residents.get(person) == home).values())
}

// Counts someone's press if it's their household's turn, and adds a ring if that makes enough.
pub fn State.after_press(self, post: Post, user_id: Str, now: Moment) -> Post {
  spec around = @neighbors_of(post.origin)
  claim identical(result, Post { ..post, spread: result.spread, presses: result.presses })

  // It's never saved as someone else's press.
  claim every other: Text {
    other == user_id or result.presses.get(other) == post.presses.get(other)
  }

  // A press from the outermost ring is always counted while there's anyone left to reach, and
  // widens the post if it makes enough. No other press does anything.
  claim if @residents.row(user_id) is some(theirs)
      and post.spread.outermost(around).has(theirs)
      and any _, meters in around { meters > post.spread.reach() } {
    @passed_by(result).has(theirs)
      and result.spread == post.spread.widened(@passed_by(result), around, now)
  } else {
    identical(result, post)
  }

  // However people have moved, it takes someone who lives in each of enough homes to add a ring.
  claim result.spread == post.spread or rings.has_enough(post.spread, @passed_by(result), around)

  // While a ring is short of households, one that has been counted can't help by pressing again.
  claim if @residents.row(user_id) is some(theirs)
      and @passed_by(post).has(theirs)
      and not rings.has_enough(post.spread, @passed_by(post), around) {
    identical(result, post)
  }

  var pressed = copy post
  home = @residents.get(user_id) else return pressed
  neighbors = @neighbors_of(post.origin)
  if post.spread.turn_of(home, @passed_by(post), neighbors) is not :may_pass { return pressed }
  pressed.presses[user_id] = home
  pressed.spread = post.spread.widened(@passed_by(pressed), neighbors, now)
  pressed
}

// ## Conversations

pub fn State.count_messages_by(self, user_id: Str, key: ConversationKey) -> Int {
  @messages.count_by(it => it.conversation_and_sender, (key.0, key.1, user_id))
}
