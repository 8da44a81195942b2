// What the server saves, and the rules that it follows. Rows are held in memory, and each change is
// synced to a log on disk before the reply is sent.
part state/map, state/households

import calls
import server/members
import server/private_rows { Private }
import server/saved_state
import server/store
import ./deliveries { Deliveries }
import ./rings { Pace }
import ./roles { Role }
import ./rules/conversation_rules
import ./rules/delivery_rules
import ./rules/map_rules
import ./rules/people_rules
import ./rules/post_rules
import ./rules/reply_rules
import ./saved_conversation {
  Conversation, ConversationIndexes, ConversationKey, MessageIndexes, MessageKey, Mute,
  PrivateMessage,
}
import ./saved_post { Post, PostIndexes, Reply, ReplyIndexes }
import ./spelling
import ./spots { Spot }
import ./spreading
import ./walks { Footpath, Walks }

// A form shows the message that follows each `where`.
pub type UserName = Text
  where not it.is_blank() and it.char_count() <= 100, "Enter a name of up to 100 characters."

pub type Address = Text
  where not it.is_blank() and it.char_count() <= 100, "Enter an address of up to 100 characters."

pub type Meters = walks.Meters

pub data Home { address: Address, spot: Spot = Spot {} }

pub data NameIndexes { spelling: store.Index<Text> }

pub NameIndexes is store.Indexes<Text, UserName> {
  fn add_keys(edit self, _user_id: Text, name: UserName) { @spelling.add(spelling.key(name)) }
}

pub data PathIndexes { end: store.Index<Text> }

pub PathIndexes is store.Indexes<(Text, Text), Meters> {
  fn add_keys(edit self, ends: (Text, Text), _meters: Meters) {
    @end.add(ends.0)
    @end.add(ends.1)
  }
}

pub data ResidentIndexes { home: store.Index<Text> }

pub ResidentIndexes is store.Indexes<Text, Text> {
  fn add_keys(edit self, _user_id: Text, home_id: Text) { @home.add(home_id) }
}

pub type State {
  // By user id. Show these to others, and not email addresses.
  pub names: store.Table<Text, UserName, store.InMemory, NameIndexes> = store.Table(),
  // By id, which is also the row's owner.
  pub homes: store.Table<Text, Private<Home>> = store.Table(),
  // By `path_key`.
  pub paths: store.Table<(Text, Text), Meters, store.InMemory, PathIndexes> = store.Table(),
  // The id of each resident's home, by user id.
  pub residents: store.Table<Text, Text, store.InMemory, ResidentIndexes> = store.Table(),
  // The same for those who haven't accepted their invitation. They make no home a household.
  pub invitees: store.Table<Text, Text, store.InMemory, ResidentIndexes> = store.Table(),
  // Where newcomers say that they live, by user id.
  pub claims: store.Table<Text, Private<Address>> = store.Table(),
  pub posts: store.Table<Text, Post, store.InMemory, PostIndexes> = store.Table(),  // by id
  pub deliveries: Deliveries = Deliveries {},
  // By the post's id, and a number that's higher than those of its earlier replies.
  pub replies: store.Table<(Text, Int), Reply, store.InMemory, ReplyIndexes> = store.Table(),
  pub conversations: store.Table<ConversationKey, Conversation, store.InMemory, ConversationIndexes> =
    store.Table(),
  pub messages: store.Table<MessageKey, PrivateMessage, store.InMemory, MessageIndexes> =
    store.Table(),
  // By the id of whoever muted, and then the other person's.
  pub mutes: store.Table<(Text, Text), Mute> = store.Table(),
  // When each person who wants emails asked for them, by user id.
  pub alerts_since: store.Table<Text, Moment> = store.Table(),
  // A post keeps the pace that was set when it was written.
  pub pace: Pace = Pace {},
  // This goes up with each change to the paths, or to which homes are households.
  pub map_version: Int = 0,
}

pub State is store.Tables

pub const database = saved_state.Database<State>.new()

// Users sign in with an email address that they've shown is theirs. Their session is in a cookie.
pub const store_options: saved_state.Options = saved_state.Options {
  members: members.Options {
    token_transport: :cookie,
    names: :confirmed_emails,
    // So that an admin who leaves can be removed by another. Any admin can then demote or disable
    // the rest, so say that in your README.
    top_role: Role.admin.rank(),
  },
}

pub State is saved_state.Stored {
  keeps_members = true
  keeps_jobs = true
  staff_role = Role.steward.rank()  // The lowest rank for an export that takes `Staff`.

  fn add_to_change(before: State, edit after: State, edit _tx: saved_state.Tx) {
    after.map_version = after.map_version_after(before)
    spreading.along_new_paths(edit after, before)
  }

  // This runs after every change, whichever mutation, job or sign-up made it. If a rule is broken,
  // nothing is saved. Each subject's rules are in one file, in rules/.
  fn rules(before: State, after: State, edit tx: saved_state.Tx) {
    // A new table won't compile until it's listed here, as a reminder to give it rules.
    State {
      names: _,
      homes: _,
      paths: _,
      residents: _,
      invitees: _,
      claims: _,
      posts: _,
      deliveries: _,
      replies: _,
      conversations: _,
      messages: _,
      mutes: _,
      alerts_since: _,
      pace: _,
      map_version: _,
    } = after

    is_steward = tx.role >= Role.steward.rank()
    map_rules.check_change(before, after, edit tx, is_steward)
    people_rules.check_change(before, after, edit tx, is_steward)
    post_rules.check_change(before, after, edit tx, is_steward)
    delivery_rules.check_change(before, after, edit tx)
    reply_rules.check_change(before, after, edit tx, is_steward)
    conversation_rules.check_change(before, after, edit tx)

    // A function passes its helpers' `proved require` lines on to its callers only if it has one of
    // its own (stet doc SPEC.18.2). So this is what has each rule proved of every mutation and job.
    proved require true
  }

  // This runs after every change too, and on all of the rows when a new release starts.
  fn invariants(before: State, after: State, edit checks: saved_state.Checks) {
    map_rules.check_rows(before, after, edit checks)
    people_rules.check_rows(before, after, edit checks)
    reply_rules.check_rows(before, after, edit checks)
    conversation_rules.check_rows(before, after, edit checks)

    proved require true  // as in `rules`
  }
}

pub fn State.count_posts_by(self, user_id: Str) -> Int { @posts.count_by(it => it.writer, user_id) }

pub fn State.count_replies_by(self, user_id: Str, post_id: Str) -> Int {
  @replies.count_by(it => it.post_and_writer, (post_id, user_id))
}

pub fn State.count_messages_by(self, user_id: Str, key: ConversationKey) -> Int {
  @messages.count_by(it => it.conversation_and_sender, (key.0, key.1, user_id))
}
