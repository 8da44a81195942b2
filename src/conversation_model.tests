// Compares everyone's conversations and mail with a plain model, while people write, read, close
// and move. Person 0's post reaches homes 0 to 3, and person 4's reaches homes 2 to 5.
import server/backend
import server/saved_state { Tx }
import ./alerts
import ./board
import ./conversations
import ./posts
import ./rings
import ./saved_conversation { Party }
import ./state { State }
import ./towns { add_home }

const home_count = 6

// A home, or the person who starts out in it.
type Number = Int where 0 <= it < home_count

// `talk` picks one of the conversations so far.
type Step =
  | answer(person: Number, is_first_post: Bool)
  | add(talk: u8, party: Party)
  | add_as(talk: u8, person: Number)
  | read(talk: u8, party: Party, how_many: Number)
  | set_closed(talk: u8, party: Party, is_closed: Bool)
  | move(person: Number, to: Number?)

type Steps = List<Step> where it.size <= 40

data Line { sender: Int, step: Int, is_read: Bool = false }

// The post's id is its writer's.
data Talk { id: Text, writer: Int, reader: Int, lines: List<Line> = [], closers: Set<Int> = Set() }

fn Talk.person(self, party: Party) -> Int {
  if party is :writer { @writer } else { @reader }
}

fn Talk.is_unread_by(self, person: Int) -> Bool {
  @lines.any(line => line.sender != person and not line.is_read)
}

fn user(person: Int) -> backend.User { backend.fake_user("{person}") }

fn has_post(db: State, person: Int, writer: Int) -> Bool {
  _ = board.one(user(person), Moment.epoch(), db, "{writer}") catch _ { return false }
  true
}

fn Talk.is_shown_to(self, db: State, person: Int) -> Bool {
  (person == @writer or person == @reader) and has_post(db, person, @writer)
}

fn tx_of(person: Int, step: Int) -> Tx {
  saved_state.fake_tx("{person}", Moment.epoch() + 1s * step)
}

// `tx` is the one that the real message was sent in.
fn Talk.add(edit self, db: State, tx: Tx, sender: Int, step: Int) {
  other = if sender == @writer { @reader } else { @writer }
  is_mailed = @is_shown_to(db, other) and not @is_unread_by(other)
  expect alerts.queued_for(tx, "{other}") == Int(is_mailed)
  expect alerts.queued_for(tx, "{sender}") == 0
  @lines.push(Line { sender, step })
}

fn answer(edit db: State, edit talks: List<Talk>, reader: Int, writer: Int, step: Int) {
  var tx = tx_of(reader, step)
  earlier = talks.find_where(talk => talk.writer == writer and talk.reader == reader)
  is_closed = earlier is some(at) and not talks[at].closers.is_empty()
  is_allowed = reader != writer and has_post(db, reader, writer) and not is_closed
  id = conversations.answer(user(reader), edit db, edit tx, "{writer}", "Hello") catch _ {
    expect not is_allowed
    return
  }

  expect is_allowed
  if earlier is none { talks.push(Talk { id, writer, reader }) }
  at = earlier else (talks.size - 1)
  expect talks[at].id == id
  talks[at].add(db, tx, reader, step)
}

fn act_on(edit db: State, edit talk: Talk, person: Int, action: Step, step: Int) {
  var tx = tx_of(person, step)
  var is_allowed = talk.is_shown_to(db, person)
  {
    match action {
      :read(_, _, how_many) => {
        conversations.mark_read(user(person), edit db, edit tx, talk.id, how_many)
        var left: Int = how_many
        for edit line in talk.lines {
          if line.sender == person or left == 0 { continue }
          line.is_read = true
          left -= 1
        }
      }
      :set_closed(_, _, is_closed) => {
        is_allowed =
          is_allowed and (is_closed or talk.closers.has(person) or talk.closers.is_empty())
        conversations.set_closed(user(person), edit db, edit tx, talk.id, is_closed)
        if is_closed { talk.closers.add(person) } else { talk.closers.swap_remove(person) }
      }
      else => {
        is_allowed = is_allowed and talk.closers.is_empty()
        conversations.add(user(person), edit db, edit tx, talk.id, "Hello")
        talk.add(db, tx, person, step)
      }
    }
  } catch _ {
    expect not is_allowed
    return
  }

  expect is_allowed
}

fn take_step(edit db: State, edit talks: List<Talk>, action: Step, step: Int) {
  match action {
    :answer(person, is_first_post) =>
      answer(edit db, edit talks, person, if is_first_post { 0 } else { 4 }, step)
    :add(talk, party) | :read(talk, party, _) | :set_closed(talk, party, _) => {
      at = Int(talk) % talks.size
      person = talks[at].person(party)
      act_on(edit db, edit talks[at], person, action, step)
    }
    :add_as(talk, person) => {
      at = Int(talk) % talks.size
      act_on(edit db, edit talks[at], person, action, step)
    }
    :move(person, some(home)) => db.move_in("{person}", "{home}")
    :move(person, none) => db.move_out("{person}")
  }
}

fn check_screens(db: State, talks: [Talk], person: Int) {
  (viewer, now) = (user(person), Moment.epoch())
  theirs = talks.filter(talk => talk.is_shown_to(db, person))
  in_order = theirs.sorted_by(talk => -talk.lines[talk.lines.size - 1].step)
  expect conversations.list(viewer, now, db).map(it => (it.id, it.is_unread))
    == in_order.map(talk => (talk.id, talk.is_unread_by(person)))
  expect conversations.unread_count(viewer, now, db)
    == theirs.count(talk => talk.is_unread_by(person))
  for talk in theirs {
    thread = conversations.one(viewer, now, db, talk.id)
    expect thread.messages.map(it => (it.is_mine, it.sent_at))
      == talk.lines.map(line => (line.sender == person, now + 1s * line.step))
    expect thread.is_closed == (talk.closers.size > 0)
    expect thread.is_closed_by_me == talk.closers.has(person)
  }
}

test "everyone's conversations and mail agree with a plain model" (steps: Steps) {
  var db = State { pace: rings.Pace { first_ring: 3 } }, talks = List<Talk>()
  for number in 0..home_count {
    add_home(edit db, number)
    if number > 0 { db.set_path("{number - 1}", "{number}", 30) }
  }

  for writer in ["0", "4"] { posts.write_directly(edit db, writer, id: writer) }
  for number in 0..home_count { db.alerts_since.put("{number}", Moment.epoch()) }
  for step, action in [Step.answer(2, true), :answer(2, false), :answer(1, true)] + steps {
    take_step(edit db, edit talks, action, step)
    for person in 0..home_count { check_screens(db, talks, person) }
  }
}
