// Compares everyone's conversations and mail with a plain model, while people write, read, close,
// mute, move and change their names. Person 0's posts reach homes 0 to 3, person 2's reaches homes
// 0 to 4, and person 4's reaches homes 2 to 5.
import server/backend
import server/saved_state { Tx }
import ./alerts
import ./board
import ./conversations
import ./helpers/towns { add_home, write_directly }
import ./rings
import ./saved_conversation { Party }
import ./state { State }

const home_count = 6

// A home, or the person who starts out in it.
type Number = Int where 0 <= it < home_count

// A post's id is its name.
table Notice | writer: Int | is_signed: Bool {
  cat        | 0           | false
  keys       | 0           | false
  sofa       | 0           | true
  ladder     | 2           | true
  ice        | 4           | false
}

// The names that look alike have the same `look`.
table Name     | typed: state.UserName | look: Int {
  ann          | "Ann Lee"             | 1
  ann_in_haste | " ann  LEE"           | 1
  annlee       | "AnnLee"              | 2
  unnamed      | "A neighbor"          | 3
}

fn look_of(db: State, person: Int) -> Int? {
  Name.all.first_where(name => db.names.get("{person}") == name.typed)?.look
}

// `talk` picks one of the conversations so far.
type Step =
  | answer(person: Number, post: Notice)
  | add(talk: u8, party: Party)
  | add_as(talk: u8, person: Number)
  | read(talk: u8, party: Party, how_many: Number)
  | set_closed(talk: u8, party: Party, is_closed: Bool)
  | set_muted(talk: u8, party: Party, is_muted: Bool)
  | move(person: Number, to: Number?)
  | rename(person: Number, name: Name)

type Steps = List<Step> where it.size <= 40

data Line { sender: Int, step: Int, is_read: Bool = false }

data Talk { id: Text, post: Notice, reader: Int, lines: List<Line> = [], closers: Set<Int> = Set() }

// One press of "Mute this person" or "Unmute". `named` is whom that screen named.
data Press { person: Int, talk_id: Text, named: Int?, is_muted: Bool }

fn Talk.person(self, party: Party) -> Int {
  if party is :writer { @post.writer } else { @reader }
}

fn Talk.named_to(self, person: Int) -> Int? {
  if person != @reader { return @reader }
  if @post.is_signed { @post.writer } else { none }
}

// It goes by their last press in this conversation, or in another that names the same person.
fn Talk.is_muted_by(self, person: Int, presses: [Press]) -> Bool {
  last = presses.last_where(press => {
    is_same_person = press.named is not none and press.named == @named_to(person)
    press.person == person and (press.talk_id == @id or is_same_person)
  })

  last?.is_muted == true
}

fn Talk.is_unread_by(self, person: Int) -> Bool {
  @lines.any(line => line.sender != person and not line.is_read)
}

fn user(person: Int) -> backend.User { backend.fake_user("{person}") }

fn has_post(db: State, person: Int, post: Notice) -> Bool {
  _ = board.one(user(person), Moment.epoch(), db, post.name) catch _ { return false }
  true
}

fn Talk.is_shown_to(self, db: State, person: Int) -> Bool {
  (person == @post.writer or person == @reader) and has_post(db, person, @post)
}

fn tx_of(person: Int, step: Int) -> Tx {
  saved_state.fake_tx("{person}", Moment.epoch() + 1s * step)
}

// `tx` is the one that the real message was sent in.
fn Talk.add(edit self, db: State, tx: Tx, presses: [Press], sender: Int, step: Int) {
  other = if sender == @reader { @post.writer } else { @reader }
  is_mailed =
    @is_shown_to(db, other) and not @is_unread_by(other) and not @is_muted_by(other, presses)
  expect alerts.queued_for(tx, "{other}") == Int(is_mailed)
  expect alerts.queued_for(tx, "{sender}") == 0
  @lines.push(Line { sender, step })
}

fn answer(
  edit db: State,
  edit talks: List<Talk>,
  presses: [Press],
  reader: Int,
  post: Notice,
  step: Int,
) {
  var tx = tx_of(reader, step)
  earlier = talks.find_where(talk => talk.post == post and talk.reader == reader)
  is_closed = earlier is some(at) and not talks[at].closers.is_empty()
  is_allowed = reader != post.writer and has_post(db, reader, post) and not is_closed
  id = conversations.answer(user(reader), edit db, edit tx, post.name, "Hello") catch _ {
    expect not is_allowed
    return
  }

  expect is_allowed
  if earlier is none { talks.push(Talk { id, post, reader }) }
  at = earlier else (talks.size - 1)
  expect talks[at].id == id
  talks[at].add(db, tx, presses, reader, step)
}

fn act_on(
  edit db: State,
  edit talk: Talk,
  edit presses: List<Press>,
  person: Int,
  action: Step,
  step: Int,
) {
  var tx = tx_of(person, step)
  var is_allowed = talk.is_shown_to(db, person)
  {
    match action {
      :read(_, _, how_many) => {
        conversations.mark_read(user(person), edit db, edit tx, talk.id, how_many)
        var left: Int = how_many
        for edit line in talk.lines {
          if line.sender == person or left == 0 { continue }
          line.is_read = true
          left -= 1
        }
      }
      :set_closed(_, _, is_closed) => {
        is_allowed =
          is_allowed and (is_closed or talk.closers.has(person) or talk.closers.is_empty())
        conversations.set_closed(user(person), edit db, edit tx, talk.id, is_closed)
        if is_closed { talk.closers.add(person) } else { talk.closers.swap_remove(person) }
      }
      :set_muted(_, _, is_muted) => {
        conversations.set_muted(user(person), edit db, edit tx, talk.id, is_muted)
        presses.push(Press { person, talk_id: talk.id, named: talk.named_to(person), is_muted })
      }
      else => {
        is_allowed = is_allowed and talk.closers.is_empty()
        conversations.add(user(person), edit db, edit tx, talk.id, "Hello")
        talk.add(db, tx, presses, person, step)
      }
    }
  } catch _ {
    expect not is_allowed
    return
  }

  expect is_allowed
}

fn take_step(
  edit db: State,
  edit talks: List<Talk>,
  edit presses: List<Press>,
  action: Step,
  step: Int,
) {
  match action {
    :answer(person, post) => answer(edit db, edit talks, presses, person, post, step)
    :add(talk, party)
        | :read(talk, party, _)
        | :set_closed(talk, party, _)
        | :set_muted(talk, party, _) => {
      at = Int(talk) % talks.size
      person = talks[at].person(party)
      act_on(edit db, edit talks[at], edit presses, person, action, step)
    }
    :add_as(talk, person) => {
      at = Int(talk) % talks.size
      act_on(edit db, edit talks[at], edit presses, person, action, step)
    }
    :move(person, some(home)) => db.move_in("{person}", "{home}")
    :move(person, none) => db.move_out("{person}")
    :rename(person, name) => db.names.put("{person}", name.typed)
  }
}

fn has_lookalike(db: State, person: Int) -> Bool {
  residents = db.residents.all().keys().filter_map(id => id.to_int())
  residents.any(other => other != person and look_of(db, other) == look_of(db, person))
}

fn check_screens(db: State, talks: [Talk], presses: [Press], person: Int) {
  (viewer, now) = (user(person), Moment.epoch())
  theirs = talks.filter(talk => talk.is_shown_to(db, person))
  in_order = theirs.sorted_by(talk => -talk.lines[talk.lines.size - 1].step)
  marks = in_order.map(talk => {
    is_muted = talk.is_muted_by(person, presses)
    (talk.id, talk.is_unread_by(person) and not is_muted, is_muted)
  })

  expect conversations.list(viewer, now, db).map(it => (it.id, it.is_unread, it.is_muted)) == marks
  expect conversations.unread_count(viewer, now, db)
    == marks.count(((_, is_unread, _)) => is_unread)
  for talk in theirs {
    thread = conversations.one(viewer, now, db, talk.id)
    expect thread.messages.map(it => (it.is_mine, it.sent_at))
      == talk.lines.map(line => (line.sender == person, now + 1s * line.step))
    expect thread.is_closed == (talk.closers.size > 0)
    expect thread.is_closed_by_me == talk.closers.has(person)
    expect thread.summary.is_name_shared
      == (talk.named_to(person) is some(named) and has_lookalike(db, named))
    expect thread.has_unseen == talk.is_unread_by(person)
  }
}

test "everyone's conversations and mail agree with a plain model" (steps: Steps) {
  var db = State { pace: rings.Pace { first_ring: 3 } }
  var talks = List<Talk>()
  var presses = List<Press>()
  for number in 0..home_count {
    add_home(edit db, number)
    db.names.put("{number}", Name.all[number % Name.all.size].typed)
    if number > 0 { db.set_path("{number - 1}", "{number}", 30) }
  }

  for post in Notice.all {
    write_directly(edit db, "{post.writer}", id: post.name, is_signed: post.is_signed)
  }

  for number in 0..home_count { db.alerts_since.put("{number}", Moment.epoch()) }
  openings = [
    Step.answer(2, :cat), :answer(2, :ice), :answer(1, :cat), :answer(2, :keys), :answer(2, :sofa),
    :answer(0, :ladder),
  ]
  for step, action in openings + steps {
    take_step(edit db, edit talks, edit presses, action, step)
    for person in 0..home_count { check_screens(db, talks, presses, person) }
  }
}
