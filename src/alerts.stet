// An email for those who ask for one, when a post's new ring takes in their home, or a conversation
// has something new. It has a link and none of anyone's words, since a mail can't be taken down.
import error
import json { Json }
import smtp
import server/backend { Tx, User }
import server/jobs
import server/mail
import ./access
import ./mail_settings
import ./mail_settings { Mailer }
import ./state { database, State }

export query are_on(user: User, db: State) -> Bool { db.alerts_since.has(user.id) }

export mutation switch(user: User, edit db: State, edit tx: Tx, is_on: Bool) {
  if is_on { return db.alerts_since.put(user.id, tx.now) }
  db.alerts_since.remove(user.id)
  Alerts {}.remove_for(edit tx, user.id)
  MessageAlerts {}.remove_for(edit tx, user.id)
}

// ## Posts

data Alert { email: Text, post_id: Text, topic: Text }

Alert is Json { is_saved = true }

data Alerts {}

Alerts is jobs.Queue {
  name = "alerts"
  Value = Alert
}

// Queues a mail for each resident of these homes who wants one.
pub fn announce(db: State, edit tx: Tx, post_id: Str, topic: Str, home_ids: [Text]) {
  for home_id in home_ids {
    for user_id in db.residents_of(home_id) {
      if not db.alerts_since.has(user_id) { continue }
      member = tx.members.get(user_id) else panic("a resident has an account")
      Alerts {}.add(edit tx, user_id, Alert { email: member.name, post_id, topic })
    }
  }
}

// Sends the queued mail until the server stops. account_mail logs what's wrong with the settings.
pub fn send_queued() {
  (mailer, site_url) = (mail_settings.mailer(), mail_settings.site_url()) catch _ { return }
  Alerts {}.run_calls(database, :one_peer, job => send(mailer, site_url, job))
}

// A mail can wait for days if the relay is down, and by then the post or its reader may have gone.
fn Alert.is_still_true(self) -> Bool {
  member = database.members().by_name(@email) else return false
  access.can_open(database.state(), member.id, Clock.now(), @post_id)
}

fn send(mailer: Mailer, site_url: Href, job: jobs.Job<Alert>) {
  if not job.value.is_still_true() { return }
  subject = "{job.value.topic}: word has reached your home"
  link: Href = "{site_url}/posts/{job.value.post_id}"
  send_link(mailer, site_url, job.idempotency_key, job.value.email, subject, link)
}

// ## Private messages

// `times_muted` is the conversation's `Mute.times` when the message came.
data MessageAlert { user_id: Text, conversation_id: Text, times_muted: Int = 0 }

MessageAlert is Json { is_saved = true }

data MessageAlerts {}

MessageAlerts is jobs.Queue {
  name = "message_alerts"
  Value = MessageAlert
}

// Queues a mail if they want one, have the conversation now and haven't muted it. Waiting for
// `send_message_alert` to drop it would let it through if they got the post back or unmuted first.
pub fn announce_message(db: State, edit tx: Tx, user_id: Str, conversation_id: Str) {
  if not db.alerts_since.has(user_id) { return }
  seat = access.seat_of(db, user_id, tx.now, conversation_id) else return
  mute = seat.mute(db)
  if mute.is_on { return }
  alert = MessageAlert { user_id, conversation_id, times_muted: mute.times }
  MessageAlerts {}.add(edit tx, user_id, alert)
}

pub fn send_queued_for_messages() {
  (mailer, site_url) = (mail_settings.mailer(), mail_settings.site_url()) catch _ { return }
  MessageAlerts {}.run_calls(database, :one_peer, job => send_message_alert(mailer, site_url, job))
}

// While a mail was held up, they may have lost the conversation or muted it.
fn MessageAlert.is_still_wanted(self, db: State, now: Moment) -> Bool {
  claim if result {
    db.conversations.find(it => it.id, @conversation_id) is some((key, _))
      and not access.has_muted(db, @user_id, key)
  }

  seat = access.seat_of(db, @user_id, now, @conversation_id) else return false
  mute = seat.mute(db)
  not mute.is_on and mute.times == @times_muted
}

fn send_message_alert(mailer: Mailer, site_url: Href, job: jobs.Job<MessageAlert>) {
  claim before send_link(_, _, _, _, _, _) { last MessageAlert.is_still_wanted returned true }

  if not job.value.is_still_wanted(database.state(), Clock.now()) { return }
  MessageAlert { user_id, conversation_id, .. } = job.value
  member = database.members().get(user_id) else panic("a resident has an account")
  link: Href = "{site_url}/messages/{conversation_id}"
  send_link(mailer, site_url, job.idempotency_key, member.name, "You have a private message", link)
}

// ## The mail

fn send_link(mailer: Mailer, site_url: Href, key: Str, email: Str, subject: Str, link: Href) {
  address =
    smtp.Address.parse_international(email) else fail jobs.give_up(error.other("bad address"))
  account_link: Href = "{site_url}/account"
  message = smtp.Mail {
    sender: smtp.Mailbox { name: "Word Down the Street", address: mailer.sender },
    to: [smtp.Mailbox { name: "", address }],
    subject,
    text: "{link}\n\nOpen that link to read it. To stop these emails, go to {account_link}\n",
  }

  with mail.Transport = mailer.relay { jobs.require_sent(mail.try_send(key, message)) }
}
