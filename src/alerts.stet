// An email for those who ask for one, when a post's new ring takes in their home, or a conversation
// has something new. It has a link and none of anyone's words, since a mail can't be taken down.
import error
import json { Json }
import smtp
import server/backend { Tx, User }
import server/jobs
import server/mail
import server/members { Members }
import ./access
import ./mail_settings
import ./mail_settings { Mailer }
import ./state { database, State }

export query are_on(user: User, db: State) -> Bool { db.alerts_since.has(user.id) }

export mutation switch(user: User, edit db: State, edit tx: Tx, is_on: Bool) {
  if is_on { return db.alerts_since.put(user.id, tx.now) }
  db.alerts_since.remove(user.id)
  PostAlerts {}.remove_for(edit tx, user.id)
  MessageAlerts {}.remove_for(edit tx, user.id)
}

// ## Queuing
// Each kind has a queue of its own. Jobs outlast a release, so a queue's name can't change.

data PostAlert { email: Text, post_id: Text, topic: Text }

PostAlert is Json { is_saved = true }

data PostAlerts {}

PostAlerts is jobs.Queue {
  name = "alerts"
  Value = PostAlert
}

// Queues a mail for each resident of these homes who wants one.
pub fn announce_post(db: State, edit tx: Tx, post_id: Str, topic: Str, home_ids: [Text]) {
  for home_id in home_ids {
    for user_id in db.residents_of(home_id) {
      if not db.alerts_since.has(user_id) { continue }
      member = tx.members.get(user_id) else panic("a resident has an account")
      PostAlerts {}.add(edit tx, user_id, PostAlert { email: member.name, post_id, topic })
    }
  }
}

// `times_muted` is the conversation's `Mute.times` when the message came.
data MessageAlert { user_id: Text, conversation_id: Text, times_muted: Int = 0 }

MessageAlert is Json { is_saved = true }

data MessageAlerts {}

MessageAlerts is jobs.Queue {
  name = "message_alerts"
  Value = MessageAlert
}

// Queues a mail if they want one, have the conversation now and haven't muted it. Waiting for
// `send_if_wanted` to drop it would let it through if they got the post back or unmuted first.
pub fn announce_message(db: State, edit tx: Tx, user_id: Str, conversation_id: Str) {
  if not db.alerts_since.has(user_id) { return }
  seat = access.seat_of(db, user_id, tx.now, conversation_id) else return
  mute = seat.mute(db)
  if mute.is_on { return }
  alert = MessageAlert { user_id, conversation_id, times_muted: mute.times }
  MessageAlerts {}.add(edit tx, user_id, alert)
}

// ## Sending

type Alert = post(PostAlert) | message(MessageAlert)

pub fn add_senders(edit router: backend.Router) {
  router.background(() => send_queued(PostAlerts {}, alert => :post(alert)))
  router.background(() => send_queued(MessageAlerts {}, alert => :message(alert)))
}

// Sends a queue's mail until the server stops. account_mail logs what's wrong with the settings.
fn send_queued<T: Owned, Q: jobs.Queue of T>(queue: Q, as_alert: concurrent fn(T) -> Alert) {
  (mailer, site_url) = (mail_settings.mailer(), mail_settings.site_url()) catch _ { return }
  queue.run_calls(database, :one_peer, job => {
    send_if_wanted(mailer, site_url, job.idempotency_key, as_alert(job.value))
  })
}

fn send_if_wanted(mailer: Mailer, site_url: Href, key: Str, alert: Alert) {
  claim before send_letter(_, _, _, _) { last Alert.is_still_wanted returned true }

  accounts = database.members()
  if not alert.is_still_wanted(database.state(), accounts, Clock.now()) { return }
  send_letter(mailer, site_url, key, alert.letter(accounts, site_url))
}

// A mail can wait for days if the relay is down. By then its reader may have lost the post, or
// muted the conversation.
fn Alert.is_still_wanted(self, db: State, accounts: Members, now: Moment) -> Bool {
  claim if result and self is :message(alert) {
    db.conversations.find(it => it.id, alert.conversation_id) is some((key, _))
      and not access.has_muted(db, alert.user_id, key)
  }

  match self {
    :post(alert) => {
      member = accounts.by_name(alert.email) else return false
      access.can_open(db, member.id, now, alert.post_id)
    }
    :message(alert) => {
      seat = access.seat_of(db, alert.user_id, now, alert.conversation_id) else return false
      mute = seat.mute(db)
      not mute.is_on and mute.times == alert.times_muted
    }
  }
}

data Letter { email: Text, subject: Text, link: Href }

fn Alert.letter(self, accounts: Members, site_url: Href) -> Letter {
  match self {
    :post(alert) => Letter {
      email: alert.email,
      subject: "{alert.topic}: word has reached your home",
      link: "{site_url}/posts/{alert.post_id}",
    }
    :message(alert) => Letter {
      email: (accounts.get(alert.user_id) else panic("a resident has an account")).name,
      subject: "You have a private message",
      link: "{site_url}/messages/{alert.conversation_id}",
    }
  }
}

fn send_letter(mailer: Mailer, site_url: Href, key: Str, letter: Letter) {
  Letter { email, subject, link } = letter
  address =
    smtp.Address.parse_international(email) else fail jobs.give_up(error.other("bad address"))
  account_link: Href = "{site_url}/account"
  message = smtp.Mail {
    sender: smtp.Mailbox { name: "Word Down the Street", address: mailer.sender },
    to: [smtp.Mailbox { name: "", address }],
    subject,
    text: "{link}\n\nOpen that link to read it. To stop these emails, go to {account_link}\n",
  }

  with mail.Transport = mailer.relay { jobs.require_sent(mail.try_send(key, message)) }
}
