// For scenes with private conversations, and the mail about them.
import test_tabs { BrowserTab, css }
import server/scenarios { Checkpoint, TestClient, checkpoint, wait }
import ../alerts
import ../conversations { MessageText }
import ./neighborhood { ElmRow, write_post, write_signed_post }

pub fn answer_post(
  reader: TestClient,
  post_id: Str,
  text: MessageText = "He's in my shed",
) -> Text {
  reader.send(Server.conversations.answer(post_id, text))
}

pub fn texts_in(person: TestClient, id: Str) -> List<Text> {
  person.send(Server.conversations.one(id)).messages.map(message => message.text)
}

pub fn unread_count_of(person: TestClient) -> Int {
  person.send(Server.conversations.unread_count())
}

// Does what a conversation's screen does.
pub fn read_all(person: TestClient, id: Str) {
  shown = person.send(Server.conversations.one(id)).messages.count(it => not it.is_mine)
  person.send(Server.conversations.mark_read(id, shown))
}

pub fn mute(person: TestClient, id: Str) { person.send(Server.conversations.set_muted(id, true)) }

pub fn unmute(person: TestClient, id: Str) {
  person.send(Server.conversations.set_muted(id, false))
}

// Each conversation's headline and name, with a * if it's unread, and a note if it's muted.
pub fn inbox(person: TestClient) -> List<Text> {
  listed = person.send(Server.conversations.list())
  expect unread_count_of(person) == listed.count(it => it.is_unread)
  listed.map(it => {
    marks = "{if it.is_unread { "*" } else { "" }}{if it.is_muted { " (muted)" } else { "" }}"
    "{it.headline}, {it.name else "nobody"}{marks}"
  })
}

// How each route that takes a conversation's id turns someone away.
fn refusals(person: TestClient, id: Str) -> List<(Int, Text)> {
  replies = [
    person.post_call(Server.conversations.one(id)),
    person.post_call(Server.conversations.add(id, "Hello")),
    person.post_call(Server.conversations.mark_read(id, 1)),
    person.post_call(Server.conversations.set_closed(id, true)),
    person.post_call(Server.conversations.set_closed(id, false)),
    person.post_call(Server.conversations.set_muted(id, true)),
    person.post_call(Server.conversations.set_muted(id, false)),
  ]

  replies.map(reply => (Int(reply.status()), Text(reply.body)))
}

pub fn is_hidden_from(person: TestClient, id: Str) -> Bool {
  if person.send(Server.conversations.list()).any(it => it.id == id) { return false }
  found = refusals(person, id)
  found == refusals(person, "missing") and found.all(((status, _)) => status is 403 | 404)
}

// The number of unread conversations in the top bar, if it shows one.
pub fn count_in_bar(tab: BrowserTab) -> List<Text> { tab.texts(css("nav .unread-count")) }

// Every mail that the owner of this number has been sent.
pub fn mails_to(number: Int, since: Checkpoint) -> List<Text> {
  wait(30s)
  since.outgoing_calls("MAIL owner{number}@example.com").map(it => it.text.replace("=\r\n", ""))
}

// The mails about private messages that the owner of this number has been sent.
pub fn message_mails(number: Int, since: Checkpoint) -> List<Text> {
  mails_to(number, since).filter(text => not text.contains("word has reached your home"))
}

// Ann has posted the cat, unsigned, and the sofa, signed. Bo has answered both, and then Cy has
// answered the cat. Ann has read none of those three conversations, and has had a mail for each.
pub data Answered {
  elm: ElmRow,
  cat: Text,
  sofa: Text,
  bos_cat: Text,
  bos_sofa: Text,
  cys_cat: Text,
}

pub fn Answered.new() -> Answered {
  (elm, since) = (ElmRow(), checkpoint())
  for number in 1..=4 { elm.owner(number).send(Server.alerts.switch(true)) }
  (ann, bo, cy) = (elm.owner(1), elm.owner(2), elm.owner(3))
  (cat, sofa) = (write_post(ann, "Lost cat"), write_signed_post(ann, "Spare sofa"))
  (bos_cat, bos_sofa, cys_cat) = (answer_post(bo, cat), answer_post(bo, sofa), answer_post(cy, cat))
  expect message_mails(1, since).size == 3
  Answered { elm, cat, sofa, bos_cat, bos_sofa, cys_cat }
}
