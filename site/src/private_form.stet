// The form for a private message. It's never on a screen that has the form for a reply.
import icons { Icon }
import ../../src/conversations { MessageText }

// `hint` says what the other person will see.
pub view PrivateForm(hint: Str, on.send: MessageText) {
  fn send(text: MessageText) { await on.send(text) }

  <form
    class="card private"
    key={1}
    on.submit={
      await send(form)
      form.reset()
    }
  >
    <div>
      <label>"Your private message" <textarea name="text" required></textarea></label>
      <small class="hint">{hint}</small>
    </div>
    <footer><button class="primary"><Icon name={icons.lock}/>"Send in private"</button></footer>
  </form>
}

pub view PrivateBadge() {
  <span class="badge private"><Icon name={icons.lock}/>"Private"</span>
}

pub const hint_for_reader = "Only the post's writer will see this. They'll see your name, but not your address or how far away you live."

pub fn hint_for_writer(reader_name: Str, is_signed: Bool) -> Text {
  name = if is_signed {
    "your name, since you signed the post"
  } else {
    "“A neighbor” in place of your name"
  }

  "Only {reader_name} will see this. They'll see {name}, and not your address unless you type it."
}
