// One private conversation.
import icons { Icon }
import locale
import page
import tab
import ../../src/conversations { Thread }
import ./conversation_list { NameWarning }
import ./layout { Shell }
import ./private_form { PrivateBadge, PrivateForm, hint_for_reader, hint_for_writer }
import ./wording

view ConversationScreen(id: Text) at "/messages/{id}" in Shell {
  live thread = await Server.conversations.one(id)
  live name = wording.name(@thread.summary.name)
  live shown = @thread.messages.count(message => not message.is_mine)
  var is_out_of_sight = false
  var jumps = 0  // The list goes to its end when this changes, or when one's own message is added.

  // Saving this ends the loop. Nobody pressed anything, so an outage is waited out in silence.
  task mark_read {
    run while @thread.has_unseen and tab.visible and not Server.session_ended
    restart on @shown

    // A list that's at its end takes a frame to follow a new message.
    await next_draw()
    if not is_end_in_view() {
      for _ in 0..2 { _ = await Window.next_frame() }
    }

    loop {
      @is_out_of_sight = not is_end_in_view()
      if not @is_out_of_sight {
        _ = await Server.conversations.mark_read(id, @shown) catch _ {}
      }

      await sleep(if @is_out_of_sight { 250ms } else { 10s })
    }
  }

  <title>"Private: {@thread.summary.headline}"</title>
  <main class="flow narrow conversation">
    <header>
      <hgroup>
        <h1>{@name}</h1>
        if @thread.summary.is_name_shared { <p><NameWarning/></p> }
        <p>"About " <a href="/posts/{@thread.post_id}">{@thread.summary.headline}</a></p>
      </hgroup>
      <PrivateBadge/>
    </header>
    <ol
      id="messages"
      aria-label="Messages so far"
      aria-live="polite"
      tabindex="0"
      follow={@thread.messages.size - @shown + @jumps}
    >
      for message in @thread.messages {
        <li class.mine={message.is_mine}>
          <small>
            <strong>
              {if message.is_mine { "You" } else { @name }}
            </strong>
            " · "
            <time datetime="{message.sent_at}">{locale.date_time(message.sent_at)}</time>
          </small>
          <p>{message.text}</p>
        </li>
      }
    </ol>
    <div class="offer">
      if @thread.has_unseen and @is_out_of_sight {
        <button
          class="primary"
          on.click={
            @jumps += 1
            Window.scroll_into_view("messages")
            Window.focus("messages")
          }
        >
          <Icon name={icons.arrow_down}/>"New message"
        </button>
      }
    </div>
    if @thread.is_closed {
      <p class="alert" role="status">{describe_closing(@thread)}</p>
    } else {
      <PrivateForm hint={hint(@thread)} on.send={await Server.conversations.add(id, value)}/>
    }
    if @thread.summary.is_muted {
      <p class="alert" role="status">{describe_mute(@thread)}</p>
    }
    <div class="row">
      <button
        class="ghost"
        on.click={await Server.conversations.set_closed(id, not @thread.is_closed_by_me)}
      >
        if @thread.is_closed_by_me {
          <Icon name={icons.undo_2}/>"Undo my closing"
        } else if @thread.is_closed {
          <Icon name={icons.ban}/>"Close it too"
        } else {
          <Icon name={icons.ban}/>"Close this conversation"
        }
      </button>
      <button
        class="ghost"
        on.click={await Server.conversations.set_muted(id, not @thread.summary.is_muted)}
      >
        if @thread.summary.is_muted {
          <Icon name={icons.bell}/>"Unmute"
        } else {
          <Icon name={icons.bell_off}/>"Mute this person"
        }
      </button>
    </div>
  </main>
}

// The bars at the window's top and foot cover about this many pixels.
const bar_height = 64.0

// Whether the list is at its end, and the page hasn't been scrolled away from its last message.
fn is_end_in_view() -> Bool {
  (some(list), some(last)) =
    (page.rect("#messages"), page.rect("#messages > :last-child")) else return false
  end = last.y + last.height
  end < list.y + list.height + 4.0
    and end > bar_height
    and last.y < F64(Window.size().1) - bar_height
}

fn hint(thread: Thread) -> Text {
  if thread.party is :reader { return hint_for_reader }
  hint_for_writer(wording.name(thread.summary.name), is_signed: thread.is_signed)
}

fn describe_closing(thread: Thread) -> Text {
  who = if thread.is_closed_by_me { "You" } else { wording.name(thread.summary.name) }
  "{who} closed this conversation. You can both read it, and neither can add to it."
}

fn describe_mute(thread: Thread) -> Text {
  extent = if thread.summary.name is some(name) {
    "The mute covers your others with {name}, except any that show them as “A neighbor”."
  } else {
    "The post isn't signed, so the mute covers no other conversation with its writer."
  }

  "This conversation is muted, and brings you no unread count or email. {extent} They aren't told."
}
