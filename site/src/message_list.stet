// A conversation's messages, which are marked as read once their end is in view (rule 18).
import icons { Icon }
import locale
import page
import tab
import ../../src/conversations { Thread }
import ./wording

// The list can come into view by a scroll of its own, a scroll of the page or a resize, so this
// looks again and again, soon enough that its reader doesn't notice the wait.
const look_again_after = 250ms

// A save that works ends the task, so this is only the wait after a failure. It's long so that open
// tabs don't crowd a server that's struggling.
const save_again_after = 10s

pub view MessageList(thread: Thread) {
  live name = wording.name(thread.summary.name)
  live received_count = thread.messages.count(message => not message.is_mine)
  live sent_count = thread.messages.count(message => message.is_mine)
  var jump_count = 0  // how often "New message" has been chosen
  var is_out_of_sight = false

  // The list goes to its end whenever this changes, which a message from the other never does.
  live trips_to_end = @sent_count + @jump_count

  // Nobody pressed anything, so an outage is waited out in silence.
  task mark_read {
    run while thread.has_unseen and tab.visible and not Server.session_ended
    restart on @received_count

    // A list that's at its end takes a frame to follow a new message.
    await next_draw()
    if not is_end_in_view() {
      for _ in 0..2 { _ = await Window.next_frame() }
    }

    loop {
      @is_out_of_sight = not is_end_in_view()
      if not @is_out_of_sight {
        _ = await Server.conversations.mark_read(thread.summary.id, @received_count) catch _ {}
      }

      await sleep(if @is_out_of_sight { look_again_after } else { save_again_after })
    }
  }

  <ol
    id="messages"
    aria-label="Messages so far"
    aria-live="polite"
    tabindex="0"
    follow={@trips_to_end}
  >
    for message in thread.messages {
      <li class.mine={message.is_mine}>
        <small>
          <strong>
            {if message.is_mine { "You" } else { @name }}
          </strong>
          " · "
          <time datetime="{message.sent_at}">{locale.date_time(message.sent_at)}</time>
        </small>
        <p>{message.text}</p>
      </li>
    }
  </ol>
  <div class="offer">
    if thread.has_unseen and @is_out_of_sight {
      <button
        class="primary"
        on.click={
          @jump_count += 1
          Window.scroll_into_view("messages")
          Window.focus("messages")
        }
      >
        <Icon name={icons.arrow_down}/>"New message"
      </button>
    }
  </div>
}

// The bars at the window's top and foot cover about this many pixels.
const bar_height = 64.0

// Browsers round where they scroll to, more so when zoomed, so a list that's at its end may still
// cut this many pixels off its last message. That's less than the message's padding.
const rounding_allowance = 4.0

// Whether the list is at its end, and the page hasn't been scrolled away from its last message.
fn is_end_in_view() -> Bool {
  (some(list), some(last)) =
    (page.rect("#messages"), page.rect("#messages > :last-child")) else return false
  end = last.y + last.height
  end < list.y + list.height + rounding_allowance
    and end > bar_height
    and last.y < F64(Window.size().1) - bar_height
}
